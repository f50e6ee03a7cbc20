// The order in which a search has steps pass their leads on to their neighbors. Any order finds the
// same leads, but it decides the work, and which of two conveyors is named when they tie.
//
// Steps go in the order that they were reached. That's the cheapest way on most plants, but where
// conveyors bypass one another, a step's lead can be shortened and passed on hundreds of times. So
// once a search has repeated much work, the shortest lead goes first, as in Dijkstra's algorithm,
// and then no step needs more than one more turn.
import ./plant { StepId }

const max_repeated_links = 500

data Entry { pieces: Size, step: StepId }

type Status = unreached | waiting | done | waiting_again

// A step can be in line more than once, and is skipped where it's no longer waiting.
pub type Turns {
  pub readonly added: List<StepId> = [],  // Those from `next` on are in line, before `by_lead`.
  next: Size = 0,
  by_lead: Heap<Entry> = Heap(),
  statuses: List<Status>,
  repeated_links: Int = 0,
}
  claim @next <= @added.size and every step, status in @statuses {
    if status is :waiting | :waiting_again {
      @added[@next..].has(step) or any entry in @by_lead.items() { entry.step == step }
    }
  }

pub fn Turns.new(steps: Size) -> Turns {
  claim result.added.is_empty() and every step: StepId { not result.is_waiting(step) }

  Turns { statuses: List<Status>.filled(steps, :unreached) }
}

// The step's lead has been shortened, so it needs a turn.
pub fn Turns.add(edit self, step: StepId) {
  claim @added == old @added + [step]
  claim every each: StepId {
    @is_waiting(each) == (each == step or (old self).is_waiting(each))
  }

  @statuses[step] = if @statuses[step] is :unreached | :waiting { :waiting } else { :waiting_again }
  @added.push(step)
}

// Returns the step whose turn it is, or none if none is waiting.
pub fn Turns.take_next(
  edit self,
  lead: fn(StepId) -> Size,
  link_count: fn(StepId) -> Size,
) -> StepId? {
  claim @added == old @added
  claim every each: StepId {
    @is_waiting(each) == (result != each and (old self).is_waiting(each))
  }

  claim result is not none or every each: StepId { not @is_waiting(each) }

  while @repeated_links > max_repeated_links and @next < @added.size {
    @by_lead.push(Entry { pieces: lead(@added[@next]), step: @added[@next] }, is_shorter)
    @next += 1
  }

  loop {
    step = if @next < @added.size {
      @next += 1
      @added[@next - 1]
    } else {
      try @by_lead.pop(is_shorter)?.step
    }

    match replace(edit @statuses[step], :done) {
      :unreached | :done => continue
      :waiting => {}
      :waiting_again => @repeated_links += link_count(step)
    }

    return step
  }
}

fn is_shorter(one: Entry, other: Entry) -> Bool { one.pieces < other.pieces }

pub spec fn Turns.is_waiting(self, step: Int) -> Bool {
  @statuses.get(step) is some(:waiting | :waiting_again)
}
