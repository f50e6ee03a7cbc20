// Conveyors tie steps together, with some slack. A step can get ahead of the one that feeds
// it only by the pieces on the conveyor between them, and ahead of the one that it feeds only by
// the room on that conveyor. Slack adds up along a chain, so the most that one step can get
// ahead of another is the length of the shortest path between them.
import ./plant { Conveyor, ConveyorId, Load, Plant, StepId }
import ./turns { Turns }

pub type Trouble =
  | starved  // The step has no parts.
  | blocked  // The step has no room for finished ones.

// How a step holds up its neighbor, `to`, which is in trouble once it's `slack` pieces ahead.
pub data Link { from: StepId, to: StepId, slack: Load, conveyor: ConveyorId, trouble: Trouble }

// Returns the links from each step. `loads` has the pieces on each conveyor.
pub fn links_by_step(plant: Plant, loads: [Load]) -> List<List<Link>> {
  claim result.size == plant.steps.size
  claim every id, conveyor in plant.conveyors { has_links(result, conveyor, loads[id]) }
  claim every step, own in result {
    every link in own { link.from == step and is_real(link, plant, loads) }
  }

  var links = List.filled(plant.steps.size, List<Link>())
  for id, conveyor in plant.conveyors {
    Conveyor { from, to, capacity, .. } = conveyor
    load = loads[id]
    links[from].push(Link { from, to, slack: load, conveyor: id, trouble: :starved })
    links[to].push(Link {
      from: to,
      to: from,
      slack: capacity - load,
      conveyor: id,
      trouble: :blocked,
    })
  }

  links
}

pub spec fn has_links(links: [List<Link>], conveyor: Conveyor, load: Int) -> Bool {
  conveyor.from < links.size
    and conveyor.to < links.size
    and (any link in links[conveyor.from] { link.to == conveyor.to and link.slack == load })
    and (any link in links[conveyor.to] {
      link.to == conveyor.from and link.slack == conveyor.capacity - load
    })
}

pub spec fn is_real(link: Link, plant: Plant, loads: [Load]) -> Bool {
  conveyor = plant.conveyors.get(link.conveyor) else return false
  load = loads.get(link.conveyor) else return false
  match link.trouble {
    :starved => link.from == conveyor.from and link.to == conveyor.to and link.slack == load
    :blocked => link.from == conveyor.to
      and link.to == conveyor.from
      and link.slack == conveyor.capacity - load
  }
}

// How many more pieces a step can make while some steps, the sources, make none. `held_by` is
// the link that runs out then. A source doesn't have one.
pub data Lead { pieces: Size, held_by: Link? }

// Makes `source` one more of the sources, and shortens the leads to match. A step's lead is none
// if no conveyors tie it to a source. Returns the steps whose leads changed, some more than
// once.
pub fn hold_back(edit leads: List<Lead?>, links: [List<Link>], source: StepId) -> List<StepId> {
  proved require is_by_step(links)
  claim leads.size == old leads.size
  claim pieces_at(leads, source) == 0
  claim has_only_shortened(leads, old leads)
  claim every step in 0..leads.size {
    result.has(step) or pieces_at(leads, step) == pieces_at(old leads, step)
  }

  claim if is_settled(old leads, links) { is_settled(leads, links) }
  claim if is_explained(old leads, links) { is_explained(leads, links) }

  if is_no_longer_than(leads[source], 0) { return [] }
  leads[source] = Lead { pieces: 0, held_by: none }

  var turns = Turns(leads.size)
  turns.add(source)
  loop {
    // Only the links from the steps that are waiting can still shorten a lead.
    invariant if is_settled(old leads, links) { is_settled_except(leads, links, turns, none) }

    step = turns.take_next(each => pieces_of(leads[each]), each => links[each].size) else break
    lead = pieces_of(leads[step])
    for done, link in links[step] {
      invariant pieces_at(leads, step) == lead
      invariant if is_settled(old leads, links) { is_settled_except(leads, links, turns, step) }

      invariant every i in 0..done {
        is_at_most(leads, links[step][i].to, lead + links[step][i].slack)
      }

      pieces = lead + link.slack
      if is_no_longer_than(leads[link.to], pieces) { continue }
      leads[link.to] = Lead { pieces, held_by: link }
      turns.add(link.to)
    }
  }

  turns.added
}

// The lead of a step that a search has reached.
pub fn pieces_of(lead: Lead?) -> Size {
  lead?.pieces else panic("a search reaches every step that's tied to its source")
}

// Returns each step's lead when `source` is the only one.
pub fn leads_over(links: [List<Link>], source: StepId) -> List<Lead?> {
  proved require is_by_step(links)

  var leads = List<Lead?>.filled(links.size, none)
  _ = hold_back(edit leads, links, source)
  leads
}

fn is_no_longer_than(lead: Lead?, pieces: Int) -> Bool {
  lead is some(known) and known.pieces <= pieces
}

// ## For proofs

pub spec fn is_by_step(links: [List<Link>]) -> Bool {
  every step, own in links {
    every link in own { link.from == step }
  }
}

pub spec fn pieces_at(leads: [Lead?], step: Int) -> Int? {
  if 0 <= step < leads.size and leads[step] is some(lead) { lead.pieces } else { none }
}

pub spec fn is_at_most(leads: [Lead?], step: Int, limit: Int) -> Bool {
  pieces_at(leads, step) is some(pieces) and pieces <= limit
}

pub spec fn has_only_shortened(leads: [Lead?], before: [Lead?]) -> Bool {
  every step in 0..before.size {
    if pieces_at(before, step) is some(pieces) { is_at_most(leads, step, pieces) }
  }
}

// No lead is too long: no step gets further ahead of a neighbor than their link allows.
pub spec fn is_settled(leads: [Lead?], links: [List<Link>]) -> Bool {
  every step in 0..links.size { is_settled_at(leads, links, step) }
}

spec fn is_settled_except(
  leads: [Lead?],
  links: [List<Link>],
  turns: Turns,
  current: StepId?,
) -> Bool {
  every step in 0..links.size {
    turns.is_waiting(step) or current == step or is_settled_at(leads, links, step)
  }
}

spec fn is_settled_at(leads: [Lead?], links: [List<Link>], step: Int) -> Bool {
  pieces = pieces_at(leads, step) else return true
  own = links.get(step) else return true
  every link in own { is_at_most(leads, link.to, pieces + link.slack) }
}

// No lead is too short: a step that's held by a link has used up all of that link's slack.
pub spec fn is_explained(leads: [Lead?], links: [List<Link>]) -> Bool {
  every step, found in leads {
    if found is some(lead) and lead.held_by is some(link) {
      link.to == step
        and link.from < links.size
        and links[link.from].has(link)
        and is_at_most(leads, link.from, lead.pieces - link.slack)
    }
  }
}
