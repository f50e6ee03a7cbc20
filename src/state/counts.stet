// The stations' counters, and the pieces that they've moved on and off each conveyor.
part of state

pub type Total = Int where 0 <= it <= 1_000_000_000_000_000_000

// The pieces that have entered and left one conveyor. Its count isn't stored, so it can't disagree.
pub data Tally { entered: Total, left: Total }

pub fn Tally.count(self) -> Int { @entered - @left }

// What the counters of the stations at a conveyor's two ends read when it was counted by hand. Each
// list is in the order of its step's members.
pub data Readings { from: List<Total>, to: List<Total> }

// Gives each conveyor that's new in the plant's file the pieces that it starts with.
pub fn State.add_new_conveyors(edit self, plant: Plant) {
  claim @has_kept_counts(old self)
  claim every conveyor in plant.conveyors {
    (old @tallies).has(conveyor.name)
      or @tallies.row(conveyor.name) == Tally { entered: conveyor.starts_with, left: 0 }
  }

  for conveyor in plant.conveyors {
    if not @tallies.has(conveyor.name) {
      @tallies.insert(conveyor.name, Tally { entered: conveyor.starts_with, left: 0 })
    }
  }
}

pub spec fn State.has_kept_counts(self, before: State) -> Bool {
  identical(@counters, before.counters) and every name: Name {
    if before.tallies.row(name) is some(tally) { @tallies.row(name) == tally }
  }
}

pub spec fn State.has_same_tallies(self, before: State) -> Bool {
  identical(@tallies, before.tallies)
}

pub spec fn State.has_same_counts_except(self, before: State, conveyor: Conveyor) -> Bool {
  @tallies.differs_only_at(before.tallies, conveyor.name) and identical(@counters, before.counters)
}

pub fn State.tally(self, conveyor: Conveyor) -> Tally {
  @tallies.get(conveyor.name) else panic("every conveyor gets a tally at startup")
}

// The pieces on each conveyor, as a forecast takes them. A count is out of range while the station
// at one end is behind with its reports.
fn State.loads(self, plant: Plant) -> List<Load> {
  claim result.size == plant.conveyors.size and @are_loads(plant, result)

  plant.conveyors.map(conveyor => Load(@tally(conveyor).count().clamp(0, conveyor.capacity)))
}

spec fn State.are_loads(self, plant: Plant, loads: [Load]) -> Bool {
  every id, conveyor in plant.conveyors {
    @tallies.row(conveyor.name) is some(tally)
      and id < loads.size
      and loads[id] == min(max(tally.entered - tally.left, 0), conveyor.capacity)
  }
}

// A station's counter starts at 0.
pub fn State.counter(self, station: Name) -> Total { @counters.get(station) else 0 }

// Records that a station's counter has reached `total`. Each new piece came off every conveyor that
// feeds the station's step, and went onto every conveyor that the step feeds.
pub fn State.count_to(edit self, plant: Plant, station: StationId, total: Total) {
  spec new_pieces = total - old @counter(plant.stations[station].name)
  spec own = plant.stations[station].step

  // The new pieces enter and leave this step's conveyors, and no other count changes.
  claim if succeeds {
    every conveyor in plant.conveyors { @has_counted(old self, conveyor, own, new_pieces) }
  }

  // The same report has no new pieces the next time.
  claim if succeeds { @counter(plant.stations[station].name) == total }
  claim @counters.differs_only_at(old @counters, plant.stations[station].name)

  // It's refused only if the total is lower, or a conveyor's tally would go out of range.
  claim (fails Rejection.backwards) == (new_pieces < 0)
  claim if new_pieces >= 0 and fails {
    any conveyor in plant.conveyors { (old self).would_overflow(conveyor, own, new_pieces) }
  }

  Station { name, step, .. } = plant.stations[station]
  pieces = total - @counter(name)
  if pieces < 0 { fail Rejection.backwards }

  @counters.put(name, total)
  for done, conveyor in plant.conveyors {
    invariant every id, each in plant.conveyors {
      @has_counted(old self, each, step, if id < done { pieces } else { 0 })
    }

    if conveyor.from == step { @move_pieces(conveyor, entering: pieces) }
    if conveyor.to == step { @move_pieces(conveyor, leaving: pieces) }
  }
}

pub spec fn State.has_counted(
  self,
  before: State,
  conveyor: Conveyor,
  step: StepId,
  pieces: Int,
) -> Bool {
  was = before.tallies.row(conveyor.name) else return true
  tally = @tallies.row(conveyor.name) else return false
  tally.entered == was.entered + (if conveyor.from == step { pieces } else { 0 })
    and tally.left == was.left + (if conveyor.to == step { pieces } else { 0 })
}

spec fn State.would_overflow(self, conveyor: Conveyor, step: StepId, pieces: Int) -> Bool {
  tally = @tallies.row(conveyor.name) else return false
  (conveyor.from == step and is_too_many(tally.entered + pieces))
    or (conveyor.to == step and is_too_many(tally.left + pieces))
}

spec fn is_too_many(pieces: Int) -> Bool { pieces > 1_000_000_000_000_000_000 }

// Records that a station's counter was set to `total`, as at a change of shift. No pieces move.
pub fn State.reset_counter(edit self, station: Name, total: Total) {
  claim @counter(station) == total and @counters.differs_only_at(old @counters, station)
  claim identical(@tallies, old @tallies)

  @counters.put(station, total)
}

// Records what someone found on a conveyor, allowing for the pieces that its stations have reported
// since. Extra pieces were put on by hand, so they have entered, and missing ones were taken off,
// so they have left.
pub fn State.recount(
  edit self,
  plant: Plant,
  conveyor: Conveyor,
  found: Load,
  readings: Readings?,
) {
  spec from_totals = old @totals(plant, conveyor.from)
  spec to_totals = old @totals(plant, conveyor.to)
  spec is_ahead = readings is some(read)
    and (is_any_ahead(read.from, from_totals) or is_any_ahead(read.to, to_totals))
  spec count = (old self).count_after(plant, conveyor, found, readings)

  claim if succeeds { @tally(conveyor).count() == count }
  claim @has_same_counts_except(old self, conveyor)

  // A reading that its station has yet to report changes nothing.
  claim if is_ahead { fails Rejection.ahead and identical(@tallies, old @tallies) }

  // Otherwise it records only the difference, and is refused only if that would go out of range.
  claim if not is_ahead and (old @tallies).row(conveyor.name) is some(was) {
    entered = max(was.entered, was.left + count)
    left = max(was.left, was.entered - count)
    if is_too_many(entered) or is_too_many(left) {
      fails Rejection.range
    } else {
      succeeds
        and @tallies.row(conveyor.name) is some(tally)
        and tally.entered == entered
        and tally.left == left
    }
  }

  fed = reported_beyond(@totals(plant, conveyor.from), readings?.from)
  used = reported_beyond(@totals(plant, conveyor.to), readings?.to)
  extra = found + fed - used - @tally(conveyor).count()
  if extra >= 0 {
    @move_pieces(conveyor, entering: extra)
  } else {
    @move_pieces(conveyor, leaving: -extra)
  }
}

// The count that a hand count stands for, at the stations' last totals.
pub spec fn State.count_after(
  self,
  plant: Plant,
  conveyor: Conveyor,
  found: Load,
  readings: Readings?,
) -> Int {
  Readings { from, to } = readings else return found
  found
    + (@totals(plant, conveyor.from).sum() - from.sum())
    - (@totals(plant, conveyor.to).sum() - to.sum())
}

// The last total that each of a step's members reported.
fn State.totals(self, plant: Plant, step: StepId) -> List<Total> {
  plant.steps[step].members.map(member => @counter(plant.stations[member].name))
}

// Missing readings stand for the last totals. Several stations' pieces may not fit in an Int.
fn reported_beyond(totals: [Total], readings: List<Total>?) -> i128 {
  require readings is none or readings?.size == totals.size
  claim match readings {
    none => succeeds and result == 0
    some(read) if is_any_ahead(read, totals) => fails Rejection.ahead
    some(read) => succeeds and result == totals.sum() - read.sum()
  }

  read = readings else return 0
  var pieces: i128 = 0
  for i, total in totals {
    if read[i] > total { fail Rejection.ahead }
    pieces += total - read[i]
  }

  pieces
}

spec fn is_any_ahead(readings: [Total], totals: [Total]) -> Bool {
  any i, reading in readings { i < totals.size and reading > totals[i] }
}

fn State.move_pieces(edit self, conveyor: Conveyor, entering: i128 = 0, leaving: i128 = 0) {
  proved require entering >= 0 and leaving >= 0
  claim @tallies.differs_only_at(old @tallies, conveyor.name)
  claim (old @tallies).row(conveyor.name) is some(was)
    and if is_too_many(was.entered + entering) or is_too_many(was.left + leaving) {
      fails Rejection.range
    } else {
      succeeds
        and @tallies.row(conveyor.name) is some(now)
        and now.entered == was.entered + entering
        and now.left == was.left + leaving
    }

  tally = @tally(conveyor)
  entered = Total.of(tally.entered + entering) else fail Rejection.range
  left = Total.of(tally.left + leaving) else fail Rejection.range
  @tallies.put(conveyor.name, Tally { entered, left })
}
