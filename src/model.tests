// A slow, plain model to check forecasts against. It runs a small plant a tick at a time, moving
// twelfths of a piece, and sees what happens. It must share no code with the broker.
import ./plant { ConveyorId, Load, StationId }
import ./slack { Trouble }

const twelfths = 12

// A conveyor, with the pieces that are on it.
pub data Belt { from: StationId, to: StationId, load: Load, capacity: Load = 20 }

// ## Plants for tests to generate

pub type SmallId = Int where 0 <= it < 6
pub type SmallCycle = Int where it is 1 | 2 | 3 | 4 | 6  // Each makes whole twelfths in a tick.
pub type FewPieces = Int where 0 <= it <= 4

pub data SmallBelt { from: SmallId, to: SmallId, load: FewPieces, room: FewPieces }
  where from != to and load + room > 0

pub fn SmallBelt.belt(self) -> Belt {
  Belt { from: @from, to: @to, load: @load, capacity: @load + @room }
}

// ## Running a plant

// How a station comes to a halt. `troubles` has each conveyor that `cause` leaves in its way.
// There's more than one only if two paths lead from there.
pub data Halt { cause: StationId, pieces: Int, ticks: Int, troubles: List<(Trouble, ConveyorId)> }

// Returns each station's halt, or none if it's stopped or never halts. `cycles` are in ticks, and
// `stopped` has the oldest stop first.
pub fn halts(cycles: [Int], belts: [Belt], stopped: [StationId]) -> List<Halt?> {
  run = run_plant(cycles, belts, stopped)
  alone = stopped.map(stop => run_plant(cycles, belts, [stop]))
  List.filled_by(cycles.size, station => {
    if stopped.has(station) or not run.has_halted(station) { return none }
    made = run.made[station]
    if made % twelfths != 0 { panic("a station halts after a whole piece") }

    // The stop responsible is the oldest that would halt it after as few pieces by itself.
    oldest = alone.find_where(other => other.has_halted(station) and other.made[station] == made)
    blamed = oldest else panic("one of the stops is enough to halt it")
    caused = alone[blamed].troubles(belts, station)
    Halt {
      cause: stopped[blamed],
      pieces: made / twelfths,
      ticks: run.busy_until[station],
      troubles: run.troubles(belts, station).filter(trouble => caused.has(trouble)),
    }
  })
}

// `made` and `loads` are in twelfths. `busy_until` is when each station last did any work.
data Run { ticks: Int, made: List<Int>, busy_until: List<Int>, loads: List<Int> }

fn Run.has_halted(self, station: StationId) -> Bool { @busy_until[station] < @ticks }

fn Run.troubles(self, belts: [Belt], station: StationId) -> List<(Trouble, ConveyorId)> {
  var troubles = List<(Trouble, ConveyorId)>()
  for id, belt in belts {
    load = @loads[id]
    if belt.to == station and load == 0 { troubles.push((:starved, id)) }
    if belt.from == station and load == belt.capacity * twelfths { troubles.push((:blocked, id)) }
  }

  troubles
}

fn run_plant(cycles: [Int], belts: [Belt], stopped: [StationId]) -> Run {
  // It runs for longer than the slowest station takes to use up the longest chain of conveyors.
  most_pieces = belts.map(belt => max(belt.load, belt.capacity - belt.load)).max() else 1
  var run = Run {
    ticks: (cycles.max() else 1) * most_pieces * cycles.size,
    made: List.filled(cycles.size, 0),
    busy_until: List.filled(cycles.size, 0),
    loads: belts.map(belt => belt.load * twelfths),
  }

  for tick in 1..=run.ticks {
    work = work_in_a_tick(cycles, belts, stopped, run.loads)
    for i, belt in belts { run.loads[i] += work[belt.from] - work[belt.to] }
    for station, amount in work {
      run.made[station] += amount
      if amount > 0 { run.busy_until[station] = tick }
    }
  }

  run
}

// Every station starts at full speed, and is slowed until no conveyor runs short or overflows.
fn work_in_a_tick(cycles: [Int], belts: [Belt], stopped: [StationId], loads: [Int]) -> List<Int> {
  var work = List.filled_by(cycles.size, i => if stopped.has(i) { 0 } else { twelfths / cycles[i] })
  loop {
    before = work.sum()
    for i, belt in belts {
      work[belt.to] = min(work[belt.to], work[belt.from] + loads[i])
      work[belt.from] = min(work[belt.from], work[belt.to] + belt.capacity * twelfths - loads[i])
    }

    if work.sum() == before { return work }
  }
}

// ## Running a plant that has slow banks

// A conveyor can now run out partway through a tick. Two rates differ by 1 to 11 twelfths, and each
// of those divides this, so it's always after a whole number of instants.
const instants_per_tick = 27_720
const whole_piece = twelfths * instants_per_tick

// How a station comes to be held to the pace of `cause`, on which it has `gained` pieces by then.
pub data Slowdown {
  cause: StationId,
  gained: Int,
  instants: Int,
  troubles: List<(Trouble, ConveyorId)>,
}

pub fn Slowdown.time_ms(self, tick_ms: Int) -> Int {
  (@instants * tick_ms).ceil_div(instants_per_tick)
}

// Takes each bank as one station, and runs the plant from one conveyor's running out to the next.
// `slow` has the oldest bank first. A station that has come to a halt is no longer slowed.
pub fn slowdowns(
  cycles: [Int],
  belts: [Belt],
  slow: [StationId],
  stopped: [StationId] = [],
) -> List<Slowdown?> {
  var found = List<Slowdown?>.filled(cycles.size, none), made = List.filled(cycles.size, 0)
  var instants = 0
  loop {
    loads = belts.map(belt => belt.load * whole_piece + made[belt.from] - made[belt.to])
    holders = List.filled_by(cycles.size, station => holders_of(belts, loads, station))
    rates = holders.map(own => {
      if own.any(holder => stopped.has(holder)) { return 0 }
      twelfths / (own.map(holder => cycles[holder]).max() else 1)
    })

    for station, own in holders {
      if found[station] is not none or rates[station] == twelfths / cycles[station] { continue }
      cause = slow.first_where(bank => own.has(bank) and twelfths / cycles[bank] == rates[station])
        else continue
      troubles = waits_of(belts, loads, station)
        .filter(wait => holders[wait.neighbor].has(cause))
        .map(wait => (wait.trouble, wait.conveyor))
      gained = (made[station] - made[cause]) / whole_piece
      found[station] = Slowdown { cause, gained, instants, troubles }
    }

    var spans = List<Int>()
    for i, belt in belts {
      growth = rates[belt.from] - rates[belt.to]
      if growth == 0 { continue }
      left = if growth < 0 { loads[i] } else { belt.capacity * whole_piece - loads[i] }
      if left % growth != 0 {
        panic("a conveyor runs out after a whole number of instants")
      }

      spans.push(left / growth.abs())
    }

    span = spans.min() else return found
    instants += span
    for station, rate in rates { made[station] += rate * span }
  }
}

// An empty or a full conveyor, which keeps a station from going faster than its neighbor.
data Wait { neighbor: StationId, trouble: Trouble, conveyor: ConveyorId }

fn waits_of(belts: [Belt], loads: [Int], station: StationId) -> List<Wait> {
  var waits = List<Wait>()
  for conveyor, belt in belts {
    if belt.to == station and loads[conveyor] == 0 {
      waits.push(Wait { neighbor: belt.from, trouble: :starved, conveyor })
    }

    if belt.from == station and loads[conveyor] == belt.capacity * whole_piece {
      waits.push(Wait { neighbor: belt.to, trouble: :blocked, conveyor })
    }
  }

  waits
}

// The station itself, and all that it waits for, directly or through others.
fn holders_of(belts: [Belt], loads: [Int], station: StationId) -> List<StationId> {
  var holders: List<StationId> = [station], next = 0
  while next < holders.size {
    for wait in waits_of(belts, loads, holders[next]) { holders.push_unique(wait.neighbor) }
    next += 1
  }

  holders
}
