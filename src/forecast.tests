import ./plant { ConveyorEntry, Layout, StationEntry }

// A conveyor, with the pieces that are on it.
data Belt { from: StationId, to: StationId, load: Load, capacity: Load = 20 }

fn forecast_for(cycle_seconds: [Int], belts: [Belt], stopped: [StationId]) -> List<Outlook?> {
  stations = List.filled_by(cycle_seconds.size, i => StationEntry {
    name: "s{i}",
    cycle_seconds: plant.CycleSeconds.units(1_000 * cycle_seconds[i]),
  })

  conveyors = List.filled_by(belts.size, i => ConveyorEntry {
    name: "c{i}",
    from: "s{belts[i].from}",
    to: "s{belts[i].to}",
    capacity: belts[i].capacity,
  })

  forecast(Plant(Layout { stations, conveyors }), belts.map(belt => belt.load), stopped)
}

fn describe(outlook: Outlook?) -> Text {
  Outlook { cause, trouble, conveyor, time_ms, .. } = outlook else return "none"
  "{trouble.name} at {conveyor} by {cause} in {time_ms / 1_000}s"
}

// Stations in one line, each of which feeds the next.
fn line(cycle_seconds: [Int], loads: [Load], stopped: [StationId]) -> List<Text> {
  belts = List.filled_by(loads.size, i => Belt { from: i, to: i + 1, load: loads[i] })
  forecast_for(cycle_seconds, belts, stopped).map(describe)
}

// Station 2 joins the cabinets from station 0 to the doors from station 1.
fn joining(cabinets: Load, doors: Load, stopped: [StationId]) -> List<Text> {
  belts = [Belt { from: 0, to: 2, load: cabinets }, Belt { from: 1, to: 2, load: doors }]
  forecast_for([10, 10, 10], belts, stopped).map(describe)
}

expect line([10, 10], [5], []) == ["none", "none"]
expect line([], [], []) == []

test "a stop empties the conveyors after it and fills those before it" {
  expect line([10, 10, 10, 10, 10], [15, 18, 3, 4], [2]) == [
    "blocked at 0 by 2 in 70s",
    "blocked at 1 by 2 in 20s",
    "none",
    "starved at 2 by 2 in 30s",
    "starved at 3 by 2 in 70s",
  ]
}

test "a fast station lasts as long as the slow one that feeds it" {
  expect line([10, 60, 10], [5, 2], [0])[2] == "starved at 1 by 0 in 300s"
}

test "a fast station lasts longer if a slow one after it holds it back" {
  // It has 10 pieces to make, and room for 2, so it waits for the slow one to take 8.
  expect line([10, 10, 60], [10, 18], [0])[1] == "starved at 0 by 0 in 480s"
}

test "a joining station is starved as soon as either supply runs out" {
  expect joining(9, 4, [0])[2] == "starved at 0 by 0 in 90s"
  expect joining(9, 4, [0, 1])[2] == "starved at 1 by 1 in 40s"
  expect joining(3, 4, [1, 0])[2] == "starved at 0 by 0 in 30s"
  expect joining(9, 0, [1])[2] == "starved at 1 by 1 in 0s"
}

test "a stop in the doors backs up the cabinets" {
  expect joining(9, 4, [1])[0] == "blocked at 0 by 1 in 150s"
}

test "between two stops, a station is halted by the one that reaches it first" {
  expect line([10, 10, 10], [5, 17], [0, 2])[1] == "blocked at 1 by 2 in 30s"
  expect line([10, 10, 10], [2, 17], [0, 2])[1] == "starved at 0 by 0 in 20s"
}

test "in a tie, the older stop is responsible" {
  expect joining(4, 4, [1, 0])[2] == "starved at 1 by 1 in 40s"
  expect line([10, 10, 10], [0, 3], [0, 1]) == ["none", "none", "starved at 1 by 0 in 30s"]
}

test "a stop doesn't reach a separate line" {
  belts = [Belt { from: 0, to: 1, load: 1 }, Belt { from: 2, to: 3, load: 1 }]
  expect forecast_for([10, 10, 10, 10], belts, [0]).map(describe)
    == ["none", "starved at 0 by 0 in 10s", "none", "none"]
}

// ## A model
// It runs a small plant a second at a time, moving twelfths of a piece, and sees what happens.

const model_stations = 6
const twelfths = 12

type ModelStation = Int where 0 <= it < model_stations
type ModelCycle = Int where it is 1 | 2 | 3 | 4 | 6  // Each makes whole twelfths in a second.
type FewPieces = Int where 0 <= it <= 4

data ModelBelt { from: ModelStation, to: ModelStation, load: FewPieces, room: FewPieces }
  where from != to and load + room > 0

// `made` and `loads` are in twelfths. `busy_until` is when each station last did any work.
data Run { made: List<Int>, busy_until: List<Int>, loads: List<Int> }

// Long enough for the slowest station to use up the longest chain of conveyors, and to spare.
const run_seconds = 6 * 4 * model_stations

fn run_plant(cycles: [Int], belts: [Belt], stopped: [StationId]) -> Run {
  var run = Run {
    made: List.filled(model_stations, 0),
    busy_until: List.filled(model_stations, 0),
    loads: belts.map(belt => belt.load * twelfths),
  }

  for second in 1..=run_seconds {
    work = work_in_a_second(cycles, belts, stopped, run.loads)
    for i, belt in belts { run.loads[i] += work[belt.from] - work[belt.to] }
    for station, amount in work {
      run.made[station] += amount
      if amount > 0 { run.busy_until[station] = second }
    }
  }

  run
}

// Every station starts at full speed, and is slowed until no conveyor runs short or overflows.
fn work_in_a_second(cycles: [Int], belts: [Belt], stopped: [StationId], loads: [Int]) -> List<Int> {
  var work = List.filled_by(cycles.size, i => if stopped.has(i) { 0 } else { twelfths / cycles[i] })
  loop {
    before = work.sum()
    for i, belt in belts {
      work[belt.to] = min(work[belt.to], work[belt.from] + loads[i])
      work[belt.from] = min(work[belt.from], work[belt.to] + belt.capacity * twelfths - loads[i])
    }

    if work.sum() == before { return work }
  }
}

test "forecasts agree with running the plant" (
  model_cycles: [ModelCycle; 6],
  model_belts: List<ModelBelt>,
  first_stop: ModelStation,
  later_stops: [ModelStation?; 2],
) {
  cycles = model_cycles.map(cycle => Int(cycle))
  belts = model_belts.map(belt => Belt {
    from: belt.from,
    to: belt.to,
    load: belt.load,
    capacity: belt.load + belt.room,
  })

  var stopped: List<StationId> = [first_stop]
  for stop in later_stops {
    if stop is some(station) { stopped.push_unique(station) }
  }

  run = run_plant(cycles, belts, stopped)
  alone = stopped.map(stop => run_plant(cycles, belts, [stop]))
  for station, found in forecast_for(cycles, belts, stopped) {
    will_halt = not stopped.has(station) and run.busy_until[station] < run_seconds
    expect (found is not none) == will_halt
    outlook = found else continue
    expect outlook.pieces * twelfths == run.made[station]
    expect outlook.time_ms == run.busy_until[station] * 1_000

    // The stop responsible is the oldest that would halt it after as few pieces by itself.
    oldest = alone.find_where(other => {
      other.made[station] == run.made[station] and other.busy_until[station] < run_seconds
    })

    expect stopped.find(outlook.cause) == oldest

    belt = belts[outlook.conveyor]
    load = run.loads[outlook.conveyor]
    match outlook.trouble {
      :starved => expect belt.to == station and load == 0
      :blocked => expect belt.from == station and load == belt.capacity * twelfths
    }
  }
}
