import ./model { Belt, SmallBelt, SmallCycle, SmallId }
import ./plants { plant_of }

fn forecast_for(cycle_seconds: [Int], belts: [Belt], stopped: [StepId]) -> List<Outlook?> {
  cycles_ms = cycle_seconds.map(seconds => Size(1_000 * seconds))
  forecast(plant_of(cycles_ms, belts), belts.map(belt => belt.load), cycles_ms, stopped)
}

fn describe(outlook: Outlook?) -> Text {
  Outlook { cause, trouble, conveyor, time_ms, .. } = outlook else return "none"
  "{trouble.name} at {conveyor} by {cause} in {time_ms / 1_000}s"
}

// Stations in one line, each of which feeds the next.
fn line(cycle_seconds: [Int], loads: [Load], stopped: [StepId]) -> List<Text> {
  belts = List.filled_by(loads.size, i => Belt { from: i, to: i + 1, load: loads[i] })
  forecast_for(cycle_seconds, belts, stopped).map(describe)
}

// Station 2 joins the cabinets from station 0 to the doors from station 1.
fn joining(cabinets: Load, doors: Load, stopped: [StepId]) -> List<Text> {
  belts = [Belt { from: 0, to: 2, load: cabinets }, Belt { from: 1, to: 2, load: doors }]
  forecast_for([10, 10, 10], belts, stopped).map(describe)
}

expect line([10, 10], [5], []) == ["none", "none"]
expect line([], [], []) == []

test "a stop empties the conveyors after it and fills those before it" {
  expect line([10, 10, 10, 10, 10], [15, 18, 3, 4], [2]) == [
    "blocked at 0 by 2 in 70s",
    "blocked at 1 by 2 in 20s",
    "none",
    "starved at 2 by 2 in 30s",
    "starved at 3 by 2 in 70s",
  ]
}

test "a fast station lasts as long as the slow one that feeds it" {
  expect line([10, 60, 10], [5, 2], [0])[2] == "starved at 1 by 0 in 300s"
}

test "a fast station lasts longer if a slow one after it holds it back" {
  // It has 10 pieces to make, and room for 2, so it waits for the slow one to take 8.
  expect line([10, 10, 60], [10, 18], [0])[1] == "starved at 0 by 0 in 480s"
}

test "a joining station is starved as soon as either supply runs out" {
  expect joining(9, 4, [0])[2] == "starved at 0 by 0 in 90s"
  expect joining(9, 4, [0, 1])[2] == "starved at 1 by 1 in 40s"
  expect joining(3, 4, [1, 0])[2] == "starved at 0 by 0 in 30s"
  expect joining(9, 0, [1])[2] == "starved at 1 by 1 in 0s"
}

test "a stop in the doors backs up the cabinets" {
  expect joining(9, 4, [1])[0] == "blocked at 0 by 1 in 150s"
}

test "between two stops, a station is halted by the one that reaches it first" {
  expect line([10, 10, 10], [5, 17], [0, 2])[1] == "blocked at 1 by 2 in 30s"
  expect line([10, 10, 10], [2, 17], [0, 2])[1] == "starved at 0 by 0 in 20s"
}

test "in a tie, the older stop is responsible" {
  expect joining(4, 4, [1, 0])[2] == "starved at 1 by 1 in 40s"
  expect line([10, 10, 10], [0, 3], [0, 1]) == ["none", "none", "starved at 1 by 0 in 30s"]
}

test "where two routes from a stop tie, the conveyor that the search reaches first is named" {
  belts = [
    Belt { from: 0, to: 1, load: 3 },
    Belt { from: 0, to: 2, load: 1 },
    Belt { from: 1, to: 3, load: 1 },
    Belt { from: 2, to: 3, load: 3 },
  ]
  expect describe(forecast_for([10, 10, 10, 10], belts, [0])[3]) == "starved at 2 by 0 in 40s"
}

test "a stop doesn't reach a separate line" {
  belts = [Belt { from: 0, to: 1, load: 1 }, Belt { from: 2, to: 3, load: 1 }]
  expect forecast_for([10, 10, 10, 10], belts, [0]).map(describe)
    == ["none", "starved at 0 by 0 in 10s", "none", "none"]
}

test "forecasts agree with running the plant" (
  small_cycles: [SmallCycle; 6],
  small_belts: List<SmallBelt>,
  first_stop: SmallId,
  later_stops: [SmallId?; 2],
) {
  cycles = small_cycles.map(cycle => Int(cycle))
  belts = small_belts.map(small => small.belt())
  var stopped: List<StepId> = [first_stop]
  for stop in later_stops {
    if stop is some(station) { stopped.push_unique(station) }
  }

  halts = model.halts(cycles, belts, stopped)
  for station, found in forecast_for(cycles, belts, stopped) {
    expect (found is none) == (halts[station] is none)
    outlook = found else continue
    halt = halts[station] else continue
    expect outlook.pieces == halt.pieces
    expect outlook.time_ms == halt.ticks * 1_000
    expect outlook.cause == halt.cause
    expect halt.troubles.has((outlook.trouble, outlook.conveyor))
  }
}
