import ./model { Belt, SmallBelt, SmallCycle, SmallId }
import ./plants { plant_of }

fn outlooks_for(cycles_ms: [Size], belts: [Belt], slow: [StepId]) -> List<Outlook?> {
  outlooks(plant_of(cycles_ms, belts), belts.map(belt => belt.load), cycles_ms, slow)
}

// Steps in one line, each of which feeds the next.
fn line(cycles_ms: [Size], loads: [Load], slow: [StepId], capacity: Load = 20) -> List<Text> {
  belts = List.filled_by(loads.size, i => Belt { from: i, to: i + 1, load: loads[i], capacity })
  outlooks_for(cycles_ms, belts, slow).map(outlook => {
    Outlook { cause, trouble, conveyor, time_ms, .. } = outlook else return "none"
    "{trouble.name} at {conveyor} by {cause} in {time_ms}ms"
  })
}

test "a slow bank fills the conveyors before it, and empties those after it" {
  expect line([10, 20, 10, 10], [15, 3, 4], [1]) == [
    "blocked at 0 by 1 in 100ms",
    "none",
    "starved at 1 by 1 in 60ms",
    "starved at 2 by 1 in 140ms",
  ]
}

test "a fast step behind an empty conveyor isn't held to a bank's pace until its supplier is" {
  expect line([120, 60, 10], [5, 0], [0])[2] == "starved at 1 by 0 in 600ms"
}

test "in a tie, the slower bank is blamed, and then the older" {
  expect line([20, 10, 40], [2, 17], [0, 2])[1] == "blocked at 1 by 2 in 40ms"
  expect line([20, 10, 40], [0, 20], [0, 2])[1] == "blocked at 1 by 2 in 0ms"
  expect line([20, 10, 20], [2, 18], [0, 2]) == ["none", "starved at 0 by 0 in 40ms", "none"]
  expect line([20, 10, 20], [2, 18], [2, 0])[1] == "blocked at 1 by 2 in 40ms"
}

test "a fraction of a millisecond is no tie" {
  expect line([3, 1, 6], [3, 16], [2, 0])[1] == "starved at 0 by 0 in 5ms"  // 4.5 and 4.8
}

test "a slowdown is forecast up to exactly 24 hours ahead" {
  expect line([86_400_000, 43_200_000], [1], [0])[1] == "starved at 0 by 0 in 86400000ms"
  expect line([86_399_999, 43_200_000], [1], [0])[1] == "none"
}

test "the longest cycles and the fullest conveyors don't overflow" {
  cycles_ms = [86_400_000, 86_399_999] + List<Size>.filled(998, each(1, 86_399_998))
  expect line(cycles_ms, List<Load>.filled(999, 1_000_000), [0, 1], 1_000_000)[999] == "none"
}

type SlowCycle = Int where it is 4 | 6 | 12

test "slowdowns agree with running the plant" (
  small_cycles: [SmallCycle; 6],
  small_belts: [SmallBelt?; 9],
  banks: [(SmallId, SlowCycle); 3],
) {
  var cycles = small_cycles.map(cycle => min(Int(cycle), 3)), slow = List<StepId>()
  for (bank, cycle) in banks {
    cycles[bank] = cycle
    slow.push_unique(bank)
  }

  belts = small_belts.filter_map(small => small?.belt())
  expected = model.slowdowns(cycles, belts, slow)
  for step, found in outlooks_for(cycles.map(cycle => Size(1_000 * cycle)), belts, slow) {
    expect (found is none) == (expected[step] is none)
    outlook = found else continue
    slowdown = expected[step] else continue
    expect outlook.pieces == slowdown.gained
    expect outlook.time_ms == slowdown.time_ms(1_000)
    expect outlook.cause == slowdown.cause
    expect slowdown.troubles.has((outlook.trouble, outlook.conveyor))
  }
}
