// What the stations' stops do to the steps of the line.
import ./cycles
import ./plant { Plant, StationId, StepId }
import ./slowdown

// What a stop does to the other stations on its line.
pub type Effect = halt | slowdown

pub data Paces {
  cycles_ms: List<Size>,           // Each step's present cycle, or its usual one if it's stopped.
  newest_stops: List<StationId?>,  // The stop that stands for each step, and gives it its age.
  stopped: List<StepId> = [],      // The steps that have no member running, oldest first.
  slow: List<StepId> = [],         // The banks that are now slower than their line, oldest first.
}

// `stops` has the stopped stations, oldest first.
pub fn Paces.new(plant: Plant, stops: [StationId]) -> Paces {
  var newest_stops = List<StationId?>.filled(plant.steps.size, none)
  for station in stops { newest_stops[plant.stations[station].step] = station }

  var paces = Paces { cycles_ms: plant.steps.map(step => step.cycle_ms), newest_stops }
  for station in stops {
    step = plant.stations[station].step
    if paces.newest_stops[step] != station { continue }

    running = plant.steps[step].members.filter(member => not stops.has(member))
    if running.is_empty() {
      paces.stopped.push(step)
    } else {
      paces.cycles_ms[step] = cycles.combined_ms(running.map(id => plant.stations[id].cycle_ms))
      if paces.cycles_ms[step] > plant.line_cycles_ms[step] { paces.slow.push(step) }
    }
  }

  paces
}

// The stop that a notice names when it blames this step.
pub fn Paces.stop_of(self, step: StepId) -> StationId {
  @newest_stops[step] else panic("a step that's blamed has a stop")
}

// How long `step` takes, at its own pace, to get `pieces` ahead of `cause`. It's none if that can't
// have this effect on it.
pub fn Paces.work_ms(self, step: StepId, cause: StepId, effect: Effect, pieces: Int) -> Int? {
  match effect {
    :halt if @stopped.has(cause) => pieces * @cycles_ms[step]
    :slowdown if @slow.has(cause) => slowdown.gain_ms(pieces, @cycles_ms[step], @cycles_ms[cause])
    :halt | :slowdown => none
  }
}
