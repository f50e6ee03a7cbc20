// What the stations' stops do to the steps of the line.
import ./cycles
import ./plant { Plant, StationId, StepId }

pub data Paces {
  cycles_ms: List<Size>,           // Each step's present cycle, or its usual one if it's stopped.
  newest_stops: List<StationId?>,  // The stop that stands for each step, and gives it its age.
  stopped: List<StepId> = [],      // The steps that have no member running, oldest first.
}

// `stops` has the stopped stations, oldest first.
pub fn Paces.new(plant: Plant, stops: [StationId]) -> Paces {
  var newest_stops = List<StationId?>.filled(plant.steps.size, none)
  for station in stops { newest_stops[plant.stations[station].step] = station }

  var paces = Paces { cycles_ms: plant.steps.map(step => step.cycle_ms), newest_stops }
  for station in stops {
    step = plant.stations[station].step
    if paces.newest_stops[step] != station { continue }

    running = plant.steps[step].members.filter(member => not stops.has(member))
    if running.is_empty() {
      paces.stopped.push(step)
    } else {
      paces.cycles_ms[step] = cycles.combined_ms(running.map(id => plant.stations[id].cycle_ms))
    }
  }

  paces
}

// The stop that a notice names when it blames this step.
pub fn Paces.stop_of(self, step: StepId) -> StationId {
  @newest_stops[step] else panic("a step that's blamed has a stop")
}

// How long `step` takes, at its own pace, to get `pieces` ahead of `cause`. It's none if that can't
// hold it up.
pub fn Paces.work_ms(self, step: StepId, cause: StepId, pieces: Int) -> Int? {
  if @stopped.has(cause) { pieces * @cycles_ms[step] } else { none }
}
