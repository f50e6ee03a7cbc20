// What the stations' stops do to the steps of the line.
import ./cycles
import ./forecast { is_fair_cycle }
import ./plant { Plant, StationId, Step, StepId }
import ./slowdown

// What a stop does to the other stations on its line.
pub type Effect = halt | slowdown

pub data Paces {
  cycles_ms: List<Size>,           // Each step's present cycle, or its usual one if it's stopped.
  newest_stops: List<StationId?>,  // The stop that stands for each step, and gives it its age.
  stopped: List<StepId>,           // The steps that have no member running, oldest first.
  slow: List<StepId>,              // The banks that are now slower than their line, oldest first.
}

// `stops` has the stopped stations, oldest first.
pub fn Paces.new(plant: Plant, stops: [StationId]) -> Paces {
  claim result.cycles_ms.size == plant.steps.size
  claim are_own_stops(result.newest_stops, plant, stops)

  // A step is stopped just when all of its members are, and then it isn't slow.
  claim every id, step in plant.steps { result.stopped.has(id) == are_all_stopped(step, stops) }

  claim every id in result.slow { not result.stopped.has(id) }
  claim every id, step in plant.steps { is_fair_cycle(result.cycles_ms[id], plant, step) }

  var newest_stops = List<StationId?>.filled(plant.steps.size, none)
  var is_running = List.filled(plant.stations.size, true)
  for done, station in stops {
    invariant are_own_stops(newest_stops, plant, stops)
    invariant every id, runs in is_running { runs != stops[..done].has(id) }
    invariant every id, runs in is_running {
      runs or newest_stops[plant.stations[id].step] is not none
    }

    newest_stops[plant.stations[station].step] = station
    is_running[station] = false
  }

  var cycles_ms = plant.steps.map(step => step.cycle_ms)
  var stopped = List<StepId>(), slow = List<StepId>()
  for done, station in stops {
    invariant every i in stopped {
      i < plant.steps.size and are_all_stopped(plant.steps[i], stops)
    }

    invariant every i in slow {
      i < plant.steps.size and not are_all_stopped(plant.steps[i], stops)
    }

    invariant every i, each in plant.steps {
      if newest_stops[i] is some(stop)
          and stops[..done].has(stop)
          and are_all_stopped(each, stops) {
        stopped.has(i)
      }
    }

    step = plant.stations[station].step
    if newest_stops[step] != station { continue }

    running = plant.steps[step].members.filter(member => is_running[member])
    if running.is_empty() {
      stopped.push(step)
    } else {
      cycles_ms[step] = cycles.combined_ms(running.map(id => plant.stations[id].cycle_ms))
      if cycles_ms[step] > plant.line_cycles_ms[step] { slow.push(step) }
    }
  }

  Paces { cycles_ms, newest_stops, stopped, slow }
}

// The stop that a notice names when it blames this step.
pub fn Paces.stop_of(self, step: StepId) -> StationId {
  @newest_stops[step] else panic("a step that's blamed has a stop")
}

// How long `step` takes, at its own pace, to get `pieces` ahead of `cause`. It's none if that can't
// have this effect on it.
pub fn Paces.work_ms(self, step: StepId, cause: StepId, effect: Effect, pieces: Int) -> Int? {
  match effect {
    :halt if @stopped.has(cause) => pieces * @cycles_ms[step]
    :slowdown if @slow.has(cause) => slowdown.gain_ms(pieces, @cycles_ms[step], @cycles_ms[cause])
    :halt | :slowdown => none
  }
}

// ## For proofs

spec fn are_all_stopped(step: Step, stops: [StationId]) -> Bool {
  every member in step.members { stops.has(member) }
}

spec fn are_own_stops(by_step: [StationId?], plant: Plant, stops: [StationId]) -> Bool {
  every step, found in by_step {
    if found is some(id) {
      stops.has(id) and id < plant.stations.size and plant.stations[id].step == step
    }
  }
}
