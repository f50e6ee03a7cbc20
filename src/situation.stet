// Makes each station's forecasts from the stops and the counts. It knows nothing of the clock, or
// of the warnings so far.
import ./forecast { Outlook, slowest_cycle_ms }
import ./paces { Effect, Paces }
import ./plant { Conveyor, Load, Plant, StepId }
import ./slowdown
import ./stops { Stops, has_effect, is_stopped, stopped_oldest_first }
import ./warnings { Forecast, Threat }

// The plant as it stands after one report, and what lies ahead for each of its stations.
pub type Situation {
  pub readonly plant: read Plant,
  pub readonly stops: read Stops,
  pub readonly loads: List<Load>,
  pub readonly paces: Paces,
  pub readonly halts: List<Forecast?>,
  pub readonly slowdowns: List<Forecast?>,
}
  claim agrees_with_stops(@paces, @stops, @plant)
  claim are_real(@halts, :halt, @stops, @plant) and are_real(@slowdowns, :slowdown, @stops, @plant)

// A station's forecasts are its step's, as long as it's running.
pub fn Situation.new(plant: Plant, stops: Stops, take loads: List<Load>) -> Situation {
  claim identical(result.plant, plant) and identical(result.stops, stops) and result.loads == loads
  claim foresees_halts(result.halts, stops, plant, loads)

  // A station that has both is slowed before it halts.
  claim every id, found in result.slowdowns {
    if found is some(slowed) and result.halts[id] is some(halt) { slowed.time_ms < halt.time_ms }
  }

  paces = paces_of(plant, stops)
  halting = forecast.forecast(plant, loads, paces.cycles_ms, paces.stopped)
  halts = plant.stations.map(station => {
    outlook = try halting[station.step]
    if stops.has(station.name) { return none }
    to_forecast(plant, paces, station.step, :halt, outlook)
  })

  // A stop doesn't hold a step back until it halts it, so up to then the slowdowns can ignore it.
  slowing = slowdown.outlooks(plant, loads, paces.cycles_ms, paces.slow)
  slowdowns = plant.stations.map(station => {
    outlook = try slowing[station.step]
    if stops.has(station.name) { return none }
    if halting[station.step] is some(halt) and halt.time_ms <= outlook.time_ms { return none }
    to_forecast(plant, paces, station.step, :slowdown, outlook)
  })

  // The search seldom finds this proof without the lemma.
  proof halts_are_foreseen(stops, plant, loads, paces.stopped, halting, halts)
  Situation { plant, stops, loads, paces, halts, slowdowns }
}

// By station.
pub fn Situation.forecasts(self, effect: Effect) -> [Forecast?] {
  match effect {
    :halt => @halts
    :slowdown => @slowdowns
  }
}

fn paces_of(plant: Plant, stops: Stops) -> Paces {
  claim result.cycles_ms.size == plant.steps.size
  claim every id, step in plant.steps { forecast.is_fair_cycle(result.cycles_ms[id], plant, step) }
  claim agrees_with_stops(result, stops, plant)

  Paces(plant, stopped_oldest_first(stops, plant))
}

fn to_forecast(
  plant: Plant,
  paces: Paces,
  step: StepId,
  effect: Effect,
  outlook: Outlook,
) -> Forecast {
  Outlook { cause, trouble, pieces, time_ms, .. } = outlook
  stop = plant.stations[paces.stop_of(cause)].name
  conveyor = plant.conveyors[outlook.conveyor].name
  work_ms =
    paces.work_ms(step, cause, effect, pieces) else panic("an outlook's cause has its effect")
  if work_ms > time_ms { panic("waiting for another step never saves time") }
  Forecast { threat: Threat { stop, trouble, conveyor }, time_ms, work_ms }
}

// ## For proofs

spec fn agrees_with_stops(paces: Paces, stops: Stops, plant: Plant) -> Bool {
  (every step in 0..plant.steps.size { paces.stopped.has(step) == is_stopped(stops, plant, step) })
    and (every step in paces.slow { not paces.stopped.has(step) })
    and every step, found in paces.newest_stops {
      if found is some(id) {
        plant.stations.get(id) is some(station)
          and station.step == step
          and stops.row(station.name) is not none
      }
    }
}

// Each forecast is for a running station, and blames a stop that has this effect.
spec fn are_real(forecasts: [Forecast?], effect: Effect, stops: Stops, plant: Plant) -> Bool {
  forecasts.size == plant.stations.size and every id, found in forecasts {
    if found is some(latest) {
      has_effect(stops, plant, latest.threat.stop, effect)
        and latest.work_ms <= latest.time_ms
        and stops.row(plant.stations[id].name) is none
    }
  }
}

// A halt spreads across every conveyor to each running station. Next to a stopped step, it comes by
// the time that the parts or the room between them can last.
pub spec fn foresees_halts(halts: [Forecast?], stops: Stops, plant: Plant, loads: [Load]) -> Bool {
  every id, conveyor in plant.conveyors {
    Conveyor { from, to, capacity, .. } = conveyor
    id < loads.size
      and is_foreseen(halts, stops, plant, from, to, loads[id])
      and is_foreseen(halts, stops, plant, to, from, capacity - loads[id])
  }
}

// `step` can only get `slack` pieces ahead of its `neighbor`.
spec fn is_foreseen(
  halts: [Forecast?],
  stops: Stops,
  plant: Plant,
  neighbor: StepId,
  step: StepId,
  slack: Int,
) -> Bool {
  halts.size == plant.stations.size and every id, station in plant.stations {
    if station.step == step and stops.row(station.name) is none {
      if is_stopped(stops, plant, neighbor) {
        halts[id] is some(halt) and halt.time_ms <= slack * slowest_cycle_ms(plant)
      } else {
        halts[id] is not none
          or every i, other in plant.stations { other.step != neighbor or halts[i] is none }
      }
    }
  }
}

proof fn halts_are_foreseen(
  stops: Stops,
  plant: Plant,
  loads: [Load],
  stopped: [StepId],
  outlooks: [Outlook?],
  halts: [Forecast?],
) {
  require outlooks.size == plant.steps.size, halts.size == plant.stations.size
  require forecast.reaches_neighbors(outlooks, stopped, plant, loads)
  require every step in 0..plant.steps.size { stopped.has(step) == is_stopped(stops, plant, step) }
  require every id, station in plant.stations {
    if stops.row(station.name) is none and outlooks[station.step] is some(outlook) {
      halts[id]?.time_ms == outlook.time_ms
    } else {
      halts[id] is none
    }
  }

  claim foresees_halts(halts, stops, plant, loads)
}
