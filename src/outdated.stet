// A warning can go on blaming an older stop than its latest forecast does, and then the forecast
// doesn't show what has happened to it since. So each such warning is checked against its own stop.
// It's outdated if that stop no longer leaves the station the same work at the same conveyor, or is
// no longer its bank's newest.
import ./paces { Effect }
import ./plant { Name, Plant, StationId, StepId }
import ./situation { Situation }
import ./slack
import ./stops { has_effect }
import ./warnings {
  Threat, Warning, Warnings, blames_rightly, has_kept_countdowns, has_real_forecasts,
}

// Forgets each outdated warning, so that it starts afresh from its forecast.
pub fn forget(edit saved: Warnings, effect: Effect, situation: Situation) {
  claim has_real_older_threats(saved, effect, situation)

  // It changes nothing else.
  claim every name: Name {
    was = (old saved).row(name)
    saved.row(name) == was or (saved.row(name) is none and was?.threat != was?.latest.threat)
  }

  older = with_older_threats(saved, situation.plant)
  for id, blame in present_blames(older, effect, situation) {
    warning = older[id] else continue
    if blame != Blame { stop: warning.threat.stop, work_ms: warning.work_ms } {
      saved.remove(situation.plant.stations[id].name)
    }
  }
}

// Corrects each outdated warning, and lets its countdown go on. If its own stop no longer threatens
// the station, it takes its forecast's threat.
pub fn correct(edit saved: Warnings, effect: Effect, situation: Situation) {
  proved require has_real_forecasts(saved, effect, situation.stops, situation.plant)
  claim blames_rightly(saved, effect, situation.stops, situation.plant)
  claim has_kept_countdowns(saved, old saved, effect, situation.stops, situation.plant)

  // Only an older threat is corrected, and it's due just when it was.
  claim every name: Name {
    was = (old saved).row(name)
    saved.row(name) == was
      or (saved.row(name)?.due_ms == was?.due_ms and was?.threat != was?.latest.threat)
  }

  older = with_older_threats(saved, situation.plant)
  for id, blame in present_blames(older, effect, situation) {
    warning = older[id] else continue
    corrected = match blame {
      some(Blame { stop, work_ms }) => Warning {
        ..warning,
        threat: Threat { ..warning.threat, stop },
        work_ms,
      }
      none => Warning { ..warning, threat: warning.latest.threat, work_ms: warning.latest.work_ms }
    }

    if corrected != warning { saved.put(situation.plant.stations[id].name, corrected) }
  }
}

// Returns each station's warning, if that has another threat than its latest forecast.
fn with_older_threats(saved: Warnings, plant: Plant) -> List<Warning?> {
  plant.stations.map(station => {
    warning = try saved.get(station.name)
    if warning.threat == warning.latest.threat { return none }
    warning
  })
}

// The stop that now stands for a blamed step, and the work that it leaves the warned station.
data Blame { stop: Name, work_ms: Int }

// Returns what each warning's own stop would do by itself, or none if it wouldn't have this effect
// at the warning's conveyor. That takes one search for each step that's blamed.
fn present_blames(older: [Warning?], effect: Effect, situation: Situation) -> List<Blame?> {
  claim result.size == older.size
  claim every found in result {
    if found is some(blame) {
      has_effect(situation.stops, situation.plant, blame.stop, effect)
    }
  }

  Situation { plant, loads, paces, .. } = situation
  var blames = List<Blame?>.filled(older.size, none)
  by_cause = group_by_cause(older, plant)
  if by_cause.is_empty() { return blames }

  links = slack.links_by_step(plant, loads)
  for cause, warned in by_cause {
    leads = slack.leads_over(links, cause)
    for id in warned {
      step = plant.stations[id].step
      threat = older[id]?.threat else panic("it was listed for its warning")
      pieces = threat.pieces_left(plant, loads, leads, step) else continue
      work_ms = paces.work_ms(step, cause, effect, pieces) else continue
      blames[id] = Blame { stop: plant.stations[paces.stop_of(cause)].name, work_ms }
    }
  }

  blames
}

fn group_by_cause(older: [Warning?], plant: Plant) -> Map<StepId, List<StationId>> {
  var by_cause = Map<StepId, List<StationId>>()
  for id, found in older {
    warning = found else continue
    cause = plant.step_of(warning.threat.stop) else panic("a removed station's stop warns nobody")
    by_cause.get_or_insert(cause, []).push(id)
  }

  by_cause
}

// ## For proofs

// Each warning that has another threat than its latest forecast blames a stop that has this effect.
pub spec fn has_real_older_threats(saved: Warnings, effect: Effect, situation: Situation) -> Bool {
  every station in situation.plant.stations {
    if saved.row(station.name) is some(warning) {
      warning.threat == warning.latest.threat
        or has_effect(situation.stops, situation.plant, warning.threat.stop, effect)
    }
  }
}
