// The passes that bring one table of warnings up to date. Halts and slowdowns never affect each
// other's countdowns, so each table goes through them by itself.
import ./outdated { has_real_older_threats }
import ./paces { Effect }
import ./plant { Name, Plant, StepId }
import ./situation { Situation }
import ./stops { has_effect }
import ./warnings {
  Forecast, News, Warning, Warnings, blames_rightly, has_kept_countdowns, has_real_forecasts,
}

// What has changed since the last run.
pub table Change | news: News {
  plant_file     | :counts  // The broker has started, perhaps with another file.
  counts         | :counts  // a COUNT, a RESET or a RECOUNT
  lone_station   | :stops   // a STOP or a RESTART of a station that works alone
  bank_member    | :stops   // a STOP or a RESTART of a bank's member
}

// Runs the passes that this change calls for.
pub fn run(
  edit saved: Warnings,
  effect: Effect,
  situation: Situation,
  change: Change,
  now: Moment,
) {
  spec plant = situation.plant

  claim adds_only_real_threats(saved, old saved, effect, situation)
  claim are_due_in_time(saved, effect, situation, now)
  claim if change is not :lone_station
      or blames_rightly(old saved, effect, situation.stops, plant) {
    blames_rightly(saved, effect, situation.stops, plant)
  }

  claim if change is :plant_file {
    every name: Name { is_in_plant(plant, name, saved.row(name)) }
  } else {
    obeys_countdown_rules(saved, old saved, plant, change.news, now)
  }

  // Only an edit to the file takes a station away. This comes first, since the other passes
  // expect every blamed station to be in the plant.
  if change is :plant_file { forget_outside(edit saved, situation.plant) }

  // Counts and edits may put a warning off, so one that they've outdated is dropped, to start
  // afresh.
  if change.news is :counts { outdated.forget(edit saved, effect, situation) }

  revise_each(edit saved, effect, situation, change.news, now)

  // A member's stop or restart outdates warnings too, by changing its bank's cycle or newest stop,
  // which a lone station's can't. It mustn't put them off, so they're corrected instead. That may
  // take the latest forecast, so it comes after revising.
  if change is :bank_member { outdated.correct(edit saved, effect, situation) }

  // Only these give a bank a running member whose countdown differs from the others'.
  if change is :plant_file | :bank_member { share_countdowns(edit saved, effect, situation) }
}

// Only the plant's stations get warnings, and a warning's new threat blames rightly.
pub spec fn adds_only_real_threats(
  saved: Warnings,
  before: Warnings,
  effect: Effect,
  situation: Situation,
) -> Bool {
  every name: Name {
    if saved.row(name) is some(warning) {
      (before.row(name) is not none or situation.plant.find_station(name) is not none)
        and (warning.threat == before.row(name)?.threat
          or has_effect(situation.stops, situation.plant, warning.threat.stop, effect))
    }
  }
}

// ## Forgetting

// Forgets each warning that blames this step. This pass isn't in `run`, since `State.restart` needs
// it so that no warning outlasts its stop.
pub fn forget_blaming(edit saved: Warnings, plant: Plant, step: StepId) {
  claim every name: Name {
    was = (old saved).row(name)
    saved.row(name) == if blames(plant, was, step) { none } else { was }
  }

  for name in saved.all().keys() {
    if blames(plant, saved.get(name), step) { saved.remove(name) }
  }
}

pub fn blames(plant: Plant, saved: Warning?, step: StepId) -> Bool {
  saved is some(warning) and plant.step_of(warning.threat.stop) == step
}

// Forgets each warning that's for, or blames, a station that's no longer in the plant's file. Stops
// and counts are kept, so that starting with the wrong file doesn't lose them.
fn forget_outside(edit saved: Warnings, plant: Plant) {
  claim every name: Name {
    was = (old saved).row(name)
    saved.row(name) == if is_in_plant(plant, name, was) { was } else { none }
  }

  for name in saved.all().keys() {
    if saved.get(name) is some(warning)
        and (plant.find_station(name) is none or plant.find_station(warning.threat.stop) is none) {
      saved.remove(name)
    }
  }
}

pub spec fn is_in_plant(plant: Plant, station: Name, saved: Warning?) -> Bool {
  warning = saved else return true
  plant.find_station(station) is not none and plant.find_station(warning.threat.stop) is not none
}

// ## Revising

// Revises each station's warning by its new forecast. It only writes the rows that change, since a
// write wakes the station's subscribers.
fn revise_each(
  edit saved: Warnings,
  effect: Effect,
  situation: Situation,
  news: News,
  now: Moment,
) {
  spec plant = situation.plant
  spec forecasts = situation.forecasts(effect)

  claim every id, station in plant.stations {
    was = (old saved).row(station.name)
    saved.row(station.name) == forecasts[id].map(latest => warnings.revise(was, latest, news, now))
  }

  claim adds_only_real_threats(saved, old saved, effect, situation)
  claim are_due_in_time(saved, effect, situation, now)
  claim obeys_countdown_rules(saved, old saved, plant, news, now)
  claim every station in plant.stations {
    if (old saved).row(station.name) is none and saved.row(station.name) is some(warning) {
      warning.due_ms == now.ms() + warning.latest.time_ms
        and warning.latest.work_ms <= warning.latest.time_ms
    }
  }

  claim has_real_forecasts(saved, effect, situation.stops, plant)
  claim if news is :counts and has_real_older_threats(old saved, effect, situation) {
    blames_rightly(saved, effect, situation.stops, plant)
  }

  for id, found in situation.forecasts(effect) {
    invariant every i in id..forecasts.size {
      saved.row(plant.stations[i].name) == (old saved).row(plant.stations[i].name)
    }

    invariant every i in 0..id {
      each = plant.stations[i].name
      has_known_threat(saved.row(each), (old saved).row(each), forecasts[i], news)
    }

    name = situation.plant.stations[id].name
    standing = saved.get(name)
    latest = found else {
      if standing is not none { saved.remove(name) }
      continue
    }

    revised = warnings.revise(standing, latest, news, now)
    if standing != revised { saved.put(name, revised) }
  }
}

// A station has a warning just when it has a forecast, and it's due no later than that says.
pub spec fn are_due_in_time(
  saved: Warnings,
  effect: Effect,
  situation: Situation,
  now: Moment,
) -> Bool {
  every id, station in situation.plant.stations {
    match situation.forecasts(effect)[id] {
      some(latest) =>
        saved.row(station.name) is some(warning) and warning.due_ms <= now.ms() + latest.time_ms
      none => saved.row(station.name) is none
    }
  }
}

// The news has done only what it may to each countdown that was already under way.
pub spec fn obeys_countdown_rules(
  saved: Warnings,
  before: Warnings,
  plant: Plant,
  news: News,
  now: Moment,
) -> Bool {
  every station in plant.stations {
    if before.row(station.name) is some(was) and saved.row(station.name) is some(warning) {
      warning.carries_on(was, news, now)
    }
  }
}

// A warning has its forecast's threat, or keeps its own. After a count, that's only an older one.
spec fn has_known_threat(saved: Warning?, before: Warning?, found: Forecast?, news: News) -> Bool {
  warning = saved else return true
  (found is some(latest) and warning.threat == latest.threat)
    or (before is some(was)
      and warning.threat == was.threat
      and (news is :stops or was.threat != was.latest.threat))
}

// ## Sharing

// A member that restarts, or is moved into a bank, joins the countdown that's under way. That's the
// shortest of the members', or in a tie one that still blames an older stop.
fn share_countdowns(edit saved: Warnings, effect: Effect, situation: Situation) {
  proved require blames_rightly(saved, effect, situation.stops, situation.plant)
  claim blames_rightly(saved, effect, situation.stops, situation.plant)
  claim has_kept_countdowns(saved, old saved, effect, situation.stops, situation.plant)

  plant = situation.plant
  for step in plant.steps {
    invariant has_kept_countdowns(saved, old saved, effect, situation.stops, plant)

    if step.members.size == 1 { continue }
    names = step.members.map(member => plant.stations[member].name)
    standing = names.filter_map(name => saved.get(name))
    shared = standing.min_by(each => (each.due_ms, each.threat == each.latest.threat)) else continue
    for name in names {
      if saved.get(name) is some(own) and own != shared { saved.put(name, shared) }
    }
  }
}
