// What the broker saves. Rows are kept by name, so that they outlast a change to the plant's file.
part state/stops, state/counts, state/earlier_builds

import server/saved_state
import server/store
import ./forecast { slowest_cycle_ms }
import ./outdated
import ./paces { Effect }
import ./plant { Conveyor, Load, Name, Plant, Station, StationId, StepId }
import ./rejection { Rejection }
import ./situation { Situation, foresees_halts }
import ./slack { Trouble }
import ./stops { Reason, Stop, Stops, has_effect, is_stopped }
import ./warnings { Forecast, News, Threat, Warning, Warnings }

pub type State {
  pub readonly stops: Stops = store.Table(),
  newest_ended_stop: Int = 0,  // The highest number of the stops that have ended.
  counters: store.Table<Name, Total> = store.Table(),  // The last total that each station reported.
  tallies: store.Table<Name, Tally> = store.Table(),

  // A station that will be slowed before it halts has a warning in each.
  pub readonly halt_warnings: Warnings = store.Table(),
  pub readonly slow_warnings: Warnings = store.Table(),

  // These are emptied at startup. See state/earlier_builds.stet.
  old_warnings: store.Table<Name, OldWarning> = store.Table(),
  old_slowdowns: store.Table<Name, OldWarning> = store.Table(),
}

pub fn State.new() -> State { State {} }

pub fn State.warnings(self, effect: Effect) -> edit Warnings {
  match effect {
    :halt => @halt_warnings
    :slowdown => @slow_warnings
  }
}

pub State is saved_state.Stored {
  fn rules(before: State, after: State, edit _tx: saved_state.Tx) {
    proved require if before.blames_only_stops() { after.blames_only_stops() }
  }
}

// No warning outlasts its stop.
pub spec fn State.blames_only_stops(self) -> Bool {
  @blames_only_stops_in(:halt) and @blames_only_stops_in(:slowdown)
}

spec fn State.blames_only_stops_in(self, effect: Effect) -> Bool {
  every name: Name {
    if @warnings(effect).row(name) is some(warning) { @stops.row(warning.threat.stop) is not none }
  }
}

pub proof fn new_state_blames_only_stops() { claim State {}.blames_only_stops() }

pub const database = saved_state.Database<State>.new()

// ## Warnings

// Brings every station's warnings up to date.
pub fn State.revise_warnings(edit self, plant: Plant, news: News, now: Moment) {
  claim if (old self).blames_only_stops() { @blames_only_stops() }
  claim if (old self).warns_only_within(plant) { @warns_only_within(plant) }
  claim @warns_in_time(plant, now)
  claim @has_real_forecasts(plant, :halt) and @has_real_forecasts(plant, :slowdown)
  claim if (old self).blames_rightly(plant)
      or (news is :counts
        and (old self).has_real_older_threats(plant, :halt)
        and (old self).has_real_older_threats(plant, :slowdown)) {
    @blames_rightly(plant)
  }

  claim @has_carried_on(old self, plant, :halt, news, now)
  claim @has_carried_on(old self, plant, :slowdown, news, now)

  stops = copy @stops
  situation = Situation(plant, stops, @loads(plant))
  @follow(situation, :halt, news, now)
  @follow(situation, :slowdown, news, now)

  prove @warns_in_time(plant, now) by { foreseen_is_warned(situation, self, now) }
}

// It only writes the rows that change, since a write wakes the station's subscribers.
fn State.follow(edit self, situation: Situation, effect: Effect, news: News, now: Moment) {
  spec plant = situation.plant
  spec forecasts = situation.forecasts(effect)
  claim @has_changed_only(old self, effect)
  claim if (old self).blames_only_stops_in(effect) { @blames_only_stops_in(effect) }
  claim if (old self).is_within_in(plant, effect) { @is_within_in(plant, effect) }
  claim @has_real_forecasts(plant, effect)
  claim if (old self).blames_rightly_in(plant, effect)
      or (news is :counts and (old self).has_real_older_threats(plant, effect)) {
    @blames_rightly_in(plant, effect)
  }

  claim @has_carried_on(old self, plant, effect, news, now)
  claim @has_followed(old self, plant, effect, forecasts, news, now)
  claim every id, station in plant.stations {
    follows_from(@warnings(effect).row(station.name), forecasts[id], now)
  }

  for id, found in situation.forecasts(effect) {
    invariant every i in id..forecasts.size {
      @warnings(effect).row(plant.stations[i].name)
        == (old self).warnings(effect).row(plant.stations[i].name)
    }

    invariant every i in 0..id {
      each = plant.stations[i].name
      has_known_threat(
        @warnings(effect).row(each),
        (old self).warnings(effect).row(each),
        forecasts[i],
        news,
      )
    }

    name = situation.plant.stations[id].name
    saved = @warnings(effect).get(name)
    latest = found else {
      if saved is not none { @warnings(effect).remove(name) }
      continue
    }

    revised = warnings.revise(saved, latest, news, now)
    if saved != revised { @warnings(effect).put(name, revised) }
  }
}

// Forgets each warning that's for, or blames, a station that's no longer in the plant's file. Stops
// and counts are kept, so that starting with the wrong file doesn't lose them.
pub fn State.forget_warnings_outside(edit self, plant: Plant) {
  forget_outside(edit @halt_warnings, plant)
  forget_outside(edit @slow_warnings, plant)
}

fn forget_outside(edit saved: Warnings, plant: Plant) {
  claim every name: Name {
    was = (old saved).row(name)
    saved.row(name) == if is_within(plant, name, was) { was } else { none }
  }

  for name in saved.all().keys() {
    if saved.get(name) is some(warning)
        and (plant.find_station(name) is none or plant.find_station(warning.threat.stop) is none) {
      saved.remove(name)
    }
  }
}

pub fn State.forget_outdated_warnings(edit self, plant: Plant) {
  situation = Situation(plant, @stops, @loads(plant))
  for effect in Effect.all { outdated.forget(edit @warnings(effect), effect, situation) }
}

pub fn State.correct_outdated_warnings(edit self, plant: Plant) {
  situation = Situation(plant, @stops, @loads(plant))
  for effect in Effect.all { outdated.correct(edit @warnings(effect), effect, situation) }
}

// A member that restarts, or is moved into a bank, joins the countdown that's under way. That's the
// shortest of the members', or in a tie one that still blames an older stop.
pub fn State.share_countdowns(edit self, plant: Plant) {
  proved require @blames_rightly(plant)
  claim @blames_rightly(plant) and @has_kept_countdowns(old self, plant)

  @share_within_banks(plant, :halt)
  @share_within_banks(plant, :slowdown)
}

fn State.share_within_banks(edit self, plant: Plant, effect: Effect) {
  proved require @blames_rightly_in(plant, effect)
  claim @has_changed_only(old self, effect)
  claim @blames_rightly_in(plant, effect) and @has_kept_countdowns_in(old self, plant, effect)

  for step in plant.steps {
    invariant @has_kept_countdowns_in(old self, plant, effect)

    if step.members.size == 1 { continue }
    names = step.members.map(member => plant.stations[member].name)
    standing = names.filter_map(name => @warnings(effect).get(name))
    shared = standing.min_by(each => (each.due_ms, each.threat == each.latest.threat)) else continue
    for name in names {
      if @warnings(effect).get(name) is some(own) and own != shared {
        @warnings(effect).put(name, shared)
      }
    }
  }
}

// ## For proofs

// Only the plant's stations have warnings, and only their stops are blamed.
pub spec fn State.warns_only_within(self, plant: Plant) -> Bool {
  @is_within_in(plant, :halt) and @is_within_in(plant, :slowdown)
}

spec fn State.is_within_in(self, plant: Plant, effect: Effect) -> Bool {
  every name: Name { is_within(plant, name, @warnings(effect).row(name)) }
}

spec fn is_within(plant: Plant, station: Name, saved: Warning?) -> Bool {
  warning = saved else return true
  plant.find_station(station) is not none and plant.find_station(warning.threat.stop) is not none
}

// A stopped station has no warning. Every other one that conveyors tie to a stopped step is warned
// of a halt, and next to that step it's due by the time that the parts or the room between them can
// last.
pub spec fn State.warns_in_time(self, plant: Plant, now: Moment) -> Bool {
  (every station in plant.stations {
    @stops.row(station.name) is none
      or (@halt_warnings.row(station.name) is none and @slow_warnings.row(station.name) is none)
  })
    and every conveyor in plant.conveyors {
      @tallies.row(conveyor.name) is some(tally)
        and @is_warned(plant, conveyor.from, conveyor.to, tally.entered - tally.left, now)
        and @is_warned(
          plant,
          conveyor.to,
          conveyor.from,
          conveyor.capacity - (tally.entered - tally.left),
          now,
        )
    }
}

// Every warning blames a step that's stopped if it's of a halt, and one that isn't if it's of a
// slowdown. So no WARN blames a bank that has a running member, and only a bank causes a SLOW.
pub spec fn State.blames_rightly(self, plant: Plant) -> Bool {
  @blames_rightly_in(plant, :halt) and @blames_rightly_in(plant, :slowdown)
}

spec fn State.blames_rightly_in(self, plant: Plant, effect: Effect) -> Bool {
  every station in plant.stations {
    if @warnings(effect).row(station.name) is some(warning) {
      has_effect(@stops, plant, warning.threat.stop, effect)
    }
  }
}

// The same, of the warnings that blame an older stop than their forecasts do.
pub spec fn State.has_real_older_threats(self, plant: Plant, effect: Effect) -> Bool {
  every station in plant.stations {
    if @warnings(effect).row(station.name) is some(warning) {
      warning.threat == warning.latest.threat
        or has_effect(@stops, plant, warning.threat.stop, effect)
    }
  }
}

// Each warning's latest forecast is real.
pub spec fn State.has_real_forecasts(self, plant: Plant, effect: Effect) -> Bool {
  every station in plant.stations {
    if @warnings(effect).row(station.name) is some(warning) {
      has_effect(@stops, plant, warning.latest.threat.stop, effect)
    }
  }
}

// Each station's warning of this effect has been revised by its forecast, or has none.
spec fn State.has_followed(
  self,
  before: State,
  plant: Plant,
  effect: Effect,
  forecasts: [Forecast?],
  news: News,
  now: Moment,
) -> Bool {
  forecasts.size == plant.stations.size and every id, station in plant.stations {
    was = before.warnings(effect).row(station.name)
    @warnings(effect).row(station.name)
      == forecasts[id].map(latest => warnings.revise(was, latest, news, now))
  }
}

// Each warning of this effect carries on the station's last one, or has its forecast's full time.
pub spec fn State.has_carried_on(
  self,
  before: State,
  plant: Plant,
  effect: Effect,
  news: News,
  now: Moment,
) -> Bool {
  every station in plant.stations {
    if @warnings(effect).row(station.name) is some(warning) {
      match before.warnings(effect).row(station.name) {
        some(was) => warning.carries_on(was, news, now)
        none => warning.due_ms == now.ms() + warning.latest.time_ms
          and warning.latest.work_ms <= warning.latest.time_ms
      }
    }
  }
}

spec fn State.has_changed_only(self, before: State, effect: Effect) -> Bool {
  match effect {
    :halt => identical(@slow_warnings, before.slow_warnings)
    :slowdown => identical(@halt_warnings, before.halt_warnings)
  }
}

// No warning has begun, ended or been put off, and any that has changed is
// real.
pub spec fn State.has_kept_countdowns(self, before: State, plant: Plant) -> Bool {
  @has_kept_countdowns_in(before, plant, :halt)
    and @has_kept_countdowns_in(before, plant, :slowdown)
}

spec fn State.has_kept_countdowns_in(self, before: State, plant: Plant, effect: Effect) -> Bool {
  every name: Name {
    @warnings(effect).row(name) == before.warnings(effect).row(name)
      or (@warnings(effect).row(name) is some(warning)
        and before.warnings(effect).row(name) is some(was)
        and warning.due_ms <= was.due_ms
        and has_effect(before.stops, plant, warning.threat.stop, effect))
  }
}

spec fn follows_from(saved: Warning?, found: Forecast?, now: Moment) -> Bool {
  latest = found else return saved is none
  saved is some(warning) and warning.due_ms <= now.ms() + latest.time_ms
}

// A warning has its forecast's threat, or keeps its own. After a count, that's only an older one.
spec fn has_known_threat(saved: Warning?, before: Warning?, found: Forecast?, news: News) -> Bool {
  warning = saved else return true
  (found is some(latest) and warning.threat == latest.threat)
    or (before is some(was)
      and warning.threat == was.threat
      and (news is :stops or was.threat != was.latest.threat))
}

proof fn foreseen_is_warned(situation: Situation, after: State, now: Moment) {
  spec plant = situation.plant
  spec forecasts = situation.halts

  require identical(situation.stops, after.stops), after.are_loads(plant, situation.loads)
  require foresees_halts(forecasts, after.stops, plant, situation.loads)
  require every id, station in plant.stations {
    follows_from(after.halt_warnings.row(station.name), forecasts[id], now)
      and (after.stops.row(station.name) is none or after.slow_warnings.row(station.name) is none)
  }

  claim after.warns_in_time(plant, now)
}

// `step` can only get `slack` pieces ahead of its `neighbor`.
spec fn State.is_warned(
  self,
  plant: Plant,
  neighbor: StepId,
  step: StepId,
  slack: Int,
  now: Moment,
) -> Bool {
  every station in plant.stations {
    if station.step == step and @stops.row(station.name) is none {
      if is_stopped(@stops, plant, neighbor) {
        @halt_warnings.row(station.name) is some(warning)
          and warning.due_ms <= now.ms() + max(slack, 0) * slowest_cycle_ms(plant)
      } else {
        @halt_warnings.row(station.name) is not none or every other in plant.stations {
          other.step != neighbor or @halt_warnings.row(other.name) is none
        }
      }
    }
  }
}
