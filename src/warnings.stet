// A forecast says how long a station would last on the counts as they stand. A warning fixes that
// to the clock, so that it goes on counting down while no counts arrive.
import server/store
import ./paces { Effect }
import ./plant { Conveyor, Load, Name, Plant, StepId }
import ./slack { Lead, Trouble }
import ./stops { Stops, has_effect }

const minute_ms = 60_000

// The stop at the station `stop` will leave another one starved or blocked at `conveyor`. Whether
// that halts it or only slows it goes by the table that holds the warning.
pub data Threat { stop: Name, trouble: Trouble, conveyor: Name }

// Returns how many more pieces the step can make, or none if the stop wouldn't leave it in this
// trouble at this conveyor. `leads` are over the threat's stop alone.
pub fn Threat.pieces_left(self, plant: Plant, loads: [Load], leads: [Lead?], step: StepId) -> Int? {
  id = try plant.find_conveyor(@conveyor)
  Conveyor { from, to, capacity, .. } = plant.conveyors[id]
  fed = try leads[from]?.pieces
  used = try leads[to]?.pieces
  match @trouble {
    :starved if to == step and loads[id] + fed - used == 0 => used
    :blocked if from == step and loads[id] + fed - used == capacity => fed
    :starved | :blocked => none
  }
}

// `work_ms` is how long the station's last pieces would take if it never waited for a slower one.
// In a slowdown, those are the pieces that it can gain on the bank.
pub data Forecast { threat: Threat, time_ms: Int, work_ms: Int }

// `due_ms` is since 1970, and isn't a Moment because it may be further off than one can hold.
// `latest` is the station's latest forecast, which this warning may be older than. So it can
// be about another threat, and `work_ms` is the figure for the warning's own.
pub data Warning { threat: Threat, due_ms: Int, latest: Forecast, work_ms: Int }

// The warnings of one effect, by station.
pub type Warnings = store.Table<Name, Warning>

// What brought about a new forecast.
pub type News = stops | counts

// Returns the station's warning after a new forecast. `standing` is the station's warning so far,
// unless the stop that it blames has ended.
//
// A forecast doesn't know of the pieces that were made since the last count, so starting the
// countdown again would hand back time that's been used. Only counts that change the forecast can
// put a standing warning off.
pub fn revise(standing: Warning?, forecast: Forecast, news: News, now: Moment) -> Warning {
  proved require forecast.work_ms <= forecast.time_ms

  // A warning never allows more time than its forecast does, or more because of a stop or a
  // restart.
  claim result.due_ms <= now.ms() + forecast.time_ms
  claim if standing is some(before) and news is :stops { result.due_ms <= before.due_ms }

  // Counts that change a station's forecast leave it time to make its last pieces.
  claim if news is :counts and standing?.latest != forecast {
    result.due_ms >= now.ms() + forecast.work_ms
  }

  // The countdown goes on if it was already as short as the forecast's, and no count has changed
  // the forecast's threat or time. Otherwise it starts again.
  claim result.latest == forecast
  claim if standing is some(before)
      and before.due_ms <= now.ms() + forecast.time_ms
      and (news is :stops
        or (before.latest.threat == forecast.threat
          and before.latest.time_ms == forecast.time_ms)) {
    result.threat == before.threat
      and if news is :stops or before.latest == forecast {
        result.due_ms == before.due_ms
      } else {
        result.due_ms == max(before.due_ms, now.ms() + forecast.work_ms)
      }
  } else {
    result.threat == forecast.threat and result.due_ms == now.ms() + forecast.time_ms
  }

  Forecast { threat, time_ms, work_ms } = forecast
  fresh = Warning { threat, due_ms: now.ms() + time_ms, latest: forecast, work_ms }
  warning = standing else return fresh
  if fresh.due_ms < warning.due_ms { return fresh }

  var revised = Warning { ..warning, latest: forecast }
  if threat == warning.threat { revised.work_ms = work_ms }
  if news is :stops or forecast == warning.latest { return revised }
  if threat != warning.latest.threat or time_ms != warning.latest.time_ms { return fresh }

  // Only its own pieces have changed. The slower station that sets its time hasn't reported, so the
  // countdown goes on, as far as those pieces allow.
  revised.due_ms = max(warning.due_ms, now.ms() + work_ms)
  revised
}

// The forecast is the upper limit, so that setting the clock back can't add time without end.
fn Warning.ms_left(self, now: Moment) -> Int { max(min(@due_ms - now.ms(), @latest.time_ms), 0) }

// Rounds up, so that 0 means that the time has come.
pub fn Warning.minutes_left(self, now: Moment) -> Int {
  claim result >= 0
  claim (result == 0) == (@due_ms <= now.ms() or @latest.time_ms <= 0)
  claim if result > 0 {
    (result - 1) * 60_000 < min(@due_ms - now.ms(), @latest.time_ms) <= result * 60_000
  }

  @ms_left(now).ceil_div(minute_ms)
}

// How long until `minutes_left` next goes down.
pub fn Warning.until_next_minute(self, now: Moment) -> Duration {
  left = @ms_left(now)
  if left == 0 { forever } else { Duration.from_ms((left - 1) % minute_ms + 1) }
}

// ## For proofs

// A subscriber that sleeps for `until_next_minute` misses no change of the minutes.
pub proof fn no_minute_is_slept_through(warning: Warning, now: Moment, later: Moment) {
  require now.ms() >= 0, warning.due_ms >= 0
  require now.ms() <= later.ms() < now.ms() + warning.until_next_minute(now).ms()
  claim warning.minutes_left(later) == warning.minutes_left(now)
}

// What news may do to the countdown of a warning that was already standing.
pub spec fn Warning.carries_on(self, was: Warning, news: News, now: Moment) -> Bool {
  if news is :stops {
    // A stop or a restart doesn't put it off.
    @due_ms <= was.due_ms
  } else if @latest.threat != was.latest.threat or @latest.time_ms != was.latest.time_ms {
    // A count that changes the forecast's threat or time starts it again.
    @due_ms == now.ms() + @latest.time_ms
  } else if @latest != was.latest {
    // One that changes only the station's last pieces leaves time for them.
    @due_ms >= now.ms() + @latest.work_ms
  } else {
    // One that leaves the forecast alone doesn't put off a warning of that same threat.
    @due_ms <= was.due_ms or was.threat != was.latest.threat
  }
}

// Every warning blames a step that's stopped if it's of a halt, and one that isn't if it's of a
// slowdown. So no WARN blames a bank that has a running member, and only a bank causes a SLOW.
pub spec fn blames_rightly(saved: Warnings, effect: Effect, stops: Stops, plant: Plant) -> Bool {
  every station in plant.stations {
    if saved.row(station.name) is some(warning) {
      has_effect(stops, plant, warning.threat.stop, effect)
    }
  }
}

// The same, of each warning's latest forecast.
pub spec fn has_real_forecasts(
  saved: Warnings,
  effect: Effect,
  stops: Stops,
  plant: Plant,
) -> Bool {
  every station in plant.stations {
    if saved.row(station.name) is some(warning) {
      has_effect(stops, plant, warning.latest.threat.stop, effect)
    }
  }
}

// No warning has begun, ended or been put off, and any that has changed blames rightly.
pub spec fn has_kept_countdowns(
  saved: Warnings,
  before: Warnings,
  effect: Effect,
  stops: Stops,
  plant: Plant,
) -> Bool {
  every name: Name {
    saved.row(name) == before.row(name)
      or (saved.row(name) is some(warning)
        and before.row(name) is some(was)
        and warning.due_ms <= was.due_ms
        and has_effect(stops, plant, warning.threat.stop, effect))
  }
}
