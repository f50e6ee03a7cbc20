// What one subscriber has been told about each of its stations. It's sent whatever differs from the
// saved state, so there's no queue to overflow, and one that reads slowly skips to the latest news.
import ./paces { Effect }
import ./plant { Name }
import ./state { State }
import ./stops { Reason }
import ./warnings { Threat, Warning }

// A warning is sent as WARN or SLOW, by its effect.
pub type Notice = clear | warning(effect: Effect, threat: Threat, minutes: Int, reason: Reason)

// A warning of more minutes than this is held back, unless the subscriber is following it.
pub type Limit = Int where 0 <= it <= 1_440

// A subscriber that has been warned follows the station's warnings beyond its limit, for as long as
// the stop in its last notice goes on.
data Told {
  notice: Notice = :clear,
  stop_number: Int? = none,  // That stop's, which tells it from the same station's next one.
  is_owed: Bool = false,     // The next notice is sent even if it's the same.
}

pub type Subscription { told: Map<Name, Told> = Map(), pub readonly limit: Limit? = none }

pub fn Subscription.new() -> Subscription { Subscription {} }

pub fn Subscription.is_empty(self) -> Bool { @told.is_empty() }

// The next news will include this station, even if all is clear. That's how a subscriber that was
// warned on an earlier connection hears that the warning has ended.
pub fn Subscription.watch(edit self, station: Name) {
  claim @told.get(station) == Told { ..((old @told).get(station) else Told {}), is_owed: true }
  claim every other: Name {
    other == station or @told.get(other) == (old @told).get(other)
  }

  @told.get_or_insert(station, Told {}).is_owed = true
}

pub fn Subscription.set_limit(edit self, limit: Limit?) {
  spec is_narrower = limit is some(most) and not (old @limit is some(was) and was <= most)

  // It remembers what it was told, so only the notices that the new limit changes are news. It
  // stops following them just when the limit is narrower.
  claim @limit == limit
  claim every station: Name {
    @told.get(station) == (old @told).get(station).map(was => {
      if is_narrower { Told { ..was, stop_number: none } } else { was }
    })
  }

  if limit is some(most) and (@limit is none or @limit is some(was) and most < was) {
    for _, edit told in @told { told.stop_number = none }
  }

  @limit = limit
}

// This is also true if only a notice's stop has been replaced, so that `take_news` follows the new
// one.
pub fn Subscription.has_news(self, state: State, now: Moment) -> Bool {
  claim result == any station, told in @told { told != told.updated(state, station, @limit, now) }

  @told.any((station, told) => told != told.updated(state, station, @limit, now))
}

// How long until the clock alone may make news. That includes the warnings that are held back.
pub fn Subscription.until_next_minute(self, state: State, now: Moment) -> Duration {
  waits = @told.map((station, _) => {
    min(
      state.halt_warnings.get(station)?.until_next_minute(now) else forever,
      state.slow_warnings.get(station)?.until_next_minute(now) else forever,
    )
  })

  waits.min() else forever
}

// A subscriber that sleeps for `until_next_minute` is awake when a warning comes within its limit.
pub proof fn no_warning_comes_close_unnoticed(
  subscription: Subscription,
  state: State,
  station: Name,
  effect: Effect,
  now: Moment,
  later: Moment,
) {
  require subscription.told.has(station)
  require now.ms() >= 0,
    state.warnings(effect).row(station) is some(warning) and warning.due_ms >= 0
  require now.ms() <= later.ms() < now.ms() + subscription.until_next_minute(state, now).ms()
  claim is_close(state.warnings(effect).row(station), subscription.limit, later)
    == is_close(state.warnings(effect).row(station), subscription.limit, now)
}

// Returns the notices to send, and takes them as sent.
pub fn Subscription.take_news(edit self, state: State, now: Moment) -> Map<Name, Notice> {
  // A subscriber hears only the current notices, and only for the stations that it watches.
  claim every station, notice in result {
    (old @told).get(station) is some(told)
      and notice == told.updated(state, station, @limit, now).notice
  }

  // It hears of every change, and goes on watching the same stations.
  claim every station, told in old @told {
    next = told.updated(state, station, @limit, now)
    result.has(station) == (told.is_owed or told.notice != next.notice)
      and @told.get(station) == next
  }

  claim every station, _ in @told { (old @told).has(station) }
  claim @limit == old @limit

  // Nobody is paged about something that's further off than they asked for, unless they were
  // already following the station's warnings.
  claim every station, told in old @told {
    if result.get(station) is some(:warning(_, _, minutes, _)) and @limit is some(most) {
      minutes <= most or is_following(told, state)
    }
  }

  // Nor do they hear of such a warning's end.
  claim every station, told in old @told {
    if told.notice is :clear and not has_warning_within(state, station, @limit, now) {
      told.is_owed or not result.has(station)
    }
  }

  // Nobody is left believing that a station is clear once a halt or a slowdown is within the limit,
  // or while it has any warning and the stop in their last notice goes on.
  claim every station, told in old @told {
    if is_warranted(told, state, station, @limit, now) {
      (result.get(station) else told.notice) is :warning(..)
    }
  }

  // Otherwise nobody is left believing a warning.
  claim every station, told in old @told {
    if not is_warranted(told, state, station, @limit, now) {
      (result.get(station) else told.notice) is :clear
    }
  }

  var news = Map<Name, Notice>()
  for station, edit told in @told {
    invariant every each, was in old @told {
      if _rest.has(each) {
        @told.get(each) == was and not news.has(each)
      } else {
        after = was.updated(state, each, @limit, now)
        @told.get(each) == after
          and news.get(each)
            == if was.is_owed or was.notice != after.notice { after.notice } else { none }
      }
    }

    next = told.updated(state, station, @limit, now)
    if told.is_owed or told.notice != next.notice { news[station] = next.notice }
    told = next
  }

  news
}

// Returns what the subscriber will have been told once it has the station's current notice.
fn Told.updated(self, state: State, station: Name, limit: Limit?, now: Moment) -> Told {
  claim not result.is_owed
  claim match @next_warning(state, station, limit, now) {
    none => result == Told {}
    some((kind, saved)) => is_following(result, state)
      and result.notice is :warning(effect, threat, minutes, reason)
      and effect == kind
      and threat == saved.threat
      and minutes == saved.minutes_left(now)
      and state.stops.row(threat.stop)?.reason == reason
  }

  (effect, warning) = @next_warning(state, station, limit, now) else return Told {}
  stop = state.stops.get(warning.threat.stop) else panic("a warning doesn't outlast its stop")
  notice = Notice.warning(effect, warning.threat, warning.minutes_left(now), stop.reason)
  Told { notice, stop_number: stop.number }
}

// Picks which of the station's warnings the subscriber should have, if any.
fn Told.next_warning(
  self,
  state: State,
  station: Name,
  limit: Limit?,
  now: Moment,
) -> (Effect, Warning)? {
  claim (result is not none) == is_warranted(self, state, station, limit, now)
  claim if result is some((effect, warning)) { state.warnings(effect).row(station) == warning }

  // A halt within the limit comes first. Otherwise it's the kind that the subscriber is following,
  // or the other if that's all there is, or else a slowdown within the limit.
  claim if is_close(state.halt_warnings.row(station), limit, now) {
    result is some((:halt, _))
  } else if is_following(self, state) and @notice is :warning(heard, ..) {
    state.warnings(heard).row(station) is none or result?.0 == heard
  } else {
    result is none or result is some((:slowdown, _))
  }

  halt = saved_warning(state, :halt, station)
  if is_within_limit(halt, limit, now) { return halt }

  slowdown = saved_warning(state, :slowdown, station)
  match @followed(state) {
    some(:halt) => halt else slowdown
    some(:slowdown) => slowdown else halt
    none => if is_within_limit(slowdown, limit, now) { slowdown } else { none }
  }
}

fn saved_warning(state: State, effect: Effect, station: Name) -> (Effect, Warning)? {
  (effect, try state.warnings(effect).get(station))
}

fn is_within_limit(saved: (Effect, Warning)?, limit: Limit?, now: Moment) -> Bool {
  (_, warning) = saved else return false
  most = limit else return true
  warning.minutes_left(now) <= most
}

// The kind of the last notice, if the subscriber is still following it.
fn Told.followed(self, state: State) -> Effect? {
  :warning(effect, threat, ..) = @notice else return none
  stop = try state.stops.get(threat.stop)
  if @stop_number == stop.number { effect } else { none }
}

// ## For proofs

// The station is watched, and the next news will include it.
pub spec fn Subscription.is_owed(self, station: Name) -> Bool {
  @told.get(station) is some(told) and told.is_owed
}

spec fn is_following(told: Told, state: State) -> Bool {
  told.notice is :warning(_, threat, ..)
    and state.stops.row(threat.stop) is some(stop)
    and told.stop_number == stop.number
}

// Whether the subscriber should have a warning about the station.
spec fn is_warranted(told: Told, state: State, station: Name, limit: Limit?, now: Moment) -> Bool {
  has_warning_within(state, station, if is_following(told, state) { none } else { limit }, now)
}

spec fn has_warning_within(state: State, station: Name, limit: Limit?, now: Moment) -> Bool {
  is_close(state.halt_warnings.row(station), limit, now)
    or is_close(state.slow_warnings.row(station), limit, now)
}

spec fn is_close(saved: Warning?, limit: Limit?, now: Moment) -> Bool {
  warning = saved else return false
  minutes = limit else return true
  min(warning.due_ms - now.ms(), warning.latest.time_ms) <= minutes * 60_000
}
