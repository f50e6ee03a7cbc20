// What one subscriber has been told about each of its stations. It's sent whatever differs from the
// saved state, so there's no queue to overflow, and one that reads slowly skips to the latest news.
import ./plant { Name }
import ./state { Reason, State }
import ./warnings { Threat }

// A warning is sent as WARN or SLOW, by its threat's effect.
pub type Notice = clear | warn(threat: Threat, minutes: Int, reason: Reason)

// A warning of more minutes than this is held back.
pub type Limit = Int where 0 <= it <= 1_440

// A station's notice is none until the subscriber has been sent one.
pub type Subscription { told: Map<Name, Notice?> = Map(), pub readonly limit: Limit? = none }

pub fn Subscription.new() -> Subscription { Subscription {} }

pub fn Subscription.is_empty(self) -> Bool { @told.is_empty() }

// The next news will include this station, even if all is clear. That's how a subscriber that was
// warned on an earlier connection hears that the warning has ended.
pub fn Subscription.watch(edit self, station: Name) {
  claim @told.get(station) is some(none)
  claim every other: Name {
    other == station or @told.get(other) == (old @told).get(other)
  }

  @told[station] = none
}

pub fn Subscription.set_limit(edit self, limit: Limit?) {
  // It remembers what it was told, so only the notices that the new limit changes are news.
  claim @limit == limit and identical(@told, old @told)

  @limit = limit
}

pub fn Subscription.has_news(self, state: State, now: Moment) -> Bool {
  claim result == any station, told in @told { told != current_notice(state, station, @limit, now) }

  @told.any((station, told) => told != current_notice(state, station, @limit, now))
}

// How long until the clock alone may make news. That includes the warnings that are held back.
pub fn Subscription.until_next_minute(self, state: State, now: Moment) -> Duration {
  waits = @told.filter_map((station, _) => state.warnings.get(station)?.until_next_minute(now))
  waits.min() else forever
}

// A subscriber that sleeps for `until_next_minute` is awake when a warning comes within its limit.
pub proof fn no_warning_comes_close_unnoticed(
  subscription: Subscription,
  state: State,
  station: Name,
  now: Moment,
  later: Moment,
) {
  require subscription.told.has(station)
  require now.ms() >= 0, state.warnings.row(station) is some(warning) and warning.due_ms >= 0
  require now.ms() <= later.ms() < now.ms() + subscription.until_next_minute(state, now).ms()
  claim has_warning_within(state, station, subscription.limit, later)
    == has_warning_within(state, station, subscription.limit, now)
}

// Returns the notices to send, and takes them as sent.
pub fn Subscription.take_news(edit self, state: State, now: Moment) -> Map<Name, Notice> {
  // A subscriber hears only the current notices, and only for the stations that it watches.
  claim every station, notice in result {
    (old @told).has(station) and notice == current_notice(state, station, @limit, now)
  }

  // It hears of every change, and goes on watching the same stations.
  claim every station, told in old @told {
    result.has(station) == (told != current_notice(state, station, @limit, now))
      and @told.get(station) == some(some(current_notice(state, station, @limit, now)))
  }

  claim every station, _ in @told { (old @told).has(station) }
  claim @limit == old @limit

  // Nobody is paged about something that's further off than they asked for.
  claim every _, notice in result {
    if notice is :warn(_, minutes, _) and @limit is some(most) { minutes <= most }
  }

  // Nor do they hear of such a warning's end.
  claim every station, told in old @told {
    if told is some(:clear) and not has_warning_within(state, station, @limit, now) {
      not result.has(station)
    }
  }

  // Nobody is left believing that a station is clear once its warning is within the limit.
  claim every station, told in old @told {
    if told is not some(:warn(..)) and has_warning_within(state, station, @limit, now) {
      result.get(station) is some(:warn(..))
    }
  }

  // Nobody is left believing a warning that has ended, or has moved beyond the limit.
  claim every station, told in old @told {
    if told is some(:warn(..)) and not has_warning_within(state, station, @limit, now) {
      result.get(station) == some(:clear)
    }
  }

  var news = Map<Name, Notice>()
  for station, told in @told {
    invariant every each, was in @told {
      news.has(each) == (not _rest.has(each) and was != current_notice(state, each, @limit, now))
    }

    notice = current_notice(state, station, @limit, now)
    if told != notice { news[station] = notice }
  }

  for station, notice in news {
    invariant every each, was in old @told {
      @told.get(each)
        == some(if news.has(each) and not _rest.has(each) { news.get(each) } else { was })
    }

    @told[station] = notice
  }

  news
}

spec fn has_warning_within(state: State, station: Name, limit: Limit?, now: Moment) -> Bool {
  warning = state.warnings.row(station) else return false
  minutes = limit else return true
  min(warning.due_ms - now.ms(), warning.latest.time_ms) <= minutes * 60_000
}

// A warning beyond the limit counts as clear. So it's no news to a subscriber that hasn't been
// warned, and it ends the warning of one that has.
fn current_notice(state: State, station: Name, limit: Limit?, now: Moment) -> Notice {
  claim match state.warnings.row(station) {
    none => result is :clear
    some(_) if not has_warning_within(state, station, limit, now) => result is :clear
    some(saved) => result is :warn(threat, minutes, reason)
      and threat == saved.threat
      and minutes == saved.minutes_left(now)
      and state.stops.row(threat.stop)?.reason == reason
  }

  warning = state.warnings.get(station) else return :clear
  minutes = warning.minutes_left(now)
  if limit is some(most) and minutes > most { return :clear }

  stop = state.stops.get(warning.threat.stop) else panic("a warning doesn't outlast its stop")
  :warn(warning.threat, minutes, stop.reason)
}
