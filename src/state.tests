import ./commands
import ./plants { foam, plant_from }

test "a slowdown that an earlier build saved among the halts keeps its countdown" {
  (plant, now) = (plant_from(foam), Moment.epoch() + 24h)
  var state = State()
  commands.start(edit state, plant, now)
  commands.apply(edit state, plant, :stop(1, "gun"), now)
  for (name, warning) in state.slow_warnings.all().to_list() {
    Warning { due_ms, work_ms, .. } = warning
    Threat { stop, trouble, conveyor } = warning.threat
    threat = OldThreat { stop, trouble, conveyor, effect: :slowdown }
    latest = OldForecast { threat, time_ms: warning.latest.time_ms, work_ms }
    state.old_warnings.put(name, OldWarning { threat, due_ms, latest, work_ms })
    state.slow_warnings.remove(name)
  }

  commands.start(edit state, plant, now + 10m)
  expect state.old_warnings.size() == 0 and state.halt_warnings.size() == 0
  expect state.slow_warnings.get("shell")?.minutes_left(now + 10m) == 14
}
