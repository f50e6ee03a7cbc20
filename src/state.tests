import ./broker { broker_after }
import ./plants { foam }

test "a slowdown that an earlier build saved among the halts keeps its countdown" {
  var broker = broker_after(["STOP foam-a gun"])
  edit state = broker.state
  for (name, warning) in state.slow_warnings.all().to_list() {
    Warning { due_ms, work_ms, .. } = warning
    Threat { stop, trouble, conveyor } = warning.threat
    threat = OldThreat { stop, trouble, conveyor, effect: :slowdown }
    latest = OldForecast { threat, time_ms: warning.latest.time_ms, work_ms }
    state.old_warnings.put(name, OldWarning { threat, due_ms, latest, work_ms })
    state.slow_warnings.remove(name)
  }

  broker.now += 10m
  broker.start_again_with(foam)
  expect broker.state.old_warnings.size() == 0 and broker.state.halt_warnings.size() == 0
  expect broker.notice("shell") == "SLOW shell blocked 14 shells foam-a gun"
}
