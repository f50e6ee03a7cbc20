import json
import ./commands
import ./plant { Layout }

const foam: Str = embed "../examples/foam.json"

test "a slowdown that an earlier build saved among the halts keeps its countdown" {
  (plant, now) = (Plant(json.decode<Layout>(foam)), Moment.epoch() + 24h)
  var state = State()
  commands.start(edit state, plant, now)
  commands.apply(edit state, plant, :stop(1, "gun"), now)
  swap(edit state.halts, edit state.slowdowns)

  commands.start(edit state, plant, now + 10m)
  expect state.halts.size() == 0
  expect state.slowdowns.get("shell")?.minutes_left(now + 10m) == 14
}
