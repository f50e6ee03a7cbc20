// These tests follow the warnings through a series of reports, with no network and no disk.
import json
import ./plant { Layout, Name }
import ./subscription { Notice, Subscription }

const fridges: Str = embed "../examples/fridges.json"

data Broker { plant: Plant, state: State, now: Moment }

fn plant_from(text: Str) -> Plant { Plant(json.decode<Layout>(text)) }

fn new_broker() -> Broker {
  var broker = Broker { plant: plant_from(fridges), state: State(), now: Moment.epoch() + 24h }
  start(edit broker.state, broker.plant, broker.now)
  broker
}

fn Broker.start_again_with(edit self, layout: Str) {
  @plant = plant_from(layout)
  start(edit @state, @plant, @now)
}

fn Broker.report(edit self, line: Str) {
  :report(report) = protocol.parse(@plant, line) else panic("that's not a report")
  apply(edit @state, @plant, report, @now)
}

fn Broker.warning(self, station: Name) -> Text {
  warning = @state.warnings.get(station) else return "none"
  "{warning.threat.trouble.name} by {warning.threat.stop} in {warning.minutes_left(@now)}"
}

fn Broker.ask(self, line: Str) -> Text {
  :query(query) = protocol.parse(@plant, line) else panic("that's not a query")
  answer(@state, @plant, query)
}

test "a stop warns the other stations until it ends" {
  var broker = new_broker()
  broker.report("STOP doors")
  expect broker.warning("doors") == "none"
  expect broker.warning("join") == "starved by doors in 4"
  expect broker.warning("pack") == "starved by doors in 9"
  expect broker.warning("cabinets") == "blocked by doors in 14"

  broker.report("RESTART doors")
  expect broker.state.warnings.size() == 0
}

test "a warning counts down by the clock, and stays at 0" {
  (elapsed, minutes) = each((1ms, 4), (59_999ms, 4), (1m, 3), (239s, 1), (4m, 0), (8h, 0), (-1h, 4))
  var broker = new_broker()
  broker.report("STOP doors")
  broker.now += elapsed
  expect broker.warning("join") == "starved by doors in {minutes}"
}

test "a count corrects the countdown, whether the station is ahead of it or behind" {
  (total, minutes) = each((1, 3), (3, 1), (4, 0), (9, 0))
  var broker = new_broker()
  broker.report("STOP doors")
  broker.now += 2m
  broker.report("COUNT join {total}")
  expect broker.warning("join") == "starved by doors in {minutes}"
}

test "a recount corrects the countdown, whether it finds more pieces or fewer" {
  found = each(0, 1, 9)
  var broker = new_broker()
  broker.report("STOP doors")
  broker.now += 2m
  broker.report("RECOUNT door-belt {found}")
  expect broker.warning("join") == "starved by doors in {found}"
}

test "a report that leaves a station's forecast alone doesn't restart its countdown" {
  var broker = new_broker()
  broker.report("STOP doors")
  broker.now += 3m
  broker.report(each("STOP doors", "COUNT join 0", "COUNT pack 3", "RESET join 7", "STOP pack"))
  expect broker.warning("join") == "starved by doors in 1"
}

test "a second stop never gives a station more time" {
  var broker = new_broker()
  broker.report("STOP cabinets")
  broker.now += 8m

  // By the counts there are fewer doors than cabinets, but the cabinets have been going down.
  for line in ["STOP doors", "COUNT pack 1", "RESTART doors"] {
    broker.report(line)
    expect broker.warning("join") == "starved by cabinets in 2"
  }
}

test "when the nearer of two stops ends, the other takes its place" {
  var broker = new_broker()
  for line in ["STOP cabinets", "STOP doors", "COUNT join 4"] { broker.report(line) }
  broker.now += 1h
  expect broker.warning("join") == "starved by doors in 0"

  broker.report("RESTART doors")
  expect broker.warning("join") == "starved by cabinets in 6"
}

test "a starved station that reports a stop doesn't take the blame from the stop that starved it" {
  var broker = new_broker()
  for line in ["STOP doors", "COUNT join 4", "STOP join", "COUNT pack 1"] { broker.report(line) }
  expect broker.warning("pack") == "starved by doors in 8"
}

test "in a tie, a stop keeps its age through a new reason, but not through a restart" {
  (first, second) = each(("cabinets", "doors"), ("doors", "cabinets"))
  var broker = new_broker()
  broker.report("RECOUNT cabinet-belt 4")
  for line in ["STOP {first}", "STOP {second}", "STOP {first} no steel", "COUNT join 1"] {
    broker.report(line)
  }

  expect broker.warning("join") == "starved by {first} in 3"

  for line in ["RESTART {first}", "STOP {first}", "COUNT join 2"] { broker.report(line) }
  expect broker.warning("join") == "starved by {second} in 2"
}

test "a stopped station has no warning, and gets one again when it restarts" {
  var broker = new_broker()
  for line in ["STOP doors", "STOP join"] { broker.report(line) }
  expect broker.warning("join") == "none"

  broker.report("RESTART join")
  expect broker.warning("join") == "starved by doors in 4"
}

test "a conveyor that's over its capacity is taken as full" {
  var broker = new_broker()
  for line in ["COUNT cabinets 50", "STOP join"] { broker.report(line) }
  expect broker.warning("cabinets") == "blocked by join in 0"
}

test "the warnings follow a change to the plant's file, and the counts outlast it" {
  var broker = new_broker()
  for line in ["COUNT join 1", "STOP doors"] { broker.report(line) }
  broker.start_again_with(fridges.replace("60", "120"))
  expect broker.warning("join") == "starved by doors in 6"

  broker.start_again_with(fridges.replace(`"doors"`, `"new-doors"`))
  expect broker.state.warnings.size() == 0 and broker.state.stops.size() == 0
}

// The cabinets have been stopped for so long that they keep the blame, though by the counts the
// doors run out first. So a change to the cabinets' conveyor leaves the forecasts as they are.
fn blaming_the_older_stop() -> Broker {
  var broker = new_broker()
  broker.report("STOP cabinets")
  broker.now += 8m
  broker.report("STOP doors")
  broker
}

test "a warning ends if the plant's file no longer has its conveyor, or ties it to its stop" {
  var renamed = blaming_the_older_stop()
  renamed.start_again_with(fridges.replace("cabinet-belt", "new-belt"))
  expect renamed.warning("join") == "starved by doors in 4"
  expect renamed.warning("pack") == "starved by cabinets in 7"

  var cut_off = blaming_the_older_stop()
  lines = fridges.lines().filter(line => not line.contains("cabinet-belt"))
  cut_off.start_again_with(lines.join("\n"))
  expect cut_off.warning("join") == "starved by doors in 4"
  expect cut_off.warning("pack") == "starved by doors in 9"

  var reversed = blaming_the_older_stop()
  reversed.start_again_with(fridges.replace(`"cabinets", "to": "join"`, `"join", "to": "cabinets"`))
  expect reversed.warning("join") == "starved by doors in 4"
}

test "a station and a conveyor that come back into the plant's file still have their counts" {
  var broker = new_broker()
  for line in ["COUNT doors 3", each("STOP doors", "STOP join")] { broker.report(line) }
  broker.start_again_with(fridges.replace("door", "lid"))
  broker.start_again_with(fridges)
  expect broker.ask("STATION doors") == "OK running 3"

  broker.report("COUNT doors 4")
  expect broker.ask("CONVEYOR door-belt") == "OK 8 8 0"
}

// ## Whole shifts

type Station = cabinets | doors | join | pack
type Few = Int where 0 <= it <= 12

table Belt | label: Str     | from: Station | to: Station | starts_with: Int {
  cabinet  | "cabinet-belt" | :cabinets     | :join       | 10
  door     | "door-belt"    | :doors        | :join       | 4
  fridge   | "fridge-belt"  | :join         | :pack       | 5
}

type Event =
  | stop(Station)
  | restart(Station)
  | make(Station, Few)
  | reset(Station)
  | recount(Belt, Few)
  | pass_time(minutes: Few)
  | broker_restarts
  | subscriber_reads

// What really happened, by position in Station and Belt.
data Floor { counters: List<Int>, counts: List<Int>, stopped: List<Name> }

// Returns the report that the event causes, if any.
fn Floor.undergo(edit self, event: Event) -> Text? {
  match event {
    :stop(station) => {
      @stopped.push_unique(station.name)
      "STOP {station.name}"
    }
    :restart(station) => {
      @stopped.retain(name => name != station.name)
      "RESTART {station.name}"
    }
    :make(station, pieces) => {
      @counters[Int(station)] += pieces
      for belt in Belt.all {
        if belt.from == station { @counts[Int(belt)] += pieces }
        if belt.to == station { @counts[Int(belt)] -= pieces }
      }

      "COUNT {station.name} {@counters[Int(station)]}"
    }
    :reset(station) => {
      @counters[Int(station)] = 0
      "RESET {station.name} 0"
    }
    :recount(belt, found) => {
      @counts[Int(belt)] = found
      "RECOUNT {belt.label} {found}"
    }
    :pass_time(_) | :broker_restarts | :subscriber_reads => none
  }
}

test "through any shift, the counts are right and a subscriber is left with no stale warning" (
  events: List<Event>,
) {
  var broker = new_broker()
  var floor = Floor {
    counters: [0, 0, 0, 0],
    counts: Belt.all.map(belt => belt.starts_with),
    stopped: [],
  }

  var subscriber = Subscription(), screen = Map<Name, Notice>()
  own: List<Name> = ["cabinets", "join"]
  for station in own { subscriber.watch(station) }

  for event in events + [Event.subscriber_reads] {
    if floor.undergo(event) is some(line) {
      for _ in 0..2 { broker.report(line) }  // as if the first reply were lost
    }

    if event is :pass_time(minutes) { broker.now += 1m * minutes }
    if event is :broker_restarts { broker.start_again_with(fridges) }
    for belt in Belt.all {
      expect broker.state.tally(broker.plant.conveyors[Int(belt)]).count()
        == floor.counts[Int(belt)]
    }

    if event is not :subscriber_reads { continue }
    for station, notice in subscriber.take_news(broker.state, broker.now) {
      screen[station] = notice
    }

    expect screen.keys() == own
    for station, notice in screen {
      // Every station of this plant is tied to all the others.
      is_threatened = not floor.stopped.is_empty() and not floor.stopped.has(station)
      match notice {
        :clear => expect not is_threatened
        :warn(threat, ..) => expect is_threatened and floor.stopped.has(threat.stop)
      }
    }
  }
}
