// These tests follow the warnings through a series of reports, with no network and no disk.
import json
import random
import ./model { Belt, SmallBelt, SmallCycle, SmallId }
import ./plant { BankEntry, ConveyorEntry, Layout, Name, StationEntry, StationId }
import ./plants { foam, fridges, plant_from }
import ./shifts { Event, Floor, Pager, station_name }
import ./subscription { Limit, Subscription }
import ./warnings { Threat, Warning }

data Broker { plant: Plant, state: State, now: Moment }

fn new_broker(layout: Str = fridges) -> Broker {
  var broker = Broker { plant: plant_from(layout), state: State(), now: Moment.epoch() + 24h }
  start(edit broker.state, broker.plant, broker.now)
  broker
}

fn Broker.start_again_with(edit self, layout: Str) {
  @plant = plant_from(layout)
  start(edit @state, @plant, @now)
}

fn Broker.report(edit self, line: Str) {
  :report(report) = protocol.parse(@plant, line) else panic("that's not a report")
  apply(edit @state, @plant, report, @now)
}

fn Broker.warning(self, station: Name) -> Text {
  warning =
    @state.halt_warnings.get(station) else @state.slow_warnings.get(station) else return "none"
  "{warning.threat.trouble.name} by {warning.threat.stop} in {warning.minutes_left(@now)}"
}

fn Broker.warning_count(self) -> Int { @state.halt_warnings.size() + @state.slow_warnings.size() }

fn Broker.ask(self, line: Str) -> Text {
  :query(query) = protocol.parse(@plant, line) else panic("that's not a query")
  answer(@state, @plant, query)
}

test "a stop warns the other stations until it ends" {
  var broker = new_broker()
  broker.report("STOP doors")
  expect broker.warning("doors") == "none"
  expect broker.warning("join") == "starved by doors in 4"
  expect broker.warning("pack") == "starved by doors in 9"
  expect broker.warning("cabinets") == "blocked by doors in 14"

  broker.report("RESTART doors")
  expect broker.warning_count() == 0
}

test "a warning counts down by the clock, and stays at 0" {
  (elapsed, minutes) = each((1ms, 4), (59_999ms, 4), (1m, 3), (239s, 1), (4m, 0), (8h, 0), (-1h, 4))
  var broker = new_broker()
  broker.report("STOP doors")
  broker.now += elapsed
  expect broker.warning("join") == "starved by doors in {minutes}"
}

test "a count corrects the countdown, whether the station is ahead of it or behind" {
  (total, minutes) = each((1, 3), (3, 1), (4, 0), (9, 0))
  var broker = new_broker()
  broker.report("STOP doors")
  broker.now += 2m
  broker.report("COUNT join {total}")
  expect broker.warning("join") == "starved by doors in {minutes}"
}

test "a recount corrects the countdown, whether it finds more pieces or fewer" {
  found = each(0, 1, 9)
  var broker = new_broker()
  broker.report("STOP doors")
  broker.now += 2m
  broker.report("RECOUNT door-belt {found}")
  expect broker.warning("join") == "starved by doors in {found}"
}

test "a recount that agrees with the count doesn't restart a countdown" {
  var broker = new_broker()
  for line in ["COUNT join 1", "STOP doors"] { broker.report(line) }
  broker.now += 2m
  broker.report(each("RECOUNT door-belt 3", "RECOUNT door-belt 4 doors 0 join 0"))
  expect broker.warning("join") == "starved by doors in 1"
}

test "a report that leaves a station's forecast alone doesn't restart its countdown" {
  var broker = new_broker()
  broker.report("STOP doors")
  broker.now += 3m
  broker.report(each("STOP doors", "COUNT join 0", "COUNT pack 3", "RESET join 7", "STOP pack"))
  expect broker.warning("join") == "starved by doors in 1"
}

// The join takes 10 minutes a piece. If the doors stop, pack is starved when the join has used the
// last 4, and has time to spare for whatever is on its own conveyor.
fn behind_a_slow_join() -> Broker {
  slow_join = `"join", "cycle_seconds": 600`
  var broker = new_broker(fridges.replace(`"join", "cycle_seconds": 60`, slow_join))
  broker.report("STOP doors")
  expect broker.warning("pack") == "starved by doors in 40"
  broker
}

test "a count leaves a fast station time for its own pieces, though a slow one sets its pace" {
  (report, minutes) = each(("RECOUNT fridge-belt 20", 24), ("COUNT pack 1", 8))
  var broker = behind_a_slow_join()
  broker.now += each(39m, 1h)
  broker.report(report)
  expect broker.warning("pack") == "starved by doors in {minutes}"
}

test "a fast station's count doesn't hand back the time that a slow one has used" {
  var broker = behind_a_slow_join()
  broker.now += 9m
  broker.report(each("RECOUNT fridge-belt 20", "COUNT pack 1"))
  expect broker.warning("pack") == "starved by doors in 31"
}

test "a second stop never gives a station more time" {
  var broker = new_broker()
  broker.report("STOP cabinets")
  broker.now += 8m

  // By the counts there are fewer doors than cabinets, but the cabinets have been going down.
  for line in ["STOP doors", "COUNT pack 1", "RESTART doors"] {
    broker.report(line)
    expect broker.warning("join") == "starved by cabinets in 2"
  }
}

test "when the nearer of two stops ends, the other takes its place" {
  var broker = new_broker()
  for line in ["STOP cabinets", "STOP doors", "COUNT join 4"] { broker.report(line) }
  broker.now += 1h
  expect broker.warning("join") == "starved by doors in 0"

  broker.report("RESTART doors")
  expect broker.warning("join") == "starved by cabinets in 6"
}

test "a starved station that reports a stop doesn't take the blame from the stop that starved it" {
  var broker = new_broker()
  for line in ["STOP doors", "COUNT join 4", "STOP join", "COUNT pack 1"] { broker.report(line) }
  expect broker.warning("pack") == "starved by doors in 8"
}

test "in a tie, a stop keeps its age through a new reason, but not through a restart" {
  (first, second) = each(("cabinets", "doors"), ("doors", "cabinets"))
  var broker = new_broker()
  broker.report("RECOUNT cabinet-belt 4")
  for line in ["STOP {first}", "STOP {second}", "STOP {first} no steel", "COUNT join 1"] {
    broker.report(line)
  }

  expect broker.warning("join") == "starved by {first} in 3"

  for line in ["RESTART {first}", "STOP {first}", "COUNT join 2"] { broker.report(line) }
  expect broker.warning("join") == "starved by {second} in 2"
}

test "a stopped station has no warning, and gets one again when it restarts" {
  var broker = new_broker()
  for line in ["STOP doors", "STOP join"] { broker.report(line) }
  expect broker.warning("join") == "none"

  broker.report("RESTART join")
  expect broker.warning("join") == "starved by doors in 4"
}

test "a conveyor that's over its capacity is taken as full" {
  var broker = new_broker()
  for line in ["COUNT cabinets 50", "STOP join"] { broker.report(line) }
  expect broker.warning("cabinets") == "blocked by join in 0"
}

test "the warnings follow a change to the plant's file, and the counts outlast it" {
  var broker = new_broker()
  for line in ["COUNT join 1", "STOP doors"] { broker.report(line) }
  broker.start_again_with(fridges.replace("60", "120"))
  expect broker.warning("join") == "starved by doors in 6"

  broker.start_again_with(fridges.replace(`"doors"`, `"new-doors"`))
  expect broker.warning_count() == 0 and broker.state.stops.all().keys() == ["doors"]
}

// The cabinets have been stopped for so long that they keep the blame, though by the counts the
// doors run out first. So a change to the cabinets' conveyor leaves the forecasts as they are.
fn blaming_the_older_stop() -> Broker {
  var broker = new_broker()
  broker.report("STOP cabinets")
  broker.now += 8m
  broker.report("STOP doors")
  broker
}

test "refilling the older stop's conveyor ends its warning" {
  var broker = blaming_the_older_stop()
  broker.report(each("RECOUNT cabinet-belt 20", "COUNT cabinets 10"))
  expect broker.warning("join") == "starved by doors in 4"
  expect broker.warning("pack") == "starved by doors in 9"

  broker.report("COUNT join 1")
  expect broker.warning("join") == "starved by doors in 3"
}

test "the older stop's warning doesn't outlast a refill once it's the only stop again" {
  var broker = blaming_the_older_stop()
  for line in ["RECOUNT cabinet-belt 20", "RESTART doors"] { broker.report(line) }
  broker.now += 2m
  expect broker.warning("join") == "starved by cabinets in 18"
}

test "the older stop's warning ends if the plant's file gives its conveyor more room" {
  var broker = new_broker()
  broker.report("STOP pack")
  broker.now += 13m
  broker.report("STOP doors")
  broker.start_again_with(fridges)
  expect broker.warning("join") == "blocked by pack in 2"

  broker.start_again_with(fridges.replace(`"pack", "capacity": 20`, `"pack", "capacity": 90`))
  expect broker.warning("join") == "starved by doors in 4"
}

test "the older stop's warning doesn't name a refilled conveyor, though the one beside it is low" {
  twin = `{"name": "twin", "from": "cabinets", "to": "join", "capacity": 20, "starts_with": 10},`
  var broker = new_broker(fridges.replace(`"conveyors": [`, `"conveyors": [` + twin))
  broker.report("STOP cabinets")
  broker.now += 8m
  broker.report("STOP doors")
  expect broker.state.halt_warnings.get("join")?.threat.conveyor == "twin"

  broker.report("RECOUNT twin 20")
  expect broker.warning("join") == "starved by doors in 4"
}

test "a warning ends if the plant's file no longer has its conveyor, or ties it to its stop" {
  var renamed = blaming_the_older_stop()
  renamed.start_again_with(fridges.replace("cabinet-belt", "new-belt"))
  expect renamed.warning("join") == "starved by doors in 4"
  expect renamed.warning("pack") == "starved by cabinets in 7"

  var cut_off = blaming_the_older_stop()
  lines = fridges.lines().filter(line => not line.contains("cabinet-belt"))
  cut_off.start_again_with(lines.join("\n"))
  expect cut_off.warning("join") == "starved by doors in 4"
  expect cut_off.warning("pack") == "starved by doors in 9"

  var reversed = blaming_the_older_stop()
  reversed.start_again_with(fridges.replace(`"cabinets", "to": "join"`, `"join", "to": "cabinets"`))
  expect reversed.warning("join") == "starved by doors in 4"
}

test "a warning of being blocked ends if its conveyor now runs the other way" {
  var broker = new_broker()
  broker.report("STOP pack")
  broker.now += 13m
  broker.report("STOP doors")
  expect broker.warning("join") == "blocked by pack in 2"

  broker.start_again_with(fridges.replace(`"join", "to": "pack"`, `"pack", "to": "join"`))
  expect broker.warning("join") == "starved by doors in 4"
}

test "a warning ends if its conveyor now serves another station" {
  var starved = blaming_the_older_stop()
  starved.start_again_with(fridges.replace(`"cabinets", "to": "join"`, `"cabinets", "to": "pack"`))
  expect starved.warning("join") == "starved by doors in 4"

  var blocked = new_broker()
  blocked.report("STOP pack")
  blocked.now += 13m
  blocked.report("STOP doors")
  blocked.start_again_with(fridges.replace(`"from": "join"`, `"from": "cabinets"`))
  expect blocked.warning("join") == "starved by doors in 4"
}

test "a station that comes back into the plant's file gets a new countdown" {
  var broker = new_broker()
  broker.report("STOP doors")
  broker.start_again_with(fridges.replace("pack", "wrap"))
  broker.now += 1h
  broker.start_again_with(fridges)
  expect broker.warning("pack") == "starved by doors in 9"
}

test "a station and a conveyor that come back into the plant's file still have their counts" {
  (stop, status) = each(("STOP doors", "stopped"), ("STOP join", "running"))
  var broker = new_broker()
  for line in ["COUNT doors 3", stop] { broker.report(line) }
  broker.start_again_with(fridges.replace("door", "lid"))
  broker.start_again_with(fridges)
  expect broker.ask("STATION doors") == "OK {status} 3"

  broker.report("COUNT doors 4")
  expect broker.ask("CONVEYOR door-belt") == "OK 8 8 0"
}

test "a stop that comes back into the plant's file has its warnings worked out from the counts" {
  var broker = new_broker()
  broker.report("STOP doors")
  broker.now += 3m
  broker.start_again_with(fridges.replace(`"doors"`, `"lids"`))
  broker.report("COUNT pack 2")
  expect broker.warning_count() == 0

  broker.now += 1h
  broker.start_again_with(fridges)
  expect broker.warning("join") == "starved by doors in 4"
  expect broker.warning("pack") == "starved by doors in 7"
}

test "in a tie, a stop keeps its age through a time out of the plant's file" {
  (before, meanwhile, oldest) = each(
    (["STOP doors", "STOP cabinets"], "COUNT pack 1", "doors"),
    (["STOP cabinets", "STOP doors"], "COUNT pack 1", "cabinets"),
    (["STOP cabinets", "STOP doors"], "RESTART cabinets", "doors"),
  )
  var broker = new_broker()
  broker.report("RECOUNT cabinet-belt 4")
  for line in before { broker.report(line) }
  broker.start_again_with(fridges.replace("door", "lid"))
  for line in [meanwhile, "STOP cabinets"] { broker.report(line) }
  broker.now += 1s
  broker.start_again_with(fridges)
  expect broker.warning("join") == "starved by {oldest} in 4"
}

// ## Banks

fn broker_after(reports: [Str], layout: Str = foam) -> Broker {
  var broker = new_broker(layout)
  for line in reports { broker.report(line) }
  broker
}

fn Broker.notice(self, station: Name) -> Text {
  var subscription = Subscription()
  subscription.watch(station)
  protocol.notice_line(station, subscription.take_news(@state, @now).values()[0]).trim_end()
}

const whole_bank_stops: List<Str> = ["STOP foam-a gun", "STOP foam-b mold", "STOP foam-c heater"]

test "a stopped bank is named by its newest stop, and halts nobody once any member restarts" {
  var broker = broker_after(whole_bank_stops + ["STOP foam-a hose"])
  expect broker.notice("join") == "WARN join starved 5 cabinets foam-c heater"

  broker.report("RESTART {each("foam-a", "foam-b", "foam-c")}")
  expect not broker.notice("join").starts_with("WARN")
}

test "in a tie, a bank is as old as its newest stop" {
  (second, third, blamed) = each(("doors", "foam-c", "doors"), ("foam-c", "doors", "foam-c"))
  var broker = broker_after(["RECOUNT door-belt 5", "STOP foam-a", "STOP foam-b"])
  for line in ["STOP {second}", "STOP {third}", "COUNT join 1"] { broker.report(line) }
  expect broker.warning("join") == "starved by {blamed} in 4"
}

test "a member's stop doesn't put off its bank's countdown, and it rejoins that when it restarts" {
  var broker = broker_after(["STOP shell"])
  broker.now += 3m
  for line in ["STOP foam-a", "COUNT foam-b 0", "RESTART foam-a"] {
    broker.report(line)
    expect broker.warning("foam-b") == "starved by shell in 2"
  }

  expect broker.warning("foam-a") == "starved by shell in 2"
}

test "a station that's moved into a bank joins its countdown, whatever the bank is now called" {
  slow_join = foam.replace(`"join", "cycle_seconds": 60`, `"join", "cycle_seconds": 600`)
  var broker = broker_after(["STOP shell"], slow_join.replace(`, "foam-c"]`, "]"))
  expect broker.warning("foam-c") == "none"

  broker.now += 3m
  broker.start_again_with(slow_join.replace(`"foam"`, `"fixtures"`))
  expect broker.warning(each("foam-a", "foam-c")) == "starved by shell in 7"
}

test "an older stop keeps the blame though the warned bank's cycle has changed" {
  var broker = broker_after(["STOP shell"])
  broker.now += 3m
  for line in ["STOP join", "STOP foam-a", "COUNT doors 1", "RESTART foam-a", "COUNT doors 2"] {
    broker.report(line)
    expect broker.warning("foam-b") == "starved by shell in 2"
  }

  expect broker.warning("foam-a") == "starved by shell in 2"
}

test "an older stop's warning ends when an edit gives its bank a running member" {
  var broker = broker_after(["STOP foam-a", "STOP foam-b"], foam.replace(`, "foam-c"]`, "]"))
  broker.now += 4m
  for line in ["RECOUNT door-belt 3", "STOP doors"] { broker.report(line) }
  expect broker.warning("join") == "starved by foam-b in 1"

  broker.start_again_with(foam)
  expect broker.warning("join") == "starved by doors in 3"
}

test "a station keeps its counter and its stop as it's moved out of a bank and back" {
  var broker = broker_after(["COUNT foam-c 1"] + whole_bank_stops)
  for (layout, stop) in [(foam.replace(`, "foam-c"]`, "]"), "foam-b"), (foam, "foam-c")] {
    broker.start_again_with(layout)
    expect broker.ask("STATION foam-c") == "OK stopped 1"
    expect broker.warning("join") == "starved by {stop} in 6"
  }
}

// ## Slowdowns

test "a member's stop doesn't put off a slowdown, which then names that stop" {
  var broker = broker_after(["STOP foam-a gun"])
  broker.now += 22m
  for line in ["STOP foam-b mold", "STOP foam-a hose", "RESTART foam-c", "COUNT doors 1"] {
    broker.report(line)
    expect broker.notice("shell") == "SLOW shell blocked 2 shells foam-b mold"
  }
}

test "a slowdown starts afresh when any stopped member restarts, or when it becomes a halt" {
  (report, notice) = each(
    ("RESTART foam-a", "SLOW shell blocked 24 shells foam-b mold"),
    ("RESTART foam-b", "SLOW shell blocked 24 shells foam-a gun"),
    ("STOP foam-c heater", "WARN shell blocked 4 shells foam-c heater"),
    ("STOP doors jam", "WARN shell blocked 51 shells doors jam"),
  )
  var broker = broker_after(["STOP foam-a gun", "STOP foam-b mold"])
  broker.now += 1h
  expect broker.notice("shell") == "SLOW shell blocked 0 shells foam-b mold"

  broker.report(report)
  expect broker.notice("shell") == notice
}

test "a bank is slow only if it's slower than all of its own line" {
  slow_doors = foam.replace(`"doors", "cycle_seconds": 60`, `"doors", "cycle_seconds": 72`)
  expect broker_after(["STOP foam-a"], slow_doors).notice("join") == "CLEAR join"

  apart = slow_doors.replace(`"from": "doors"`, `"from": "shell"`)
  expect broker_after(["STOP foam-a", "STOP doors"], apart).notice("join")
    == "SLOW join starved 30 cabinets foam-a"
}

test "the counts, and not the clock, bring a slowdown within 24 hours or take it beyond them" {
  nearly_enough = foam.replace("180", "60.2")
  var broker = broker_after(["STOP foam-a", "STOP foam-b"], nearly_enough)
  broker.now += 2h
  for (report, notice) in [
    ("COUNT doors 1", "CLEAR join"),
    ("COUNT join 1", "SLOW join starved 1204 cabinets foam-b"),
    ("COUNT foam-c 1", "CLEAR join"),
  ] {
    broker.report(report)
    expect broker.notice("join") == notice
  }
}

test "a slowdown starts afresh after a halt that, by the counts, would have come first" {
  var broker = broker_after(["STOP foam-a gun"])
  broker.now += 22m
  for line in ["STOP doors jam", "RESTART doors"] { broker.report(line) }
  expect broker.notice("shell") == "SLOW shell blocked 24 shells foam-a gun"
}

// The owner chose this, since early is safer than late.
test "a bank that becomes as slow as the one it blames keeps its countdown, and blames a slower one" {
  belts = [Belt { from: 0, to: 1, load: 2 }, Belt { from: 1, to: 2, load: 10 }]
  floor = Floor.with_banks(60, [[2, 2], [2, 2], [4, 4, 2]], belts)
  var broker = broker_after(["STOP s0", "STOP s5", "STOP s6"], floor.plant_file())
  expect broker.notice("s2") == "SLOW s2 starved 4 c0 s0"

  broker.report("STOP s3")
  expect broker.notice("s2") == "SLOW s2 blocked 4 c1 s6"

  broker.report("COUNT s2 1")
  expect broker.notice("s2") == "SLOW s2 blocked 36 c1 s6"
}

// ## Limits

test "a pager that sleeps through a restart and a new stop has its limit applied afresh" {
  (found, notice, later) =
    each((6, "CLEAR join", ""), (5, "", "WARN join starved 7 door-belt doors"))
  var broker = broker_after(["RECOUNT door-belt 5", "STOP doors"]), pager = Subscription()
  pager.set_limit(5)
  pager.watch("join")
  expect broker.news_for(edit pager) == "WARN join starved 5 door-belt doors"

  for line in ["RESTART doors", "STOP doors", "RECOUNT door-belt {found}"] { broker.report(line) }
  expect broker.news_for(edit pager) == notice

  broker.report("RECOUNT door-belt 7")
  expect broker.news_for(edit pager) == later
}

fn Broker.news_for(self, edit pager: Subscription) -> Text {
  if not pager.has_news(@state, @now) { return "" }
  news = pager.take_news(@state, @now)
  news.map((station, notice) => protocol.notice_line(station, notice)).join("").trim_end()
}

test "a pager keeps the kind of warning that it heard, unless a halt is within its limit" {
  var broker = broker_after(["STOP foam-a", "STOP foam-b", "STOP doors"]), pager = Subscription()
  pager.set_limit(7)
  pager.watch("join")
  for (report, notice) in [
    ("RECOUNT cabinets 4", "SLOW join starved 6 cabinets foam-b"),
    ("RECOUNT cabinets 6", "SLOW join starved 9 cabinets foam-b"),
    ("RECOUNT door-belt 8", "WARN join starved 8 door-belt doors"),  // It isn't slowed first.
    ("RECOUNT cabinets 1", "WARN join starved 21 door-belt doors"),  // It's slowed in 2 minutes.
    ("RESTART doors", "SLOW join starved 2 cabinets foam-b"),
    ("STOP doors", ""),
    ("RECOUNT door-belt 3", "WARN join starved 6 door-belt doors"),
  ] {
    broker.report(report)
    expect broker.news_for(edit pager) == notice
  }
}

// ## Hand counts

data Counter { station: Name, reads: Int = 0, reported: Int = 0 }

fn Counter.unreported(self) -> Int { @reads - @reported }

// What a worker wrote down.
data Slip { pieces: Int, doors: Int, join: Int }

fn Broker.reply_to(edit self, report: Str) -> Text {
  @report(report) catch e { return "ERR {e.name}" }
  "OK"
}

// This follows the doors that are really on their conveyor, and doesn't use the rule for a recount.
test "a hand count with true readings leaves the right count, however late or often it's sent" (
  seed: Int,
) {
  var rng = random.new(seed), broker = new_broker()
  var doors = Counter { station: "doors" }, join = Counter { station: "join" }
  var on_belt = 4, has_drifted = false, slips = List<Slip>()
  for _ in 0..200 {
    match rng.below(40) {
      0..=7 => if on_belt < 20 {
        doors.reads += 1
        on_belt += 1
      }
      8..=15 => if on_belt > 0 {
        join.reads += 1
        on_belt -= 1
      }
      16..=21 => {
        edit counter = if rng.below(2) == 0 { doors } else { join }
        broker.report("COUNT {counter.station} {counter.reads}")
        if rng.below(8) == 0 {
          counter.reads = rng.below(5)
          broker.report("RESET {counter.station} {counter.reads}")
          slips.clear()
        }

        counter.reported = counter.reads
      }
      22 => {
        on_belt = rng.below(21)  // Someone moves pieces by hand.
        has_drifted = true
        slips.clear()
      }
      23..=29 => slips.push(Slip { pieces: on_belt, doors: doors.reads, join: join.reads })
      else => if rng.choice(slips) is some(slip) {
        var pairs = ["doors {slip.doors}", "join {slip.join}"]
        rng.shuffle(edit pairs)
        reply = broker.reply_to("RECOUNT door-belt {slip.pieces} {pairs.join(" ")}")
        is_ahead = slip.doors > doors.reported or slip.join > join.reported
        expect reply == if is_ahead { "ERR ahead" } else { "OK" }
        if not is_ahead { has_drifted = false }
      }
    }

    // The count is right if it lacks only the pieces that have yet to be reported.
    if has_drifted { continue }
    right = on_belt - doors.unreported() + join.unreported()
    expect broker.ask("CONVEYOR door-belt").starts_with("OK {right} ")
  }
}

test "a late hand count isn't cut to fit its conveyor while one station is behind with its reports" {
  (first, second, meanwhile) = each(("doors", "join", "32 34 2"), ("join", "doors", "-28 4 32"))
  var broker = new_broker()
  for line in ["COUNT {first} 30", "RECOUNT door-belt 2 doors 0 join 0"] { broker.report(line) }
  expect broker.ask("CONVEYOR door-belt") == "OK {meanwhile}"

  broker.report("COUNT {second} 30")
  expect broker.ask("CONVEYOR door-belt") == "OK 2 34 32"
}

test "a hand count is refused if it would take either side of a tally past 10^18" {
  (station, found, reply) =
    each(("doors", 0, "OK"), ("doors", 1, "ERR range"), ("join", 4, "OK"), ("join", 3, "ERR range"))
  var broker = new_broker()
  broker.report("RESET {station} 1000000000000000000")
  expect broker.reply_to("RECOUNT door-belt {found} doors 0 join 0") == reply
}

test "a hand count between the largest banks is exact, though their totals add up past 2^63" {
  names = List<Name>.filled_by(32, i => "s{i}")
  layout = Layout {
    stations: names.map(name => StationEntry { name, cycle_seconds: 60 }),
    banks: [
      BankEntry { name: "a", stations: names[..16] },
      BankEntry { name: "b", stations: names[16..] },
    ],
    conveyors: [ConveyorEntry { name: "belt", from: "a", to: "b", capacity: 5 }],
  }

  recount = "RECOUNT belt 3 {names.join(" 0 ")} 0"
  var broker = new_broker(json.encode(layout))
  for done, name in each(names, names.reversed()) {
    broker.report("RESET {name} 1000000000000000000")
    if done == 15 { expect broker.reply_to(recount) == "ERR range" }
  }

  expect broker.reply_to(recount) == "OK"
  expect broker.ask("CONVEYOR belt") == "OK 3 3 0"
}

// ## Whole shifts

fn Broker.undergo(edit self, edit floor: Floor, event: Event) {
  if floor.undergo(event) is some(line) {
    for _ in 0..2 { @report(line) }  // as if the first reply were lost
  }

  if event is :pass_time(ticks) { @now += 1s * floor.tick_seconds * ticks }
  if event is :broker_restarts | :conveyor_is_removed(_) { @start_again_with(floor.plant_file()) }
}

// A tick is 25 seconds, so that minutes have to be rounded.
fn check_shift(cycles: [Int], belts: [Belt], events: [Event], reads_every: Int) {
  check_floor(Floor(25, cycles, belts), events, reads_every)
}

// A pager goes through these in turn, so its limit both widens and narrows.
const limits: List<Limit?> = [5, 1, 3, none, 0, 2, 1_440, 8, 350]

fn check_floor(take floor: Floor, events: [Event], reads_every: Int) {
  var broker = new_broker(floor.plant_file())
  var attentive = Screen(List.filled_by(broker.plant.stations.size, i => i)), slow = Screen([0, 2])
  var pager = Screen(attentive.own)
  for step, event in events {
    broker.undergo(edit floor, event)
    floor.look_ahead(event, (station, word) => {
      effect: Effect = if word == "WARN" { :halt } else { :slowdown }
      broker.state.warnings(effect).get(station_name(station))?.latest.threat.conveyor
    })

    for (query, reply) in floor.queries() { expect broker.ask(query) == reply }
    attentive.read_and_check(broker, floor)
    if step % reads_every == 0 { slow.read_and_check(broker, floor) }

    if step % reads_every == 0 { pager.set_limit(limits[step / reads_every % limits.size]) }
    pager.read_and_check(broker, floor)
  }

  slow.read_and_check(broker, floor)
}

// A subscriber, with the last line that it was sent about each station.
data Screen {
  own: List<StationId>,
  subscription: Subscription,
  lines: Map<Name, Text> = Map(),
  model: Pager = Pager(),
}

fn Screen.new(own: [StationId]) -> Screen {
  var subscription = Subscription()
  for station in own { subscription.watch(station_name(station)) }
  Screen { own, subscription }
}

fn Screen.set_limit(edit self, limit: Limit?) {
  @model.set_limit(limit)
  @subscription.set_limit(limit)
}

fn Screen.read_and_check(edit self, broker: Broker, floor: Floor) {
  was_woken = @subscription.has_news(broker.state, broker.now)
  news = @subscription.take_news(broker.state, broker.now)
  for station, notice in news {
    line = protocol.notice_line(station, notice)
    expect @lines.get(station) != line
    @lines[station] = line
  }

  heard = copy @model.heard
  for i, line in @lines.values() { expect line == @model.catch_up(floor, @own[i]) }
  expect @lines.size == @own.size
  expect was_woken == (not news.is_empty() or @model.heard != heard)
}

type ReadsEvery = Int where 2 <= it <= 12

test "through any shift in the fridge plant, the counts and the notices are the model's" (
  events: List<Event>,
  reads_every: ReadsEvery,
) {
  belts = [
    Belt { from: 0, to: 2, load: 10 },
    Belt { from: 1, to: 2, load: 4 },
    Belt { from: 2, to: 3, load: 5 },
  ]
  check_shift([2, 2, 2, 2], belts, events, reads_every)
}

test "through a long shift in any small plant, the counts and the notices are the model's" (
  cycles: [SmallCycle; 6],
  belts: [SmallBelt; 7],
  seed: Int,
  reads_every: ReadsEvery,
) {
  events = shifts.random_events(seed, 80)
  check_shift(
    cycles.map(cycle => Int(cycle)),
    belts.map(small => small.belt()),
    events,
    reads_every,
  )
}

// Whichever of a bank's members are running, they take a whole number of ticks for each piece.
const small_steps: List<List<Int>> = [
  [1],
  [2],
  [3],
  [2, 2],
  [4, 4],
  [6, 6],
  [3, 6],
  [4, 12],
  [6, 6, 6],
  [6, 12, 12],
]

fn shift_with_banks(belts: [SmallBelt], seed: Int, tick_seconds: Int) -> (Floor, List<Event>) {
  var rng = random.new(seed)
  steps = List.filled_by(6, _ => small_steps[rng.below(small_steps.size)])
  floor = Floor.with_banks(tick_seconds, steps, belts.map(small => small.belt()))

  // A halt comes before most slowdowns on its line, so the first member of each step seldom stops.
  is_first = steps.flat_map(members => List.filled_by(members.size, i => i == 0))
  var events = List<Event>()
  for event in shifts.random_events(seed, 100, ids: is_first.size) {
    if event is :stop(id, _) and is_first[id] and rng.below(8) > 0 { continue }
    events.push(event)
  }

  (floor, events)
}

test "through a long shift in a plant with banks, the counts and the notices are the model's" (
  belts: [SmallBelt; 7],
  seed: Int,
  has_long_ticks: Bool,
  reads_every: ReadsEvery,
) {
  // A long tick puts some slowdowns a day off.
  (floor, events) = shift_with_banks(belts, seed, if has_long_ticks { 7_000 } else { 25 })
  check_floor(floor, events, reads_every)
}

// Each of these keeps up with a cycle of 2 until one of its members stops.
const tight_steps: List<List<Int>> = [[1], [2], [2, 2], [4, 4], [3, 6], [6, 6, 6]]

// In most small plants a halt comes first. Here s0 has a long conveyor and the others short ones,
// so a station is often slowed before s0's stop halts it.
fn shift_with_far_halts(seed: Int) -> (Floor, List<Event>) {
  var rng = random.new(seed), steps: List<List<Int>> = [[1]], belts = List<Belt>()
  for step in 1..5 {
    steps.push(tight_steps[rng.below(tight_steps.size)])
    var ends = [step, if step == 1 { 0 } else { 1 + rng.below(step - 1) }]
    rng.shuffle(edit ends)
    (load, capacity) = if step == 1 { (10, 20) } else { (rng.below(4), 3) }
    belts.push(Belt { from: ends[0], to: ends[1], load, capacity })
  }

  is_first = steps.flat_map(members => List.filled_by(members.size, i => i == 0))
  events = shifts.random_events(seed, 100, ids: is_first.size).map(event => match event {
    :stop(id, fault) if is_first[id] and rng.below(4) > 0 => Event.stop(0, fault)
    :restart(id) if is_first[id] and rng.below(2) > 0 => :restart(0)
    :conveyor_is_removed(_) if rng.below(8) > 0 => :recount(0, 10)
    else => event
  })

  (Floor.with_banks(25, steps, belts), events)
}

test "through a long shift with far-off halts, the counts and the notices are the model's" (
  seed: Int,
  reads_every: ReadsEvery,
) {
  (floor, events) = shift_with_far_halts(seed)
  check_floor(floor, events, reads_every)
}

// ## False all-clears
//
// These know nothing of which warning a pager should hear, and only ask whether CLEAR is true.

test "while the stop in a pager's last notice threatens its station, only narrowing brings CLEAR" (
  belts: [SmallBelt; 7],
  seed: Int,
) {
  (first_floor, events) = shift_with_banks(belts, seed, 25)
  var floor = copy first_floor, broker = new_broker(floor.plant_file()), rng = random.new(seed)
  var pager = Subscription(), limit = Limit(0), named = Map<Name, Name>()
  pager.set_limit(limit)
  for station in broker.plant.stations { pager.watch(station.name) }
  for event in events {
    broker.undergo(edit floor, event)
    if rng.below(8) == 0 { pager.watch(station_name(rng.below(6))) }

    before = limit
    if rng.below(4) == 0 {
      limit = Limit(rng.below(4))
      pager.set_limit(limit)
    }

    for station, notice in pager.take_news(broker.state, broker.now) {
      if notice is :warning(_, threat, ..) {
        named[station] = threat.stop
      } else if named.swap_remove(station) is some(stop) and limit >= before {
        expect broker.ask("STATION {stop}").starts_with("OK running")
          or broker.notice(station) == "CLEAR {station}"
      }
    }
  }
}

test "no pager hears CLEAR if running the plant would halt or slow its station within its limit" (
  seed: Int,
) {
  (first_floor, events) = shift_with_far_halts(seed)
  var floor = copy first_floor, broker = new_broker(floor.plant_file())
  for event in events {
    broker.undergo(edit floor, event)
    for station, ms in floor.ms_until_trouble() {
      var pager = Subscription()
      pager.set_limit(Limit(ms.ceil_div(60_000)))
      pager.watch(station)
      expect pager.take_news(broker.state, broker.now).get(station) is some(:warning(..))
    }
  }
}

// ## False alarms
//
// These compare the warnings with what the counts say, and know nothing of the countdown's rules.

fn small_floor(cycles: [SmallCycle], belts: [SmallBelt]) -> Floor {
  Floor(25, cycles.map(cycle => Int(cycle)), belts.map(small => small.belt()))
}

fn Broker.seconds_left(self, warning: Warning) -> Int { max(warning.due_ms - @now.ms(), 0) / 1_000 }

test "whenever the counts change how many pieces a station has left, it's given time to make them" (
  cycles: [SmallCycle; 6],
  belts: [SmallBelt; 7],
  seed: Int,
) {
  var floor = small_floor(cycles, belts), broker = new_broker(floor.plant_file())
  for event in shifts.random_events(seed, 80) {
    broker.now += 1m  // so that countdowns run down between the reports
    before = floor.halts(floor.stopped())
    broker.undergo(edit floor, event)
    if event is :stop(..) | :restart(_) { continue }

    for station, found in floor.halts(floor.stopped()) {
      halt = found else continue
      if before[station]?.pieces == halt.pieces { continue }
      warning = broker.state.halt_warnings.get(station_name(station)) else panic("it wasn't warned")
      expect broker.seconds_left(warning) >= floor.work_seconds(station, halt.pieces)
    }
  }
}

test "a warning's own stop would use up its conveyor, and no sooner than the last count allows" (
  cycles: [SmallCycle; 6],
  belts: [SmallBelt; 7],
  seed: Int,
) {
  var floor = small_floor(cycles, belts), broker = new_broker(floor.plant_file())

  // Each stop has counted down for a while before the next, so the older ones keep some blame.
  var rng = random.new(seed)
  for _ in 0..3 {
    broker.undergo(edit floor, :stop(shifts.Id(rng.below(6)), :jammed))
    broker.now += 10m
  }

  var by_stop = List.filled_by(6, stop => floor.halts([stop]))
  for event in shifts.random_events(seed, 20) {
    broker.now += 1m
    broker.undergo(edit floor, event)
    before = replace(edit by_stop, List.filled_by(6, stop => floor.halts([stop])))
    for station in 0..6 {
      warning = broker.state.halt_warnings.get(station_name(station)) else continue
      Threat { stop, trouble, conveyor, .. } = warning.threat
      cause = broker.plant.find_station(stop) else panic("it blames a station")
      halt = by_stop[cause][station] else panic("its stop can't reach the station")
      expect halt.troubles
        .map(((kind, id)) => (kind, floor.conveyor_name(id)))
        .has((trouble, conveyor))

      if before[cause][station]?.pieces == halt.pieces { continue }
      expect broker.seconds_left(warning) >= floor.work_seconds(station, halt.pieces)
    }
  }
}

// ## The wrong plant file

fn Broker.start_again_without(edit self, layout: Str, missing: [Name]) {
  var rest = json.decode<Layout>(layout)
  rest.stations.retain(station => not missing.has(station.name))
  rest.conveyors.retain(conveyor => not missing.has(conveyor.from) and not missing.has(conveyor.to))
  @plant = Plant(rest)
  start(edit @state, @plant, @now)
}

test "whichever stations a start leaves out, their stops warn nobody, and come back afresh" (
  cycles: [SmallCycle; 6],
  belts: [SmallBelt; 7],
  seed: Int,
  left_out: [SmallId; 3],
) {
  var floor = small_floor(cycles, belts), broker = new_broker(floor.plant_file())
  for event in shifts.random_events(seed, 40) { broker.undergo(edit floor, event) }

  missing = left_out.map(station => station_name(station))
  broker.start_again_without(floor.plant_file(), missing)
  expect not broker.state.halt_warnings.all()
    .values()
    .any(warning => missing.has(warning.threat.stop))

  broker.now += 1m
  broker.start_again_with(floor.plant_file())
  for (query, reply) in floor.queries() { expect broker.ask(query) == reply }
  for station, found in floor.halts(floor.stopped()) {
    halt = found else continue
    warning = broker.state.halt_warnings.get(station_name(station)) else panic("it wasn't warned")
    if missing.has(station_name(halt.cause)) or missing.has(warning.threat.stop) {
      expect warning.threat.stop == station_name(halt.cause)
      expect broker.seconds_left(warning) == halt.ticks * floor.tick_seconds
    }
  }
}

// ## Stations that move between banks

// A line of four banks of two, but with two stations swapped, one added and sometimes one left
// alone.
fn regrouped(edit rng: random.Rng) -> Layout {
  var names = List<Name>.filled_by(9, i => "s{i}")
  stations = names.map(name => StationEntry { name, cycle_seconds: 60 })
  names.swap(rng.below(9), rng.below(9))
  var steps = List.filled_by(4, i => BankEntry { name: "b{i}", stations: names[2 * i..2 * i + 2] })
  steps[rng.below(4)].stations.push(names[8])
  if rng.below(4) == 0 { steps[rng.below(4)].stations.truncate(1) }

  ends = steps.map(step => if step.stations is [only] { only } else { step.name })
  conveyors = List.filled_by(3, i => ConveyorEntry {
    name: "c{i}",
    from: ends[i],
    to: ends[i + 1],
    capacity: 6,
    starts_with: 2 + i,
  })

  Layout { stations, banks: steps.filter(step => step.stations.size > 1), conveyors }
}

// This knows nothing of the countdown's rules.
test "as stations stop, restart and move between banks, nobody is left with a notice that has ended" (
  seed: Int,
) {
  var rng = random.new(seed), layout = regrouped(edit rng), broker = new_broker(json.encode(layout))
  var stops = List<Name>()
  for _ in 0..60 {
    broker.now += 3m
    chosen = station_name(rng.below(9))
    match rng.below(3) {
      0 => {
        broker.report("STOP {chosen}")
        stops.push_unique(chosen)
      }
      1 => {
        broker.report("RESTART {chosen}")
        stops.retain(stop => stop != chosen)
      }
      else => {
        layout = regrouped(edit rng)
        broker.start_again_with(json.encode(layout))
      }
    }

    newcomer =
      broker_after(stops.map(stop => "STOP {stop}").join("\n").lines(), json.encode(layout))
    for effect in Effect.all {
      saved = broker.state.warnings(effect)
      for station in layout.stations {
        warning = saved.get(station.name)
        expect (warning is not none) == newcomer.state.warnings(effect).has(station.name)
        threat = warning?.threat else continue
        blamed = bank_of(layout, threat.stop)
        expect stops.last_where(stop => blamed.has(stop)) == threat.stop
        expect blamed.all(member => stops.has(member)) == (effect is :halt)
        for member in bank_of(layout, station.name) {
          expect stops.has(member) or saved.get(member) == warning
        }
      }
    }
  }
}

fn bank_of(layout: Layout, station: Name) -> List<Name> {
  layout.banks.first_where(bank => bank.stations.has(station))?.stations else [station]
}
