// Short examples of what a series of reports does to the warnings, with no network and no disk.
import json
import ./broker { Broker, broker_after, new_broker }
import ./model { Belt }
import ./plant { BankEntry, ConveyorEntry, Layout, StationEntry }
import ./plants { foam, fridges }
import ./shifts { Floor }
import ./subscription { Subscription }

// ## One stop

test "a stop warns the other stations until it ends" {
  var broker = new_broker()
  broker.report("STOP doors")
  expect broker.notice("doors") == "CLEAR doors"
  expect broker.notice("join") == "WARN join starved 4 door-belt doors"
  expect broker.notice("pack") == "WARN pack starved 9 fridge-belt doors"
  expect broker.notice("cabinets") == "WARN cabinets blocked 14 cabinet-belt doors"

  broker.report("RESTART doors")
  expect broker.warning_count() == 0
}

test "a warning counts down by the clock, and stays at 0" {
  (elapsed, minutes) = each((1ms, 4), (59_999ms, 4), (1m, 3), (239s, 1), (4m, 0), (8h, 0), (-1h, 4))
  var broker = new_broker()
  broker.report("STOP doors")
  broker.now += elapsed
  expect broker.notice("join") == "WARN join starved {minutes} door-belt doors"
}

test "a count corrects the countdown, whether the station is ahead of it or behind" {
  (total, minutes) = each((1, 3), (3, 1), (4, 0), (9, 0))
  var broker = new_broker()
  broker.report("STOP doors")
  broker.now += 2m
  broker.report("COUNT join {total}")
  expect broker.notice("join") == "WARN join starved {minutes} door-belt doors"
}

test "a recount corrects the countdown, whether it finds more pieces or fewer" {
  found = each(0, 1, 9)
  var broker = new_broker()
  broker.report("STOP doors")
  broker.now += 2m
  broker.report("RECOUNT door-belt {found}")
  expect broker.notice("join") == "WARN join starved {found} door-belt doors"
}

test "a recount that agrees with the count doesn't restart a countdown" {
  var broker = new_broker()
  for line in ["COUNT join 1", "STOP doors"] { broker.report(line) }
  broker.now += 2m
  broker.report(each("RECOUNT door-belt 3", "RECOUNT door-belt 4 doors 0 join 0"))
  expect broker.notice("join") == "WARN join starved 1 door-belt doors"
}

test "a report that leaves a station's forecast alone doesn't restart its countdown" {
  var broker = new_broker()
  broker.report("STOP doors")
  broker.now += 3m
  broker.report(each("STOP doors", "COUNT join 0", "COUNT pack 3", "RESET join 7", "STOP pack"))
  expect broker.notice("join") == "WARN join starved 1 door-belt doors"
}

// The join takes 10 minutes a piece. If the doors stop, pack is starved when the join has used the
// last 4, and has time to spare for whatever is on its own conveyor.
fn behind_a_slow_join() -> Broker {
  slow_join = `"join", "cycle_seconds": 600`
  var broker = new_broker(fridges.replace(`"join", "cycle_seconds": 60`, slow_join))
  broker.report("STOP doors")
  expect broker.notice("pack") == "WARN pack starved 40 fridge-belt doors"
  broker
}

test "a count leaves a fast station time for its own pieces, though a slow one sets its pace" {
  (report, minutes) = each(("RECOUNT fridge-belt 20", 24), ("COUNT pack 1", 8))
  var broker = behind_a_slow_join()
  broker.now += each(39m, 1h)
  broker.report(report)
  expect broker.notice("pack") == "WARN pack starved {minutes} fridge-belt doors"
}

test "a fast station's count doesn't hand back the time that a slow one has used" {
  var broker = behind_a_slow_join()
  broker.now += 9m
  broker.report(each("RECOUNT fridge-belt 20", "COUNT pack 1"))
  expect broker.notice("pack") == "WARN pack starved 31 fridge-belt doors"
}

test "a conveyor that's over its capacity is taken as full" {
  var broker = new_broker()
  for line in ["COUNT cabinets 50", "STOP join"] { broker.report(line) }
  expect broker.notice("cabinets") == "WARN cabinets blocked 0 cabinet-belt join"
}

// ## Several stops

test "a second stop never gives a station more time" {
  var broker = new_broker()
  broker.report("STOP cabinets")
  broker.now += 8m

  // By the counts there are fewer doors than cabinets, but the cabinets have been going down.
  for line in ["STOP doors", "COUNT pack 1", "RESTART doors"] {
    broker.report(line)
    expect broker.notice("join") == "WARN join starved 2 cabinet-belt cabinets"
  }
}

test "when the nearer of two stops ends, the other takes its place" {
  var broker = new_broker()
  for line in ["STOP cabinets", "STOP doors", "COUNT join 4"] { broker.report(line) }
  broker.now += 1h
  expect broker.notice("join") == "WARN join starved 0 door-belt doors"

  broker.report("RESTART doors")
  expect broker.notice("join") == "WARN join starved 6 cabinet-belt cabinets"
}

test "a starved station that reports a stop doesn't take the blame from the stop that starved it" {
  var broker = new_broker()
  for line in ["STOP doors", "COUNT join 4", "STOP join", "COUNT pack 1"] { broker.report(line) }
  expect broker.notice("pack") == "WARN pack starved 8 fridge-belt doors"
}

fn belt_from(supplier: Str) -> Text {
  if supplier == "doors" { "door-belt" } else { "cabinet-belt" }
}

test "in a tie, a stop keeps its age through a new reason, but not through a restart" {
  (first, second) = each(("cabinets", "doors"), ("doors", "cabinets"))
  var broker = new_broker()
  broker.report("RECOUNT cabinet-belt 4")
  for line in ["STOP {first}", "STOP {second}", "STOP {first} no steel", "COUNT join 1"] {
    broker.report(line)
  }

  expect broker.notice("join") == "WARN join starved 3 {belt_from(first)} {first} no steel"

  for line in ["RESTART {first}", "STOP {first}", "COUNT join 2"] { broker.report(line) }
  expect broker.notice("join") == "WARN join starved 2 {belt_from(second)} {second}"
}

test "a stopped station has no warning, and gets one again when it restarts" {
  var broker = new_broker()
  for line in ["STOP doors", "STOP join"] { broker.report(line) }
  expect broker.notice("join") == "CLEAR join"

  broker.report("RESTART join")
  expect broker.notice("join") == "WARN join starved 4 door-belt doors"
}

// The cabinets have been stopped for so long that they keep the blame, though by the counts the
// doors run out first. So a change to the cabinets' conveyor leaves the forecasts as they are.
fn blaming_the_older_stop() -> Broker {
  var broker = new_broker()
  broker.report("STOP cabinets")
  broker.now += 8m
  broker.report("STOP doors")
  broker
}

test "refilling the older stop's conveyor ends its warning" {
  var broker = blaming_the_older_stop()
  broker.report(each("RECOUNT cabinet-belt 20", "COUNT cabinets 10"))
  expect broker.notice("join") == "WARN join starved 4 door-belt doors"
  expect broker.notice("pack") == "WARN pack starved 9 fridge-belt doors"

  broker.report("COUNT join 1")
  expect broker.notice("join") == "WARN join starved 3 door-belt doors"
}

test "the older stop's warning doesn't outlast a refill once it's the only stop again" {
  var broker = blaming_the_older_stop()
  for line in ["RECOUNT cabinet-belt 20", "RESTART doors"] { broker.report(line) }
  broker.now += 2m
  expect broker.notice("join") == "WARN join starved 18 cabinet-belt cabinets"
}

test "the older stop's warning doesn't name a refilled conveyor, though the one beside it is low" {
  twin = `{"name": "twin", "from": "cabinets", "to": "join", "capacity": 20, "starts_with": 10},`
  var broker = new_broker(fridges.replace(`"conveyors": [`, `"conveyors": [` + twin))
  broker.report("STOP cabinets")
  broker.now += 8m
  broker.report("STOP doors")
  expect broker.state.halt_warnings.get("join")?.threat.conveyor == "twin"

  broker.report("RECOUNT twin 20")
  expect broker.notice("join") == "WARN join starved 4 door-belt doors"
}

// ## Edits to the plant's file

test "the warnings follow a change to the plant's file, and the counts outlast it" {
  var broker = new_broker()
  for line in ["COUNT join 1", "STOP doors"] { broker.report(line) }
  broker.start_again_with(fridges.replace("60", "120"))
  expect broker.notice("join") == "WARN join starved 6 door-belt doors"

  broker.start_again_with(fridges.replace(`"doors"`, `"new-doors"`))
  expect broker.warning_count() == 0 and broker.state.stops.all().keys() == ["doors"]
}

test "the older stop's warning ends if the plant's file gives its conveyor more room" {
  var broker = new_broker()
  broker.report("STOP pack")
  broker.now += 13m
  broker.report("STOP doors")
  broker.start_again_with(fridges)
  expect broker.notice("join") == "WARN join blocked 2 fridge-belt pack"

  broker.start_again_with(fridges.replace(`"pack", "capacity": 20`, `"pack", "capacity": 90`))
  expect broker.notice("join") == "WARN join starved 4 door-belt doors"
}

test "a warning ends if the plant's file no longer has its conveyor, or ties it to its stop" {
  var renamed = blaming_the_older_stop()
  renamed.start_again_with(fridges.replace("cabinet-belt", "new-belt"))
  expect renamed.notice("join") == "WARN join starved 4 door-belt doors"
  expect renamed.notice("pack") == "WARN pack starved 7 fridge-belt cabinets"

  var cut_off = blaming_the_older_stop()
  lines = fridges.lines().filter(line => not line.contains("cabinet-belt"))
  cut_off.start_again_with(lines.join("\n"))
  expect cut_off.notice("join") == "WARN join starved 4 door-belt doors"
  expect cut_off.notice("pack") == "WARN pack starved 9 fridge-belt doors"

  var reversed = blaming_the_older_stop()
  reversed.start_again_with(fridges.replace(`"cabinets", "to": "join"`, `"join", "to": "cabinets"`))
  expect reversed.notice("join") == "WARN join starved 4 door-belt doors"
}

test "a warning of being blocked ends if its conveyor now runs the other way" {
  var broker = new_broker()
  broker.report("STOP pack")
  broker.now += 13m
  broker.report("STOP doors")
  expect broker.notice("join") == "WARN join blocked 2 fridge-belt pack"

  broker.start_again_with(fridges.replace(`"join", "to": "pack"`, `"pack", "to": "join"`))
  expect broker.notice("join") == "WARN join starved 4 door-belt doors"
}

test "a warning ends if its conveyor now serves another station" {
  var starved = blaming_the_older_stop()
  starved.start_again_with(fridges.replace(`"cabinets", "to": "join"`, `"cabinets", "to": "pack"`))
  expect starved.notice("join") == "WARN join starved 4 door-belt doors"

  var blocked = new_broker()
  blocked.report("STOP pack")
  blocked.now += 13m
  blocked.report("STOP doors")
  blocked.start_again_with(fridges.replace(`"from": "join"`, `"from": "cabinets"`))
  expect blocked.notice("join") == "WARN join starved 4 door-belt doors"
}

test "a station that comes back into the plant's file gets a new countdown" {
  var broker = new_broker()
  broker.report("STOP doors")
  broker.start_again_with(fridges.replace("pack", "wrap"))
  broker.now += 1h
  broker.start_again_with(fridges)
  expect broker.notice("pack") == "WARN pack starved 9 fridge-belt doors"
}

test "a station and a conveyor that come back into the plant's file still have their counts" {
  (stop, status) = each(("STOP doors", "stopped"), ("STOP join", "running"))
  var broker = new_broker()
  for line in ["COUNT doors 3", stop] { broker.report(line) }
  broker.start_again_with(fridges.replace("door", "lid"))
  broker.start_again_with(fridges)
  expect broker.ask("STATION doors") == "OK {status} 3"

  broker.report("COUNT doors 4")
  expect broker.ask("CONVEYOR door-belt") == "OK 8 8 0"
}

test "a stop that comes back into the plant's file has its warnings worked out from the counts" {
  var broker = new_broker()
  broker.report("STOP doors")
  broker.now += 3m
  broker.start_again_with(fridges.replace(`"doors"`, `"lids"`))
  broker.report("COUNT pack 2")
  expect broker.warning_count() == 0

  broker.now += 1h
  broker.start_again_with(fridges)
  expect broker.notice("join") == "WARN join starved 4 door-belt doors"
  expect broker.notice("pack") == "WARN pack starved 7 fridge-belt doors"
}

test "in a tie, a stop keeps its age through a time out of the plant's file" {
  (before, meanwhile, oldest) = each(
    (["STOP doors", "STOP cabinets"], "COUNT pack 1", "doors"),
    (["STOP cabinets", "STOP doors"], "COUNT pack 1", "cabinets"),
    (["STOP cabinets", "STOP doors"], "RESTART cabinets", "doors"),
  )
  var broker = new_broker()
  broker.report("RECOUNT cabinet-belt 4")
  for line in before { broker.report(line) }
  broker.start_again_with(fridges.replace("door", "lid"))
  for line in [meanwhile, "STOP cabinets"] { broker.report(line) }
  broker.now += 1s
  broker.start_again_with(fridges)
  expect broker.notice("join") == "WARN join starved 4 {belt_from(oldest)} {oldest}"
}

// ## Banks

const whole_bank_stops: List<Str> = ["STOP foam-a gun", "STOP foam-b mold", "STOP foam-c heater"]

test "a stopped bank is named by its newest stop, and halts nobody once any member restarts" {
  var broker = broker_after(whole_bank_stops + ["STOP foam-a hose"])
  expect broker.notice("join") == "WARN join starved 5 cabinets foam-c heater"

  broker.report("RESTART {each("foam-a", "foam-b", "foam-c")}")
  expect not broker.notice("join").starts_with("WARN")
}

test "in a tie, a bank is as old as its newest stop" {
  (second, third, conveyor, blamed) =
    each(("doors", "foam-c", "door-belt", "doors"), ("foam-c", "doors", "cabinets", "foam-c"))
  var broker = broker_after(["RECOUNT door-belt 5", "STOP foam-a", "STOP foam-b"])
  for line in ["STOP {second}", "STOP {third}", "COUNT join 1"] { broker.report(line) }
  expect broker.notice("join") == "WARN join starved 4 {conveyor} {blamed}"
}

test "a member's stop doesn't put off its bank's countdown, and it rejoins that when it restarts" {
  var broker = broker_after(["STOP shell"])
  broker.now += 3m
  for line in ["STOP foam-a", "COUNT foam-b 0", "RESTART foam-a"] {
    broker.report(line)
    expect broker.notice("foam-b") == "WARN foam-b starved 2 shells shell"
  }

  expect broker.notice("foam-a") == "WARN foam-a starved 2 shells shell"
}

test "a station that's moved into a bank joins its countdown, whatever the bank is now called" {
  slow_join = foam.replace(`"join", "cycle_seconds": 60`, `"join", "cycle_seconds": 600`)
  var broker = broker_after(["STOP shell"], slow_join.replace(`, "foam-c"]`, "]"))
  expect broker.notice("foam-c") == "CLEAR foam-c"

  broker.now += 3m
  broker.start_again_with(slow_join.replace(`"foam"`, `"fixtures"`))
  member: Name = each("foam-a", "foam-c")
  expect broker.notice(member) == "WARN {member} starved 7 shells shell"
}

test "an older stop keeps the blame though the warned bank's cycle has changed" {
  var broker = broker_after(["STOP shell"])
  broker.now += 3m
  for line in ["STOP join", "STOP foam-a", "COUNT doors 1", "RESTART foam-a", "COUNT doors 2"] {
    broker.report(line)
    expect broker.notice("foam-b") == "WARN foam-b starved 2 shells shell"
  }

  expect broker.notice("foam-a") == "WARN foam-a starved 2 shells shell"
}

test "an older stop's warning ends when an edit gives its bank a running member" {
  var broker = broker_after(["STOP foam-a", "STOP foam-b"], foam.replace(`, "foam-c"]`, "]"))
  broker.now += 4m
  for line in ["RECOUNT door-belt 3", "STOP doors"] { broker.report(line) }
  expect broker.notice("join") == "WARN join starved 1 cabinets foam-b"

  broker.start_again_with(foam)
  expect broker.notice("join") == "WARN join starved 3 door-belt doors"
}

test "a station keeps its counter and its stop as it's moved out of a bank and back" {
  var broker = broker_after(["COUNT foam-c 1"] + whole_bank_stops)
  for (layout, stop) in [
    (foam.replace(`, "foam-c"]`, "]"), "foam-b mold"),
    (foam, "foam-c heater"),
  ] {
    broker.start_again_with(layout)
    expect broker.ask("STATION foam-c") == "OK stopped 1"
    expect broker.notice("join") == "WARN join starved 6 cabinets {stop}"
  }
}

// ## Slowdowns

test "a member's stop doesn't put off a slowdown, which then names that stop" {
  var broker = broker_after(["STOP foam-a gun"])
  broker.now += 22m
  for line in ["STOP foam-b mold", "STOP foam-a hose", "RESTART foam-c", "COUNT doors 1"] {
    broker.report(line)
    expect broker.notice("shell") == "SLOW shell blocked 2 shells foam-b mold"
  }
}

test "a slowdown starts afresh when any stopped member restarts, or when it becomes a halt" {
  (report, notice) = each(
    ("RESTART foam-a", "SLOW shell blocked 24 shells foam-b mold"),
    ("RESTART foam-b", "SLOW shell blocked 24 shells foam-a gun"),
    ("STOP foam-c heater", "WARN shell blocked 4 shells foam-c heater"),
    ("STOP doors jam", "WARN shell blocked 51 shells doors jam"),
  )
  var broker = broker_after(["STOP foam-a gun", "STOP foam-b mold"])
  broker.now += 1h
  expect broker.notice("shell") == "SLOW shell blocked 0 shells foam-b mold"

  broker.report(report)
  expect broker.notice("shell") == notice
}

test "a bank is slow only if it's slower than all of its own line" {
  slow_doors = foam.replace(`"doors", "cycle_seconds": 60`, `"doors", "cycle_seconds": 72`)
  expect broker_after(["STOP foam-a"], slow_doors).notice("join") == "CLEAR join"

  apart = slow_doors.replace(`"from": "doors"`, `"from": "shell"`)
  expect broker_after(["STOP foam-a", "STOP doors"], apart).notice("join")
    == "SLOW join starved 30 cabinets foam-a"
}

test "the counts, and not the clock, bring a slowdown within 24 hours or take it beyond them" {
  nearly_enough = foam.replace("180", "60.2")
  var broker = broker_after(["STOP foam-a", "STOP foam-b"], nearly_enough)
  broker.now += 2h
  for (report, notice) in [
    ("COUNT doors 1", "CLEAR join"),
    ("COUNT join 1", "SLOW join starved 1204 cabinets foam-b"),
    ("COUNT foam-c 1", "CLEAR join"),
  ] {
    broker.report(report)
    expect broker.notice("join") == notice
  }
}

test "a slowdown starts afresh after a halt that, by the counts, would have come first" {
  var broker = broker_after(["STOP foam-a gun"])
  broker.now += 22m
  for line in ["STOP doors jam", "RESTART doors"] { broker.report(line) }
  expect broker.notice("shell") == "SLOW shell blocked 24 shells foam-a gun"
}

// The owner chose this, since early is safer than late.
test "a bank that becomes as slow as the one it blames keeps its countdown, and blames a slower one" {
  belts = [Belt { from: 0, to: 1, load: 2 }, Belt { from: 1, to: 2, load: 10 }]
  floor = Floor.with_banks(60, [[2, 2], [2, 2], [4, 4, 2]], belts)
  var broker = broker_after(["STOP s0", "STOP s5", "STOP s6"], floor.plant_file())
  expect broker.notice("s2") == "SLOW s2 starved 4 c0 s0"

  broker.report("STOP s3")
  expect broker.notice("s2") == "SLOW s2 blocked 4 c1 s6"

  broker.report("COUNT s2 1")
  expect broker.notice("s2") == "SLOW s2 blocked 36 c1 s6"
}

// ## Limits

test "a pager that sleeps through a restart and a new stop has its limit applied afresh" {
  (found, notice, later) =
    each((6, "CLEAR join", ""), (5, "", "WARN join starved 7 door-belt doors"))
  var broker = broker_after(["RECOUNT door-belt 5", "STOP doors"]), pager = Subscription()
  pager.set_limit(5)
  pager.watch("join")
  expect broker.news_for(edit pager) == "WARN join starved 5 door-belt doors"

  for line in ["RESTART doors", "STOP doors", "RECOUNT door-belt {found}"] { broker.report(line) }
  expect broker.news_for(edit pager) == notice

  broker.report("RECOUNT door-belt 7")
  expect broker.news_for(edit pager) == later
}

test "a pager keeps the kind of warning that it heard, unless a halt is within its limit" {
  var broker = broker_after(["STOP foam-a", "STOP foam-b", "STOP doors"]), pager = Subscription()
  pager.set_limit(7)
  pager.watch("join")
  for (report, notice) in [
    ("RECOUNT cabinets 4", "SLOW join starved 6 cabinets foam-b"),
    ("RECOUNT cabinets 6", "SLOW join starved 9 cabinets foam-b"),
    ("RECOUNT door-belt 8", "WARN join starved 8 door-belt doors"),  // It isn't slowed first.
    ("RECOUNT cabinets 1", "WARN join starved 21 door-belt doors"),  // It's slowed in 2 minutes.
    ("RESTART doors", "SLOW join starved 2 cabinets foam-b"),
    ("STOP doors", ""),
    ("RECOUNT door-belt 3", "WARN join starved 6 door-belt doors"),
  ] {
    broker.report(report)
    expect broker.news_for(edit pager) == notice
  }
}

// ## Hand counts

test "a late hand count isn't cut to fit its conveyor while one station is behind with its reports" {
  (first, second, meanwhile) = each(("doors", "join", "32 34 2"), ("join", "doors", "-28 4 32"))
  var broker = new_broker()
  for line in ["COUNT {first} 30", "RECOUNT door-belt 2 doors 0 join 0"] { broker.report(line) }
  expect broker.ask("CONVEYOR door-belt") == "OK {meanwhile}"

  broker.report("COUNT {second} 30")
  expect broker.ask("CONVEYOR door-belt") == "OK 2 34 32"
}

test "a hand count is refused if it would take either side of a tally past 10^18" {
  (station, found, reply) =
    each(("doors", 0, "OK"), ("doors", 1, "ERR range"), ("join", 4, "OK"), ("join", 3, "ERR range"))
  var broker = new_broker()
  broker.report("RESET {station} 1000000000000000000")
  expect broker.reply_to("RECOUNT door-belt {found} doors 0 join 0") == reply
}

test "a hand count between the largest banks is exact, though their totals add up past 2^63" {
  names = List<Name>.filled_by(32, i => "s{i}")
  layout = Layout {
    stations: names.map(name => StationEntry { name, cycle_seconds: 60 }),
    banks: [
      BankEntry { name: "a", stations: names[..16] },
      BankEntry { name: "b", stations: names[16..] },
    ],
    conveyors: [ConveyorEntry { name: "belt", from: "a", to: "b", capacity: 5 }],
  }

  recount = "RECOUNT belt 3 {names.join(" 0 ")} 0"
  var broker = new_broker(json.encode(layout))
  for done, name in each(names, names.reversed()) {
    broker.report("RESET {name} 1000000000000000000")
    if done == 15 { expect broker.reply_to(recount) == "ERR range" }
  }

  expect broker.reply_to(recount) == "OK"
  expect broker.ask("CONVEYOR belt") == "OK 3 3 0"
}
