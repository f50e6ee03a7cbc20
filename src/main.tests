// These tests run the real main on a simulated network, disk and clock.
import random
import tasks
import server/scenarios {
  checkpoint, close, kill, power_loss, send_sigterm, set_disk_fault, start, wait, write_bytes,
  write_file,
}
import ./model { Belt, SmallCycle }
import ./plants { foam, fridges }
import ./shifts { Floor, Pager }

with scenarios

// ## Plants

const foam_stations: List<Str> = ["shell", "foam-a", "foam-b", "foam-c", "doors", "join"]

fn foam_with_stations(names: [Text], cycle_seconds: Str) -> Text {
  entries = names.map(name => "\{\"name\": \"{name}\", \"cycle_seconds\": {cycle_seconds}},")
  foam.replace(`{"name": "doors"`, entries.join("") + `{"name": "doors"`)
}

const without_doors = """
  \{
    "stations": [\{"name": "join", "cycle_seconds": 60}, \{"name": "pack", "cycle_seconds": 60}],
    "conveyors": [\{"name": "fridge-belt", "from": "join", "to": "pack", "capacity": 20}]
  }
  """

// ## Helpers

const arguments: List<Str> = [
  "--listen", "127.0.0.1:8090", "--plant", "plant.json", "--data", "data",
]

// Runs the broker on this plant's file, with new data.
fn with_plant(plant: Str, scenario: fn()) {
  scenarios.run(main, settings: arguments, files: [("plant.json", plant.bytes)], scenario)
}

// Runs the broker on foam, with the connection "pager" watching these stations.
fn with_pager(stations: Str, within: Int? = none, scenario: fn()) {
  with_plant(foam, () => {
    if within is some(minutes) { expect send("pager", "WITHIN {minutes}") == "OK" }
    expect send("pager", "WATCH {stations}") == "OK\nCLEAR {stations.replace(" ", "\nCLEAR ")}"
    scenario()
  })
}

fn start_again_with(plant: Str) {
  send_sigterm()
  write_file("plant.json", plant)
  start([])
}

// Sends a request on the named connection, which stays open, and returns the lines that arrive.
fn send(connection: Str, request: Str) -> Text {
  write_bytes(connection, "{request}\n", 10s).bytes().utf8_lossy().trim_end()
}

// Returns the lines that have arrived unasked.
fn receive(connection: Str) -> Text {
  write_bytes(connection, "", 1s).bytes().utf8_lossy().trim_end()
}

// Sends a report, and returns the notices that it brings the pager.
fn paged_by(report: Str) -> Text {
  expect send("floor", report) == "OK"
  receive("pager")
}

// ## Stops and counts

test "a station stops and restarts, and saying either twice does no harm" {
  with_plant(fridges, () => {
    expect send("doors", "STOP doors\nSTOP doors foam gun jammed") == "OK\nOK"
    expect send("office", "STATION doors\nSTATION join") == "OK stopped 0\nOK running 0"
    expect send("doors", "RESTART doors\nRESTART doors") == "OK\nOK"
    expect send("office", "STATION doors") == "OK running 0"
  })
}

test "confirmed reports survive a power cut" {
  with_plant(fridges, () => {
    expect send("before", "COUNT doors 3\nSTOP doors") == "OK\nOK"
    power_loss()
    start([])
    expect send("after", "STATION doors\nCONVEYOR door-belt") == "OK stopped 3\nOK 7 7 0"
  })
}

test "a piece comes off each conveyor before its station, and goes onto each one after it" {
  with_plant(fridges, () => {
    expect send("join", "COUNT join 1\nCOUNT join 3") == "OK\nOK"
    expect send("office", "CONVEYOR cabinet-belt") == "OK 7 10 3"
    expect send("office", "CONVEYOR door-belt") == "OK 1 4 3"
    expect send("office", "CONVEYOR fridge-belt") == "OK 8 8 0"
  })
}

test "a count that's repeated or out of date moves nothing" {
  with_plant(fridges, () => {
    expect send("doors", "COUNT doors 2\nCOUNT doors 2\nCOUNT doors 1") == "OK\nOK\nERR backwards"
    expect send("office", "STATION doors\nCONVEYOR door-belt") == "OK running 2\nOK 6 6 0"
  })
}

test "pieces can be reported leaving a conveyor before they're reported entering it" {
  with_plant(fridges, () => {
    expect send("join", "COUNT join 6\nCONVEYOR door-belt") == "OK\nOK -2 4 6"
    expect send("doors", "COUNT doors 6\nCONVEYOR door-belt") == "OK\nOK 4 10 6"
  })
}

test "a station's counter can be reset, which moves no pieces" {
  with_plant(fridges, () => {
    expect send("doors", "RESET doors 9000\nCOUNT doors 9002") == "OK\nOK"
    expect send("doors", "RESET doors 0\nCOUNT doors 1") == "OK\nOK"
    expect send("office", "STATION doors\nCONVEYOR door-belt") == "OK running 1\nOK 7 7 0"
  })
}

test "a count that one conveyor can't record changes nothing" {
  with_plant(fridges, () => {
    expect send("join", "COUNT join 1000000000000000000") == "ERR range"
    expect send("office", "STATION join\nCONVEYOR door-belt") == "OK running 0\nOK 4 4 0"
  })
}

test "a report that can't be saved closes the connection, so that no later one overtakes it" {
  with_plant(fridges, () => {
    set_disk_fault(:full)
    reply = write_bytes("doors", "RESET doors 9000\nPING\n", 10s)
    expect reply.bytes() == "ERR down\n" and reply.is_closed()
  })
}

test "when stations report at once, and one of them twice, each piece is counted once" {
  with_plant(fridges, () => {
    requests = ["COUNT doors 5", "COUNT join 2", "COUNT doors 5"]
    replies = simulate(only: [], () => tasks.map_index(3, i => send("client-{i}", requests[i])))
    expect replies == ["OK", "OK", "OK"]
    expect send("office", "CONVEYOR door-belt") == "OK 7 9 2"
  })
}

test "whatever fails, a count is saved whole or not at all, and it's safe to send again" {
  with_plant(fridges, () => {
    reply = simulate(() => send("join", "COUNT join 3"))

    questions = "STATION join\nCONVEYOR door-belt\nCONVEYOR fridge-belt"
    counted = "OK running 3\nOK 1 4 3\nOK 8 8 0"
    answers = send("office", questions)
    expect answers == counted or (answers == "OK running 0\nOK 4 4 0\nOK 5 5 0" and reply != "OK")

    expect send("join-again", "COUNT join 3") == "OK"
    expect send("office", questions) == counted
  })
}

// ## Hand counts

test "a recount records the pieces that were put on or taken off by hand" {
  with_plant(fridges, () => {
    expect send("worker", "RECOUNT door-belt 1\nCONVEYOR door-belt") == "OK\nOK 1 4 3"
    expect send("worker", "RECOUNT door-belt 20\nCONVEYOR door-belt") == "OK\nOK 20 23 3"
    expect send("worker", "RECOUNT door-belt 21\nCONVEYOR door-belt") == "ERR args\nOK 20 23 3"
  })
}

test "a hand count with readings waits for the pieces that a station has yet to report" {
  with_plant(fridges, () => {
    recount = "RECOUNT door-belt 9 doors 5 join 0\nCONVEYOR door-belt"
    expect send("worker", recount) == "ERR ahead\nOK 4 4 0"
    expect send("doors", "COUNT doors 5") == "OK"
    expect send("worker", recount) == "OK\nOK 9 9 0"
  })
}

test "a hand count with readings cancels no pieces when it's sent again, even after a crash" {
  with_plant(fridges, () => {
    recount = "RECOUNT door-belt 9 doors 0 join 0"
    expect send("before", "{recount}\nCOUNT join 3") == "OK\nOK"
    kill()
    start([])
    expect send("after", "{recount}\nCONVEYOR door-belt") == "OK\nOK 6 9 3"
  })
}

test "a late hand count corrects the warning, and changes no counter or other conveyor" {
  with_plant(fridges, () => {
    expect send("ann", "WATCH join") == "OK\nCLEAR join"
    expect send("floor", "COUNT doors 6\nCOUNT join 2\nSTOP doors") == "OK\nOK\nOK"
    expect receive("ann") == "WARN join starved 8 door-belt doors"

    expect send("worker", "RECOUNT door-belt 5 join 1 doors 3") == "OK"
    expect receive("ann") == "WARN join starved 7 door-belt doors"
    expect send("office", "CONVEYOR door-belt\nCONVEYOR cabinet-belt") == "OK 7 10 3\nOK 8 10 2"
    expect send("office", "STATION doors\nSTATION join") == "OK stopped 6\nOK running 2"
  })
}

test "a hand count's readings name each of the conveyor's two stations once" {
  with_plant(fridges, () => {
    for mistake in [
      "9 doors",
      "9 doors 0",
      "9 doors 0 join",
      "9 doors 0 doors 0",
      "9 join 0 join 0",
      "9 doors 0 pack 0",
      "9 pack 0 doors 0",
      "9 cabinets 0 join 0",
      "9 join 0 cabinets 0",
      "9 doors 0 join 0 pack 0",
      "9 doors 0 join 0 paint 0",
      "9 doors -1 join 0",
      "9 doors 0 join 1000000000000000001",
      "21 doors 0 join 0",
      "21 doors 1 join 0",
    ] {
      expect send("worker", "RECOUNT door-belt {mistake}") == "ERR args"
    }

    for mistake in ["9 doors 0 paint 0", "9 paint 0 join 0", "21 pack 0 paint 0"] {
      expect send("worker", "RECOUNT door-belt {mistake}") == "ERR no_station"
    }

    expect send("worker", "RECOUNT lid-belt 9 doors 0 join 0") == "ERR no_conveyor"
    expect send("worker", "RECOUNT lid-belt 9 doors 0 join 0 pack 0") == "ERR args"
    expect send("worker", "CONVEYOR door-belt") == "OK 4 4 0"
  })
}

test "a hand count names every station at both ends, and sums what each end has reported since" {
  with_plant(foam, () => {
    expect send("floor", "COUNT foam-a 2\nCOUNT foam-b 1\nCOUNT foam-b 1") == "OK\nOK\nOK"
    for (rest, replies) in [
      ("", "ERR args\nOK 8 8 0"),
      ("foam-c", "ERR args\nOK 8 8 0"),
      ("foam-b 0", "ERR args\nOK 8 8 0"),
      ("shell 0", "ERR args\nOK 8 8 0"),
      ("foam-c 0 foam-c 0", "ERR args\nOK 8 8 0"),
      ("paint 0", "ERR no_station\nOK 8 8 0"),
      ("foam-c 1", "ERR ahead\nOK 8 8 0"),
      ("foam-c 0", "OK\nOK 6 8 2"),
      ("foam-c 0", "OK\nOK 6 8 2"),
    ] {
      recount = "RECOUNT cabinets 4 join 0 foam-a 1 foam-b 0 {rest}"
      expect send("worker", "{recount}\nCONVEYOR cabinets") == replies
    }

    readings = "foam-c 0 foam-a 0 shell 0 foam-b 1"
    expect send("worker", "RECOUNT shells 9 {readings}\nCONVEYOR shells") == "OK\nOK 7 10 3"
    expect send("worker", "RECOUNT shells 2\nCONVEYOR shells") == "OK\nOK 2 10 8"
    expect send("worker", "RECOUNT lids 9 {readings}") == "ERR no_conveyor"
  })
}

test "a hand count's malformed reading is reported before its unknown conveyor" {
  with_plant(foam, () => {
    expect send("worker", "RECOUNT nope 4 join x foam-a 1") == "ERR args"
    expect send("worker", "RECOUNT nope 4 join -1 doors 0") == "ERR args"
    expect send("worker", "RECOUNT nope 4 join 0 doors 0") == "ERR no_conveyor"
  })
}

test "a hand count that races with its stations' counts leaves the same count in any order" {
  with_plant(fridges, () => {
    requests = ["COUNT doors 5", "RECOUNT door-belt 9 doors 0 join 0", "COUNT join 2"]
    replies = simulate(only: [], () => tasks.map_index(3, i => send("client-{i}", requests[i])))
    expect replies == ["OK", "OK", "OK"]
    expect send("office", "CONVEYOR door-belt") == "OK 12 14 2"
  })
}

// ## Notices

test "subscribers hear about their own stations, and no others" {
  with_plant(fridges, () => {
    expect send("ann", "WATCH join pack") == "OK\nCLEAR join\nCLEAR pack"
    expect send("bob", "WATCH cabinets") == "OK\nCLEAR cabinets"
    expect send("cy", "WATCH doors") == "OK\nCLEAR doors"

    expect send("doors", "STOP doors foam gun jammed") == "OK"
    expect receive("ann") == """
      WARN join starved 4 door-belt doors foam gun jammed
      WARN pack starved 9 fridge-belt doors foam gun jammed
      """
    expect receive("bob") == "WARN cabinets blocked 14 cabinet-belt doors foam gun jammed"
    expect receive("cy") == ""

    expect send("doors", "RESTART doors") == "OK"
    expect receive("ann") == "CLEAR join\nCLEAR pack"
    expect receive("bob") == "CLEAR cabinets"
    expect receive("cy") == ""
  })
}

test "a warning is sent again when its minutes, its reason or its stop changes, and only then" {
  with_plant(fridges, () => {
    expect send("floor", "STOP doors") == "OK"
    expect send("ann", "WATCH join") == "OK\nWARN join starved 4 door-belt doors"
    for (report, notice) in [
      ("COUNT join 1", "WARN join starved 3 door-belt doors"),
      ("COUNT pack 1", ""),
      ("STOP doors no foam", "WARN join starved 3 door-belt doors no foam"),
      ("STOP cabinets", ""),
      ("RESTART doors", "WARN join starved 9 cabinet-belt cabinets"),
      ("STOP join", "CLEAR join"),
    ] {
      expect send("floor", report) == "OK"
      expect receive("ann") == notice
    }
  })
}

test "a station whose RESTART was forgotten hears nothing until it's sent" {
  with_plant(fridges, () => {
    expect send("pager", "WATCH join") == "OK\nCLEAR join"
    for report in ["STOP join jam", "COUNT join 2", "STOP doors jam"] {
      expect paged_by(report) == ""
    }

    expect send("office", "STATION join") == "OK stopped 2"
    expect paged_by("RESTART join") == "WARN join starved 2 door-belt doors jam"
  })
}

const pallet_loop = """
  \{
    "stations": [
      \{"name": "load", "cycle_seconds": 60},
      \{"name": "weld", "cycle_seconds": 60},
      \{"name": "unload", "cycle_seconds": 60}
    ],
    "conveyors": [
      \{"name": "loaded", "from": "load", "to": "weld", "capacity": 10, "starts_with": 2},
      \{"name": "welded", "from": "weld", "to": "unload", "capacity": 10, "starts_with": 3},
      \{"name": "empties", "from": "unload", "to": "load", "capacity": 10, "starts_with": 4}
    ]
  }
  """

test "on a loop of pallets, a stop starves even the station before it" {
  with_plant(pallet_loop, () => {
    expect send("pager", "WATCH load unload") == "OK\nCLEAR load\nCLEAR unload"
    expect paged_by("STOP weld tip") == """
      WARN load starved 7 empties weld tip
      WARN unload starved 3 welded weld tip
      """
    expect paged_by("COUNT unload 3") == "WARN unload starved 0 welded weld tip"
    expect paged_by("COUNT load 7") == "WARN load starved 0 empties weld tip"
    expect paged_by("RESTART weld") == "CLEAR load\nCLEAR unload"
  })
}

test "the minutes count down to 0 without any reports" {
  with_plant(fridges, () => {
    expect send("ann", "WATCH join") == "OK\nCLEAR join"
    expect send("doors", "STOP doors") == "OK"
    wait(58s)
    expect receive("ann") == "WARN join starved 4 door-belt doors"

    wait(2s)
    for minutes in [3, 2, 1, 0] {
      expect receive("ann") == "WARN join starved {minutes} door-belt doors"
      wait(1m)
    }

    wait(8h)
    expect receive("ann") == ""
    expect send("doors", "RESTART doors") == "OK"
    expect receive("ann") == "CLEAR join"
  })
}

test "two countdowns that are out of step are each sent on time" {
  with_plant(fridges, () => {
    expect send("floor", "STOP doors") == "OK"
    wait(20s)
    expect send("floor", "COUNT pack 1") == "OK"
    expect send("ann", "WATCH pack join").starts_with("OK")
    for (quiet, notice) in [
      (37s, "WARN join starved 3 door-belt doors"),
      (17s, "WARN pack starved 7 fridge-belt doors"),
    ] {
      wait(quiet)
      expect receive("ann") == ""
      wait(2s)
      expect receive("ann") == notice
    }
  })
}

test "a countdown carries on through a power cut" {
  with_plant(fridges, () => {
    expect send("doors", "STOP doors") == "OK"
    wait(1m)
    power_loss()
    wait(1m)
    start([])
    expect send("ann", "WATCH join") == "OK\nWARN join starved 2 door-belt doors"
  })
}

test "a stop that can't be saved warns nobody" {
  with_plant(fridges, () => {
    expect send("ann", "WATCH join") == "OK\nCLEAR join"
    set_disk_fault(:full)
    expect send("doors", "STOP doors") == "ERR down"
    expect receive("ann") == ""

    set_disk_fault(:ok)
    expect send("doors-again", "STOP doors") == "OK"
    expect receive("ann") == "WARN join starved 4 door-belt doors"
  })
}

test "when stops, restarts and subscribers race, everyone ends up with the latest news" {
  with_plant(fridges, () => {
    expect send("floor", "STOP doors") == "OK"
    requests = ["RESTART doors", "WATCH join", "STOP cabinets", "WATCH join"]
    heard = simulate(only: [], () => tasks.map_index(4, i => send("client-{i}", requests[i])))
    for i in [1, 3] {
      lines = "{heard[i]}\n{receive("client-{i}")}"
      expect lines.trim_end().ends_with("WARN join starved 10 cabinet-belt cabinets")
    }
  })
}

test "whatever fails, a warning ends exactly when its stop does" {
  with_plant(fridges, () => {
    expect send("doors", "STOP doors") == "OK"
    reply = simulate(() => send("doors", "RESTART doors"))

    heard = send("ann", "STATION doors\nWATCH join")
    is_warned = heard.starts_with("OK stopped 0\nOK\nWARN join starved ")
    expect heard == "OK running 0\nOK\nCLEAR join" or (is_warned and reply != "OK")
  })
}

// ## Watching

test "a subscriber that was away when its warning ended hears so when it's back" {
  with_plant(fridges, () => {
    expect send("doors", "STOP doors") == "OK"
    expect send("ann", "WATCH join") == "OK\nWARN join starved 4 door-belt doors"
    close("ann")
    expect send("doors", "RESTART doors") == "OK"
    expect send("ann", "WATCH join") == "OK\nCLEAR join"
  })
}

test "a later WATCH sends a notice for each station that it names, and keeps the others" {
  with_plant(fridges, () => {
    expect send("ann", "WATCH join pack") == "OK\nCLEAR join\nCLEAR pack"
    expect send("ann", "WATCH join") == "OK\nCLEAR join"
    expect send("ann", "STOP join") == "OK\nWARN pack starved 5 fridge-belt join"
    expect send("ann", "WATCH pack") == "OK\nWARN pack starved 5 fridge-belt join"
  })
}

test "a WATCH with unknown names watches the other stations, and says which it didn't know" {
  with_plant(foam, () => {
    expect send("pager", "WATCH shell pack join foam pack")
      == "ERR no_station pack foam\nCLEAR shell\nCLEAR join"
    expect paged_by("STOP doors jam") == """
      WARN shell blocked 21 shells doors jam
      WARN join starved 12 door-belt doors jam
      """
    expect send("pager", "WATCH pack") == "ERR no_station pack"
    expect send("pager", "STATION pack") == "ERR no_station"
  })
}

test "the longest line of unknown names is answered in full" {
  (name, shown) = each(("x", "x"), ("\u{0}", "\u{fffd}"))
  with_plant(fridges, () => {
    expect send("pager", "WATCH join {name.repeat(4_085)}")
      == "ERR no_station {shown.repeat(4_085)}\nCLEAR join"
  })
}

// Words that name no station, each with how a reply should show it.
const unknown_names: List<(List<u8>, Text)> = [
  (copy "pack".bytes, "pack"),
  (copy "foam".bytes, "foam"),
  (copy "shells".bytes, "shells"),
  (copy "JOIN".bytes, "JOIN"),
  (copy "tür".bytes, "tür"),
  (copy "join\u{0}".bytes, "join\u{fffd}"),
  (copy "\u{1b}[2J\u{b}\u{202e}".bytes, "\u{fffd}[2J\u{fffd}\u{fffd}"),
  ([0x74, 0xfc, 0x72], "t\u{fffd}r"),
  ([0x74, 0xf6, 0x72], "t\u{fffd}r"),
  (List.filled(300, u8('x')), "x".repeat(300)),
]

test "whatever else a WATCH names, its stations are heard as if it had named only them" (
  seed: Int,
) {
  var rng = random.new(seed), line = copy "WATCH".bytes, known = "WATCH", unknown = List<Size>()
  for _ in 0..1 + rng.below(12) {
    if rng.below(2) == 0 {
      station = foam_stations[rng.below(foam_stations.size)]
      line.extend(" {station}")
      known.add(" {station}")
    } else {
      at = rng.below(unknown_names.size)
      line.extend(concat([" ", unknown_names[at].0]))
      unknown.push_unique(at)
    }
  }

  shown = unknown.map(at => unknown_names[at].1).join(" ")
  with_plant(foam, () => {
    heard = write_bytes("pager", concat([line, "\n"]), 1s).bytes().utf8_lossy().lines()
    expect heard[0] == if unknown.is_empty() { "OK" } else { "ERR no_station {shown}" }
    expect heard[1..] == send("ann", known).lines()[1..]
    expect paged_by("STOP doors jam") == receive("ann")
  })
}

// ## Banks and slowdowns

test "each member's pieces come off the conveyor into its bank, and go onto the one out" {
  with_plant(foam, () => {
    requests = ["COUNT foam-a 2", "COUNT foam-b 1", "COUNT foam-b 1"]
    replies = simulate(only: [], () => tasks.map_index(3, i => send("client-{i}", requests[i])))
    expect replies == ["OK", "OK", "OK"]
    expect send("office", "CONVEYOR shells\nCONVEYOR cabinets") == "OK 3 6 3\nOK 8 8 0"
    expect send("office", "STATION foam-a\nSTATION foam-c") == "OK running 2\nOK running 0"
  })
}

test "in a request, a bank's name is no station" {
  with_plant(foam, () => {
    for request in [
      "STOP foam",
      "RESTART foam",
      "COUNT foam 1",
      "RESET foam 1",
      "STATION foam",
      "RECOUNT cabinets 4 foam 0 join 0",
    ] {
      expect send("a", request) == "ERR no_station"
    }

    expect send("a", "WATCH foam") == "ERR no_station foam"
  })
}

// Watches all six stations, and expects each report to bring just its notices, in any order.
fn check_notices(reports: [(Str, List<Text>)]) {
  with_pager(foam_stations.join(" "), () => {
    for (report, notices) in reports {
      expect paged_by(report).lines().sorted().join("\n") == notices.sorted().join("\n")
    }
  })
}

fn starved_by_coil(members: [Str], minutes: Int) -> List<Text> {
  members.map(member => "WARN {member} starved {minutes} shells shell coil")
}

test "a starved bank's warning goes to each running member, at the bank's present cycle" {
  others: List<Text> = [
    "WARN doors blocked 19 door-belt shell coil",
    "WARN join starved 11 cabinets shell coil",
  ]
  check_notices([
    ("STOP shell coil", starved_by_coil(["foam-a", "foam-b", "foam-c"], 5) + others),
    ("STOP foam-a gun", ["CLEAR foam-a"]),
    ("COUNT foam-b 1", starved_by_coil(["foam-b", "foam-c"], 6)),
    ("RESTART foam-a", starved_by_coil(["foam-a", "foam-b", "foam-c"], 4)),
  ])
}

// The notices for the three stations outside the bank.
fn held_by_foam(word: Str, shell: Int, doors: Int, join: Int, stop: Str) -> List<Text> {
  [
    "{word} shell blocked {shell} shells {stop}",
    "{word} doors blocked {doors} door-belt {stop}",
    "{word} join starved {join} cabinets {stop}",
  ]
}

test "one member's stop costs nothing, and another's slows the line" {
  check_notices([
    ("STOP foam-c heater", []),
    ("STOP foam-a gun", held_by_foam("SLOW", 8, 26, 10, "foam-a gun")),
    ("COUNT join 1", ["SLOW join starved 8 cabinets foam-a gun"]),
    ("RESTART foam-c", held_by_foam("SLOW", 24, 78, 24, "foam-a gun")),
    ("RESTART foam-a", ["CLEAR shell", "CLEAR doors", "CLEAR join"]),
  ])
}

test "a bank slows the line more with each stop, and halts it with the last" {
  check_notices([
    ("STOP foam-a gun", held_by_foam("SLOW", 24, 78, 30, "foam-a gun")),
    ("STOP foam-b mold", held_by_foam("SLOW", 6, 20, 8, "foam-b mold")),
    ("STOP foam-c heater", held_by_foam("WARN", 4, 13, 5, "foam-c heater")),
    ("RESTART foam-a", held_by_foam("SLOW", 8, 26, 10, "foam-c heater")),
  ])
}

test "a halt on a slowed line allows for the bank's present cycle" {
  halts: List<Text> = [
    "WARN shell blocked 51 shells doors jam",
    "WARN foam-c blocked 51 cabinets doors jam",
    "CLEAR doors",
    "WARN join starved 21 door-belt doors jam",
  ]
  slowed = held_by_foam("SLOW", 6, 20, 8, "foam-b mold")
  check_notices([
    ("STOP foam-a gun", held_by_foam("SLOW", 24, 78, 30, "foam-a gun")),
    ("STOP foam-b mold", slowed),
    ("STOP doors jam", halts),
    ("RESTART doors", slowed + ["CLEAR foam-c"]),
  ])
}

test "with two slow banks, each station counts down to the first, even through a crash" {
  fridge_belt =
    `{"name": "fridges", "from": "join", "to": "test", "capacity": 10, "starts_with": 8},`
  plant = foam_with_stations(["test-a", "test-b"], "90")
    .replace("]}]", `]}, {"name": "test", "stations": ["test-a", "test-b"]}]`)
    .replace(`"conveyors": [`, `"conveyors": [` + fridge_belt)
  a_minute_later = """
    SLOW doors blocked 25 door-belt foam-a gun
    SLOW join blocked 5 fridges test-a leak
    SLOW test-b starved 77 fridges foam-a gun
    """
  with_plant(plant, () => {
    expect send("floor", "STOP test-a leak\nSTOP foam-c heater\nSTOP foam-a gun") == "OK\nOK\nOK"
    expect send("ann", "WATCH foam-b doors join test-b") == """
      OK
      CLEAR foam-b
      SLOW doors blocked 26 door-belt foam-a gun
      SLOW join blocked 6 fridges test-a leak
      SLOW test-b starved 78 fridges foam-a gun
      """
    wait(1m)
    expect receive("ann").lines().sorted() == a_minute_later.lines()

    kill()
    start([])
    expect send("bob", "WATCH foam-b doors join test-b") == "OK\nCLEAR foam-b\n{a_minute_later}"
  })
}

// ## Limits

test "a short jam beyond a pager's limit brings it nothing, while another connection hears it all" {
  with_pager("shell doors join", () => {
    expect send("pager", "WITHIN 5") == "OK"
    expect send("ann", "WATCH shell doors join") == "OK\nCLEAR shell\nCLEAR doors\nCLEAR join"
    expect paged_by("STOP doors jam") == ""
    expect receive("ann") == """
      WARN shell blocked 21 shells doors jam
      WARN join starved 12 door-belt doors jam
      """
    expect paged_by("RESTART doors") == ""
    expect receive("ann") == "CLEAR shell\nCLEAR join"
  })
}

test "the clock brings a warning within the limit, and then it counts down" {
  with_pager("shell doors join", () => {
    expect send("pager", "WITHIN 10") == "OK"
    expect paged_by("STOP doors jam") == ""
    for (quiet, minutes) in [(117s, 10), (57s, 9)] {
      wait(quiet)
      expect receive("pager") == ""
      wait(2s)
      expect receive("pager") == "WARN join starved {minutes} door-belt doors jam"
    }

    expect paged_by("RESTART doors") == "CLEAR join"
  })
}

test "a count brings a warning within the limit" {
  with_pager("shell doors join", () => {
    expect send("pager", "WITHIN 5") == "OK"
    expect paged_by("STOP doors jam") == ""
    expect paged_by("RECOUNT door-belt 6") == ""
    expect paged_by("COUNT join 1") == "WARN join starved 5 door-belt doors jam"
  })
}

test "a limit holds back slowdowns too, and a wider one brings what it now covers" {
  with_pager("shell doors join", () => {
    expect send("pager", "WITHIN 7") == "OK"
    expect paged_by("STOP foam-a gun") == ""
    expect paged_by("STOP foam-b mold") == "SLOW shell blocked 6 shells foam-b mold"
    expect paged_by("STOP foam-c heater") == """
      WARN shell blocked 4 shells foam-c heater
      WARN join starved 5 cabinets foam-c heater
      """
    expect send("pager", "WITHIN 13") == "OK\nWARN doors blocked 13 door-belt foam-c heater"
    expect send("pager", "WITHIN 13") == "OK"
    expect receive("pager") == ""
  })
}

test "where one piece is worth six minutes, a limit of four gives no notice of a slowdown" {
  with_pager("join", within: 4, () => {
    expect paged_by("RECOUNT cabinets 1") == ""
    expect paged_by("STOP foam-a gun") == ""
    expect paged_by("COUNT join 1") == "SLOW join starved 0 cabinets foam-a gun"
  })
}

test "a limit of 0 lets through only what has happened, and WITHIN all brings the rest" {
  with_pager("shell doors join", () => {
    expect send("pager", "WITHIN 0") == "OK"
    expect paged_by("STOP doors jam") == ""
    expect paged_by("RECOUNT door-belt 0") == "WARN join starved 0 door-belt doors jam"
    expect send("pager", "WITHIN all") == "OK\nWARN shell blocked 9 shells doors jam"
  })
}

test "a limit covers the stations that are watched after it's set" {
  with_pager("shell doors join", () => {
    expect send("ann", "WITHIN 12") == "OK"
    expect send("ann", "WATCH shell join") == "OK\nCLEAR shell\nCLEAR join"
    expect paged_by("STOP doors jam") == """
      WARN shell blocked 21 shells doors jam
      WARN join starved 12 door-belt doors jam
      """
    expect receive("ann") == "WARN join starved 12 door-belt doors jam"
  })
}

test "a bad limit is rejected, and changes nothing" {
  with_pager("shell doors join", () => {
    expect send("pager", "WITHIN 1440\nWITHIN 5") == "OK\nOK"
    expect send("pager", "WITHIN") == "ERR args"
    for mistake in ["-1", "1441", "2.5", "soon", "30 join", "+30", "ALL", "all 30"] {
      expect send("pager", "WITHIN {mistake}") == "ERR args"
    }

    expect send("pager", "WITHIN {"9".repeat(4_089)}") == "ERR args"  // the longest line
    expect paged_by("STOP doors jam") == ""
    expect paged_by("RECOUNT door-belt 5") == "WARN join starved 5 door-belt doors jam"
  })
}

test "WATCH sends CLEAR for a warning that's held back, and a new connection has no limit" {
  has_crashed = each(false, true)
  with_plant(foam, () => {
    expect send("pager", "STOP doors jam\nWITHIN 5\nWATCH join") == "OK\nOK\nOK\nCLEAR join"
    if has_crashed {
      kill()
      start([])
    }

    close("pager")
    expect send("pager", "WATCH join") == "OK\nWARN join starved 12 door-belt doors jam"
  })
}

test "the widest limit still holds back a halt that's over a day off" {
  with_plant(fridges.replace("60", "86400"), () => {
    expect send("pager", "WITHIN 1440\nWATCH join\nSTOP doors") == "OK\nOK\nCLEAR join\nOK"
    expect send("pager", "WITHIN all") == "OK\nWARN join starved 5760 door-belt doors"
  })
}

test "when limits race with a stop, each connection hears just what's within its own" {
  with_plant(foam, () => {
    for i in 0..3 {
      expect send("client-{i}", "WITHIN 0\nWATCH shell join") == "OK\nOK\nCLEAR shell\nCLEAR join"
    }

    requests = ["WITHIN 11", "WITHIN 12", "WITHIN all", "STOP doors"]
    heard = simulate(only: [], () => tasks.map_index(4, i => send("client-{i}", requests[i])))
    lines = ["OK", "WARN join starved 12 door-belt doors", "WARN shell blocked 21 shells doors"]
    for i in 0..3 {
      expect "{heard[i]}\n{receive("client-{i}")}".lines().sorted() == lines[..i + 1]
    }
  })
}

test "a warning that was heard keeps coming, but not on a new connection or a narrower limit" {
  with_pager("join", within: 5, () => {
    expect paged_by("STOP doors jam") == ""
    expect paged_by("RECOUNT door-belt 5") == "WARN join starved 5 door-belt doors jam"
    expect paged_by("RECOUNT door-belt 6") == "WARN join starved 6 door-belt doors jam"
    expect send("pager", "WITHIN 5") == "OK"
    expect send("pager", "WATCH join") == "OK\nWARN join starved 6 door-belt doors jam"
    expect send("ann", "WITHIN 5\nWATCH join") == "OK\nOK\nCLEAR join"
    expect send("pager", "WITHIN 4") == "OK\nCLEAR join"
  })
}

test "a slowed station's pager doesn't flip with every piece" {
  with_pager("join", within: 5, () => {
    for (report, notice) in [
      ("STOP foam-a gun", ""),
      ("RECOUNT cabinets 0", "SLOW join starved 0 cabinets foam-a gun"),
      ("COUNT foam-b 1", "SLOW join starved 6 cabinets foam-a gun"),
      ("COUNT join 1", "SLOW join starved 0 cabinets foam-a gun"),
      ("RECOUNT cabinets 9", "SLOW join starved 54 cabinets foam-a gun"),
      ("STOP foam-b mold", "SLOW join starved 14 cabinets foam-b mold"),
      ("STOP foam-c heater", "WARN join starved 9 cabinets foam-c heater"),
      ("RESTART foam-c", "CLEAR join"),
    ] {
      expect paged_by(report) == notice
    }
  })
}

test "a warning that was heard follows the blame, until the stop that it last named is restarted" {
  with_pager("join", within: 5, () => {
    for (report, notice) in [
      ("STOP doors jam", ""),
      ("STOP shell dies", ""),
      ("RECOUNT door-belt 3", "WARN join starved 3 door-belt doors jam"),
      ("RECOUNT door-belt 15", "WARN join starved 11 cabinets shell dies"),
      ("RESTART shell", "CLEAR join"),
    ] {
      expect paged_by(report) == notice
    }
  })
}

test "a narrower limit clears a warning that's beyond it, which comes back when it's close again" {
  with_pager("shell doors join", () => {
    expect send("pager", "WITHIN 12") == "OK"
    expect send("pager", "STOP doors jam") == "OK\nWARN join starved 12 door-belt doors jam"
    expect send("pager", "WITHIN 10") == "OK\nCLEAR join"

    wait(117s)
    expect receive("pager") == ""
    wait(2s)
    expect receive("pager") == "WARN join starved 10 door-belt doors jam"
  })
}

test "a warning that has moved beyond the limit counts down, even after a narrower one let it by" {
  with_pager("shell doors join", () => {
    expect send("pager", "WITHIN 13") == "OK"
    expect send("pager", "STOP doors jam") == "OK\nWARN join starved 12 door-belt doors jam"
    expect send("pager", "WITHIN 12") == "OK"
    expect send("pager", "RECOUNT door-belt 15") == "OK\nWARN join starved 15 door-belt doors jam"
    expect send("pager", "WITHIN 13") == "OK"

    wait(57s)
    expect receive("pager") == ""
    wait(2s)
    expect receive("pager") == "WARN join starved 14 door-belt doors jam"
  })
}

test "a halt gives way to a slowdown beyond the limit only while the stop that it named goes on" {
  (restart, notice, next) = each(
    ("RESTART foam-c", "CLEAR shell", ""),
    ("RESTART foam-a", "SLOW shell blocked 8 shells foam-c heater", "CLEAR shell"),
  )
  with_pager("shell doors join", () => {
    expect send("pager", "WITHIN 4") == "OK"
    expect paged_by("STOP foam-a gun") == ""
    expect paged_by("STOP foam-b mold") == ""
    expect paged_by("STOP foam-c heater") == "WARN shell blocked 4 shells foam-c heater"
    expect paged_by(restart) == notice
    expect paged_by("RESTART foam-b") == next
  })
}

test "a far-off halt doesn't hide a close slowdown, whose countdown goes on for everyone" {
  slow = "SLOW shell blocked 6 shells foam-b mold"
  (slow_later, warn_later) = (slow.replace("6", "5"), "WARN shell blocked 50 shells doors jam")
  with_pager("shell", within: 7, () => {
    expect send("ann", "WATCH shell") == "OK\nCLEAR shell"
    expect paged_by("STOP foam-a gun") == ""
    expect receive("ann") == "SLOW shell blocked 24 shells foam-a gun"
    expect paged_by("STOP foam-b mold") == slow
    expect receive("ann") == slow
    expect paged_by("STOP doors jam") == ""
    expect receive("ann") == "WARN shell blocked 51 shells doors jam"

    wait(1m)
    expect receive("pager") == slow_later
    expect receive("ann") == warn_later
    expect send("pager", "WITHIN 50") == "OK\n{warn_later}"
    expect send("pager", "WITHIN 7") == "OK\n{slow_later}"

    expect paged_by("RESTART doors") == ""
    expect receive("ann") == slow_later
  })
}

test "a slowdown that begins after a far-off halt is heard, even through a crash" {
  with_pager("shell", within: 7, () => {
    expect paged_by("STOP doors jam") == ""
    expect paged_by("STOP foam-a gun") == ""
    expect paged_by("STOP foam-b mold") == "SLOW shell blocked 6 shells foam-b mold"
    expect paged_by("RECOUNT shells 10") == "SLOW shell blocked 0 shells foam-b mold"

    kill()
    start([])
    expect send("ann", "WITHIN 7\nWATCH shell") == "OK\nOK\nSLOW shell blocked 0 shells foam-b mold"
  })
}

test "a slowdown that ties with a halt gives way to it" {
  (recount, notice) =
    each((none, "WARN join starved 12 door-belt doors jam"), (some("RECOUNT door-belt 13"), ""))
  with_pager("join", within: 5, () => {
    expect paged_by("STOP foam-a gun") == ""
    expect paged_by("RECOUNT cabinets 0") == "SLOW join starved 0 cabinets foam-a gun"
    expect paged_by("RECOUNT cabinets 2") == "SLOW join starved 12 cabinets foam-a gun"
    if recount is some(report) { expect paged_by(report) == "" }
    expect paged_by("STOP doors jam") == notice
  })
}

// ## Edits to the plant's file

test "a stop outlasts a start with the wrong plant file, and warns nobody meanwhile" {
  with_plant(fridges, () => {
    expect send("doors", "STOP doors jam") == "OK"

    start_again_with(without_doors)
    expect send("ann", "WATCH join pack") == "OK\nCLEAR join\nCLEAR pack"
    expect send("ann", "STATION doors\nRESTART doors") == "ERR no_station\nERR no_station"

    start_again_with(fridges)
    expect send("bob", "STATION doors") == "OK stopped 0"
    expect send("bob", "WATCH join") == "OK\nWARN join starved 4 door-belt doors jam"
    expect send("bob", "RESTART doors") == "OK\nCLEAR join"
  })
}

test "a renamed conveyor starts afresh, and its old name comes back with its old count" {
  with_plant(fridges, () => {
    expect send("first", "COUNT join 3") == "OK"

    start_again_with(fridges.replace("door-belt", "lid-belt"))
    expect send("second", "CONVEYOR door-belt\nCONVEYOR lid-belt") == "ERR no_conveyor\nOK 4 4 0"
    expect send("second", "COUNT join 4\nCONVEYOR lid-belt") == "OK\nOK 3 4 1"

    start_again_with(fridges)
    expect send("third", "CONVEYOR door-belt") == "OK 1 4 3"
    expect send("third", "RECOUNT door-belt 0 doors 0 join 4\nCONVEYOR door-belt") == "OK\nOK 0 4 4"
  })
}

test "an edit that gives a stopped bank a running member ends the halt" {
  with_plant(foam, () => {
    expect send("floor", "STOP foam-a gun\nSTOP foam-b mold\nSTOP foam-c heater") == "OK\nOK\nOK"
    for (cycle, notice) in [
      ("60.2", "SLOW shell blocked 1204 shells foam-c heater"),
      ("60", "CLEAR shell"),
    ] {
      plant = foam_with_stations(["foam-d"], cycle)
      start_again_with(plant.replace(`"foam-c"]`, `"foam-c", "foam-d"]`))
      expect send("at-{cycle}", "WATCH shell join") == "OK\n{notice}\nCLEAR join"
    }
  })
}

test "a pager whose station has left the plant's file hears of its others, and stays connected" {
  with_plant(fridges, () => {
    expect send("pager", "STOP pack\nWATCH doors join").contains("WARN join blocked 15 ")
    start_again_with(without_doors)
    expect send("floor", "RESTART pack") == "OK"

    close("pager")
    expect send("pager", "WATCH doors join") == "ERR no_station doors\nCLEAR join"
    wait(8h)
    expect paged_by("STOP pack") == "WARN join blocked 15 fridge-belt pack"
  })
}

// ## Reading requests

test "a bad request is rejected, and the connection goes on" {
  with_plant(fridges, () => {
    expect send("a", "STOP paint") == "ERR no_station"
    for request in [
      "STOP",
      "RESTART",
      "RESTART doors now",
      "COUNT doors 1 2",
      "WATCH",
      "PING x",
    ] {
      expect send("a", request) == "ERR args"
    }

    for total in ["", "-1", "1.5", "1000000000000000001", "99999999999999999999"] {
      expect send("a", "COUNT doors {total}") == "ERR args"
    }

    expect send("a", "CONVEYOR doors") == "ERR no_conveyor"
    expect send("a", "STATION doors\r") == "OK running 0"
  })
}

test "the longest line, reason and total are accepted" {
  is_subscriber = each(false, true)
  with_plant(fridges, () => {
    if is_subscriber { expect send("a", "WATCH doors") == "OK\nCLEAR doors" }
    expect send("a", "STOP doors {"x".repeat(200)}") == "OK"
    expect send("a", "RESET doors 1000000000000000000") == "OK"
    expect write_bytes("a", "{"PING".pad_end(4_096)}\r", 1s).bytes() == ""
    expect send("a", "") == "OK"
    expect send("a", "PING".pad_end(4_097)) == "ERR too_long"
  })
}

test "a NUL is part of a station's name unless a space comes first" {
  with_plant(fridges, () => {
    expect send("doors", "STOP doors\u{0}") == "ERR no_station"
    expect send("doors", "STOP doors \u{0}") == "OK"
  })
}

test "a stop is accepted even if its reason isn't UTF-8" {
  with_plant(fridges, () => {
    expect write_bytes("doors", concat(["STOP doors T", [u8(0xfc)], "r\n"]), 1s).bytes() == "OK\n"
    expect send("ann", "WATCH join") == "OK\nWARN join starved 4 door-belt doors T\u{fffd}r"
  })
}

test "a stop is accepted however its reason of up to 200 bytes decodes" {
  reason = each(
    concat(["x".repeat(199), [u8(0xc3)]]),  // UTF-8 that was cut off at the limit
    List.filled(67, u8(0xe0)),  // a sentence's worth of Cyrillic letters in Windows-1251
    concat([[u8(0x82), 0xc2, 0x82, 0xdc, 0x82, 0xe8]]),  // "jam" in Shift JIS
  )
  with_plant(fridges, () => {
    expect write_bytes("doors", concat(["STOP doors ", reason, "\n"]), 1s).bytes() == "OK\n"
    expect send("ann", "WATCH join").starts_with("OK\nWARN join starved 4 door-belt doors ")
  })
}

test "a reason that's unsafe to print or too long is accepted, and shown cleaned and cut" {
  with_plant(fridges, () => {
    expect send("ann", "WATCH join") == "OK\nCLEAR join"
    for (reason, shown) in [
      ("jam\u{0}\u{0}", "jam\u{fffd}\u{fffd}"),
      ("{"x".repeat(199)}é{"y".repeat(1_000)}", "x".repeat(199)),
      ("\u{1b}[2J", "\u{fffd}[2J"),
      ("x".repeat(201), "x".repeat(200)),
      ("\u{0}".repeat(4_085), "\u{fffd}".repeat(66)),  // This fills the longest line.
    ] {
      expect send("doors", "STOP doors {reason}") == "OK"
      expect receive("ann") == "WARN join starved 4 door-belt doors {shown}"
    }
  })
}

test "a stop is accepted even if its reason makes a connection's first line look like HTTP" {
  with_plant(fridges, () => {
    expect send("doors", "STOP doors HTTP/1.1\r") == "OK"
    expect send("ann", "WATCH join") == "OK\nWARN join starved 4 door-belt doors HTTP/1.1"
  })
}

test "a web page can't have a browser send a command behind HTTP, TLS or STUN" {
  opening = each(
    "POST / HTTP/1.1\r\nHost: broker\r\nContent-Length: 12\r\n\r\n",
    "STOP / HTTP/1.1\r\nHost: broker\r\nContent-Length: 12\r\n\r\n",
    "\u{16}\u{3}\u{1}\u{0}\u{10}\u{1}\u{0}\u{0}\u{c}\u{3}\u{3}",
    "\u{0}\u{3}\u{0}\u{c}!\u{12}",
  )
  with_plant(fridges, () => {
    expect write_bytes("browser", "{opening}\nSTOP doors\n", 1s).is_closed()
    expect send("office", "STATION doors") == "OK running 0"
  })
}

test "a line that isn't a command closes the connection, and the lines after it aren't run" {
  line = each("HELLO", "", "stop doors")
  with_plant(fridges, () => {
    reply = write_bytes("stranger", "{line}\nSTOP doors\n", 1s)
    expect reply.bytes() == "ERR unknown\n" and reply.is_closed()
    expect send("a", "x".repeat(5_000)) == "ERR too_long"
    expect send("b", "STATION doors") == "OK running 0"
  })
}

// ## Connections

test "a new connection that says nothing is closed after a minute" {
  with_plant(fridges, () => {
    expect not write_bytes("silent", "", 59s).is_closed()
    expect write_bytes("silent", "", 2s).is_closed()
  })
}

test "neither bad requests nor a trickle of bytes give a new connection more than its minute" {
  input = each("STOP\n", "WATCH paint\n", "x")
  with_plant(fridges, () => {
    for _ in 0..2 {
      expect not write_bytes("stranger", input, 100ms).is_closed()
      wait(29s)
    }

    expect not write_bytes("stranger", input, 100ms).is_closed()
    expect write_bytes("stranger", "", 3s).is_closed()
  })
}

test "one valid request keeps a connection open, even if it's a count that's refused" {
  with_plant(fridges, () => {
    expect send("before", "COUNT doors 2") == "OK"
    expect send("doors", "STOP\nCOUNT doors 1\nSTOP") == "ERR args\nERR backwards\nERR args"
    wait(8h)
    expect send("doors", "PING") == "OK"
  })
}

test "a client that pauses for a minute in the middle of a line is closed" {
  first_request = each("PING", "WATCH doors")
  with_plant(fridges, () => {
    expect send("a", first_request).starts_with("OK")
    expect not write_bytes("a", "PI", 59s).is_closed()
    expect write_bytes("a", "", 2s).is_closed()
  })
}

test "half of a request doesn't hold up a subscriber's notices" {
  with_plant(fridges, () => {
    expect send("doors", "STOP doors") == "OK"
    expect send("ann", "WATCH join") == "OK\nWARN join starved 4 door-belt doors"
    wait(30s)
    _ = write_bytes("ann", "PI", 1s)
    wait(30s)
    expect receive("ann") == "WARN join starved 3 door-belt doors"
    expect send("doors", "RESTART doors") == "OK"
    expect receive("ann") == "CLEAR join"
    expect send("ann", "NG\nPING") == "OK\nOK"
    expect write_bytes("ann", "x".repeat(5_000), 1s).bytes() == "ERR too_long\n"
  })
}

test "a subscriber that stops reading holds up nobody, and catches up later" {
  with_plant(fridges, () => {
    expect send("slow", "WATCH cabinets join pack").starts_with("OK")
    expect send("ann", "WATCH join") == "OK\nCLEAR join"

    // This is twice as much news as the slow one's connection can hold.
    for i in 0..200 {
      reason = "{i} {"x".repeat(190)}"
      expect send("doors", "STOP doors {reason}") == "OK"
      expect receive("ann").ends_with(reason)
    }

    expect send("doors", "RESTART doors") == "OK"
    expect receive("slow").ends_with("CLEAR cabinets\nCLEAR join\nCLEAR pack")
  })
}

test "a subscriber that reads nothing for a minute while its news is backed up is dropped" {
  with_plant(fridges, () => {
    expect send("slow", "WATCH cabinets join pack").starts_with("OK")
    for i in 0..200 {
      expect send("doors", "STOP doors {i} {"x".repeat(190)}") == "OK"
    }

    wait(1m)
    expect write_bytes("slow", "", 1s).is_closed()
  })
}

test "a quiet client stays connected, and a shutdown doesn't wait for it" {
  with_plant(fridges, () => {
    expect send("doors", "STOP doors") == "OK"
    expect send("ann", "WATCH doors") == "OK\nCLEAR doors"
    wait(8h)
    expect send("ann", "PING") == "OK"
    expect send("doors", "RESTART doors") == "OK"

    since = checkpoint()
    send_sigterm()
    expect since.exit_codes() == [0]
    expect checkpoint().at - since.at < 1_000
  })
}

// ## Starting up

test "the broker doesn't start with a bad plant file" {
  plant = each("nonsense", fridges.replace("pack", "join"))
  files = [("plant.json", plant.bytes)]
  scenarios.run(main, autostart: false, settings: arguments, files: files, () => {
    since = checkpoint()
    start([])
    expect since.exit_codes() == [2]
  })
}

test "the broker doesn't start with a bad bank, and says what's wrong" {
  more = List.filled_by(14, i => "foam-{i}")
  of_17 =
    foam_with_stations(more, "60").replace(`"foam-c"]`, `"foam-c", "` + more.join(`", "`) + `"]`)
  spares = foam_with_stations(["foam-d", "foam-e"], "60")
  (plant, problem) = each(
    (foam.replace(`, "foam-b", "foam-c"]`, "]"), "must have 2 to 16 stations"),
    (of_17, "must have 2 to 16 stations"),
    (foam.replace(`"foam-c"]`, `"foam-a"]`), "is listed twice"),
    (foam.replace(`"foam-c"]`, `"paint"]`), "a bank names the station"),
    (spares.replace("]}]", `]}, {"name": "spare", "stations": ["foam-a", "foam-d"]}]`), "twice"),
    (
      spares.replace("]}]", `]}, {"name": "foam", "stations": ["foam-d", "foam-e"]}]`),
      "the name of",
    ),
    (foam_with_stations(["foam"], "60"), "has the name of a station"),
    (foam.replace(`"to": "foam"`, `"to": "foam-a"`), "must name its bank instead"),
    (foam.replace(`"from": "foam"`, `"from": "foam-c"`), "must name its bank instead"),
    (foam.replace(`"from": "shell"`, `"from": "foam"`), "a bank to itself"),
  )
  scenarios.run(main, autostart: false, files: [("plant.json", plant.bytes)], () => {
    broker = scenarios.run_command(arguments.join(" "))
    expect broker.exit_code == 2 and broker.stderr.contains(problem)
  })
}

test "a second broker exits with 1 if the port is taken, and the first goes on" {
  with_plant(fridges, () => {
    second = scenarios.run_command("--listen 127.0.0.1:8090 --plant plant.json --data other")
    expect second.exit_code == 1 and second.stderr.contains("can't listen")
    expect send("a", "PING") == "OK"
  })
}

test "a second broker exits with 3 if the data is in use, and the first goes on" {
  with_plant(fridges, () => {
    expect send("doors", "STOP doors jam") == "OK"
    second = scenarios.run_command("--listen 127.0.0.1:8091 --plant plant.json --data data")
    expect second.exit_code == 3
    expect send("office", "STATION doors") == "OK stopped 0"
  })
}

test "the broker exits with 4, and never listens, if a saved report is damaged" {
  with_plant(fridges, () => {
    expect send("floor", "STOP doors jam") == "OK"
    for total in 1..=50 { expect send("floor", "COUNT pack {total}") == "OK" }
    kill()

    var journal = scenarios.read_file_bytes("data/state.1") else panic("it has a journal")
    first_report = journal.find_bytes("jam") else panic("the stop was saved")
    end = journal.find_last_where(byte => byte != 0) else panic("it isn't empty")
    journal[(first_report + end) / 2] ^= 1
    write_file("data/state.1", journal)

    broker = scenarios.run_command(arguments.join(" "))
    expect broker.exit_code == 4 and broker.stdout == ""
  })
}

// Each of these is the journal of an earlier build that ran on examples/foam.json. It's older than
// a test's clock, so a countdown that's kept has reached 0.
const one_table: [u8] = embed "earlier_data/one_table.journal"
const two_tables: [u8] = embed "earlier_data/two_tables.journal"

test "an earlier build's data opens, with its counts, its stops and both kinds of countdown" {
  (journal, notice, after_restart) = each(
    (one_table, "SLOW shell blocked 0 shells foam-a gun", ""),
    (
      two_tables,
      "WARN shell blocked 0 shells doors jam",
      "SLOW shell blocked 0 shells foam-b mold",
    ),
  )
  files = [("plant.json", foam.bytes), ("data/state.0", ""), ("data/state.1", journal)]
  scenarios.run(main, settings: arguments, files: files, () => {
    if each(false, true) { start_again_with(foam) }
    expect send("office", "STATION foam-a\nCONVEYOR cabinets") == "OK stopped 0\nOK 4 5 1"
    expect send("pager", "WATCH shell") == "OK\n{notice}"
    expect paged_by("RESTART doors") == after_restart
  })
}

// ## Whole shifts

type SmallLimit = Int where 0 <= it <= 10

// The requests take a few seconds in all. A tick is a minute, so those never change a notice.
test "through a shift with crashes and power cuts, each subscriber hears just what the model says" (
  cycles: [SmallCycle; 4],
  seed: Int,
  limit: SmallLimit,
) {
  belts = [
    Belt { from: 0, to: 2, load: 3, capacity: 4 },
    Belt { from: 1, to: 2, load: 2, capacity: 4 },
    Belt { from: 2, to: 3, load: 1, capacity: 4 },
  ]
  var floor = Floor(60, cycles.map(cycle => Int(cycle)), belts)
  with_plant(floor.plant_file(), () => {
    subscribe_all(floor)
    var pager = subscribe_pager(floor, limit)
    check_counts(floor)
    for event in shifts.random_events(seed, 30) {
      if event is :conveyor_is_removed(_) { continue }
      var screen = List.filled_by(4, station => floor.notice(station))
      var paged = notices_for(edit pager, floor)
      if floor.undergo(event) is some(report) { expect send("floor", report) == "OK" }
      floor.look_ahead(event, (_, _) => none)
      if event is :pass_time(ticks) { wait(1m * ticks) }
      if event is :broker_restarts {
        if seed % 2 == 0 { power_loss() } else { kill() }
        for name in ["floor", "ann", "bob", "pager"] { close(name) }
        start([])
        subscribe_all(floor)
        pager = subscribe_pager(floor, limit)
        paged = notices_for(edit pager, floor)
      }

      for (name, own) in subscribers {
        for line in write_bytes(name, "", 200ms).bytes().utf8_lossy().lines() {
          station = own.first_where(each => line.words().get(1) == "s{each}")
          screen[station else panic("a notice is about someone else's station")] = "{line}\n"
        }
      }

      expect screen == List.filled_by(4, station => floor.notice(station))
      check_counts(floor)

      read_pager(edit paged, limit)
      expect paged == notices_for(edit pager, floor)
    }
  })
}

fn notices_for(edit pager: Pager, floor: Floor) -> List<Text> {
  List.filled_by(4, station => pager.catch_up(floor, station))
}

fn subscribe_pager(floor: Floor, limit: Int) -> Pager {
  var pager = Pager()
  pager.set_limit(limit)
  expect send("pager", "WITHIN {limit}\nWATCH s0 s1 s2 s3")
    == "OK\nOK\n{notices_for(edit pager, floor).join("").trim_end()}"
  pager
}

// Every line has to be news, and within the limit unless it follows a warning.
fn read_pager(edit screen: List<Text>, limit: Int) {
  for line in write_bytes("pager", "", 200ms).bytes().utf8_lossy().lines() {
    words = line.words().list()
    station = words[1].trim_prefix("s").to_int() else panic("a notice names a station")
    if words[0] != "CLEAR" and screen[station].starts_with("CLEAR") {
      expect words[3].to_int() is some(minutes) and minutes <= limit
    }

    expect screen[station] != "{line}\n"
    screen[station] = "{line}\n"
  }
}

fn check_counts(floor: Floor) {
  queries = floor.queries()
  expect send("floor", queries.map(((query, _)) => query).join("\n"))
    == queries.map(((_, reply)) => reply).join("\n")
}

const subscribers: List<(Text, List<Size>)> = [("ann", [0, 2]), ("bob", [1, 3])]

fn subscribe_all(floor: Floor) {
  for (name, own) in subscribers {
    notices = own.map(station => floor.notice(station)).join("")
    expect send(name, "WATCH s{own[0]} s{own[1]}") == "OK\n{notices.trim_end()}"
  }
}
