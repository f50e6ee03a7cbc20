// Runs the built broker on the largest plant with ten slow banks, and prints a report's time, with
// and without a halt as well.
import /src/plant { BankEntry, ConveyorEntry, CycleSeconds, Layout, Name, StationEntry }
import ./broker { start_broker, stop_cleanly }
import ./client { Client }

const stations = 1_000
const conveyors = 2_000
const banks = 10
const members = 2 * banks
const reports = 50

// Each step is faster than the one before, so every bank and station matters to all that follow it.
fn layout() -> Layout {
  steps =
    List<Name>.filled_by(stations - banks, i => if i < banks { "b{i}" } else { "s{i + banks}" })
  Layout {
    stations: List.filled_by(stations, i => StationEntry {
      name: "s{i}",
      cycle_seconds: CycleSeconds.units(if i < members { 4_000 - i / 2 } else { 2_000 - i }),
    }),
    banks: List.filled_by(banks, i => BankEntry {
      name: "b{i}",
      stations: ["s{2 * i}", "s{2 * i + 1}"],
    }),
    conveyors: List.filled_by(conveyors, i => {
      from = min(i / 2, steps.size - 2)
      ConveyorEntry {
        name: "c{i}",
        from: steps[from],
        to: steps[from + 1],
        capacity: 20,
        starts_with: 10,
      }
    }),
  }
}

// A countdown may send its notice again, so each station gets a connection of its own.
fn check_notices(word: Str) {
  for i in members..stations by 11 {
    var client = Client()
    client.send_for_ok("WATCH s{i}")
    if not client.next_line().starts_with("{word} s{i}") {
      panic("the broker sent the wrong notice")
    }
  }
}

// This conveyor follows the last bank, so its count changes every slowdown.
fn time_reports(edit floor: Client, when: Str) {
  started = Clock.monotonic()
  for i in 0..reports { floor.send_for_ok("RECOUNT c{members - 1} {i % 10}") }
  Console.print("{when}, a report took {((Clock.monotonic() - started) / reports).ms()} ms")
}

fn main() {
  broker = start_broker(layout())

  var floor = Client()
  for i in 0..members by 2 { floor.send_for_ok("STOP s{i}") }
  time_reports(edit floor, "with slow banks")
  check_notices("SLOW")

  floor.send_for_ok("STOP s{stations - 1}")
  time_reports(edit floor, "with a halt too")
  floor.send_for_ok("RESTART s{stations - 1}")
  check_notices("SLOW")

  for i in 0..members by 2 { floor.send_for_ok("RESTART s{i}") }
  check_notices("CLEAR")

  stop_cleanly(broker)
}
