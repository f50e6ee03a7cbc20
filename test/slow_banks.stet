// Runs the built broker on the largest plant with ten slow banks, and prints a report's time, with
// and without a halt as well.
import exec
import io
import net
import settings
import ./client { Client, start_broker }

const stations = 1_000
const conveyors = 2_000
const banks = 10
const members = 2 * banks
const reports = 50

// Each step is faster than the one before, so every bank and station matters to all that follow it.
fn plant_file() -> Text {
  station_entries = List.filled_by(stations, i => {
    ms = if i < members { 4_000 - i / 2 } else { 2_000 - i }
    "\{\"name\": \"s{i}\", \"cycle_seconds\": {ms / 1_000}.{(ms % 1_000).zero_pad(3)}}"
  })

  bank_entries = List.filled_by(banks, i => {
    "\{\"name\": \"b{i}\", \"stations\": [\"s{2 * i}\", \"s{2 * i + 1}\"]}"
  })

  steps = List.filled_by(stations - banks, i => if i < banks { "b{i}" } else { "s{i + banks}" })
  conveyor_entries = List.filled_by(conveyors, i => {
    from = min(i / 2, steps.size - 2)
    "\{\"name\": \"c{i}\", \"from\": \"{steps[from]}\", \"to\": \"{steps[from + 1]}\", "
      + "\"capacity\": 20, \"starts_with\": 10}"
  })

  "\{\"stations\": [{station_entries.join(",")}], \"banks\": [{bank_entries.join(",")}], "
    + "\"conveyors\": [{conveyor_entries.join(",")}]}"
}

// A countdown may send its notice again, so each station gets a connection of its own.
fn check_notices(port: net.Port, word: Str) {
  for i in members..stations by 11 {
    var client = Client(port)
    client.send("WATCH s{i}")
    client.hears("OK")
    if not client.next_line().starts_with("{word} s{i}") {
      panic("the broker sent the wrong notice")
    }
  }
}

fn report(edit floor: Client, line: Str) {
  floor.send(line)
  floor.hears("OK")
}

// This conveyor follows the last bank, so its count changes every slowdown.
fn time_reports(edit floor: Client, when: Str) {
  started = Clock.monotonic()
  for i in 0..reports { report(edit floor, "RECOUNT c{members - 1} {i % 10}") }
  Console.print("{when}, a report took {((Clock.monotonic() - started) / reports).ms()} ms")
}

fn main() {
  port = settings.port("PORT") else panic("PORT isn't set")
  io.save("plant.json", plant_file())
  broker = start_broker(port)

  var floor = Client(port)
  for i in 0..members by 2 { report(edit floor, "STOP s{i}") }
  time_reports(edit floor, "with slow banks")
  check_notices(port, "SLOW")

  report(edit floor, "STOP s{stations - 1}")
  time_reports(edit floor, "with a halt too")
  report(edit floor, "RESTART s{stations - 1}")
  check_notices(port, "SLOW")

  for i in 0..members by 2 { report(edit floor, "RESTART s{i}") }
  check_notices(port, "CLEAR")

  if exec.stop(broker, :term, 10s) is not :exited(0) { panic("the broker didn't stop cleanly") }
}
