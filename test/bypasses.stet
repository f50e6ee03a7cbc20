// Runs the built broker on a long line with bypasses, with its conveyors listed in several orders,
// and checks that a report takes about as long in each.
import exec
import io
import net
import random
import settings
import ./client { Client, start_broker }

const stations = 1_000

// A single run's times vary, but far less than this.
const max_ratio = 5

// From each station to the one that's `span` further on.
fn conveyors(prefix: Str, span: Size, load: Int) -> List<Text> {
  List.filled_by(stations - span, i => {
    "\{\"name\": \"{prefix}{i}\", \"from\": \"s{i}\", \"to\": \"s{i + span}\", "
      + "\"capacity\": 1000, \"starts_with\": {load}}"
  })
}

fn plant_file(conveyor_entries: [Text]) -> Text {
  entries = List.filled_by(stations, i => "\{\"name\": \"s{i}\", \"cycle_seconds\": 60}")
  "\{\"stations\": [{entries.join(",")}], \"conveyors\": [{conveyor_entries.join(",")}]}"
}

// Returns the time of the quickest count, which other work on the machine has disturbed least.
fn run_line(port: net.Port, conveyor_entries: [Text]) -> Duration {
  io.save("plant.json", plant_file(conveyor_entries))
  broker = start_broker(port)

  var floor = Client(port), pager = Client(port), quickest = forever
  pager.send("WATCH s501")
  pager.hears("OK")
  floor.send("STOP s0 jam")
  floor.hears("OK")
  for i in 100..stations by 100 {
    started = Clock.monotonic()
    floor.send("COUNT s{i} 1")
    floor.hears("OK")
    quickest = min(quickest, Clock.monotonic() - started)
  }

  floor.send("STOP s500 jam")
  floor.hears("OK")
  pager.hears("CLEAR s501")
  pager.hears_after_warnings("WARN s501 starved 201 c500 s500 jam")

  if exec.stop(broker, :term, 10s) is not :exited(0) { panic("the broker didn't stop cleanly") }
  io.remove_tree("data")
  quickest
}

fn main() {
  port = settings.port("PORT") else panic("PORT isn't set")
  (bypasses, line) = (conveyors("b", 2, 401), conveyors("c", 1, 200))
  var rng = random.new(1), shuffled = bypasses + line
  rng.shuffle(edit shuffled)

  usual = run_line(port, line + bypasses)
  Console.print("with the bypasses last, a count took {usual.ms()} ms")
  for (order, entries) in [
    ("first", bypasses + line),
    ("reversed", (bypasses + line).reversed()),
    ("shuffled", shuffled),
  ] {
    time = run_line(port, entries)
    Console.print("with them {order}, it took {time.ms()} ms")
    if time > usual * max_ratio { panic("the order of the plant's file slows a report") }
  }
}
