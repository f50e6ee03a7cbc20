// Runs the built broker on a long line with bypasses, with its conveyors listed in several orders,
// and checks that a report takes about as long in each.
import io
import random
import /src/plant { ConveyorEntry, Layout, Load, StationEntry }
import ./broker { start_broker, stop_cleanly }
import ./client { Client }

const stations = 1_000

// A single run's times vary, but far less than this.
const max_ratio = 5

// From each station to the one that's `span` further on.
fn spanning(prefix: Str, span: Size, load: Load) -> List<ConveyorEntry> {
  List.filled_by(stations - span, i => ConveyorEntry {
    name: "{prefix}{i}",
    from: "s{i}",
    to: "s{i + span}",
    capacity: 1_000,
    starts_with: load,
  })
}

// Returns the time of the quickest count, which other work on the machine has disturbed least.
fn run_line(conveyors: [ConveyorEntry]) -> Duration {
  entries = List.filled_by(stations, i => StationEntry { name: "s{i}", cycle_seconds: 60 })
  broker = start_broker(Layout { stations: entries, conveyors })

  var floor = Client(), pager = Client(), quickest = forever
  pager.send_for_ok("WATCH s501")
  floor.send_for_ok("STOP s0 jam")
  for i in 100..stations by 100 {
    started = Clock.monotonic()
    floor.send_for_ok("COUNT s{i} 1")
    quickest = min(quickest, Clock.monotonic() - started)
  }

  floor.send_for_ok("STOP s500 jam")
  pager.hears("CLEAR s501")
  pager.hears_after_warnings("WARN s501 starved 201 c500 s500 jam")

  stop_cleanly(broker)
  io.remove_tree("data")
  quickest
}

fn main() {
  (bypasses, line) = (spanning("b", 2, 401), spanning("c", 1, 200))
  var rng = random.new(1), shuffled = bypasses + line
  rng.shuffle(edit shuffled)

  usual = run_line(line + bypasses)
  Console.print("with the bypasses last, a count took {usual.ms()} ms")
  for (order, entries) in [
    ("first", bypasses + line),
    ("reversed", (bypasses + line).reversed()),
    ("shuffled", shuffled),
  ] {
    time = run_line(entries)
    Console.print("with them {order}, it took {time.ms()} ms")
    if time > usual * max_ratio { panic("the order of the plant's file slows a report") }
  }
}
