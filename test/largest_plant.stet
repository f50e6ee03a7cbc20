// Runs the built broker on the largest plant that it accepts, with a connection for each
// subscriber, and kills it partway through.
import exec
import /src/plant { ConveyorEntry, CycleSeconds, Layout, StationEntry }
import ./broker { start_broker, stop_cleanly }
import ./client { Client }

const stations = 1_000
const conveyors = 2_000
const subscribers = 200
const counting = 100  // Stations 1 to 100 each report a piece.
const capacity = 1_000_000

// One line, with two full conveyors at each step and the other two at the end. Each station is a
// second faster than the one before, which is the most work for a forecast.
fn layout() -> Layout {
  Layout {
    stations: List.filled_by(stations, i => StationEntry {
      name: "s{i}",
      cycle_seconds: CycleSeconds.units(1_000 * (86_400 - i)),
    }),
    conveyors: List.filled_by(conveyors, i => {
      from = min(i / 2, stations - 2)
      ConveyorEntry {
        name: "c{i}",
        from: "s{from}",
        to: "s{from + 1}",
        capacity,
        starts_with: capacity,
      }
    }),
  }
}

// Subscriber i watches station i + 1.
fn subscribe_all() -> List<Client> {
  var clients = List<Client>()
  for i in 0..subscribers {
    var client = Client()
    client.send_for_ok("WATCH s{i + 1}")
    clients.push(client)
  }

  clients
}

// While s0 is stopped, every other station's warning is years off.
fn check_limits() {
  var pager = Client()
  pager.send_for_ok("WITHIN 1440")
  for i in 0..stations {
    pager.send_for_ok("WATCH s{i}")
    pager.hears("CLEAR s{i}")
  }

  pager.send_for_ok("WITHIN all")
  for i in 1..stations {
    if not pager.next_line().starts_with("WARN s{i} starved ") { panic("a warning was held back") }
  }

  pager.send("WITHIN 1440")
  pager.hears_after_warnings("OK")
  for i in 1..stations { pager.hears("CLEAR s{i}") }
}

fn main() {
  first_run = start_broker(layout())

  var floor = Client(), clients = subscribe_all()
  floor.send_for_ok("STOP s0")
  for i, edit client in clients {
    client.hears("CLEAR s{i + 1}")
    if not client.next_line().starts_with("WARN s{i + 1} starved ") { panic("no warning") }
  }

  for i in 1..=counting { floor.send("COUNT s{i} 1") }
  for _ in 1..=counting { floor.hears("OK") }
  _ = exec.stop(first_run, :kill, 10s)

  second_run = start_broker(layout())
  floor = Client()
  for i in 0..conveyors {
    floor.send("CONVEYOR c{i}")
    entered = capacity + (if 1 <= i / 2 <= counting { 1 } else { 0 })
    left = if i / 2 < counting { 1 } else { 0 }
    floor.hears("OK {entered - left} {entered} {left}")
  }

  clients = subscribe_all()
  for i, edit client in clients {
    if not client.next_line().starts_with("WARN s{i + 1} starved ") { panic("a warning was lost") }
  }

  check_limits()

  floor.send_for_ok("RESTART s0")
  for i, edit client in clients { client.hears_after_warnings("CLEAR s{i + 1}") }

  stop_cleanly(second_run)
}
