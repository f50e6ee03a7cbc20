// Runs the built broker on the largest plant that it accepts, with a connection for each
// subscriber, and kills it partway through.
import exec
import io
import net
import settings
import ./client { Client, start_broker }

const stations = 1_000
const conveyors = 2_000
const subscribers = 200
const counting = 100  // Stations 1 to 100 each report a piece.
const capacity = 1_000_000

// One line, with two full conveyors at each step and the other two at the end. Each station is a
// second faster than the one before, which is the most work for a forecast.
fn plant_file() -> Text {
  station_entries =
    List.filled_by(stations, i => { "\{\"name\": \"s{i}\", \"cycle_seconds\": {86_400 - i}}" })
  conveyor_entries = List.filled_by(conveyors, i => {
    from = min(i / 2, stations - 2)
    "\{\"name\": \"c{i}\", \"from\": \"s{from}\", \"to\": \"s{from + 1}\", "
      + "\"capacity\": {capacity}, \"starts_with\": {capacity}}"
  })

  "\{\"stations\": [{station_entries.join(",")}], \"conveyors\": [{conveyor_entries.join(",")}]}"
}

// Subscriber i watches station i + 1.
fn subscribe_all(port: net.Port) -> List<Client> {
  var clients = List<Client>()
  for i in 0..subscribers {
    var client = Client(port)
    client.send("WATCH s{i + 1}")
    client.hears("OK")
    clients.push(client)
  }

  clients
}

// While s0 is stopped, every other station's warning is years off.
fn check_limits(port: net.Port) {
  var pager = Client(port)
  pager.send("WITHIN 1440")
  pager.hears("OK")
  for i in 0..stations {
    pager.send("WATCH s{i}")
    pager.hears("OK")
    pager.hears("CLEAR s{i}")
  }

  pager.send("WITHIN all")
  pager.hears("OK")
  for i in 1..stations {
    if not pager.next_line().starts_with("WARN s{i} starved ") { panic("a warning was held back") }
  }

  pager.send("WITHIN 1440")
  pager.hears_after_warnings("OK")
  for i in 1..stations { pager.hears("CLEAR s{i}") }
}

fn main() {
  port = settings.port("PORT") else panic("PORT isn't set")
  io.save("plant.json", plant_file())
  first_run = start_broker(port)

  var floor = Client(port), clients = subscribe_all(port)
  floor.send("STOP s0")
  floor.hears("OK")
  for i, edit client in clients {
    client.hears("CLEAR s{i + 1}")
    if not client.next_line().starts_with("WARN s{i + 1} starved ") { panic("no warning") }
  }

  for i in 1..=counting { floor.send("COUNT s{i} 1") }
  for _ in 1..=counting { floor.hears("OK") }
  _ = exec.stop(first_run, :kill, 10s)

  second_run = start_broker(port)
  floor = Client(port)
  for i in 0..conveyors {
    floor.send("CONVEYOR c{i}")
    entered = capacity + (if 1 <= i / 2 <= counting { 1 } else { 0 })
    left = if i / 2 < counting { 1 } else { 0 }
    floor.hears("OK {entered - left} {entered} {left}")
  }

  clients = subscribe_all(port)
  for i, edit client in clients {
    if not client.next_line().starts_with("WARN s{i + 1} starved ") { panic("a warning was lost") }
  }

  check_limits(port)

  floor.send("RESTART s0")
  floor.hears("OK")
  for i, edit client in clients { client.hears_after_warnings("CLEAR s{i + 1}") }

  if exec.stop(second_run, :term, 10s) is not :exited(0) { panic("the broker didn't stop cleanly") }
}
