// Fills the built broker with clients. A scene can't, since it has no limit on file descriptors.
import exec
import json
import /src/plant { Layout }
import ./broker { start_broker, stop_cleanly }
import ./client { Client }

const fridges: Str = embed "../examples/fridges.json"

const descriptors = 128
const room = 80  // how many clients the listener fits in those

fn main() {
  limit = exec.ResourceLimit { resource: :files, soft: descriptors, hard: descriptors }
  broker = start_broker(json.decode<Layout>(fridges), [limit])

  var clients = List<Client>()
  for _ in 0..room {
    var client = Client()
    client.send_for_ok("PING")
    clients.push(client)
  }

  var newcomer = Client()
  newcomer.hears("ERR full")

  // Nobody was dropped to make room.
  for edit client in clients { client.send_for_ok("PING") }

  stop_cleanly(broker)
}
