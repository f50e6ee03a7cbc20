// Fills the built broker with clients. A scene can't, since it has no limit on file descriptors.
import exec
import io
import settings
import ./client { Client }

const fridges: Str = embed "../examples/fridges.json"

const descriptors = 128
const room = 80  // how many clients the listener fits in those

fn main() {
  port = settings.port("PORT") else panic("PORT isn't set")
  program = Env.get("PROGRAM") else panic("PROGRAM isn't set")
  io.save("plant.json", fridges)

  arguments = "--listen 127.0.0.1:{port} --plant plant.json --data data"
  command = "ulimit -n {descriptors} && exec \"$0\" {arguments}"
  shell = exec.any_program("/bin/sh", ["-c", command, copy Str(program)])
  options = exec.Start { output: :pipe, error: :inherit }
  :started(broker) = exec.start(shell, options) else panic("the broker didn't start")
  if Exec.stream(broker, :output)?.next() is none { panic("the broker didn't start") }

  var clients = List<Client>()
  for _ in 0..room {
    var client = Client(port)
    client.send("PING")
    client.hears("OK")
    clients.push(client)
  }

  var newcomer = Client(port)
  newcomer.hears("ERR full")

  // Nobody was dropped to make room.
  for edit client in clients {
    client.send("PING")
    client.hears("OK")
  }

  if exec.stop(broker, :term, 10s) is not :exited(0) { panic("the broker didn't stop cleanly") }
}
