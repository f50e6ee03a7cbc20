// Starts and stops the built broker, for the scripts.
import exec
import io
import json
import net
import settings
import /src/plant { Layout }

pub fn broker_port() -> net.Port { settings.port("PORT") else panic("PORT isn't set") }

// Starts the broker on this plant, with the data of any earlier start, and returns once it's
// listening.
pub fn start_broker(layout: Layout, limits: List<exec.ResourceLimit> = []) -> exec.Child {
  io.save("plant.json", json.encode(layout))
  program = Env.get("PROGRAM") else panic("PROGRAM isn't set")
  arguments = ["--listen", "127.0.0.1:{broker_port()}", "--plant", "plant.json", "--data", "data"]
  options = exec.Start { output: :pipe, error: :inherit, limits }
  :started(broker) =
    exec.start(exec.any_program(program, arguments), options) else panic("the broker didn't start")
  if Exec.stream(broker, :output)?.next() is none { panic("the broker didn't start") }
  broker
}

pub fn stop_cleanly(broker: exec.Child) {
  if exec.stop(broker, :term, 10s) is not :exited(0) { panic("the broker didn't stop cleanly") }
}
