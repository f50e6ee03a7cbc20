// A script's connection to the built broker.
import exec
import net
import streams

pub unique type Client { socket: net.Conn, lines: streams.LineReader }

pub fn Client.new(port: net.Port) -> Client {
  Client { socket: net.connect("127.0.0.1", port), lines: streams.LineReader.new_fail_fast(4_096) }
}

pub fn Client.send(self, line: Str) { @socket.add("{line}\n".bytes) }

pub fn Client.next_line(edit self) -> Text {
  if not @socket.next_line(edit @lines) { panic("the broker closed the connection") }
  @lines.line().utf8_lossy()
}

pub fn Client.hears(edit self, expected: Str) {
  line = @next_line()
  if line != expected {
    Log.line("expected {expected}, but got {line}")
    panic("the broker sent the wrong line")
  }
}

// The countdown may send a warning again on a slow machine, so this skips any others.
pub fn Client.hears_after_warnings(edit self, expected: Str) {
  loop {
    line = @next_line()
    if line == expected { return }
    if not line.starts_with("WARN ") { panic("the broker sent the wrong line") }
  }
}

// Starts the broker on plant.json, and returns once it's listening.
pub fn start_broker(port: net.Port) -> exec.Child {
  program = Env.get("PROGRAM") else panic("PROGRAM isn't set")
  arguments = ["--listen", "127.0.0.1:{port}", "--plant", "plant.json", "--data", "data"]
  options = exec.Start { output: :pipe, error: :inherit }
  :started(broker) =
    exec.start(exec.any_program(program, arguments), options) else panic("the broker didn't start")
  if Exec.stream(broker, :output)?.next() is none { panic("the broker didn't start") }
  broker
}
