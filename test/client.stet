// A script's connection to the built broker.
import net
import streams
import ./broker { broker_port }

pub unique type Client { socket: net.Conn, lines: streams.LineReader }

pub fn Client.new() -> Client {
  Client {
    socket: net.connect("127.0.0.1", broker_port()),
    lines: streams.LineReader.new_fail_fast(4_096),
  }
}

pub fn Client.send(self, line: Str) { @socket.add("{line}\n".bytes) }

// Sends a request, and expects the next line to be OK.
pub fn Client.send_for_ok(edit self, line: Str) {
  @send(line)
  @hears("OK")
}

pub fn Client.next_line(edit self) -> Text {
  if not @socket.next_line(edit @lines) { panic("the broker closed the connection") }
  @lines.line().utf8_lossy()
}

pub fn Client.hears(edit self, expected: Str) {
  line = @next_line()
  if line != expected {
    Log.line("expected {expected}, but got {line}")
    panic("the broker sent the wrong line")
  }
}

// The countdown may send a warning again on a slow machine, so this skips any others.
pub fn Client.hears_after_warnings(edit self, expected: Str) {
  loop {
    line = @next_line()
    if line == expected { return }
    if not line.starts_with("WARN ") { panic("the broker sent the wrong line") }
  }
}
