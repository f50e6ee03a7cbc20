// A script's connection to the built broker.
import net
import streams

pub unique type Client { socket: net.Conn, lines: streams.LineReader }

pub fn Client.new(port: net.Port) -> Client {
  Client { socket: net.connect("127.0.0.1", port), lines: streams.LineReader.new_fail_fast(4_096) }
}

pub fn Client.send(self, line: Str) { @socket.add("{line}\n".bytes) }

pub fn Client.next_line(edit self) -> Text {
  if not @socket.next_line(edit @lines) { panic("the broker closed the connection") }
  @lines.line().utf8_lossy()
}

pub fn Client.hears(edit self, expected: Str) {
  line = @next_line()
  if line != expected {
    Log.line("expected {expected}, but got {line}")
    panic("the broker sent the wrong line")
  }
}
