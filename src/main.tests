// These tests run the real main on a simulated network, disk and clock.
import server/scenarios { checkpoint, power_loss, send_sigterm, start, wait, write_bytes }

with scenarios

const fridges = """
  \{
    "stations": [
      \{"name": "cabinets", "cycle_seconds": 60},
      \{"name": "doors", "cycle_seconds": 60},
      \{"name": "join", "cycle_seconds": 60},
      \{"name": "pack", "cycle_seconds": 60}
    ]
  }
  """

const arguments: List<Str> = [
  "--listen", "127.0.0.1:8090", "--plant", "plant.json", "--data", "data",
]

fn with_server(scenario: fn()) {
  scenarios.run(main, settings: arguments, files: [("plant.json", fridges.bytes)], scenario)
}

// Sends a request on the named connection, which stays open, and returns the lines that arrive.
fn send(connection: Str, request: Str) -> Text {
  write_bytes(connection, "{request}\n", 10s).bytes().utf8_lossy().trim_end()
}

// ## Reports

test "a station stops and restarts, and saying either twice does no harm" {
  with_server(() => {
    expect send("doors", "STOP doors\nSTOP doors foam gun jammed") == "OK\nOK"
    expect send("office", "STATION doors\nSTATION join") == "OK stopped\nOK running"
    expect send("doors", "RESTART doors\nRESTART doors") == "OK\nOK"
    expect send("office", "STATION doors") == "OK running"
  })
}

test "confirmed reports survive a power cut" {
  with_server(() => {
    expect send("before", "STOP doors") == "OK"
    power_loss()
    start([])
    expect send("after", "STATION doors") == "OK stopped"
  })
}

// ## Connections

test "a bad request is rejected, and the connection goes on" {
  with_server(() => {
    expect send("a", "STOP paint") == "ERR no_station"
    for request in ["STOP", "RESTART", "RESTART doors now", "STOP doors \u{1b}[2J"] {
      expect send("a", request) == "ERR args"
    }

    expect send("a", "STOP doors {"x".repeat(201)}") == "ERR args"
    expect send("a", "STATION doors\r") == "OK running"
  })
}

test "a line that isn't a command closes the connection, and the lines after it aren't run" {
  with_server(() => {
    reply = write_bytes("stranger", "HELLO\nSTOP doors\n", 1s)
    expect reply.bytes() == "ERR unknown\n" and reply.is_closed()
    expect send("a", "x".repeat(5_000)) == "ERR too_long"
    expect send("b", "STATION doors") == "OK running"
  })
}

test "a quiet client stays connected, and a shutdown doesn't wait for it" {
  with_server(() => {
    expect send("doors", "STOP doors") == "OK"
    wait(8h)
    expect send("doors", "RESTART doors") == "OK"

    since = checkpoint()
    send_sigterm()
    expect since.exit_codes() == [0]
    expect checkpoint().at - since.at < 1_000
  })
}

test "the broker doesn't start with a bad plant file" {
  plant = each("nonsense", fridges.replace("pack", "join"))
  files = [("plant.json", plant.bytes)]
  scenarios.run(main, autostart: false, settings: arguments, files: files, () => {
    since = checkpoint()
    start([])
    expect since.exit_codes() == [2]
  })
}
