// Handles one connection. A report gets its reply only once it's on disk, and a query sees only
// what's on disk.
import error
import net
import server/listener
import server/rules
import ./commands
import ./plant { Plant }
import ./protocol
import ./rejection { Rejection }
import ./state { database }

const max_line_size = 4_096

pub const options: listener.Options = listener.Options {
  read_timeout: 60s,
  shutdown_timeout: 4s,
  files_per_connection: 0,
}

pub fn handle_connection(edit connection: listener.Connection, plant: Plant) {
  loop {
    connection.mark_idle()  // A shutdown doesn't wait for a connection that is between requests.
    line = connection.read_line(max_line_size)
    reply = respond(plant, line) catch e {
      match e {
        // The client may be speaking another protocol, so its later lines mustn't run as commands.
        Rejection(:unknown) => return connection.send("ERR unknown\n")
        Rejection(reason) => "ERR {reason.name}"
        // Closing keeps the client's later reports from overtaking this one.
        error.Error(failure) => {
          Log.line("can't save a report: {failure}")
          return connection.send("ERR down\n")
        }
      }
    }

    connection.send("{reply}\n")

    // A station can be quiet for a whole shift. TCP keepalive drops a client that has died.
    connection.idle_timeout = forever
  }
}

fn respond(plant: Plant, line: [u8]) -> Text {
  match protocol.parse(plant, line) {
    :query(query) => commands.answer(database.state(), plant, query)
    :report(report) => {
      database.change(
        rules.no_caller(),
        (state, tx) => commands.apply(edit state, plant, report, tx.now),
      )
      "OK"
    }
  }
}

// The listener calls this whenever a connection ends, unless handle_connection returned normally.
pub fn send_goodbye(socket: net.Conn, reason: listener.EndReason) {
  match reason {
    :full => _ = Net.write(socket, "ERR full\n")
    :too_long => _ = Net.write(socket, "ERR too_long\n")
    :draining | :idle | :stopped(_) | :closed | :aborted => {}
  }
}
