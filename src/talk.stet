// Handles one connection. A report gets its reply only once it's on disk, and queries and notices
// show only what's on disk.
import error
import net
import tasks
import server/listener
import server/rules
import server/saved_state
import ./commands
import ./plant { Plant }
import ./protocol { Request }
import ./rejection { Rejection }
import ./state { database }
import ./subscription { Subscription }

const max_line_size = 4_096
const first_request_timeout = 60s

pub const options: listener.Options = listener.Options {
  read_timeout: 60s,
  shutdown_timeout: 4s,
  files_per_connection: 0,

  // The listener uses this to work out how many connections fit. Most take far less, but one that
  // watches all 1,000 stations takes about 720 KB with the longest names and reasons.
  memory_per_connection: 512 << 10,

  // The listener would take "STOP doors HTTP/1.1" for a browser's request, and hang up. A real one
  // is closed by its first header at the latest, since that isn't a command.
  http: true,
}

pub fn handle_connection(edit connection: listener.Connection, plant: Plant) {
  var subscription = Subscription()

  // After a valid request there's no deadline, since a station can be quiet for a whole shift. TCP
  // keepalive drops a client that has died.
  var deadline: MonotonicTime? = Clock.monotonic() + first_request_timeout
  connection.idle_timeout = forever
  loop {
    send_news(edit connection, edit subscription)
    connection.mark_idle()  // A shutdown doesn't wait for a connection that is between requests.
    time_left = deadline.map(end => end - Clock.monotonic()) else forever
    line =
      tasks.limit_waits(time_left, () => wait_for_line(edit connection, subscription)) else continue
    reply = {
      request = protocol.parse(plant, line)
      if request is not :watch([], _) { deadline = none }  // It has to name a station to be valid.
      respond(plant, edit subscription, request)
    } catch e {
      match e {
        // The client may be speaking another protocol, so its later lines mustn't run as commands.
        Rejection(:unknown) => return connection.send("{protocol.rejection_reply(:unknown)}\n")
        Rejection(reason) => protocol.rejection_reply(reason)
        // Closing keeps the client's later reports from overtaking this one.
        error.Error(failure) => {
          Log.line("can't save a report: {failure}")
          return connection.send("ERR down\n")
        }
      }
    }

    connection.send("{reply}\n")
  }
}

fn send_news(edit connection: listener.Connection, edit subscription: Subscription) {
  news = subscription.take_news(database.state(), Clock.now())
  if news.is_empty() { return }
  connection.send(news.map((station, notice) => protocol.notice_line(station, notice)).join(""))
}

// Returns none if there may be news to send first.
fn wait_for_line(edit connection: listener.Connection, subscription: Subscription) -> List<u8>? {
  if subscription.is_empty() { return connection.read_line(max_line_size) }

  now = Clock.now()
  news = database.watch(state => subscription.has_news(state, now)) catch e {
    Log.line("can't watch for news: {e}")
    fail listener.EndReason.aborted
  }

  // `read_line_or` has no timeout, and `read_line` would hold up notices behind half of a line.
  timeout = subscription.until_next_minute(database.state(), now)
  woken_by = connection.wait_for_more_input_or(news.key, timeout, () => news.is_due())
  can_read = connection.buffered().has('\n') or connection.buffered_size() > max_line_size + 1
  if woken_by is :input and can_read { connection.read_line(max_line_size) } else { none }
}

fn respond(plant: Plant, edit subscription: Subscription, request: Request) -> Text {
  // A report isn't confirmed until the store says that it's on disk.
  claim if succeeds and request is :report(_) { saved_state.Database.change returned _ }

  // An unknown name in a WATCH keeps none of its stations from being watched.
  claim if request is :watch(stations, _) {
    succeeds and every id in stations { subscription.is_owed(plant.stations[id].name) }
  }

  // Only WITHIN changes a limit. It leaves alone the saved state, which is all that connections
  // share.
  claim if request is :within(limit) {
    succeeds and subscription.limit == limit and saved_state.Database.change never called
  } else {
    subscription.limit == (old subscription).limit
  }

  match request {
    :watch(stations, unknown) => {
      for station in stations { subscription.watch(plant.stations[station].name) }
      if unknown.is_empty() { "OK" } else { protocol.rejection_reply(:no_station, unknown) }
    }
    :within(limit) => {
      subscription.set_limit(limit)
      "OK"
    }
    :query(query) => commands.answer(database.state(), plant, query)
    :report(report) => {
      database.change(
        rules.no_caller(),
        (state, tx) => commands.apply(edit state, plant, report, tx.now),
      )
      "OK"
    }
  }
}

// The listener calls this whenever a connection ends, unless handle_connection returned normally.
pub fn send_goodbye(socket: net.Conn, reason: listener.EndReason) {
  match reason {
    :full => _ = Net.write(socket, "ERR full\n")
    :too_long => _ = Net.write(socket, "ERR too_long\n")
    :draining | :idle | :stopped(_) | :closed | :aborted => {}
  }
}
