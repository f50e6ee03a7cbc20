// stop-notices --listen HOST:PORT --plant FILE --data DIR
//
// A broker that tells each assembly station how soon a stop elsewhere will leave it without parts,
// or without room for finished ones. README.md describes the protocol.
import cli
import net
import settings
import system
import tasks
import server/config
import server/listener
import server/rules
import server/saved_state
import ./commands
import ./plant { Layout, LayoutError, Plant }
import ./state { database }
import ./talk

data Options is cli.Cli {
  listen: net.Address,  // where stations and subscribers connect
  plant: cli.File,      // the JSON file that describes the plant
  data: cli.File,       // the folder where the broker saves what it's told
}

// The exit code is 2 for a bad option or plant file, 3 if the data is in use, 4 if it's damaged,
// and 1 for any other failure.
fn main() {
  system.private_file_modes()  // so that this machine's other users can't read what it saves
  options = cli.read<Options>("stop-notices")
  plant = Plant(settings.json_file<Layout>(options.plant.path())) catch LayoutError(problem) {
    fail config.exit_error(2, "{options.plant}: {problem}")
  }

  with saved_state.Store = database.open_in(options.data.path()) {
    database.change(rules.no_caller(), (state, tx) => commands.start(edit state, plant, tx.now))
    database.upkeep().run(() => serve(options.listen, plant))
  }
}

fn serve(address: net.Address, plant: Plant) {
  has_listened = listener.serve(
    address.host,
    address.port,
    talk.options,
    port => Console.line("listening on {address.line_with_port(port)}"),
    connection => talk.handle_connection(edit connection, plant),
    talk.send_goodbye,
  )
  if not has_listened { tasks.quit(1) }
}
