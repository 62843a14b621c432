// broker --listen HOST:PORT --tokens FILE [--data DIR] [--history-mb N]
//
// Tells developers about changes under the paths that they watch. README.md has the protocol.
import cli
import net
import system
import tasks
import server/listener
import server/saved_state
import ./access
import ./state { database }
import ./talk

type Megabytes = Int where 0 <= it <= 1_000_000

data Options is cli.Cli {
  listen: net.Address,          // where feeders and developers connect
  tokens: cli.File,             // who may sign in, with NAME ROLE TOKEN on each line
  data: cli.File?,              // the folder that the broker saves to (data by default)
  history_mb: Megabytes = 256,  // about how much memory to keep past changes in
}

fn run_listener(address: net.Address, settings: talk.Settings) {
  has_listened = listener.serve(
    address.host,
    address.port,
    talk.options,
    port => Console.line("listening on {address.line_with_port(port)}"),
    connection => talk.handle_connection(edit connection, settings),
    talk.send_goodbye,
  )
  if not has_listened { tasks.quit(1) }
}

// The exit code is 2 for a bad option, 3 if the data is in use, 4 if it's damaged, and 1 for any
// other failure.
fn main() {
  system.private_file_modes()  // so that this machine's other users can't read what it saves
  options = cli.read<Options>("broker")
  settings = talk.Settings {
    accounts: access.read_accounts(options.tokens.path()),
    max_log_footprint: options.history_mb << 20,
  }

  data: Path = options.data?.path() else "data"

  // A move rewrites any number of watches, and the feeder mustn't be refused because there are
  // many.
  store_options = saved_state.Options { max_change_bytes: system.no_limit }
  with saved_state.Store = database.open_in(data, store_options), talk.Feeders = talk.Sockets {} {
    database.upkeep().run(() => run_listener(options.listen, settings))
  }
}
