// broker --listen HOST:PORT --tokens FILE [--data DIR]
//
// Tells developers about changes under the paths that they watch. README.md has the protocol.
import cli
import net
import system
import tasks
import server/listener
import server/saved_state
import ./access { Accounts }
import ./state { database }
import ./talk

data Options is cli.Cli {
  listen: net.Address,  // where feeders and developers connect
  tokens: cli.File,     // who may sign in, with NAME ROLE TOKEN on each line
  data: cli.File?,      // the folder that the broker saves to (data by default)
}

fn run_listener(address: net.Address, accounts: Accounts) {
  has_listened = listener.serve(
    address.host,
    address.port,
    talk.options,
    port => Console.line("listening on {address.line_with_port(port)}"),
    connection => talk.handle_connection(edit connection, accounts),
    talk.send_goodbye,
  )
  if not has_listened { tasks.quit(1) }
}

// The exit code is 2 for a bad option, 3 if the data is in use, 4 if it's damaged, and 1 for any
// other failure.
fn main() {
  system.private_file_modes()  // so that this machine's other users can't read what it saves
  options = cli.read<Options>("broker")
  accounts = access.read_accounts(options.tokens.path())
  data: Path = options.data?.path() else "data"
  with saved_state.Store = database.open_in(data, saved_state.Options {}) {
    database.upkeep().run(() => run_listener(options.listen, accounts))
  }
}
