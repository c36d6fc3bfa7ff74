// A broker that copies each expressway incident to the signs whose traffic is heading toward it.
// README.md has the options and the protocol.
import cli
import net
import system
import tasks
import server/listener
import server/saved_state
import ./operators
import ./state { database }

data Options is cli.Cli {
  operators: net.Address,  // where operators connect
  data: cli.File?,         // the folder that holds the open incidents (data by default)
}

fn serve_operators(address: net.Address) {
  has_listened = listener.serve(
    address.host,
    address.port,
    operators.options,
    port => Console.line("listening for operators on {address.line_with_port(port)}"),
    connection => operators.handle_connection(edit connection),
    operators.send_goodbye,
  )
  if not has_listened { tasks.quit(1) }
}

// The exit code is 2 for a bad setting, 3 if the data is in use, 4 if it's damaged, and 1 for any
// other failure.
fn main() {
  system.private_file_modes()  // so that this machine's other users can't read what it saves
  options = cli.read<Options>("road-warnings")
  data: Path = options.data?.path() else "data"
  with saved_state.Store = database.open_in(data) {
    database.upkeep().run(() => serve_operators(options.operators))
  }
}
