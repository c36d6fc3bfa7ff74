// A broker that copies each expressway incident to the signs whose traffic is heading toward it.
// README.md has the options and the protocol.
import cli
import io
import net
import system
import tasks
import server/config
import server/listener
import server/saved_state
import ./network { Network }
import ./network_file
import ./operators
import ./state { database }

data Options is cli.Cli {
  network: cli.File,       // the file that lists the roads
  operators: net.Address,  // where operators connect
  data: cli.File?,         // the folder that holds the open incidents (data by default)
}

fn load_network(path: Path) -> Network {
  text = io.read_text(path) catch e { fail config.exit_error(2, "can't read the network: {e}") }
  network_file.parse(text) catch e { fail config.exit_error(2, "{e}") }
}

fn serve_operators(address: net.Address, network: Network) {
  has_listened = listener.serve(
    address.host,
    address.port,
    operators.options,
    port => Console.line("listening for operators on {address.line_with_port(port)}"),
    connection => operators.handle_connection(edit connection, network),
    operators.send_goodbye,
  )
  if not has_listened { tasks.quit(1) }
}

// The exit code is 2 for a bad setting or network, 3 if the data is in use, 4 if it's damaged, and
// 1 for any other failure.
fn main() {
  system.private_file_modes()  // so that this machine's other users can't read what it saves
  options = cli.read<Options>("road-warnings")
  network = load_network(options.network.path())
  data: Path = options.data?.path() else "data"
  with saved_state.Store = database.open_in(data) {
    database.upkeep().run(() => serve_operators(options.operators, network))
  }
}
