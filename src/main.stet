// A broker that copies each expressway incident to the signs whose traffic is heading toward it.
// README.md has the options and the protocol.
import cli
import io
import net
import semaphore
import system
import tasks
import server/config
import server/listener
import server/rules
import server/saved_state
import ./dispatcher { Dispatcher }
import ./incidents { City, Mapped }
import ./memory
import ./network { Network }
import ./network_file
import ./operators
import ./signs
import ./state { database, OffTheNetwork, State }
import ./words { Metres }

data Options is cli.Cli {
  network: cli.File,                 // the file that lists the roads
  signs: net.Address,                // where signs connect
  operators: net.Address,            // where operators connect
  warning_distance: Metres = 5_000,  // how many metres before an incident a sign is warned
  lead: Metres?,                     // how many metres before the back of its queue one is too
  data: cli.File?,                   // the folder that holds the open incidents (data by default)
}

// Apart from the mapping at startup, every change comes through an operator's connection.
claim never uses saved_state.Database.change except [
  operators.handle_connection,
  map_saved_incidents,
]

claim never uses saved_state.Database.write

fn load_network(path: Path) -> Network {
  text = io.read_text(path) catch e { fail config.exit_error(2, "can't read the network: {e}") }
  network_file.parse(text) catch e { fail config.exit_error(2, "{e}") }
}

// Real networks have edges, so only an operator can tell whether a loose junction is a mistake.
fn report_network(network: Network) {
  Log.line("network: roads {network.roads.size}, exits {network.exit_count()}")
  for junction in network.loose_junctions() {
    name = system.unquoted_line(junction.name)  // A name is one printable word.
    if junction.is_dead_end {
      Log.line("network: no road leaves {name}")
    } else {
      Log.line("network: no road enters {name}")
    }
  }
}

fn load_city(options: Options) -> City {
  claim if succeeds {
    result.warning_distance == options.warning_distance and result.lead == options.lead
  }

  loaded = load_network(options.network.path())
  network = Frozen.of(copy loaded)  // A copy has no spare capacity in its lists and maps.
  City { network, warning_distance: options.warning_distance, lead: options.lead }
}

// If the broker started without one of its incidents, the signs would go blank with no one told.
// Each gets a change of its own, as when it was published, since a change's size is limited.
fn map_saved_incidents(city: City) {
  claim before Mapped.new(used, _) { identical(used, city) }
  claim if succeeds { State.map_next_incident returned false }

  while map_next_incident(city) {}
}

fn map_next_incident(city: City) -> Bool {
  database.change(
    rules.no_caller(),
    (state, _) => state.map_next_incident(city),
  ) catch OffTheNetwork(lost) {
    fail config.exit_error(
      2,
      "the open incident {lost.name} isn't on this network, so clear it with the old one first",
    )
  }
}

fn serve_signs(address: net.Address, city: City) {
  has_listened = listener.serve(
    address.host,
    address.port,
    signs.options,
    port => Console.line("listening for signs on {address.line_with_port(port)}"),
    connection => signs.handle_connection(edit connection, city),
    send_goodbye,
    background: dispatcher.follow_changes,
  )
  if not has_listened { tasks.quit(1) }
}

fn serve_operators(address: net.Address, city: City, tokens: config.Tokens) {
  claim before Mapped.new(used, _) { identical(used, city) }

  has_listened = listener.serve(
    address.host,
    address.port,
    operators.options,
    port => Console.line("listening for operators on {address.line_with_port(port)}"),
    connection => operators.handle_connection(edit connection, city, tokens),
    send_goodbye,
  )
  if not has_listened { tasks.quit(1) }
}

fn send_goodbye(socket: net.Conn, reason: listener.EndReason) {
  match reason {
    :full => _ = Net.write(socket, "ERR full\n")
    :too_long => _ = Net.write(socket, "ERR bad_request\n")
    :draining | :idle | :stopped(_) | :closed | :aborted => {}
  }
}

// The exit code is 2 for a bad setting or network, 3 if the data is in use, 4 if it's damaged, and
// 1 for any other failure.
fn main() {
  // There's one city, and every incident is mapped in it before any sign is served.
  claim load_city.calls.size <= 1
  claim before map_saved_incidents(used) {
    last load_city returned loaded and identical(used, loaded)
  }

  claim before serve_operators(_, used, _) {
    last load_city returned loaded and identical(used, loaded)
  }

  claim before serve_signs(_, used) {
    map_saved_incidents returned _ and last load_city returned loaded and identical(used, loaded)
  }

  system.private_file_modes()  // so that this machine's other users can't read what it saves
  options = cli.read<Options>("road-warnings")
  tokens = config.tokens_from_env("OPERATOR_TOKENS")
  city = load_city(options)
  report_network(city.network)
  data: Path = options.data?.path() else "data"
  with saved_state.Store = database.open_in(data), operators.Turns = semaphore.Semaphore.new(1) {
    database.upkeep().run(() => {
      map_saved_incidents(city)
      with dispatcher.Dispatch = Dispatcher(city, database.state()),
          memory.Refusals = memory.RefusalLog() {
        _ = tasks.all(
          () => serve_signs(options.signs, city),
          () => serve_operators(options.operators, city, tokens),
        )
      }
    })
  }
}
