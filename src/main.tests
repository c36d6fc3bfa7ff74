// How a scene runs the real main, on a simulated network, disk and clock. The scenes themselves are
// in scenes/, with a file for each subject.
import net
import server/scenarios { start }

pub const token = "0123456789abcdef0123456789abcdef"
pub const city: [u8] = embed "../examples/city.roads"

pub fn arguments(network: Str = "city.roads") -> List<Text> {
  ["--network", network, "--signs", "127.0.0.1:8090", "--operators", "127.0.0.1:9000"]
}

pub fn with_broker(scene: fn()) { run_scene(main, scene) }

pub fn with_broker_on_the_internet(scene: fn()) { run_scene(main_on_the_internet, scene) }

fn run_scene(program: fn() -> u8, scene: fn()) {
  scenarios.run(
    program,
    settings: (arguments() + ["OPERATOR_TOKENS=ann:{token}"]).map(argument => argument[..]),
    files: [("city.roads", city), ("village.roads", "road lane a b 100")],
    scene,
  )
}

// Starts the broker again, on a network file with these lines.
pub fn start_on(lines: [Text]) {
  scenarios.write_file("other.roads", lines.join("\n"))
  start(arguments("other.roads"))
}

// Guesses are only limited for a public address, and a scene's clients are all local.
type FromTheInternet {}

FromTheInternet is Net {
  fn peer_key(self, _connection: net.Conn) -> net.PeerKey? {
    net.PeerKey { network: 1, subnet: 1, is_public: true }
  }

  forward listen,
    listen_as,
    accept,
    connect,
    connect_public,
    read,
    read_some,
    peek,
    write,
    write_pieces,
    write_counted,
    write_some,
    wait_for_any,
    wait_for_close,
    bytes_written,
    unacked_bytes,
    cancel_on_close,
    shutdown,
    cancel_holder,
    close,
    reset_on_close,
    is_open,
    keep_open,
    attach_to_task
}

fn main_on_the_internet() -> u8 {
  with Net = FromTheInternet {} { main() }
}
