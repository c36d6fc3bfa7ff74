// These tests run the real main on a simulated network, disk and clock.
import net
import runtime
import server/scenarios { checkpoint, send_sigterm, start, write_bytes }
import ./scenes/helpers/clients { operate, receive, send, subscribe }
import ./scenes/helpers/one_road { start_on_one_road }
import ./scenes/helpers/steps { Few, Step, request_for }

with scenarios

pub const token = "0123456789abcdef0123456789abcdef"
pub const city: [u8] = embed "../examples/city.roads"

pub fn arguments(network: Str = "city.roads") -> List<Text> {
  ["--network", network, "--signs", "127.0.0.1:8090", "--operators", "127.0.0.1:9000"]
}

pub fn with_broker(scene: fn()) { run_scene(main, scene) }

pub fn with_broker_on_the_internet(scene: fn()) { run_scene(main_on_the_internet, scene) }

fn run_scene(program: fn() -> u8, scene: fn()) {
  scenarios.run(
    program,
    settings: (arguments() + ["OPERATOR_TOKENS=ann:{token}"]).map(argument => argument[..]),
    files: [("city.roads", city), ("village.roads", "road lane a b 100")],
    scene,
  )
}

// Starts the broker again, on a network file with these lines.
pub fn start_on(lines: [Text]) {
  scenarios.write_file("other.roads", lines.join("\n"))
  start(arguments("other.roads"))
}

// Guesses are only limited for a public address, and a scene's clients are all local.
type FromTheInternet {}

FromTheInternet is Net {
  fn peer_key(self, _connection: net.Conn) -> net.PeerKey? {
    net.PeerKey { network: 1, subnet: 1, is_public: true }
  }

  forward listen,
    listen_as,
    accept,
    connect,
    connect_public,
    read,
    read_some,
    peek,
    write,
    write_pieces,
    write_counted,
    write_some,
    wait_for_any,
    wait_for_close,
    bytes_written,
    unacked_bytes,
    cancel_on_close,
    shutdown,
    cancel_holder,
    close,
    reset_on_close,
    is_open,
    keep_open,
    attach_to_task
}

fn main_on_the_internet() -> u8 {
  with Net = FromTheInternet {} { main() }
}

test "the broker won't start on a network that has no place for an open incident" {
  with_broker(() => {
    expect operate("PUBLISH crash upper-2 1500 0 Crash") == "OK\n"
    send_sigterm()
    since = checkpoint()
    start(arguments("village.roads"))
    expect since.exit_codes() == [2]

    start(arguments())
    expect subscribe("upper-2 500") == "OK 1\nWARN crash 1000 0 Stadium 300 Crash\n"
  })
}

test "a shutdown doesn't wait for signs or idle operators" {
  with_broker(() => {
    expect subscribe("ramp 0") == "OK 0\n"
    scenarios.connect_to("operator", 9000)
    expect send("operator", "AUTH {token}\n") == "OK\n"
    since = checkpoint()
    send_sigterm()
    expect since.exit_codes() == [0]
    expect checkpoint().at - since.at < 1_000
  })
}

test "the broker won't start if an open incident's road has become a metre too short" {
  with_broker(() => {
    expect operate("PUBLISH crash ramp 300 0 Crash") == "OK\n"
    send_sigterm()
    scenarios.write_file("new.roads", "road ramp a b 299")
    since = checkpoint()
    start(arguments("new.roads"))
    expect since.exit_codes() == [2] and since.was_logged("crash")

    // The road also has another number now, so the incident has to be found by the road's name.
    scenarios.write_file("new.roads", "road ramp a b 300\nroad feeder z a 50\nexit Park feeder 20")
    start(arguments("new.roads"))
    expect subscribe("feeder 0") == "OK 1\nWARN crash 350 0 Park 20 Crash\n"
  })
}

test "the broker won't start without a network that it can read, and says why" {
  (file, reason) = each(
    ("missing.roads", "can't read the network"),
    ("wrong.roads", "line 2 of the network: an earlier road has that name"),
  )
  with_broker(() => {
    send_sigterm()
    scenarios.write_file("wrong.roads", "road a x y 1\nroad a y z 1")
    since = checkpoint()
    start(arguments(file))
    expect since.exit_codes() == [2] and since.was_logged(reason)
  })
}

// What the broker says of a network with these lines as it starts.
fn report_on(lines: [Text]) -> List<Text> {
  since = checkpoint()
  start_on(lines)
  since.log_lines().filter(line => line.starts_with("network: "))
}

test "a misspelled junction is reported at every start, and the broker still runs" {
  right = city.utf8_lossy()
  misspelled = right.replace("road upper-2     u1", "road upper-2     U1")
  with_broker(() => {
    for _ in 0..2 {
      expect report_on([misspelled]) == [
        "network: roads 8, exits 5",
        "network: no road enters U1",
        "network: no road enters l0",
        "network: no road leaves l2",
        "network: no road enters u0",
        "network: no road leaves u1",
      ]
      expect subscribe("upper-1 0") == "OK 0\n"
      scenarios.close("upper-1 0")
    }

    expect report_on([right]) == [
      "network: roads 8, exits 5",
      "network: no road enters l0",
      "network: no road leaves l2",
      "network: no road enters u0",
    ]
    expect report_on([]) == ["network: roads 0, exits 0"]
    expect report_on(["road ring a a 900"]) == ["network: roads 1, exits 0"]
  })
}

// They're in the order of their bytes. A log would put quotes around some of them.
const junction_names: List<Text> = ["\"a\\", "10", "9", "U1", "u1", "u1+", "x".repeat(64), "環状"]

type Junction = Int where 0 <= it < 8
data Link { from: Junction, to: Junction, exits: Few }

test "a start reports just the junctions where roads only end or only start" (links: [Link?; 8]) {
  roads = links.filter_map(link => link)
  var lines = List<Text>()
  for id, road in roads {
    lines.push("road r{id} {junction_names[road.from]} {junction_names[road.to]} 9")
    for _ in 0..road.exits { lines.push("exit Park r{id} 5") }
  }

  var wanted: List<Text> = ["network: roads {roads.size}, exits {lines.size - roads.size}"]
  for junction, name in junction_names {
    is_entered = roads.any(road => road.to == junction)
    is_left = roads.any(road => road.from == junction)
    if is_entered and not is_left { wanted.push("network: no road leaves {name}") }
    if is_left and not is_entered { wanted.push("network: no road enters {name}") }
  }

  with_broker(() => { expect report_on(lines) == wanted })
}

test "the broker won't start with a bad warning distance or lead" {
  (option, value) = (each("--warning-distance", "--lead"), each("1000001", "-1", "-", "1.5", ""))
  with_broker(() => {
    send_sigterm()
    since = checkpoint()
    start_on_one_road([option, value])
    expect since.exit_codes() == [2]
  })
}

// This shortage is past the store's own limit, which the broker never reaches by itself. So the
// store would refuse a DIVERT that names an exit, and test/memory.sh covers that one.
test "when memory is short, a new sign is refused, and a connected one still hears each change" {
  with_broker(() => {
    expect operate("PUBLISH crash ramp 100 50 Crash") == "OK\n"
    expect subscribe("ramp 0") == "OK 1\nWARN crash 100 50 - - Crash\n"
    runtime.simulate_memory_shortage(true)

    since = checkpoint()
    reply = write_bytes("late", "SIGN ramp 1\n", 1s)
    expect reply.bytes() == "ERR full\n" and reply.is_closed()
    expect since.was_logged("can't take more signs: memory is nearly full")
    expect operate("PUBLISH fog ramp 9 0 Fog") == "ERR down\n"

    for (request, heard) in [
      ("QUEUE crash 0", "WARN crash 100 0 - - Crash\n"),
      ("DIVERT crash -", ""),
      ("RANGE crash 0 -", "DROP crash\n"),
      ("CLEAR crash", "CLEAR crash\n"),
    ] {
      expect operate(request) == "OK\n" and receive("ramp 0") == heard
    }

    runtime.simulate_memory_shortage(false)
    expect subscribe("ramp 1") == "OK 0\n"
  })
}

// A scene takes no time, but its work is counted, and the count is the same on any machine.
fn work_of(action: fn()) -> Int {
  before = runtime.read(:test_steps) else panic("only a test can count its work")
  action()
  (runtime.read(:test_steps) else panic("only a test can count its work")) - before
}

// Restarts on the city, with a lane of 3 km beside it. That has 600 roads, and is joined to
// nothing.
fn start_with_lane() {
  var text = city.utf8_lossy()
  for i in 0..600 {
    text.add("road lane{i} lane{i} lane{i + 1} 5\n")
    if i % 60 == 0 { text.add("exit Lane{i} lane{i} 5\n") }
  }

  scenarios.write_file("lane.roads", text)
  start(arguments("lane.roads"))
}

fn lane_request_for(step: Step) -> Text {
  match step {
    :publish(name, spot, queue) => "PUBLISH n{name} lane{599 - spot * 100} 0 {queue * 700} Crash"
    :divert(name, exit) => "DIVERT n{name} Lane{exit * 60}"
    else => request_for(step)
  }
}

// Makes the changes on the lane and undoes them. Returns the work that each took.
fn work_on_lane(steps: [Step]) -> List<Int> {
  requests = steps.map(lane_request_for) + List.filled_by(3, name => "CLEAR n{name}")
  requests.map(request => work_of(() => _ = operate(request)))
}

fn publish_many(position: Str) {
  requests = List.filled_by(30, i => "PUBLISH many{i} {position} {i * 10} Crash")
  expect operate(requests.join("\n")) == "OK\n".repeat(30)
}

test "a change that's near no sign takes about as much work as if no signs were connected" (
  steps: [Step; 5],
) {
  with_broker(() => {
    start_with_lane()
    publish_many("upper-2 1500")
    alone = work_on_lane(steps)
    signs = List.filled_by(10, i => "ramp {i}")
    for sign in signs { expect subscribe(sign).starts_with("OK 30\n") }
    for at, work in work_on_lane(steps) { expect work <= alone[at] * 5 / 4 }
    for sign in signs { expect receive(sign) == "" }
  })
}

test "a PING takes about as much work as with no incidents, whatever the sign has heard" (
  steps: [Step; 5],
) {
  with_broker(() => {
    expect subscribe("ramp 0") == "OK 0\n"
    ping_work = work_of(() => expect send("ramp 0", "PING\n") == "PONG\n")
    publish_many("upper-2 1500")
    for step in steps {
      _ = operate(request_for(step))
      _ = receive("ramp 0")
      expect work_of(() => expect send("ramp 0", "PING\n") == "PONG\n") <= ping_work * 3 / 2
    }
  })
}

// Waking a sign and sending it a line takes about 19,000. Following this drive would take 70,000
// more.
test "each sign adds a little work to a change, however long its drive is" (steps: [Step; 5]) {
  with_broker(() => {
    start_with_lane()
    expect subscribe("lane0 0") == "OK 0\n"
    with_one = work_on_lane(steps)
    for i in 1..10 { expect subscribe("lane{i} 0") == "OK 0\n" }
    for at, work in work_on_lane(steps) { expect work <= with_one[at] + 9 * 40_000 }
  })
}
