// These tests run the real main on a simulated network, disk and clock.
import net
import runtime
import tasks
import server/scenarios {
  checkpoint, power_loss, send_sigterm, set_disk_fault, start, wait, write_bytes,
}
import ./scenes/helpers/clients { operate, receive, send, sign_in, subscribe }
import ./scenes/helpers/one_road { start_on_one_road }
import ./scenes/helpers/steps { Few, Step, request_for }

with scenarios

pub const token = "0123456789abcdef0123456789abcdef"
pub const city: [u8] = embed "../examples/city.roads"

pub fn arguments(network: Str = "city.roads") -> List<Text> {
  ["--network", network, "--signs", "127.0.0.1:8090", "--operators", "127.0.0.1:9000"]
}

pub fn with_broker(scene: fn()) { run_scene(main, scene) }

pub fn with_broker_on_the_internet(scene: fn()) { run_scene(main_on_the_internet, scene) }

fn run_scene(program: fn() -> u8, scene: fn()) {
  scenarios.run(
    program,
    settings: (arguments() + ["OPERATOR_TOKENS=ann:{token}"]).map(argument => argument[..]),
    files: [("city.roads", city), ("village.roads", "road lane a b 100")],
    scene,
  )
}

// Starts the broker again, on a network file with these lines.
pub fn start_on(lines: [Text]) {
  scenarios.write_file("other.roads", lines.join("\n"))
  start(arguments("other.roads"))
}

// Guesses are only limited for a public address, and a scene's clients are all local.
type FromTheInternet {}

FromTheInternet is Net {
  fn peer_key(self, _connection: net.Conn) -> net.PeerKey? {
    net.PeerKey { network: 1, subnet: 1, is_public: true }
  }

  forward listen,
    listen_as,
    accept,
    connect,
    connect_public,
    read,
    read_some,
    peek,
    write,
    write_pieces,
    write_counted,
    write_some,
    wait_for_any,
    wait_for_close,
    bytes_written,
    unacked_bytes,
    cancel_on_close,
    shutdown,
    cancel_holder,
    close,
    reset_on_close,
    is_open,
    keep_open,
    attach_to_task
}

fn main_on_the_internet() -> u8 {
  with Net = FromTheInternet {} { main() }
}

test "of several operators who publish under one name at once, only one succeeds" {
  with_broker(() => {
    replies = simulate(only: [], () => {
      tasks.map_index(3, i => operate("PUBLISH crash upper-2 {i} 0 Crash", "operator-{i}"))
    })

    expect replies.sorted() == ["ERR exists\n", "ERR exists\n", "OK\n"]
  })
}

test "a bad request closes an operator's connection, and the lines after it aren't run" {
  bad_request = each(
    "HELLO",
    "PUBLISH crash upper-2 1500 0",
    "PUBLISH crash upper-2 -1 0 Crash",
    "PUBLISH crash upper-2 1500 1000001 Crash",
    "PUBLISH crash upper-2 1500 0 Crash\u{1b}[2J",
    "OPEN crash upper-2 1500 0 - -",
    "OPEN crash upper-2 1500 0 - Two lanes closed",
    "OPEN crash upper-2 1500 - 0 0 Crash",
    "OPEN crash upper-2 1500 0 1000001 - Crash",
    "OPEN crash upper-2 1500 0 - -1 Crash",
  )
  with_broker(() => {
    expect operate("{bad_request}\nPUBLISH fog upper-1 0 0 Fog") == "ERR bad_request\n"
    expect operate("PUBLISH {"x".repeat(2_000)}") == "ERR bad_request\n"
    expect operate("PUBLISH fog upper-1 0 0 Fog") == "OK\n"
  })
}

test "an incident has to be on the network" {
  with_broker(() => {
    expect operate("PUBLISH crash upper-9 0 0 Crash") == "ERR no_such_road\n"
    expect operate("PUBLISH crash upper-2 2001 0 Crash") == "ERR past_end_of_road\n"
    expect operate("PUBLISH crash upper-2 2000 0 Crash") == "OK\n"
  })
}

test "the broker won't start on a network that has no place for an open incident" {
  with_broker(() => {
    expect operate("PUBLISH crash upper-2 1500 0 Crash") == "OK\n"
    send_sigterm()
    since = checkpoint()
    start(arguments("village.roads"))
    expect since.exit_codes() == [2]

    start(arguments())
    expect subscribe("upper-2 500") == "OK 1\nWARN crash 1000 0 Stadium 300 Crash\n"
  })
}

test "an operator can list the open incidents" {
  with_broker(() => {
    expect operate("PUBLISH fog ramp 100 0 Thick  fog\nPUBLISH crash upper-2 7 0 事故")
      == "OK\nOK\n"
    expect operate("QUEUE fog 80") == "OK\n"
    power_loss()
    start([])
    expect operate("LIST")
      == "OK 2\nINCIDENT crash upper-2 7 0 事故\nINCIDENT fog ramp 100 80 Thick fog\n"
  })
}

test "nobody without a token can change or list anything" {
  opening = each("", "AUTH\n", "AUTH wrong\n", "AUTH ann\n", "AUTH {token}0\n")
  request = each(
    "CLEAR crash",
    "QUEUE crash 5",
    "RANGE crash 0 0",
    "DIVERT crash Market",
    "PUBLISH fog ramp 0 0 Fog",
    "OPEN fog ramp 0 0 - - Fog",
    "LIST",
    "RANGES",
    "DIVERSIONS",
  )
  with_broker(() => {
    expect operate("PUBLISH crash ramp 100 0 Crash") == "OK\n"
    scenarios.connect_to("stranger", 9000)
    reply = write_bytes("stranger", "{opening}{request}\n", 1s)
    expect reply.bytes() == "ERR denied\n" and reply.is_closed()
    expect operate("LIST") == "OK 1\nINCIDENT crash ramp 100 0 Crash\n"
  })
}

test "a shutdown doesn't wait for signs or idle operators" {
  with_broker(() => {
    expect subscribe("ramp 0") == "OK 0\n"
    scenarios.connect_to("operator", 9000)
    expect send("operator", "AUTH {token}\n") == "OK\n"
    since = checkpoint()
    send_sigterm()
    expect since.exit_codes() == [0]
    expect checkpoint().at - since.at < 1_000
  })
}

test "a name may have 64 bytes and a message 256, however few characters that is" {
  (name, message) = each(
    ("n", "m"),
    ("n".repeat(64), "m".repeat(256)),
    ("環".repeat(21) + "n", "事".repeat(85) + "m"),
  )
  with_broker(() => {
    // The spaces are closed up before the message is measured.
    expect operate("PUBLISH {name} ramp 100 0    {message}   ") == "OK\n"
    expect operate("QUEUE {name} 7") == "OK\n"
    power_loss()
    start([])
    expect operate("LIST") == "OK 1\nINCIDENT {name} ramp 100 7 {message}\n"
    expect subscribe("ramp 0") == "OK 1\nWARN {name} 100 7 - - {message}\n"
    expect operate("CLEAR {name}") == "OK\n"
    expect receive("ramp 0") == "CLEAR {name}\n"
  })
}

test "a name or a message that's a byte too long, or can't be shown, is refused" {
  (name, message) = each<(Text, Text)>(
    ("n".repeat(65), "m"),
    ("環".repeat(21) + "nn", "m"),
    ("-", "m"),
    ("a\u{7f}b", "m"),
    ("n", "m".repeat(257)),
    ("n", "事".repeat(85) + "mm"),
    ("n", "m".repeat(128) + " " + "m".repeat(128)),
    ("n", "Fog\u{2028}CLEAR crash"),
  )
  with_broker(() => {
    expect operate("PUBLISH {name} ramp 100 0 {message}") == "ERR bad_request\n"
    expect operate("LIST") == "OK 0\n"
  })
}

test "the longest request and the longest subscription fit in a line" {
  (road, exit, name, message) = ("r".repeat(64), "e".repeat(64), "n".repeat(64), "m".repeat(256))
  with_broker(() => {
    scenarios.write_file("long.roads", "road {road} a b 1000000\nexit {exit} {road} 999999")
    start(arguments("long.roads"))
    expect operate("PUBLISH {name} {road} 1000000 1000000 {message}") == "OK\n"
    expect subscribe("{road} 1000000") == "OK 1\nWARN {name} 0 1000000 - - {message}\n"
    expect operate("QUEUE {name} 0") == "OK\n"
    expect subscribe("{road} 995000") == "OK 1\nWARN {name} 5000 0 {exit} 4999 {message}\n"
    expect operate("CLEAR {name}\nOPEN {name} {road} 1000000 1000000 1000000 1000000 {message}")
      == "OK\nOK\n"
    expect subscribe("{road} 0") == "OK 1\nWARN {name} 1000000 1000000 - - {message}\n"
  })
}

test "the broker won't start if an open incident's road has become a metre too short" {
  with_broker(() => {
    expect operate("PUBLISH crash ramp 300 0 Crash") == "OK\n"
    send_sigterm()
    scenarios.write_file("new.roads", "road ramp a b 299")
    since = checkpoint()
    start(arguments("new.roads"))
    expect since.exit_codes() == [2] and since.was_logged("crash")

    // The road also has another number now, so the incident has to be found by the road's name.
    scenarios.write_file("new.roads", "road ramp a b 300\nroad feeder z a 50\nexit Park feeder 20")
    start(arguments("new.roads"))
    expect subscribe("feeder 0") == "OK 1\nWARN crash 350 0 Park 20 Crash\n"
  })
}

test "the broker won't start without a network that it can read, and says why" {
  (file, reason) = each(
    ("missing.roads", "can't read the network"),
    ("wrong.roads", "line 2 of the network: an earlier road has that name"),
  )
  with_broker(() => {
    send_sigterm()
    scenarios.write_file("wrong.roads", "road a x y 1\nroad a y z 1")
    since = checkpoint()
    start(arguments(file))
    expect since.exit_codes() == [2] and since.was_logged(reason)
  })
}

test "an operator is dropped after ten silent minutes, counted from the last request" {
  with_broker(() => {
    expect sign_in("operator") == "OK\n"
    for _ in 0..2 {
      wait(9m + 55s)
      expect send("operator", "LIST\n") == "OK 0\n"
    }

    wait(10m + 5s)
    reply = write_bytes("operator", "", 1s)
    expect reply.bytes() == "" and reply.is_closed()
  })
}

test "the 257th operator is told that the port is full, and signs are still served" {
  with_broker(() => {
    expect tasks.map_index(256, i => sign_in("operator-{i}")) == List.filled(256, Text("OK\n"))
    scenarios.connect_to("late", 9000)
    reply = write_bytes("late", "AUTH {token}\nPUBLISH late ramp 0 0 Late\n", 10s)
    expect reply.bytes() == "ERR full\n" and reply.is_closed()

    expect subscribe("ramp 0") == "OK 0\n"
    expect send("operator-0", "PUBLISH crash ramp 100 0 Crash\n") == "OK\n"
    expect receive("ramp 0") == "WARN crash 100 0 - - Crash\n"

    scenarios.close("operator-0")
    wait(1s)
    expect operate("LIST") == "OK 1\nINCIDENT crash ramp 100 0 Crash\n"
  })
}

test "a stranger who keeps guessing is told to try later, and doesn't lock an operator out" {
  with_broker_on_the_internet(() => {
    guesses = tasks.map_index(30, i => sign_in("guess-{i}", "wrong-{i}"))
    expect guesses.all(reply => reply == "ERR denied\n")

    scenarios.connect_to("stranger", 9000)
    reply = write_bytes("stranger", "AUTH wrong\nPUBLISH fog ramp 0 0 Fog\n", 1s)
    expect reply.bytes() == "ERR try_later\n" and reply.is_closed()
    expect operate("LIST") == "OK 0\n"

    wait(5s)
    expect sign_in("patient", "wrong") == "ERR denied\n"
  })
}

test "a token is never logged, saved or sent back, even if it's mistyped or sent to the wrong port" {
  with_broker(() => {
    since = checkpoint()
    start([])
    expect operate("PUBLISH crash ramp 100 0 Crash\nCLEAR crash\nAUTH {token}")
      == "OK\nOK\nERR bad_request\n"
    expect sign_in("typo", "{token}x") == "ERR denied\n"
    expect send("wrong port", "AUTH {token}\n") == "ERR bad_request\n"
    send_sigterm()

    expect since.places_reached(token) == [] and not since.output().contains(token)
    expect scenarios.count_writes_containing(token) == 0

    // The same searches do find what should be there.
    expect since.places_reached("ann") == [:log] and scenarios.count_writes_containing("Crash") > 0
  })
}

test "after a lost reply, a listing waits for the change that's still on its way to a slow disk" {
  (request, listing, wanted) = each(
    ("PUBLISH b ramp 9 0 New", "LIST", "OK 2\nINCIDENT b ramp 9 0 New\nINCIDENT c ramp 5 0 Old\n"),
    ("QUEUE c 70", "LIST", "OK 1\nINCIDENT c ramp 5 70 Old\n"),
    ("CLEAR c", "LIST", "OK 0\n"),
    ("RANGE c 70 -", "RANGES", "OK 1\nRANGE c 70 - 70\n"),
    ("DIVERT c Docks", "DIVERSIONS", "OK 1\nDIVERSION c Docks\n"),
  )
  with_broker(() => {
    expect operate("PUBLISH c ramp 5 0 Old") == "OK\n"
    expect sign_in("lost") == "OK\n" and sign_in("again") == "OK\n"
    set_disk_fault(:slow(5s))
    expect send("lost", "{request}\n") == ""
    scenarios.close("lost")
    expect write_bytes("again", "{listing}\n", 20s).bytes() == wanted
  })
}

// A slow disk holds up one operator's change, and a second operator's is just behind it.
fn wait_behind_a_slow_change() {
  expect subscribe("ramp 0") == "OK 0\n"
  expect sign_in("first") == "OK\n" and sign_in("second") == "OK\n"
  set_disk_fault(:slow(90s))
  expect write_bytes("first", "PUBLISH slow ramp 9 0 Slow\n", 10ms).bytes() == ""

  waiting = write_bytes("second", "PUBLISH late ramp 5 0 Late\n", 59s)
  expect waiting.bytes() == "" and not waiting.is_closed()
}

fn expect_only_the_slow_change() {
  set_disk_fault(:ok)
  expect write_bytes("first", "", 1m).bytes() == "OK\n"
  expect operate("LIST") == "OK 1\nINCIDENT slow ramp 9 0 Slow\n"
  expect receive("ramp 0") == "WARN slow 9 0 - - Slow\n"
}

test "a request that has waited a minute for its turn is refused, and never runs" {
  with_broker(() => {
    wait(2m)  // The next test covers the first minute.
    wait_behind_a_slow_change()
    refused = write_bytes("second", "", 2s)
    expect refused.bytes() == "ERR down\n" and refused.is_closed()
    expect_only_the_slow_change()
  })
}

// A minute after a start, the store rewrites its files, and nothing else runs during those syncs.
test "a request is refused even if its minute ends while the disk holds up the whole broker" {
  with_broker(() => {
    wait_behind_a_slow_change()
    refused = write_bytes("second", "", 10m)
    expect refused.bytes() == "ERR down\n" and refused.is_closed()
    expect_only_the_slow_change()
  })
}

test "whatever holds up the line, each request runs just if its turn comes within a minute" {
  uptime = each(0s, 45s, 2m)
  sync_time = each(7s, 25s)
  standstill = each(0s, 40s, 70s, 5m)
  operators = List.filled_by(12, i => "operator-{i}")
  with_broker(() => {
    expect tasks.map(operators, name => sign_in(name)).all(reply => reply == "OK\n")
    wait(uptime)
    set_disk_fault(:slow(sync_time))
    sent = Clock.monotonic()
    for name in operators {
      _ = write_bytes(name, "PUBLISH {name} ramp 5 0 Crash\n", 10ms)
    }

    scenarios.main_host().pause(standstill)

    // Each one's turn comes when the one before it is answered. The first's came at once.
    var in_time = List<Text>()
    for name in operators {
      is_in_time = name == operators[0] or Clock.monotonic() - sent < 1m
      reply = write_bytes(name, "", 9m).bytes()
      expect reply == if is_in_time { "OK\n" } else { "ERR down\n" }
      if is_in_time { in_time.push("INCIDENT {name} ramp 5 0 Crash\n") }
    }

    set_disk_fault(:ok)
    wait(5m)
    expect operate("LIST") == "OK {in_time.size}\n{in_time.sorted().join("")}"
  })
}

test "an operator can sign in with any token that the broker starts with" {
  // The longest is 16,384 bytes.
  middle = each<Text>("", " ", "  ", ":", "/+=", " AUTH ", "合言葉", "x".repeat(16_352))
  given = "{token[..16]}{middle}{token[16..]}"
  with_broker(() => {
    start(["OPERATOR_TOKENS=ann:{given}"])
    expect sign_in("operator", given) == "OK\n"
    expect sign_in("untidy", " {given} \r") == "OK\n"
    for wrong in ["{token[..16]}", "{given} x", "{token[..16]} {middle}{token[16..]}"] {
      expect sign_in("stranger", wrong) == "ERR denied\n"
      scenarios.close("stranger")
    }
  })
}

// What the broker says of a network with these lines as it starts.
fn report_on(lines: [Text]) -> List<Text> {
  since = checkpoint()
  start_on(lines)
  since.log_lines().filter(line => line.starts_with("network: "))
}

test "a misspelled junction is reported at every start, and the broker still runs" {
  right = city.utf8_lossy()
  misspelled = right.replace("road upper-2     u1", "road upper-2     U1")
  with_broker(() => {
    for _ in 0..2 {
      expect report_on([misspelled]) == [
        "network: roads 8, exits 5",
        "network: no road enters U1",
        "network: no road enters l0",
        "network: no road leaves l2",
        "network: no road enters u0",
        "network: no road leaves u1",
      ]
      expect subscribe("upper-1 0") == "OK 0\n"
      scenarios.close("upper-1 0")
    }

    expect report_on([right]) == [
      "network: roads 8, exits 5",
      "network: no road enters l0",
      "network: no road leaves l2",
      "network: no road enters u0",
    ]
    expect report_on([]) == ["network: roads 0, exits 0"]
    expect report_on(["road ring a a 900"]) == ["network: roads 1, exits 0"]
  })
}

// They're in the order of their bytes. A log would put quotes around some of them.
const junction_names: List<Text> = ["\"a\\", "10", "9", "U1", "u1", "u1+", "x".repeat(64), "環状"]

type Junction = Int where 0 <= it < 8
data Link { from: Junction, to: Junction, exits: Few }

test "a start reports just the junctions where roads only end or only start" (links: [Link?; 8]) {
  roads = links.filter_map(link => link)
  var lines = List<Text>()
  for id, road in roads {
    lines.push("road r{id} {junction_names[road.from]} {junction_names[road.to]} 9")
    for _ in 0..road.exits { lines.push("exit Park r{id} 5") }
  }

  var wanted: List<Text> = ["network: roads {roads.size}, exits {lines.size - roads.size}"]
  for junction, name in junction_names {
    is_entered = roads.any(road => road.to == junction)
    is_left = roads.any(road => road.from == junction)
    if is_entered and not is_left { wanted.push("network: no road leaves {name}") }
    if is_left and not is_entered { wanted.push("network: no road enters {name}") }
  }

  with_broker(() => { expect report_on(lines) == wanted })
}

test "the broker won't start with a bad warning distance or lead" {
  (option, value) = (each("--warning-distance", "--lead"), each("1000001", "-1", "-", "1.5", ""))
  with_broker(() => {
    send_sigterm()
    since = checkpoint()
    start_on_one_road([option, value])
    expect since.exit_codes() == [2]
  })
}

// This shortage is past the store's own limit, which the broker never reaches by itself. So the
// store would refuse a DIVERT that names an exit, and test/memory.sh covers that one.
test "when memory is short, a new sign is refused, and a connected one still hears each change" {
  with_broker(() => {
    expect operate("PUBLISH crash ramp 100 50 Crash") == "OK\n"
    expect subscribe("ramp 0") == "OK 1\nWARN crash 100 50 - - Crash\n"
    runtime.simulate_memory_shortage(true)

    since = checkpoint()
    reply = write_bytes("late", "SIGN ramp 1\n", 1s)
    expect reply.bytes() == "ERR full\n" and reply.is_closed()
    expect since.was_logged("can't take more signs: memory is nearly full")
    expect operate("PUBLISH fog ramp 9 0 Fog") == "ERR down\n"

    for (request, heard) in [
      ("QUEUE crash 0", "WARN crash 100 0 - - Crash\n"),
      ("DIVERT crash -", ""),
      ("RANGE crash 0 -", "DROP crash\n"),
      ("CLEAR crash", "CLEAR crash\n"),
    ] {
      expect operate(request) == "OK\n" and receive("ramp 0") == heard
    }

    runtime.simulate_memory_shortage(false)
    expect subscribe("ramp 1") == "OK 0\n"
  })
}

// A scene takes no time, but its work is counted, and the count is the same on any machine.
fn work_of(action: fn()) -> Int {
  before = runtime.read(:test_steps) else panic("only a test can count its work")
  action()
  (runtime.read(:test_steps) else panic("only a test can count its work")) - before
}

// Restarts on the city, with a lane of 3 km beside it. That has 600 roads, and is joined to
// nothing.
fn start_with_lane() {
  var text = city.utf8_lossy()
  for i in 0..600 {
    text.add("road lane{i} lane{i} lane{i + 1} 5\n")
    if i % 60 == 0 { text.add("exit Lane{i} lane{i} 5\n") }
  }

  scenarios.write_file("lane.roads", text)
  start(arguments("lane.roads"))
}

fn lane_request_for(step: Step) -> Text {
  match step {
    :publish(name, spot, queue) => "PUBLISH n{name} lane{599 - spot * 100} 0 {queue * 700} Crash"
    :divert(name, exit) => "DIVERT n{name} Lane{exit * 60}"
    else => request_for(step)
  }
}

// Makes the changes on the lane and undoes them. Returns the work that each took.
fn work_on_lane(steps: [Step]) -> List<Int> {
  requests = steps.map(lane_request_for) + List.filled_by(3, name => "CLEAR n{name}")
  requests.map(request => work_of(() => _ = operate(request)))
}

fn publish_many(position: Str) {
  requests = List.filled_by(30, i => "PUBLISH many{i} {position} {i * 10} Crash")
  expect operate(requests.join("\n")) == "OK\n".repeat(30)
}

test "a change that's near no sign takes about as much work as if no signs were connected" (
  steps: [Step; 5],
) {
  with_broker(() => {
    start_with_lane()
    publish_many("upper-2 1500")
    alone = work_on_lane(steps)
    signs = List.filled_by(10, i => "ramp {i}")
    for sign in signs { expect subscribe(sign).starts_with("OK 30\n") }
    for at, work in work_on_lane(steps) { expect work <= alone[at] * 5 / 4 }
    for sign in signs { expect receive(sign) == "" }
  })
}

test "a PING takes about as much work as with no incidents, whatever the sign has heard" (
  steps: [Step; 5],
) {
  with_broker(() => {
    expect subscribe("ramp 0") == "OK 0\n"
    ping_work = work_of(() => expect send("ramp 0", "PING\n") == "PONG\n")
    publish_many("upper-2 1500")
    for step in steps {
      _ = operate(request_for(step))
      _ = receive("ramp 0")
      expect work_of(() => expect send("ramp 0", "PING\n") == "PONG\n") <= ping_work * 3 / 2
    }
  })
}

// Waking a sign and sending it a line takes about 19,000. Following this drive would take 70,000
// more.
test "each sign adds a little work to a change, however long its drive is" (steps: [Step; 5]) {
  with_broker(() => {
    start_with_lane()
    expect subscribe("lane0 0") == "OK 0\n"
    with_one = work_on_lane(steps)
    for i in 1..10 { expect subscribe("lane{i} 0") == "OK 0\n" }
    for at, work in work_on_lane(steps) { expect work <= with_one[at] + 9 * 40_000 }
  })
}
