// These tests run the real main on a simulated network, disk and clock.
import net
import runtime
import tasks
import server/scenarios {
  checkpoint, power_loss, send_sigterm, set_disk_fault, start, wait, write_bytes,
}
import ./scenes/helpers/clients { face_after, operate, receive, send, sign_in, subscribe }
import ./scenes/helpers/one_road {
  expect_news, far_at_first, far_to_b, mid_at_first, mid_to_b, near_at_first, one_road,
  start_on_one_road, twelve_km, with_crash, with_three_signs,
}
import ./scenes/helpers/steps { Few, Step, request_for }

with scenarios

pub const token = "0123456789abcdef0123456789abcdef"
pub const city: [u8] = embed "../examples/city.roads"

pub fn arguments(network: Str = "city.roads") -> List<Text> {
  ["--network", network, "--signs", "127.0.0.1:8090", "--operators", "127.0.0.1:9000"]
}

pub fn with_broker(scene: fn()) { run_scene(main, scene) }

pub fn with_broker_on_the_internet(scene: fn()) { run_scene(main_on_the_internet, scene) }

fn run_scene(program: fn() -> u8, scene: fn()) {
  scenarios.run(
    program,
    settings: (arguments() + ["OPERATOR_TOKENS=ann:{token}"]).map(argument => argument[..]),
    files: [("city.roads", city), ("village.roads", "road lane a b 100")],
    scene,
  )
}

// Starts the broker again, on a network file with these lines.
pub fn start_on(lines: [Text]) {
  scenarios.write_file("other.roads", lines.join("\n"))
  start(arguments("other.roads"))
}

// Guesses are only limited for a public address, and a scene's clients are all local.
type FromTheInternet {}

FromTheInternet is Net {
  fn peer_key(self, _connection: net.Conn) -> net.PeerKey? {
    net.PeerKey { network: 1, subnet: 1, is_public: true }
  }

  forward listen,
    listen_as,
    accept,
    connect,
    connect_public,
    read,
    read_some,
    peek,
    write,
    write_pieces,
    write_counted,
    write_some,
    wait_for_any,
    wait_for_close,
    bytes_written,
    unacked_bytes,
    cancel_on_close,
    shutdown,
    cancel_holder,
    close,
    reset_on_close,
    is_open,
    keep_open,
    attach_to_task
}

fn main_on_the_internet() -> u8 {
  with Net = FromTheInternet {} { main() }
}

test "a published incident outlasts a power failure" {
  with_broker(() => {
    expect operate("PUBLISH crash upper-2 1500 0 Two lanes closed") == "OK\n"
    power_loss()
    start([])
    expect operate("PUBLISH crash upper-1 100 0 Debris") == "ERR exists\n"
    expect subscribe("upper-2 500") == "OK 1\nWARN crash 1000 0 Stadium 300 Two lanes closed\n"
  })
}

test "after a restart, signs are warned of each saved incident" {
  with_broker(() => {
    for i in 1..=3 { expect operate("PUBLISH n{i} ramp {i} 0 Crash") == "OK\n" }
    start([])
    expect subscribe("ramp 0")
      == "OK 3\nWARN n1 1 0 - - Crash\nWARN n2 2 0 - - Crash\nWARN n3 3 0 - - Crash\n"
  })
}

// Saves two incidents, stops the broker, and cuts its data file within the second one's line.
fn lose_the_last_change(stop: fn()) {
  expect operate("PUBLISH kept ramp 5 0 Kept\nPUBLISH lost ramp 9 0 Lost") == "OK\nOK\n"
  stop()
  saved = scenarios.read_file_bytes("data/state.1") else panic("there's no data file")
  cut = saved.find_bytes("Lost") else panic("the change isn't in that file")
  scenarios.write_file("data/state.1", saved[..cut])
}

test "after a crash, a data file that's cut short starts without the changes that were lost" {
  with_broker(() => {
    lose_the_last_change(() => scenarios.kill())
    since = checkpoint()
    start([])
    expect since.was_logged("weren't complete lines, so they're being removed")
    expect operate("LIST") == "OK 1\nINCIDENT kept ramp 5 0 Kept\n"
  })
}

test "after a clean stop, a data file that's cut short only starts once state.end is removed" {
  with_broker(() => {
    lose_the_last_change(() => send_sigterm())
    since = checkpoint()
    start([])
    expect since.exit_codes() == [4] and since.was_logged("is cut short")

    scenarios.remove_file("data/state.end")
    start([])
    expect operate("LIST") == "OK 1\nINCIDENT kept ramp 5 0 Kept\n"
  })
}

test "of several operators who publish under one name at once, only one succeeds" {
  with_broker(() => {
    replies = simulate(only: [], () => {
      tasks.map_index(3, i => operate("PUBLISH crash upper-2 {i} 0 Crash", "operator-{i}"))
    })

    expect replies.sorted() == ["ERR exists\n", "ERR exists\n", "OK\n"]
  })
}

test "a bad request closes an operator's connection, and the lines after it aren't run" {
  bad_request = each(
    "HELLO",
    "PUBLISH crash upper-2 1500 0",
    "PUBLISH crash upper-2 -1 0 Crash",
    "PUBLISH crash upper-2 1500 1000001 Crash",
    "PUBLISH crash upper-2 1500 0 Crash\u{1b}[2J",
    "OPEN crash upper-2 1500 0 - -",
    "OPEN crash upper-2 1500 0 - Two lanes closed",
    "OPEN crash upper-2 1500 - 0 0 Crash",
    "OPEN crash upper-2 1500 0 1000001 - Crash",
    "OPEN crash upper-2 1500 0 - -1 Crash",
  )
  with_broker(() => {
    expect operate("{bad_request}\nPUBLISH fog upper-1 0 0 Fog") == "ERR bad_request\n"
    expect operate("PUBLISH {"x".repeat(2_000)}") == "ERR bad_request\n"
    expect operate("PUBLISH fog upper-1 0 0 Fog") == "OK\n"
  })
}

test "an incident has to be on the network" {
  with_broker(() => {
    expect operate("PUBLISH crash upper-9 0 0 Crash") == "ERR no_such_road\n"
    expect operate("PUBLISH crash upper-2 2001 0 Crash") == "ERR past_end_of_road\n"
    expect operate("PUBLISH crash upper-2 2000 0 Crash") == "OK\n"
  })
}

test "the broker won't start on a network that has no place for an open incident" {
  with_broker(() => {
    expect operate("PUBLISH crash upper-2 1500 0 Crash") == "OK\n"
    send_sigterm()
    since = checkpoint()
    start(arguments("village.roads"))
    expect since.exit_codes() == [2]

    start(arguments())
    expect subscribe("upper-2 500") == "OK 1\nWARN crash 1000 0 Stadium 300 Crash\n"
  })
}

test "signs never hear of a change that couldn't be saved" {
  with_broker(() => {
    expect subscribe("ramp 0") == "OK 0\n"
    set_disk_fault(:full)
    expect operate("PUBLISH crash ramp 100 0 Crash") == "ERR down\n"
    expect receive("ramp 0") == ""

    set_disk_fault(:ok)
    expect operate("PUBLISH crash ramp 200 0 Crash") == "OK\n"
    expect receive("ramp 0") == "WARN crash 200 0 - - Crash\n"
  })
}

// This runs many times, with a crash, a power loss, a full disk or a failed sync at each step.
test "whatever fails, a confirmed change is kept, and signs show what's saved" {
  with_broker(() => {
    expect operate("PUBLISH old ramp 100 0 Old\nPUBLISH jam upper-2 1500 0 Jam") == "OK\nOK\n"
    at_first = send("early", "SIGN ramp 0\n")
    (published, queued, cleared) = simulate(() => {
      (operate("PUBLISH new ramp 200 0 New"), operate("QUEUE jam 700"), operate("CLEAR old"))
    })

    // A change that wasn't confirmed may have been saved or not, or may still be on a slow disk.
    wait(10s)
    listed = operate("LIST")
    has_new = listed.contains("INCIDENT new ramp 200 0 New\n")
    has_queue = listed.contains("INCIDENT jam upper-2 1500 700 Jam\n")
    has_old = listed.contains("INCIDENT old ramp 100 0 Old\n")
    if published == "OK\n" { expect has_new }
    if queued == "OK\n" { expect has_queue }
    if cleared == "OK\n" { expect not has_old }

    var wanted: List<Text> = [
      if has_queue { "WARN jam 1900 700 - - Jam" } else { "WARN jam 1900 0 Stadium 1200 Jam" },
    ]
    if has_new { wanted.push("WARN new 200 0 - - New") }
    if has_old { wanted.push("WARN old 100 0 - - Old") }
    expect subscribe("ramp 0") == "OK {wanted.size}\n{wanted.join("\n")}\n"

    // A sign that has stayed connected through it all shows the same.
    since_then = write_bytes("early", "", 1s)
    if not since_then.is_closed() {
      expect face_after(at_first + since_then.bytes().utf8_lossy()) == wanted
    }

    // After a failed sync, a later change mustn't build on bytes that never reached the disk.
    expect operate("PUBLISH fog lower-2 9 0 Fog") == "OK\n"
    before_outage = operate("LIST")
    power_loss()
    start([])
    expect operate("LIST") == before_outage
  })
}

test "an operator can list the open incidents" {
  with_broker(() => {
    expect operate("PUBLISH fog ramp 100 0 Thick  fog\nPUBLISH crash upper-2 7 0 事故")
      == "OK\nOK\n"
    expect operate("QUEUE fog 80") == "OK\n"
    power_loss()
    start([])
    expect operate("LIST")
      == "OK 2\nINCIDENT crash upper-2 7 0 事故\nINCIDENT fog ramp 100 80 Thick fog\n"
  })
}

test "nobody without a token can change or list anything" {
  opening = each("", "AUTH\n", "AUTH wrong\n", "AUTH ann\n", "AUTH {token}0\n")
  request = each(
    "CLEAR crash",
    "QUEUE crash 5",
    "RANGE crash 0 0",
    "DIVERT crash Market",
    "PUBLISH fog ramp 0 0 Fog",
    "OPEN fog ramp 0 0 - - Fog",
    "LIST",
    "RANGES",
    "DIVERSIONS",
  )
  with_broker(() => {
    expect operate("PUBLISH crash ramp 100 0 Crash") == "OK\n"
    scenarios.connect_to("stranger", 9000)
    reply = write_bytes("stranger", "{opening}{request}\n", 1s)
    expect reply.bytes() == "ERR denied\n" and reply.is_closed()
    expect operate("LIST") == "OK 1\nINCIDENT crash ramp 100 0 Crash\n"
  })
}

test "a shutdown doesn't wait for signs or idle operators" {
  with_broker(() => {
    expect subscribe("ramp 0") == "OK 0\n"
    scenarios.connect_to("operator", 9000)
    expect send("operator", "AUTH {token}\n") == "OK\n"
    since = checkpoint()
    send_sigterm()
    expect since.exit_codes() == [0]
    expect checkpoint().at - since.at < 1_000
  })
}

test "a broker that restarts with a full disk still warns signs" {
  with_broker(() => {
    expect operate("PUBLISH crash ramp 100 0 Crash") == "OK\n"
    set_disk_fault(:full)
    scenarios.kill()
    start([])
    expect subscribe("ramp 0") == "OK 1\nWARN crash 100 0 - - Crash\n"
  })
}

test "a name may have 64 bytes and a message 256, however few characters that is" {
  (name, message) = each(
    ("n", "m"),
    ("n".repeat(64), "m".repeat(256)),
    ("環".repeat(21) + "n", "事".repeat(85) + "m"),
  )
  with_broker(() => {
    // The spaces are closed up before the message is measured.
    expect operate("PUBLISH {name} ramp 100 0    {message}   ") == "OK\n"
    expect operate("QUEUE {name} 7") == "OK\n"
    power_loss()
    start([])
    expect operate("LIST") == "OK 1\nINCIDENT {name} ramp 100 7 {message}\n"
    expect subscribe("ramp 0") == "OK 1\nWARN {name} 100 7 - - {message}\n"
    expect operate("CLEAR {name}") == "OK\n"
    expect receive("ramp 0") == "CLEAR {name}\n"
  })
}

test "a name or a message that's a byte too long, or can't be shown, is refused" {
  (name, message) = each<(Text, Text)>(
    ("n".repeat(65), "m"),
    ("環".repeat(21) + "nn", "m"),
    ("-", "m"),
    ("a\u{7f}b", "m"),
    ("n", "m".repeat(257)),
    ("n", "事".repeat(85) + "mm"),
    ("n", "m".repeat(128) + " " + "m".repeat(128)),
    ("n", "Fog\u{2028}CLEAR crash"),
  )
  with_broker(() => {
    expect operate("PUBLISH {name} ramp 100 0 {message}") == "ERR bad_request\n"
    expect operate("LIST") == "OK 0\n"
  })
}

test "the longest request and the longest subscription fit in a line" {
  (road, exit, name, message) = ("r".repeat(64), "e".repeat(64), "n".repeat(64), "m".repeat(256))
  with_broker(() => {
    scenarios.write_file("long.roads", "road {road} a b 1000000\nexit {exit} {road} 999999")
    start(arguments("long.roads"))
    expect operate("PUBLISH {name} {road} 1000000 1000000 {message}") == "OK\n"
    expect subscribe("{road} 1000000") == "OK 1\nWARN {name} 0 1000000 - - {message}\n"
    expect operate("QUEUE {name} 0") == "OK\n"
    expect subscribe("{road} 995000") == "OK 1\nWARN {name} 5000 0 {exit} 4999 {message}\n"
    expect operate("CLEAR {name}\nOPEN {name} {road} 1000000 1000000 1000000 1000000 {message}")
      == "OK\nOK\n"
    expect subscribe("{road} 0") == "OK 1\nWARN {name} 1000000 1000000 - - {message}\n"
  })
}

test "the broker won't start if an open incident's road has become a metre too short" {
  with_broker(() => {
    expect operate("PUBLISH crash ramp 300 0 Crash") == "OK\n"
    send_sigterm()
    scenarios.write_file("new.roads", "road ramp a b 299")
    since = checkpoint()
    start(arguments("new.roads"))
    expect since.exit_codes() == [2] and since.was_logged("crash")

    // The road also has another number now, so the incident has to be found by the road's name.
    scenarios.write_file("new.roads", "road ramp a b 300\nroad feeder z a 50\nexit Park feeder 20")
    start(arguments("new.roads"))
    expect subscribe("feeder 0") == "OK 1\nWARN crash 350 0 Park 20 Crash\n"
  })
}

test "the broker won't start without a network that it can read, and says why" {
  (file, reason) = each(
    ("missing.roads", "can't read the network"),
    ("wrong.roads", "line 2 of the network: an earlier road has that name"),
  )
  with_broker(() => {
    send_sigterm()
    scenarios.write_file("wrong.roads", "road a x y 1\nroad a y z 1")
    since = checkpoint()
    start(arguments(file))
    expect since.exit_codes() == [2] and since.was_logged(reason)
  })
}

test "an operator is dropped after ten silent minutes, counted from the last request" {
  with_broker(() => {
    expect sign_in("operator") == "OK\n"
    for _ in 0..2 {
      wait(9m + 55s)
      expect send("operator", "LIST\n") == "OK 0\n"
    }

    wait(10m + 5s)
    reply = write_bytes("operator", "", 1s)
    expect reply.bytes() == "" and reply.is_closed()
  })
}

test "the 257th operator is told that the port is full, and signs are still served" {
  with_broker(() => {
    expect tasks.map_index(256, i => sign_in("operator-{i}")) == List.filled(256, Text("OK\n"))
    scenarios.connect_to("late", 9000)
    reply = write_bytes("late", "AUTH {token}\nPUBLISH late ramp 0 0 Late\n", 10s)
    expect reply.bytes() == "ERR full\n" and reply.is_closed()

    expect subscribe("ramp 0") == "OK 0\n"
    expect send("operator-0", "PUBLISH crash ramp 100 0 Crash\n") == "OK\n"
    expect receive("ramp 0") == "WARN crash 100 0 - - Crash\n"

    scenarios.close("operator-0")
    wait(1s)
    expect operate("LIST") == "OK 1\nINCIDENT crash ramp 100 0 Crash\n"
  })
}

test "a stranger who keeps guessing is told to try later, and doesn't lock an operator out" {
  with_broker_on_the_internet(() => {
    guesses = tasks.map_index(30, i => sign_in("guess-{i}", "wrong-{i}"))
    expect guesses.all(reply => reply == "ERR denied\n")

    scenarios.connect_to("stranger", 9000)
    reply = write_bytes("stranger", "AUTH wrong\nPUBLISH fog ramp 0 0 Fog\n", 1s)
    expect reply.bytes() == "ERR try_later\n" and reply.is_closed()
    expect operate("LIST") == "OK 0\n"

    wait(5s)
    expect sign_in("patient", "wrong") == "ERR denied\n"
  })
}

test "a token is never logged, saved or sent back, even if it's mistyped or sent to the wrong port" {
  with_broker(() => {
    since = checkpoint()
    start([])
    expect operate("PUBLISH crash ramp 100 0 Crash\nCLEAR crash\nAUTH {token}")
      == "OK\nOK\nERR bad_request\n"
    expect sign_in("typo", "{token}x") == "ERR denied\n"
    expect send("wrong port", "AUTH {token}\n") == "ERR bad_request\n"
    send_sigterm()

    expect since.places_reached(token) == [] and not since.output().contains(token)
    expect scenarios.count_writes_containing(token) == 0

    // The same searches do find what should be there.
    expect since.places_reached("ann") == [:log] and scenarios.count_writes_containing("Crash") > 0
  })
}

test "after a lost reply, a listing waits for the change that's still on its way to a slow disk" {
  (request, listing, wanted) = each(
    ("PUBLISH b ramp 9 0 New", "LIST", "OK 2\nINCIDENT b ramp 9 0 New\nINCIDENT c ramp 5 0 Old\n"),
    ("QUEUE c 70", "LIST", "OK 1\nINCIDENT c ramp 5 70 Old\n"),
    ("CLEAR c", "LIST", "OK 0\n"),
    ("RANGE c 70 -", "RANGES", "OK 1\nRANGE c 70 - 70\n"),
    ("DIVERT c Docks", "DIVERSIONS", "OK 1\nDIVERSION c Docks\n"),
  )
  with_broker(() => {
    expect operate("PUBLISH c ramp 5 0 Old") == "OK\n"
    expect sign_in("lost") == "OK\n" and sign_in("again") == "OK\n"
    set_disk_fault(:slow(5s))
    expect send("lost", "{request}\n") == ""
    scenarios.close("lost")
    expect write_bytes("again", "{listing}\n", 20s).bytes() == wanted
  })
}

// A slow disk holds up one operator's change, and a second operator's is just behind it.
fn wait_behind_a_slow_change() {
  expect subscribe("ramp 0") == "OK 0\n"
  expect sign_in("first") == "OK\n" and sign_in("second") == "OK\n"
  set_disk_fault(:slow(90s))
  expect write_bytes("first", "PUBLISH slow ramp 9 0 Slow\n", 10ms).bytes() == ""

  waiting = write_bytes("second", "PUBLISH late ramp 5 0 Late\n", 59s)
  expect waiting.bytes() == "" and not waiting.is_closed()
}

fn expect_only_the_slow_change() {
  set_disk_fault(:ok)
  expect write_bytes("first", "", 1m).bytes() == "OK\n"
  expect operate("LIST") == "OK 1\nINCIDENT slow ramp 9 0 Slow\n"
  expect receive("ramp 0") == "WARN slow 9 0 - - Slow\n"
}

test "a request that has waited a minute for its turn is refused, and never runs" {
  with_broker(() => {
    wait(2m)  // The next test covers the first minute.
    wait_behind_a_slow_change()
    refused = write_bytes("second", "", 2s)
    expect refused.bytes() == "ERR down\n" and refused.is_closed()
    expect_only_the_slow_change()
  })
}

// A minute after a start, the store rewrites its files, and nothing else runs during those syncs.
test "a request is refused even if its minute ends while the disk holds up the whole broker" {
  with_broker(() => {
    wait_behind_a_slow_change()
    refused = write_bytes("second", "", 10m)
    expect refused.bytes() == "ERR down\n" and refused.is_closed()
    expect_only_the_slow_change()
  })
}

test "whatever holds up the line, each request runs just if its turn comes within a minute" {
  uptime = each(0s, 45s, 2m)
  sync_time = each(7s, 25s)
  standstill = each(0s, 40s, 70s, 5m)
  operators = List.filled_by(12, i => "operator-{i}")
  with_broker(() => {
    expect tasks.map(operators, name => sign_in(name)).all(reply => reply == "OK\n")
    wait(uptime)
    set_disk_fault(:slow(sync_time))
    sent = Clock.monotonic()
    for name in operators {
      _ = write_bytes(name, "PUBLISH {name} ramp 5 0 Crash\n", 10ms)
    }

    scenarios.main_host().pause(standstill)

    // Each one's turn comes when the one before it is answered. The first's came at once.
    var in_time = List<Text>()
    for name in operators {
      is_in_time = name == operators[0] or Clock.monotonic() - sent < 1m
      reply = write_bytes(name, "", 9m).bytes()
      expect reply == if is_in_time { "OK\n" } else { "ERR down\n" }
      if is_in_time { in_time.push("INCIDENT {name} ramp 5 0 Crash\n") }
    }

    set_disk_fault(:ok)
    wait(5m)
    expect operate("LIST") == "OK {in_time.size}\n{in_time.sorted().join("")}"
  })
}

test "an operator can sign in with any token that the broker starts with" {
  // The longest is 16,384 bytes.
  middle = each<Text>("", " ", "  ", ":", "/+=", " AUTH ", "合言葉", "x".repeat(16_352))
  given = "{token[..16]}{middle}{token[16..]}"
  with_broker(() => {
    start(["OPERATOR_TOKENS=ann:{given}"])
    expect sign_in("operator", given) == "OK\n"
    expect sign_in("untidy", " {given} \r") == "OK\n"
    for wrong in ["{token[..16]}", "{given} x", "{token[..16]} {middle}{token[16..]}"] {
      expect sign_in("stranger", wrong) == "ERR denied\n"
      scenarios.close("stranger")
    }
  })
}

// What the broker says of a network with these lines as it starts.
fn report_on(lines: [Text]) -> List<Text> {
  since = checkpoint()
  start_on(lines)
  since.log_lines().filter(line => line.starts_with("network: "))
}

test "a misspelled junction is reported at every start, and the broker still runs" {
  right = city.utf8_lossy()
  misspelled = right.replace("road upper-2     u1", "road upper-2     U1")
  with_broker(() => {
    for _ in 0..2 {
      expect report_on([misspelled]) == [
        "network: roads 8, exits 5",
        "network: no road enters U1",
        "network: no road enters l0",
        "network: no road leaves l2",
        "network: no road enters u0",
        "network: no road leaves u1",
      ]
      expect subscribe("upper-1 0") == "OK 0\n"
      scenarios.close("upper-1 0")
    }

    expect report_on([right]) == [
      "network: roads 8, exits 5",
      "network: no road enters l0",
      "network: no road leaves l2",
      "network: no road enters u0",
    ]
    expect report_on([]) == ["network: roads 0, exits 0"]
    expect report_on(["road ring a a 900"]) == ["network: roads 1, exits 0"]
  })
}

// They're in the order of their bytes. A log would put quotes around some of them.
const junction_names: List<Text> = ["\"a\\", "10", "9", "U1", "u1", "u1+", "x".repeat(64), "環状"]

type Junction = Int where 0 <= it < 8
data Link { from: Junction, to: Junction, exits: Few }

test "a start reports just the junctions where roads only end or only start" (links: [Link?; 8]) {
  roads = links.filter_map(link => link)
  var lines = List<Text>()
  for id, road in roads {
    lines.push("road r{id} {junction_names[road.from]} {junction_names[road.to]} 9")
    for _ in 0..road.exits { lines.push("exit Park r{id} 5") }
  }

  var wanted: List<Text> = ["network: roads {roads.size}, exits {lines.size - roads.size}"]
  for junction, name in junction_names {
    is_entered = roads.any(road => road.to == junction)
    is_left = roads.any(road => road.from == junction)
    if is_entered and not is_left { wanted.push("network: no road leaves {name}") }
    if is_left and not is_entered { wanted.push("network: no road enters {name}") }
  }

  with_broker(() => { expect report_on(lines) == wanted })
}

test "the broker won't start with a bad warning distance or lead" {
  (option, value) = (each("--warning-distance", "--lead"), each("1000001", "-1", "-", "1.5", ""))
  with_broker(() => {
    send_sigterm()
    since = checkpoint()
    start_on_one_road([option, value])
    expect since.exit_codes() == [2]
  })
}

test "signs never hear of a RANGE that couldn't be saved" {
  with_three_signs([], () => {
    expect_news("PUBLISH c m 19000 0 Crash", near: "WARN c 4000 0 C 1000 Crash")
    set_disk_fault(:full)
    expect operate("RANGE c 8000 -") == "ERR down\n" and operate("RANGE c 0 -") == "ERR down\n"
    expect receive("near") == "" and receive("mid") == ""

    set_disk_fault(:ok)
    expect_news("RANGE c 3999 3999", near: "DROP c")
  })
}

// A broker from before incidents had settings wrote this, for `PUBLISH a m 19000 4000 Crash`.
const old_data: [u8] = embed "../test/data/before-ranges.state"

test "old data has no settings, and after a restart only a `-` follows the new options" {
  with_broker(() => {
    scenarios.kill()
    scenarios.write_file("data/state.1", old_data)
    start_on_one_road(["--lead", "3000"])
    expect operate("OPEN b m 19000 4000 2000 - Fog\nRANGE b 2000 500") == "OK\nOK\n"
    expect operate("RANGES") == "OK 2\nRANGE a - - 7000\nRANGE b 2000 500 4500\n"

    scenarios.kill()
    start_on_one_road(["--lead", "4000"])
    expect operate("RANGES") == "OK 2\nRANGE a - - 8000\nRANGE b 2000 500 4500\n"
    expect subscribe("m 11000") == "OK 1\nWARN a 8000 4000 B 1000 Crash\n"
  })
}

// This runs many times, with a crash, a power loss, a full disk or a failed sync at each step.
test "whatever fails, confirmed settings are kept, and no sign hears of more than they allow" {
  with_broker(() => {
    expect operate("PUBLISH jam ramp 100 0 Jam") == "OK\n"
    expect subscribe("ramp 0") == "OK 1\nWARN jam 100 0 - - Jam\n"
    (opened, ranged) = simulate(() => {
      (operate("OPEN new ramp 200 0 199 7 New"), operate("RANGE jam 0 99"))
    })

    wait(10s)
    heard = write_bytes("ramp 0", "", 1s)
    listed = operate("RANGES")
    has_new = listed.contains("RANGE new 199 7 199\n")
    has_range = listed.contains("RANGE jam 0 99 99\n")
    expect has_new == listed.contains("new") and has_range != listed.contains("jam - - 5000\n")
    if opened == "OK\n" { expect has_new }
    if ranged == "OK\n" { expect has_range }
    expect heard.bytes() == (if has_range { "DROP jam\n" } else { "" })
      or (heard.is_closed() and heard.bytes() == "")

    expect operate("QUEUE jam 0") == "OK\n"
    power_loss()
    start([])
    expect operate("RANGES") == listed
  })
}

test "a diversion is replaced or removed by DIVERT, kept by QUEUE and RANGE, and ended by CLEAR" {
  with_broker(() => {
    start_on_one_road()
    for (requests, listed) in [
      ("PUBLISH d m 18000 0 Fog\nPUBLISH c m 19000 0 Crash\nDIVERT c -", "OK 0\n"),
      ("DIVERT d B", "OK 1\nDIVERSION d B\n"),
      ("DIVERT c B\nDIVERT c A", "OK 2\nDIVERSION c A\nDIVERSION d B\n"),
      ("QUEUE c 15000\nRANGE d 0 0", "OK 2\nDIVERSION c A\nDIVERSION d B\n"),
      ("DIVERT d -", "OK 1\nDIVERSION c A\n"),
      ("CLEAR c\nPUBLISH c m 19000 0 Crash", "OK 0\n"),
    ] {
      expect operate(requests) == "OK\n".repeat(requests.lines().size)
      expect operate("DIVERSIONS") == listed
      power_loss()
      start([])
      expect operate("DIVERSIONS") == listed
    }
  })
}

// A broker from before diversions wrote this, for `OPEN a m 19000 1000 8000 500 Crash`.
const undiverted_data: [u8] = embed "../test/data/before-diversions.state"

test "old data has no diversions, and LIST and RANGES don't show one" {
  with_broker(() => {
    scenarios.kill()
    scenarios.write_file("data/state.1", undiverted_data)
    start_on_one_road()
    listed = "OK 1\nINCIDENT a m 19000 1000 Crash\nOK 1\nRANGE a 8000 500 8000\n"
    expect operate("DIVERSIONS\nLIST\nRANGES") == "OK 0\n{listed}"
    expect operate("DIVERT a B\nDIVERSIONS\nLIST\nRANGES") == "OK\nOK 1\nDIVERSION a B\n{listed}"
  })
}

test "the signs that have the diversion exit ahead suggest it, and only hear if their words change" {
  with_crash(() => {
    expect_news("DIVERT c B", mid: mid_to_b, far: far_to_b)
    expect operate("DIVERSIONS") == "OK 1\nDIVERSION c B\n"
    expect subscribe("m 12000") == "OK 1\nWARN c 7000 0 C 4000 Crash\n"
    scenarios.close("m 12000")

    expect_news(
      "QUEUE c 1000",
      "WARN c 4000 1000 C 1000 Crash",
      "WARN c 8000 1000 B 1000 Crash",
      "WARN c 12000 1000 B 5000 Crash",
    )
    expect_news(
      "DIVERT c A",
      mid: "WARN c 8000 1000 C 5000 Crash",
      far: "WARN c 12000 1000 A 2000 Crash",
    )
    expect_news("DIVERT c A")
    expect_news("DIVERT c -", far: "WARN c 12000 1000 C 9000 Crash")
    expect_news("DIVERT c -")
    expect operate("DIVERSIONS") == "OK 0\n"
    expect_news("DIVERT c C")
  })
}

test "each incident has its own diversion, which ends when it clears" {
  with_crash(() => {
    expect_news(
      "PUBLISH d m 18000 0 Fog",
      "WARN d 3000 0 C 1000 Fog",
      "WARN d 7000 0 C 5000 Fog",
      "WARN d 11000 0 C 9000 Fog",
    )
    expect_news("DIVERT d B", mid: "WARN d 7000 0 B 1000 Fog", far: "WARN d 11000 0 B 5000 Fog")
    expect_news("DIVERT c A", far: "WARN c 12000 0 A 2000 Crash")
    expect operate("DIVERSIONS") == "OK 2\nDIVERSION c A\nDIVERSION d B\n"
    expect_news("CLEAR c", "CLEAR c", "CLEAR c", "CLEAR c")
    expect_news("PUBLISH c m 19000 0 Crash", near_at_first, mid_at_first, far_at_first)
    expect operate("DIVERSIONS") == "OK 1\nDIVERSION d B\n"
  })
}

test "a diversion doesn't bring a sign into range" {
  with_crash(() => {
    expect_news("RANGE c 5000 -", mid: "DROP c", far: "DROP c")
    expect_news("DIVERT c B")
    expect_news("RANGE c - -", mid: mid_to_b, far: far_to_b)
  })
}

test "a diversion outlasts a kill, and a restart on a network that has lost its exit" {
  with_crash(() => {
    expect_news("DIVERT c B", mid: mid_to_b, far: far_to_b)
    scenarios.kill()
    start_on_one_road(twelve_km)
    expect send("again", "SIGN m 7000\n") == "OK 1\n{far_to_b}\n"

    scenarios.write_file("no-b.roads", one_road.replace("exit B m 12000\n", ""))
    start(arguments("no-b.roads") + twelve_km)
    expect send("without", "SIGN m 7000\n") == "OK 1\n{far_at_first}\n"
    expect operate("QUEUE c 0\nRANGE c - -\nDIVERT c B\nDIVERSIONS")
      == "OK\nOK\nERR no_such_exit\nOK 1\nDIVERSION c B\n"

    start_on_one_road(twelve_km)
    expect send("back", "SIGN m 7000\n") == "OK 1\n{far_to_b}\n"
  })
}

test "a diversion is the furthest exit of its name that's on a shortest drive and in no queue" {
  with_broker(() => {
    start_on([
      "road in s a 1000\nroad up a b 2000\nroad down a b 2000\nroad slow a b 2001\nroad out b c 2000",
      "exit Park up 500\nexit Park down 800\nexit Mill slow 900\nexit Dock out 500",
    ])
    expect subscribe("in 0") == "OK 0\n"
    for (request, heard) in [
      ("PUBLISH c out 1500 0 Crash", "0 Dock 3500"),
      ("DIVERT c Park", "0 Park 1800"),
      ("DIVERT c Mill", "0 Dock 3500"),
      ("DIVERT c Park", "0 Park 1800"),
      ("OPEN d down 900 100 0 - Stall", "0 Park 1500"),
      ("OPEN e up 500 0 0 - Stall", "0 Dock 3500"),
      ("CLEAR e", "0 Park 1500"),
      ("CLEAR d", "0 Park 1800"),
      ("QUEUE c 2699", "2699 Park 1800"),
      ("QUEUE c 2700", "2700 Park 1500"),
      ("QUEUE c 3000", "3000 - -"),
    ] {
      expect operate(request) == "OK\n"
      expect receive("in 0") == "WARN c 4500 {heard} Crash\n"
    }
  })
}

test "a diversion exit isn't suggested while its own incident's queue covers it" {
  with_crash(() => {
    expect_news("DIVERT c B", mid: mid_to_b, far: far_to_b)
    expect_news(
      "QUEUE c 7000",
      "WARN c 4000 7000 - - Crash",
      "WARN c 8000 7000 - - Crash",
      "WARN c 12000 7000 A 2000 Crash",
    )
    expect operate("DIVERSIONS") == "OK 1\nDIVERSION c B\n"
    expect_news("QUEUE c 0", near_at_first, mid_to_b, far_to_b)
  })
}

test "a DIVERT that's refused or can't be saved changes nothing" {
  with_crash(() => {
    expect_news("DIVERT c B", mid: mid_to_b, far: far_to_b)
    expect operate("DIVERT c Z\nDIVERT c m\nDIVERT d B\nDIVERT d Z\nDIVERT d -")
      == "ERR no_such_exit\n".repeat(2) + "ERR no_such_incident\n".repeat(3)
    for request in [
      "DIVERT c",
      "DIVERT c A B",
      "DIVERSIONS c",
      "DIVERT - A",
      "DIVERT c {"x".repeat(65)}",
    ] {
      expect operate("{request}\nDIVERT c A") == "ERR bad_request\n"
    }

    set_disk_fault(:full)
    expect operate("DIVERT c A") == "ERR down\n"
    set_disk_fault(:ok)
    expect operate("DIVERSIONS") == "OK 1\nDIVERSION c B\n"
    expect receive("near") + receive("mid") + receive("far") == ""
  })
}

test "however operators race, no diversion outlives its incident or undoes another change" {
  with_crash(() => {
    work = ["DIVERT c A\nDIVERT c B", "QUEUE c 5\nRANGE c - 0"]
    replies = simulate(only: [], () => tasks.map_index(2, i => operate(work[i], "operator-{i}")))
    expect replies == ["OK\nOK\n", "OK\nOK\n"] and operate("RANGES") == "OK 1\nRANGE c - 0 12000\n"
    expect face_after(receive("far")) == ["WARN c 12000 5 B 5000 Crash"]

    (diverted, cleared) = simulate(only: [], () => {
      tasks.all(() => operate("DIVERT c A", "camera"), () => operate("CLEAR c"))
    })

    expect cleared == "OK\n" and diverted is "OK\n" | "ERR no_such_incident\n"
    expect operate("DIVERSIONS") == "OK 0\n" and receive("far").ends_with("CLEAR c\n")
  })
}

// This runs many times, with a crash, a power loss, a full disk or a failed sync at each step.
test "whatever fails, a confirmed diversion is kept, and signs suggest the one that's saved" {
  with_crash(() => {
    expect operate("OPEN d m 19000 0 0 - Fog\nDIVERT d A") == "OK\nOK\n"
    (diverted, removed) = simulate(() => (operate("DIVERT c B"), operate("DIVERT d -")))

    wait(10s)
    heard = write_bytes("far", "", 1s)
    listed = operate("DIVERSIONS")
    has_c = listed.contains("DIVERSION c B\n")
    if diverted == "OK\n" { expect has_c }
    if removed == "OK\n" { expect not listed.contains("DIVERSION d") }
    expect heard.bytes() == (if has_c { "{far_to_b}\n" } else { "" })
      or (heard.is_closed() and heard.bytes() == "")

    expect operate("QUEUE c 0") == "OK\n"
    power_loss()
    start_on_one_road(twelve_km)
    expect operate("DIVERSIONS") == listed
    expect subscribe("m 7000") == "OK 1\n{if has_c { far_to_b } else { far_at_first }}\n"
  })
}

// This shortage is past the store's own limit, which the broker never reaches by itself. So the
// store would refuse a DIVERT that names an exit, and test/memory.sh covers that one.
test "when memory is short, a new sign is refused, and a connected one still hears each change" {
  with_broker(() => {
    expect operate("PUBLISH crash ramp 100 50 Crash") == "OK\n"
    expect subscribe("ramp 0") == "OK 1\nWARN crash 100 50 - - Crash\n"
    runtime.simulate_memory_shortage(true)

    since = checkpoint()
    reply = write_bytes("late", "SIGN ramp 1\n", 1s)
    expect reply.bytes() == "ERR full\n" and reply.is_closed()
    expect since.was_logged("can't take more signs: memory is nearly full")
    expect operate("PUBLISH fog ramp 9 0 Fog") == "ERR down\n"

    for (request, heard) in [
      ("QUEUE crash 0", "WARN crash 100 0 - - Crash\n"),
      ("DIVERT crash -", ""),
      ("RANGE crash 0 -", "DROP crash\n"),
      ("CLEAR crash", "CLEAR crash\n"),
    ] {
      expect operate(request) == "OK\n" and receive("ramp 0") == heard
    }

    runtime.simulate_memory_shortage(false)
    expect subscribe("ramp 1") == "OK 0\n"
  })
}

// A scene takes no time, but its work is counted, and the count is the same on any machine.
fn work_of(action: fn()) -> Int {
  before = runtime.read(:test_steps) else panic("only a test can count its work")
  action()
  (runtime.read(:test_steps) else panic("only a test can count its work")) - before
}

// Restarts on the city, with a lane of 3 km beside it. That has 600 roads, and is joined to
// nothing.
fn start_with_lane() {
  var text = city.utf8_lossy()
  for i in 0..600 {
    text.add("road lane{i} lane{i} lane{i + 1} 5\n")
    if i % 60 == 0 { text.add("exit Lane{i} lane{i} 5\n") }
  }

  scenarios.write_file("lane.roads", text)
  start(arguments("lane.roads"))
}

fn lane_request_for(step: Step) -> Text {
  match step {
    :publish(name, spot, queue) => "PUBLISH n{name} lane{599 - spot * 100} 0 {queue * 700} Crash"
    :divert(name, exit) => "DIVERT n{name} Lane{exit * 60}"
    else => request_for(step)
  }
}

// Makes the changes on the lane and undoes them. Returns the work that each took.
fn work_on_lane(steps: [Step]) -> List<Int> {
  requests = steps.map(lane_request_for) + List.filled_by(3, name => "CLEAR n{name}")
  requests.map(request => work_of(() => _ = operate(request)))
}

fn publish_many(position: Str) {
  requests = List.filled_by(30, i => "PUBLISH many{i} {position} {i * 10} Crash")
  expect operate(requests.join("\n")) == "OK\n".repeat(30)
}

test "a change that's near no sign takes about as much work as if no signs were connected" (
  steps: [Step; 5],
) {
  with_broker(() => {
    start_with_lane()
    publish_many("upper-2 1500")
    alone = work_on_lane(steps)
    signs = List.filled_by(10, i => "ramp {i}")
    for sign in signs { expect subscribe(sign).starts_with("OK 30\n") }
    for at, work in work_on_lane(steps) { expect work <= alone[at] * 5 / 4 }
    for sign in signs { expect receive(sign) == "" }
  })
}

test "a PING takes about as much work as with no incidents, whatever the sign has heard" (
  steps: [Step; 5],
) {
  with_broker(() => {
    expect subscribe("ramp 0") == "OK 0\n"
    ping_work = work_of(() => expect send("ramp 0", "PING\n") == "PONG\n")
    publish_many("upper-2 1500")
    for step in steps {
      _ = operate(request_for(step))
      _ = receive("ramp 0")
      expect work_of(() => expect send("ramp 0", "PING\n") == "PONG\n") <= ping_work * 3 / 2
    }
  })
}

// Waking a sign and sending it a line takes about 19,000. Following this drive would take 70,000
// more.
test "each sign adds a little work to a change, however long its drive is" (steps: [Step; 5]) {
  with_broker(() => {
    start_with_lane()
    expect subscribe("lane0 0") == "OK 0\n"
    with_one = work_on_lane(steps)
    for i in 1..10 { expect subscribe("lane{i} 0") == "OK 0\n" }
    for at, work in work_on_lane(steps) { expect work <= with_one[at] + 9 * 40_000 }
  })
}
