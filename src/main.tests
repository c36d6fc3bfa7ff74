// These tests run the real main on a simulated network, disk and clock.
import tasks
import server/scenarios { checkpoint, power_loss, send_sigterm, start, wait, write_bytes }

with scenarios

const city: [u8] = embed "../examples/city.roads"

fn arguments(network: Str = "city.roads") -> List<Text> {
  ["--network", network, "--signs", "127.0.0.1:8090", "--operators", "127.0.0.1:9000"]
}

fn with_broker(scene: fn()) {
  scenarios.run(
    main,
    settings: arguments().map(argument => argument[..]),
    files: [("city.roads", city), ("village.roads", "road lane a b 100")],
    scene,
  )
}

// Sends text on the named connection, which stays open, and returns what arrives within a second.
fn send(connection: Str, text: Str) -> Text {
  write_bytes(connection, text, 1s).bytes().utf8_lossy()
}

fn receive(connection: Str) -> Text { send(connection, "") }

// Connects a sign at a position such as "upper-1 500", which is also the connection's name.
fn subscribe(sign: Str) -> Text { send(sign, "SIGN {sign}\n") }

// Makes one request as an operator, on a connection of its own.
fn operate(request: Str, connection: Str = "operator") -> Text {
  scenarios.connect_to(connection, 9000)
  reply = send(connection, "{request}\n")
  scenarios.close(connection)
  reply
}

test "a published incident outlasts a power failure" {
  with_broker(() => {
    expect operate("PUBLISH crash upper-2 1500 0 Two lanes closed") == "OK\n"
    power_loss()
    start([])
    expect operate("PUBLISH crash upper-1 100 0 Debris") == "ERR exists\n"
    expect subscribe("upper-2 500") == "OK 1\nWARN crash 1000 0 Two lanes closed\n"
  })
}

test "of several operators who publish under one name at once, only one succeeds" {
  with_broker(() => {
    replies = simulate(only: [], () => {
      tasks.map_index(3, i => operate("PUBLISH crash upper-2 {i} 0 Crash", "operator-{i}"))
    })

    expect replies.sorted() == ["ERR exists\n", "ERR exists\n", "OK\n"]
  })
}

test "a bad request closes an operator's connection, and the lines after it aren't run" {
  bad_request = each(
    "HELLO",
    "PUBLISH crash upper-2 1500 0",
    "PUBLISH crash upper-2 -1 0 Crash",
    "PUBLISH crash upper-2 1500 1000001 Crash",
    "PUBLISH crash upper-2 1500 0 Crash\u{1b}[2J",
  )
  with_broker(() => {
    expect operate("{bad_request}\nPUBLISH fog upper-1 0 0 Fog") == "ERR bad_request\n"
    expect operate("PUBLISH {"x".repeat(2_000)}") == "ERR bad_request\n"
    expect operate("PUBLISH fog upper-1 0 0 Fog") == "OK\n"
  })
}

test "an incident has to be on the network" {
  with_broker(() => {
    expect operate("PUBLISH crash upper-9 0 0 Crash") == "ERR no_such_road\n"
    expect operate("PUBLISH crash upper-2 2001 0 Crash") == "ERR past_end_of_road\n"
    expect operate("PUBLISH crash upper-2 2000 0 Crash") == "OK\n"
  })
}

test "an incident goes to the signs that lead to it, and not to the nearest one on another deck" {
  with_broker(() => {
    for sign in ["upper-1 1000", "lower-1 3000", "lower-2 1400", "upper-2 1600", "upper-1 499"] {
      expect subscribe(sign) == "OK 0\n"
    }

    wait(1h)  // A sign needn't say anything to stay connected.
    expect operate("PUBLISH crash upper-2 1500 0 Crash") == "OK\n"
    expect receive("upper-1 1000") == "WARN crash 4500 0 Crash\n"
    expect receive("lower-1 3000") == "WARN crash 2900 0 Crash\n"
    for sign in ["lower-2 1400", "upper-2 1600", "upper-1 499"] {
      expect send(sign, "PING\n") == "PONG\n"
    }
  })
}

test "the warning distance is a setting, and applies to incidents that are already open" {
  with_broker(() => {
    expect operate("PUBLISH crash upper-2 1500 0 Crash") == "OK\n"
    start(arguments() + ["--warning-distance", "1000"])
    expect subscribe("upper-2 499") == "OK 0\n"
    expect subscribe("upper-2 500") == "OK 1\nWARN crash 1000 0 Crash\n"
  })
}

test "the broker won't start on a network that has no place for an open incident" {
  with_broker(() => {
    expect operate("PUBLISH crash upper-2 1500 0 Crash") == "OK\n"
    send_sigterm()
    since = checkpoint()
    start(arguments("village.roads"))
    expect since.exit_codes() == [2]

    start(arguments())
    expect subscribe("upper-2 500") == "OK 1\nWARN crash 1000 0 Crash\n"
  })
}

test "a sign that sends a bad line is told why, and disconnected" {
  (lines, answer) = each(
    ("SIGN upper-9 0", "ERR no_such_road"),
    ("SIGN ramp 401", "ERR past_end_of_road"),
    ("SIGN ramp", "ERR bad_request"),
    ("PUBLISH crash ramp 0 0 Crash", "ERR bad_request"),
    ("SIGN ramp 0\nSIGN ramp 1", "OK 0\nERR bad_request"),
  )
  with_broker(() => {
    reply = write_bytes("sign", "{lines}\n", 1s)
    expect reply.bytes() == "{answer}\n" and reply.is_closed()
  })
}
