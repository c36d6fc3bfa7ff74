// These tests run the real main on a simulated network, disk and clock.
import tasks
import server/scenarios { power_loss, start, write_bytes }

with scenarios

const city: [u8] = embed "../examples/city.roads"

fn with_broker(scene: fn()) {
  scenarios.run(
    main,
    settings: ["--network", "city.roads", "--operators", "127.0.0.1:8090"],
    files: [("city.roads", city)],
    scene,
  )
}

// Sends text on the named connection, which stays open, and returns what arrives within a second.
fn send(connection: Str, text: Str) -> Text {
  write_bytes(connection, text, 1s).bytes().utf8_lossy()
}

// Makes one request as an operator, on a connection of its own.
fn operate(request: Str, connection: Str = "operator") -> Text {
  reply = send(connection, "{request}\n")
  scenarios.close(connection)
  reply
}

test "a published incident outlasts a power failure" {
  with_broker(() => {
    expect operate("PUBLISH crash upper-2 1500 0 Two lanes closed") == "OK\n"
    power_loss()
    start([])
    expect operate("PUBLISH crash upper-1 100 0 Debris") == "ERR exists\n"
  })
}

test "of several operators who publish under one name at once, only one succeeds" {
  with_broker(() => {
    replies = simulate(only: [], () => {
      tasks.map_index(3, i => operate("PUBLISH crash upper-2 {i} 0 Crash", "operator-{i}"))
    })

    expect replies.sorted() == ["ERR exists\n", "ERR exists\n", "OK\n"]
  })
}

test "a bad request closes an operator's connection, and the lines after it aren't run" {
  bad_request = each(
    "HELLO",
    "PUBLISH crash upper-2 1500 0",
    "PUBLISH crash upper-2 -1 0 Crash",
    "PUBLISH crash upper-2 1500 1000001 Crash",
    "PUBLISH crash upper-2 1500 0 Crash\u{1b}[2J",
  )
  with_broker(() => {
    expect operate("{bad_request}\nPUBLISH fog upper-1 0 0 Fog") == "ERR bad_request\n"
    expect operate("PUBLISH {"x".repeat(2_000)}") == "ERR bad_request\n"
    expect operate("PUBLISH fog upper-1 0 0 Fog") == "OK\n"
  })
}

test "an incident has to be on the network" {
  with_broker(() => {
    expect operate("PUBLISH crash upper-9 0 0 Crash") == "ERR no_such_road\n"
    expect operate("PUBLISH crash upper-2 2001 0 Crash") == "ERR past_end_of_road\n"
    expect operate("PUBLISH crash upper-2 2000 0 Crash") == "OK\n"
  })
}
