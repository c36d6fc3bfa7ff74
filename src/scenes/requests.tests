// What an operator may send, and how requests take turns.
import tasks
import server/scenarios { power_loss, set_disk_fault, start, wait, write_bytes }
import /src/main { arguments, token, with_broker }
import ./helpers/clients { operate, receive, send, sign_in, subscribe }
import ./helpers/one_road { start_on_one_road }

with scenarios

// A slow disk holds up one operator's change, and a second operator's is just behind it.
fn wait_behind_a_slow_change() {
  expect subscribe("ramp 0") == "OK 0\n"
  expect sign_in("first") == "OK\n" and sign_in("second") == "OK\n"
  set_disk_fault(:slow(90s))
  expect write_bytes("first", "PUBLISH slow ramp 9 0 Slow\n", 10ms).bytes() == ""

  waiting = write_bytes("second", "PUBLISH late ramp 5 0 Late\n", 59s)
  expect waiting.bytes() == "" and not waiting.is_closed()
}

fn expect_only_the_slow_change() {
  set_disk_fault(:ok)
  expect write_bytes("first", "", 1m).bytes() == "OK\n"
  expect operate("LIST") == "OK 1\nINCIDENT slow ramp 9 0 Slow\n"
  expect receive("ramp 0") == "WARN slow 9 0 - - Slow\n"
}

test "an operator can list the open incidents" {
  with_broker(() => {
    expect operate("PUBLISH fog ramp 100 0 Thick  fog\nPUBLISH crash upper-2 7 0 事故")
      == "OK\nOK\n"
    expect operate("QUEUE fog 80") == "OK\n"
    power_loss()
    start([])
    expect operate("LIST")
      == "OK 2\nINCIDENT crash upper-2 7 0 事故\nINCIDENT fog ramp 100 80 Thick fog\n"
  })
}

test "an incident has to be on the network" {
  with_broker(() => {
    expect operate("PUBLISH crash upper-9 0 0 Crash") == "ERR no_such_road\n"
    expect operate("PUBLISH crash upper-2 2001 0 Crash") == "ERR past_end_of_road\n"
    expect operate("PUBLISH crash upper-2 2000 0 Crash") == "OK\n"
  })
}

test "a bad request closes an operator's connection, and the lines after it aren't run" {
  bad_request = each(
    "HELLO",
    "PUBLISH crash upper-2 1500 0",
    "PUBLISH crash upper-2 -1 0 Crash",
    "PUBLISH crash upper-2 1500 1000001 Crash",
    "PUBLISH crash upper-2 1500 0 Crash\u{1b}[2J",
    "OPEN crash upper-2 1500 0 - -",
    "OPEN crash upper-2 1500 0 - Two lanes closed",
    "OPEN crash upper-2 1500 - 0 0 Crash",
    "OPEN crash upper-2 1500 0 1000001 - Crash",
    "OPEN crash upper-2 1500 0 - -1 Crash",
  )
  with_broker(() => {
    expect operate("{bad_request}\nPUBLISH fog upper-1 0 0 Fog") == "ERR bad_request\n"
    expect operate("PUBLISH {"x".repeat(2_000)}") == "ERR bad_request\n"
    expect operate("PUBLISH fog upper-1 0 0 Fog") == "OK\n"
  })
}

test "a name may have 64 bytes and a message 256, however few characters that is" {
  (name, message) = each(
    ("n", "m"),
    ("n".repeat(64), "m".repeat(256)),
    ("環".repeat(21) + "n", "事".repeat(85) + "m"),
  )
  with_broker(() => {
    // The spaces are closed up before the message is measured.
    expect operate("PUBLISH {name} ramp 100 0    {message}   ") == "OK\n"
    expect operate("QUEUE {name} 7") == "OK\n"
    power_loss()
    start([])
    expect operate("LIST") == "OK 1\nINCIDENT {name} ramp 100 7 {message}\n"
    expect subscribe("ramp 0") == "OK 1\nWARN {name} 100 7 - - {message}\n"
    expect operate("CLEAR {name}") == "OK\n"
    expect receive("ramp 0") == "CLEAR {name}\n"
  })
}

test "a name or a message that's a byte too long, or can't be shown, is refused" {
  (name, message) = each<(Text, Text)>(
    ("n".repeat(65), "m"),
    ("環".repeat(21) + "nn", "m"),
    ("-", "m"),
    ("a\u{7f}b", "m"),
    ("n", "m".repeat(257)),
    ("n", "事".repeat(85) + "mm"),
    ("n", "m".repeat(128) + " " + "m".repeat(128)),
    ("n", "Fog\u{2028}CLEAR crash"),
  )
  with_broker(() => {
    expect operate("PUBLISH {name} ramp 100 0 {message}") == "ERR bad_request\n"
    expect operate("LIST") == "OK 0\n"
  })
}

test "the longest request and the longest subscription fit in a line" {
  (road, exit, name, message) = ("r".repeat(64), "e".repeat(64), "n".repeat(64), "m".repeat(256))
  with_broker(() => {
    scenarios.write_file("long.roads", "road {road} a b 1000000\nexit {exit} {road} 999999")
    start(arguments("long.roads"))
    expect operate("PUBLISH {name} {road} 1000000 1000000 {message}") == "OK\n"
    expect subscribe("{road} 1000000") == "OK 1\nWARN {name} 0 1000000 - - {message}\n"
    expect operate("QUEUE {name} 0") == "OK\n"
    expect subscribe("{road} 995000") == "OK 1\nWARN {name} 5000 0 {exit} 4999 {message}\n"
    expect operate("CLEAR {name}\nOPEN {name} {road} 1000000 1000000 1000000 1000000 {message}")
      == "OK\nOK\n"
    expect subscribe("{road} 0") == "OK 1\nWARN {name} 1000000 1000000 - - {message}\n"
  })
}

test "a sign's or an operator's lines may end in a carriage return, and the broker's never do" {
  with_broker(() => {
    start_on_one_road()
    expect send("sign", "SIGN m 15000\r\n") == "OK 0\n"
    expect sign_in("operator", "{token}\r") == "OK\n"
    expect send("operator", "PUBLISH c m 19000 0 Crash\r\n") == "OK\n"
    expect receive("sign") == "WARN c 4000 0 C 1000 Crash\n"
    expect send("sign", "PING\r\n") == "PONG\n"
  })
}

test "of several operators who publish under one name at once, only one succeeds" {
  with_broker(() => {
    replies = simulate(only: [], () => {
      tasks.map_index(3, i => operate("PUBLISH crash upper-2 {i} 0 Crash", "operator-{i}"))
    })

    expect replies.sorted() == ["ERR exists\n", "ERR exists\n", "OK\n"]
  })
}

test "after a lost reply, a listing waits for the change that's still on its way to a slow disk" {
  (request, listing, wanted) = each(
    ("PUBLISH b ramp 9 0 New", "LIST", "OK 2\nINCIDENT b ramp 9 0 New\nINCIDENT c ramp 5 0 Old\n"),
    ("QUEUE c 70", "LIST", "OK 1\nINCIDENT c ramp 5 70 Old\n"),
    ("CLEAR c", "LIST", "OK 0\n"),
    ("RANGE c 70 -", "RANGES", "OK 1\nRANGE c 70 - 70\n"),
    ("DIVERT c Docks", "DIVERSIONS", "OK 1\nDIVERSION c Docks\n"),
  )
  with_broker(() => {
    expect operate("PUBLISH c ramp 5 0 Old") == "OK\n"
    expect sign_in("lost") == "OK\n" and sign_in("again") == "OK\n"
    set_disk_fault(:slow(5s))
    expect send("lost", "{request}\n") == ""
    scenarios.close("lost")
    expect write_bytes("again", "{listing}\n", 20s).bytes() == wanted
  })
}

test "a request that has waited a minute for its turn is refused, and never runs" {
  with_broker(() => {
    wait(2m)  // The next test covers the first minute.
    wait_behind_a_slow_change()
    refused = write_bytes("second", "", 2s)
    expect refused.bytes() == "ERR down\n" and refused.is_closed()
    expect_only_the_slow_change()
  })
}

// A minute after a start, the store rewrites its files, and nothing else runs during those syncs.
test "a request is refused even if its minute ends while the disk holds up the whole broker" {
  with_broker(() => {
    wait_behind_a_slow_change()
    refused = write_bytes("second", "", 10m)
    expect refused.bytes() == "ERR down\n" and refused.is_closed()
    expect_only_the_slow_change()
  })
}

test "whatever holds up the line, each request runs just if its turn comes within a minute" {
  uptime = each(0s, 45s, 2m)
  sync_time = each(7s, 25s)
  standstill = each(0s, 40s, 70s, 5m)
  operators = List.filled_by(12, i => "operator-{i}")
  with_broker(() => {
    expect tasks.map(operators, name => sign_in(name)).all(reply => reply == "OK\n")
    wait(uptime)
    set_disk_fault(:slow(sync_time))
    sent = Clock.monotonic()
    for name in operators {
      _ = write_bytes(name, "PUBLISH {name} ramp 5 0 Crash\n", 10ms)
    }

    scenarios.main_host().pause(standstill)

    // Each one's turn comes when the one before it is answered. The first's came at once.
    var in_time = List<Text>()
    for name in operators {
      is_in_time = name == operators[0] or Clock.monotonic() - sent < 1m
      reply = write_bytes(name, "", 9m).bytes()
      expect reply == if is_in_time { "OK\n" } else { "ERR down\n" }
      if is_in_time { in_time.push("INCIDENT {name} ramp 5 0 Crash\n") }
    }

    set_disk_fault(:ok)
    wait(5m)
    expect operate("LIST") == "OK {in_time.size}\n{in_time.sorted().join("")}"
  })
}
