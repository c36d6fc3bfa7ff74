// Which signs are warned, and that they hear each change and each clear.
import tasks
import server/scenarios { power_loss, start, wait, write_bytes }
import /src/main { arguments, with_broker }
import ./helpers/clients { face_after, lines_about, operate, receive, send, subscribe }
import ./helpers/one_road { start_on_one_road }
import ./helpers/steps { Step, request_for }

with scenarios

test "an incident goes to the signs that lead to it, and not to the nearest one on another deck" {
  with_broker(() => {
    for sign in ["upper-1 1000", "lower-1 3000", "lower-2 1400", "upper-2 1600", "upper-1 499"] {
      expect subscribe(sign) == "OK 0\n"
    }

    wait(1h)  // A sign needn't say anything to stay connected.
    expect operate("PUBLISH crash upper-2 1500 0 Crash") == "OK\n"
    expect receive("upper-1 1000") == "WARN crash 4500 0 Stadium 3800 Crash\n"
    expect receive("lower-1 3000") == "WARN crash 2900 0 Stadium 2200 Crash\n"
    for sign in ["lower-2 1400", "upper-2 1600", "upper-1 499"] {
      expect send(sign, "PING\n") == "PONG\n"
    }
  })
}

test "signs follow the queue as it grows and shrinks, and hear nothing if it stays the same" {
  with_broker(() => {
    expect operate("PUBLISH crash upper-2 1500 0 Crash") == "OK\n"
    expect subscribe("upper-2 500") == "OK 1\nWARN crash 1000 0 Stadium 300 Crash\n"
    for (queue, exit) in [(300, "Stadium 300"), (2_000, "- -"), (100, "Stadium 300")] {
      expect operate("QUEUE crash {queue}") == "OK\n"
      expect receive("upper-2 500") == "WARN crash 1000 {queue} {exit} Crash\n"
    }

    expect operate("QUEUE crash 100") == "OK\n"
    expect receive("upper-2 500") == ""
  })
}

test "when one of two signs at a place leaves, the other still hears each change" {
  with_broker(() => {
    start_on_one_road()
    signs = ["first", "second"]
    for sign in signs { expect send(sign, "SIGN m 15000\n") == "OK 0\n" }
    expect operate("PUBLISH c m 19000 0 Crash") == "OK\n"
    for sign in signs { expect receive(sign) == "WARN c 4000 0 C 1000 Crash\n" }

    scenarios.close("first")
    expect operate("QUEUE c 3000") == "OK\n"
    expect receive("second") == "WARN c 4000 3000 - - Crash\n"
    expect operate("CLEAR c") == "OK\n"
    expect receive("second") == "CLEAR c\n"
  })
}

// What a sign is told when it subscribes is proved right, but waking it for each change isn't.
test "after each change, a connected sign shows just what a new one would" (
  steps: [Step; 13],
  has_lead: Bool,
) {
  with_broker(() => {
    if has_lead {
      start(arguments() + ["--warning-distance", "1000", "--lead", "700"])
    }

    signs = ["upper-1 1000", "lower-1 3000", "upper-2 0"]
    var heard = signs.map(sign => subscribe(sign))
    for step in steps {
      expect operate(request_for(step)) is "OK\n" | "ERR exists\n" | "ERR no_such_incident\n"
      for at, sign in signs {
        heard[at].add(receive(sign))
        expect face_after(heard[at]) == face_after(send("new", "SIGN {sign}\n"))
        scenarios.close("new")
      }
    }
  })
}

test "with several operators at work on the same names, each sign ends up showing what's open" {
  with_broker(() => {
    expect operate("PUBLISH crash upper-2 1500 0 First") == "OK\n"
    signs = ["upper-1 1000", "lower-1 3000"]
    at_first = signs.map(sign => subscribe(sign))
    work = [
      "QUEUE crash 700\nCLEAR crash",
      "CLEAR crash\nPUBLISH crash upper-1 3500 0 Second",
      "PUBLISH fog upper-2 900 100 Fog\nQUEUE crash 500",
    ]
    replies = simulate(only: [], () => tasks.map_index(3, i => operate(work[i], "operator-{i}")))
    expect replies[0].lines().size == 2
      and replies[1].ends_with("\nOK\n")
      and replies[2].starts_with("OK\n")

    for at, sign in signs {
      face = face_after(at_first[at] + receive(sign))
      expect face == face_after(send("new {sign}", "SIGN {sign}\n"))
      expect lines_about("fog", face.join("\n")).size == 1
      expect not face.any(line => line.ends_with("First"))
    }
  })
}

test "a clear goes to the signs that were warned, and only to them" {
  with_broker(() => {
    expect subscribe("upper-1 1000") == "OK 0\n" and subscribe("lower-2 0") == "OK 0\n"
    expect operate("PUBLISH crash upper-2 1500 0 Crash") == "OK\n"
    expect operate("PUBLISH fog upper-1 2000 0 Fog") == "OK\n"
    expect receive("upper-1 1000")
      == "WARN crash 4500 0 Stadium 3800 Crash\nWARN fog 1000 0 Airport 500 Fog\n"
    expect subscribe("ramp 0") == "OK 1\nWARN crash 1900 0 Stadium 1200 Crash\n"

    expect operate("CLEAR crash") == "OK\n"
    expect receive("upper-1 1000") == "CLEAR crash\n" and receive("ramp 0") == "CLEAR crash\n"
    expect receive("lower-2 0") == ""
    expect operate("CLEAR crash") == "ERR no_such_incident\n"

    power_loss()
    start([])
    expect subscribe("upper-1 1500") == "OK 1\nWARN fog 500 0 - - Fog\n"
  })
}

test "a sign that's partway through a line still hears a clear" {
  with_broker(() => {
    expect operate("PUBLISH crash ramp 100 0 Crash") == "OK\n"
    expect send("sign", "SIGN ramp 0\nPI") == "OK 1\nWARN crash 100 0 - - Crash\n"
    expect operate("CLEAR crash") == "OK\n"
    expect send("sign", "NG\n") == "CLEAR crash\nPONG\n"
  })
}

test "a sign that subscribes during a clear is never left with the warning" {
  with_broker(() => {
    expect operate("PUBLISH crash ramp 100 0 Crash") == "OK\n"
    (first, _) = simulate(only: [], () => {
      tasks.all(() => subscribe("ramp 0"), () => operate("CLEAR crash"))
    })

    heard = first + receive("ramp 0")
    expect heard == "OK 0\n" or heard == "OK 1\nWARN crash 100 0 - - Crash\nCLEAR crash\n"
  })
}

test "a queue that's reported during a clear doesn't bring the incident back" {
  with_broker(() => {
    expect operate("PUBLISH crash ramp 100 0 Crash") == "OK\n"
    expect subscribe("ramp 0") == "OK 1\nWARN crash 100 0 - - Crash\n"
    (queued, cleared) = simulate(only: [], () => {
      tasks.all(() => operate("QUEUE crash 50", "camera"), () => operate("CLEAR crash"))
    })

    expect cleared == "OK\n" and (queued == "OK\n" or queued == "ERR no_such_incident\n")
    expect receive("ramp 0").lines().last() == "CLEAR crash"
    expect operate("LIST") == "OK 0\n"
  })
}

test "a sign that sends a bad line is told why, and disconnected" {
  (lines, answer) = each(
    ("SIGN upper-9 0", "ERR no_such_road"),
    ("SIGN ramp 401", "ERR past_end_of_road"),
    ("SIGN ramp", "ERR bad_request"),
    ("PUBLISH crash ramp 0 0 Crash", "ERR bad_request"),
    ("SIGN ramp 0\nSIGN ramp 1", "OK 0\nERR bad_request"),
  )
  with_broker(() => {
    reply = write_bytes("sign", "{lines}\n", 1s)
    expect reply.bytes() == "{answer}\n" and reply.is_closed()
  })
}
