// How far back an incident is warned of, and the DROP for a sign that falls out of that range.
import tasks
import server/scenarios { start }
import /src/main { arguments, with_broker }
import ./helpers/clients { operate, receive, send, subscribe }
import ./helpers/one_road { expect_news, with_three_signs }

with scenarios

test "the warning distance is a setting, and applies to incidents that are already open" {
  with_broker(() => {
    expect operate("PUBLISH crash upper-2 1500 0 Crash") == "OK\n"
    start(arguments() + ["--warning-distance", "1000"])
    expect subscribe("upper-2 499") == "OK 0\n"
    expect subscribe("upper-2 500") == "OK 1\nWARN crash 1000 0 Stadium 300 Crash\n"
  })
}

test "with a lead, the warning keeps ahead of the queue, and is dropped as that shrinks" {
  with_three_signs(["--lead", "3000"], () => {
    expect_news("PUBLISH c m 19000 0 Crash", near: "WARN c 4000 0 C 1000 Crash")
    expect_news("QUEUE c 4999", near: "WARN c 4000 4999 - - Crash")
    expect_news("QUEUE c 5000", "WARN c 4000 5000 - - Crash", "WARN c 8000 5000 B 1000 Crash")
    expect_news(
      "QUEUE c 9000",
      "WARN c 4000 9000 - - Crash",
      "WARN c 8000 9000 - - Crash",
      "WARN c 12000 9000 A 2000 Crash",
    )
    expect operate("RANGES") == "OK 1\nRANGE c - - 12000\n"

    expect_news("QUEUE c 1000", "WARN c 4000 1000 C 1000 Crash", "DROP c", "DROP c")
    expect subscribe("m 7000") == "OK 0\n"
    expect_news("QUEUE c 5000", "WARN c 4000 5000 - - Crash", "WARN c 8000 5000 B 1000 Crash")
    expect_news("CLEAR c", "CLEAR c", "CLEAR c", "CLEAR c")
    expect receive("m 7000") == ""
  })
}

test "a lead of 0 reaches the back of the queue, and no lead doesn't" {
  (options, mid) =
    each<(List<Text>, Text)>((["--lead", "0"], "WARN c 8000 8000 - - Crash"), ([], ""))
  with_three_signs(options, () => {
    expect_news("PUBLISH c m 19000 8000 Crash", "WARN c 4000 8000 - - Crash", mid)
  })
}

test "an incident's own lead reaches back up each branch, to the metre" {
  with_broker(() => {
    for sign in ["upper-1 500", "lower-1 900", "lower-1 899", "lower-2 0"] {
      expect subscribe(sign) == "OK 0\n"
    }

    expect operate("OPEN c upper-2 1500 3000 0 2000 Crash") == "OK\n"
    expect receive("upper-1 500") == "WARN c 5000 3000 Airport 1000 Crash\n"
    expect receive("lower-1 900") == "WARN c 5000 3000 - - Crash\n"
    expect receive("lower-1 899") == "" and receive("lower-2 0") == ""
  })
}

test "an incident's own settings take the place of the broker's, even if they're shorter" {
  with_three_signs(["--warning-distance", "12000", "--lead", "12000"], () => {
    expect_news("OPEN c m 19000 0 3999 0 Crash")
    expect_news("QUEUE c 4000", near: "WARN c 4000 4000 - - Crash")
  })
}

test "signs are warned and dropped as an operator changes an incident's settings" {
  with_three_signs([], () => {
    expect_news("OPEN s m 19000 0 1000 - Stall")
    expect_news("RANGE s 4000 -", near: "WARN s 4000 0 C 1000 Stall")
    expect_news("RANGE s 8000 -", mid: "WARN s 8000 0 C 5000 Stall")
    expect_news("RANGE s - -", mid: "DROP s")
    expect_news("QUEUE s 8000", near: "WARN s 4000 8000 - - Stall")
    expect_news("RANGE s - 0", mid: "WARN s 8000 8000 - - Stall")
    expect_news("RANGE s 0 -", near: "DROP s", mid: "DROP s")
    expect_news(
      "CLEAR s\nPUBLISH s m 19000 0 Again",
      near: "CLEAR s\nWARN s 4000 0 C 1000 Again",
      mid: "CLEAR s",
    )
  })
}

test "the distance stops at 1,000 km, and a request that's refused changes nothing" {
  with_three_signs([], () => {
    expect_news(
      "OPEN c m 19000 1000000 0 1000000 Crash",
      "WARN c 4000 1000000 - - Crash",
      "WARN c 8000 1000000 - - Crash",
      "WARN c 12000 1000000 - - Crash",
    )
    for (request, reason) in [
      ("OPEN c m 1 0 - - Again", "exists"),
      ("OPEN d m 20001 0 - - Crash", "past_end_of_road"),
      ("OPEN d n 1 0 - - Crash", "no_such_road"),
      ("RANGE d 1 1", "no_such_incident"),
      ("RANGE c 1", "bad_request"),
      ("RANGE c 1 1 1", "bad_request"),
      ("RANGE c -1 0", "bad_request"),
      ("RANGE c 0 1000001", "bad_request"),
      ("RANGES c", "bad_request"),
      ("OPEN d m 1 0 - -", "bad_request"),
    ] {
      expect operate(request) == "ERR {reason}\n"
      expect operate("RANGES") == "OK 1\nRANGE c 0 1000000 1000000\n"
      expect operate("LIST") == "OK 1\nINCIDENT c m 19000 1000000 Crash\n"
    }

    expect receive("near") + receive("mid") + receive("far") == ""
  })
}

test "a sign that connects again isn't owed the clear for what was dropped before" {
  with_three_signs([], () => {
    expect_news("PUBLISH c m 19000 0 Crash", near: "WARN c 4000 0 C 1000 Crash")
    expect_news("RANGE c 0 -", near: "DROP c")
    scenarios.close("near")
    expect send("near", "SIGN m 15000\n") == "OK 0\n"
    expect_news("CLEAR c")
  })
}

test "however operators race, a sign that was warned hears one clear, and hears it last" {
  with_three_signs(["--lead", "3000"], () => {
    expect_news(
      "PUBLISH c m 19000 5000 Crash",
      "WARN c 4000 5000 - - Crash",
      "WARN c 8000 5000 B 1000 Crash",
    )
    work = ["RANGE c 0 0\nRANGE c 9000 -", "QUEUE c 0\nQUEUE c 6000", "RANGE c 0 0\nCLEAR c"]
    replies = simulate(only: [], () => tasks.map_index(3, i => operate(work[i], "operator-{i}")))
    expect replies[2] == "OK\nOK\n"
    for sign in ["near", "mid"] {
      heard = receive(sign)
      expect heard.count("CLEAR") == 1 and heard.ends_with("CLEAR c\n")
    }

    expect receive("far") == ""
  })
}
