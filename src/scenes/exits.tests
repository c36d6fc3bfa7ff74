// Which exit a sign suggests, when its incident has no diversion.
import server/scenarios
import /src/main { start_on, with_broker }
import ./helpers/clients { operate, receive, send, subscribe }
import ./helpers/one_road { expect_news, start_on_one_road, with_three_signs }

with scenarios

// Express and local lanes run side by side, and only the local ones have an exit. A test that calls
// this runs once with each of them first in the file.
fn lanes(local_length: Int = 2_000) -> List<Text> {
  side_by_side: List<Text> = ["road express a b 2000", "road local a b {local_length}"]
  in_order = each(side_by_side, side_by_side.reversed())
  ["road in s a 1000", in_order[0], in_order[1], "road out b c 1000", "exit Park local 1500"]
}

test "as the queue swallows each exit, the signs on each branch move to their own earlier one" {
  with_broker(() => {
    expect subscribe("upper-1 1000") == "OK 0\n" and subscribe("lower-1 3000") == "OK 0\n"
    expect operate("PUBLISH crash upper-2 1500 0 Crash") == "OK\n"
    _ = receive("upper-1 1000") + receive("lower-1 3000")
    for (queue, upper_exit, lower_exit) in [
      (699, "Stadium 3800", "Stadium 2200"),
      (700, "Market 2000", "Docks 500"),  // The back of the queue is level with Stadium.
      (2_400, "Market 2000", "- -"),
      (2_500, "Airport 500", "- -"),
      (1_000_000, "- -", "- -"),
    ] {
      expect operate("QUEUE crash {queue}") == "OK\n"
      expect receive("upper-1 1000") == "WARN crash 4500 {queue} {upper_exit} Crash\n"
      expect receive("lower-1 3000") == "WARN crash 2900 {queue} {lower_exit} Crash\n"
    }

    // However long the queue is, a sign that's out of range isn't warned.
    expect subscribe("upper-1 499") == "OK 0\n"
  })
}

test "an exit that's behind the sign, level with it or past the incident isn't suggested" {
  with_broker(() => {
    expect operate("PUBLISH crash upper-1 2900 0 Crash") == "OK\n"
    expect subscribe("upper-1 1499") == "OK 1\nWARN crash 1401 0 Airport 1 Crash\n"
    expect subscribe("upper-1 1500") == "OK 1\nWARN crash 1400 0 - - Crash\n"
    expect subscribe("upper-1 1501") == "OK 1\nWARN crash 1399 0 - - Crash\n"
  })
}

test "an exit isn't suggested while it's in the queue of another incident, even one out of range" {
  with_broker(() => {
    expect operate("PUBLISH crash upper-2 1500 0 Crash") == "OK\n"
    expect subscribe("upper-1 1000") == "OK 1\nWARN crash 4500 0 Stadium 3800 Crash\n"

    // This is 7,200 m past Stadium, and its queue runs back through the crash.
    expect operate("PUBLISH fire upper-3 6000 7199 Fire") == "OK\n"
    expect receive("upper-1 1000") == ""
    expect operate("QUEUE fire 7200") == "OK\n"
    expect receive("upper-1 1000") == "WARN crash 4500 0 Market 2000 Crash\n"
    expect operate("CLEAR fire") == "OK\n"
    expect receive("upper-1 1000") == "WARN crash 4500 0 Stadium 3800 Crash\n"
  })
}

test "a whole queue spoils exits, however short its incident's warning distance is" {
  with_three_signs([], () => {
    expect_news("PUBLISH c m 19000 0 Crash", near: "WARN c 4000 0 C 1000 Crash")
    expect_news("OPEN s m 16500 500 0 - Stall", near: "WARN c 4000 0 - - Crash")
    expect_news("RANGE s 0 1000", near: "WARN s 1500 500 - - Stall")
    expect_news("QUEUE s 499", near: "DROP s\nWARN c 4000 0 C 1000 Crash")
    expect_news("CLEAR s", near: "CLEAR s")
  })
}

test "the advice follows each queue to the metre, with any option and whether or not the sign PINGs" {
  options = each<List<Text>>([], ["--warning-distance", "12000"])
  sends_pings = each(false, true)
  with_broker(() => {
    start_on_one_road(options)
    expect subscribe("m 7000") == "OK 0\n"
    for (request, heard) in [
      ("OPEN c m 19000 0 12000 - Crash", "WARN c 12000 0 C 9000 Crash\n"),
      ("OPEN d m 16500 1000 0 - Fog", "WARN c 12000 0 B 5000 Crash\n"),
      ("QUEUE d 499", "WARN c 12000 0 C 9000 Crash\n"),
      ("QUEUE d 500", "WARN c 12000 0 B 5000 Crash\n"),
      ("CLEAR d", "WARN c 12000 0 C 9000 Crash\n"),
      ("QUEUE c 3000", "WARN c 12000 3000 B 5000 Crash\n"),
      ("QUEUE c 2999", "WARN c 12000 2999 C 9000 Crash\n"),
      ("QUEUE c 7000", "WARN c 12000 7000 A 2000 Crash\n"),
      ("DIVERT c B", ""),
      ("QUEUE c 0", "WARN c 12000 0 B 5000 Crash\n"),
      ("CLEAR c", "CLEAR c\n"),
    ] {
      expect operate(request) == "OK\n"
      expect receive("m 7000") == heard
      if sends_pings { expect send("m 7000", "PING\n") == "PONG\n" }
    }
  })
}

test "an exit that two queues cover is only suggested again once both have left it" {
  with_broker(() => {
    start_on_one_road()
    expect operate("OPEN c m 19000 0 12000 - Crash") == "OK\n"
    expect subscribe("m 7000") == "OK 1\nWARN c 12000 0 C 9000 Crash\n"
    for (request, heard) in [
      ("OPEN d m 16500 500 0 - Fog", "WARN c 12000 0 B 5000 Crash\n"),
      ("OPEN e m 17000 1000 0 - Stall", ""),
      ("CLEAR d", ""),
      ("QUEUE e 999", "WARN c 12000 0 C 9000 Crash\n"),
    ] {
      expect operate(request) == "OK\n"
      expect receive("m 7000") == heard
    }
  })
}

test "the advice changes even while no sign is connected" {
  with_broker(() => {
    start_on_one_road()
    for (request, exit) in [
      ("OPEN c m 19000 0 12000 - Crash", "C 9000"),
      ("OPEN d m 16500 500 0 - Fog", "B 5000"),
      ("CLEAR d", "C 9000"),
    ] {
      expect operate(request) == "OK\n"
      expect subscribe("m 7000") == "OK 1\nWARN c 12000 0 {exit} Crash\n"
      scenarios.close("m 7000")
    }
  })
}

test "an exit at a junction is level with a sign at the end of the road before it" {
  with_broker(() => {
    start_on(["road in a b 1000", "road out b c 1000", "exit Gate out 0"])
    expect subscribe("in 999") == "OK 0\n" and subscribe("in 1000") == "OK 0\n"
    for (request, before, level) in [
      ("PUBLISH c out 500 0 Crash", "WARN c 501 0 Gate 1 Crash\n", "WARN c 500 0 - - Crash\n"),
      ("DIVERT c Gate", "", ""),
      (
        "PUBLISH d out 0 0 Stall",
        "WARN c 501 0 - - Crash\nWARN d 1 0 - - Stall\n",
        "WARN d 0 0 - - Stall\n",
      ),
    ] {
      expect operate(request) == "OK\n"
      expect receive("in 999") == before and receive("in 1000") == level
    }
  })
}

test "a queue that's longer than its ring covers every exit on it" {
  with_broker(() => {
    start_on(["road ring a a 3000", "exit P ring 500", "exit Q ring 2500"])
    expect subscribe("ring 1200") == "OK 0\n"
    for (request, heard) in [
      ("PUBLISH c ring 1000 0 Crash", "0 P 2300"),
      ("QUEUE c 500", "500 Q 1300"),
      ("QUEUE c 5000", "5000 - -"),
      ("QUEUE c 499", "499 P 2300"),
    ] {
      expect operate(request) == "OK\n"
      expect receive("ring 1200") == "WARN c 2800 {heard} Crash\n"
    }
  })
}

test "an exit on either of two equally short routes is suggested, if the sign can still take it" {
  roads = lanes()
  with_broker(() => {
    start_on(roads)
    expect subscribe("in 0") == "OK 0\n" and subscribe("express 0") == "OK 0\n"
    expect operate("PUBLISH c out 500 0 Crash") == "OK\n"
    expect receive("in 0") == "WARN c 3500 0 Park 2500 Crash\n"
    expect receive("express 0") == "WARN c 2500 0 - - Crash\n"
  })
}

test "as the queue grows, the advice moves back from one route's exit to the other's" {
  roads = lanes() + ["exit Early in 400", "exit Zoo express 1200"]
  with_broker(() => {
    start_on(roads)
    expect operate("PUBLISH c out 500 0 Crash") == "OK\n"
    expect subscribe("in 0") == "OK 1\nWARN c 3500 0 Park 2500 Crash\n"
    for (queue, exit) in [
      (999, "Park 2500"),
      (1_000, "Zoo 2200"),
      (1_300, "Early 400"),
      (3_100, "- -"),
    ] {
      expect operate("QUEUE c {queue}") == "OK\n"
      expect receive("in 0") == "WARN c 3500 {queue} {exit} Crash\n"
    }
  })
}

test "of two exits that are equally far, the first by name is suggested unless it's in a queue" {
  roads = lanes() + ["exit Zoo express 1500"]
  with_broker(() => {
    start_on(roads)
    expect operate("PUBLISH c out 500 0 Crash") == "OK\n"
    expect subscribe("in 0") == "OK 1\nWARN c 3500 0 Park 2500 Crash\n"
    expect operate("PUBLISH d local 1600 100 Stall") == "OK\n"
    expect receive("in 0") == "WARN c 3500 0 Zoo 2500 Crash\nWARN d 2600 100 - - Stall\n"
    expect operate("CLEAR d") == "OK\n"
    expect receive("in 0") == "CLEAR d\nWARN c 3500 0 Park 2500 Crash\n"
  })
}

test "a warning isn't repeated when its exit is only left open from the other lanes" {
  roads = lanes() + ["exit Park express 1500"]
  with_broker(() => {
    start_on(roads)
    expect operate("PUBLISH c out 500 0 Crash") == "OK\n"
    expect subscribe("in 0") == "OK 1\nWARN c 3500 0 Park 2500 Crash\n"
    for road in ["local", "express"] {
      expect operate("PUBLISH d {road} 1600 100 Stall") == "OK\n"
      expect receive("in 0") == "WARN d 2600 100 - - Stall\n"
      expect operate("CLEAR d") == "OK\n"
      expect receive("in 0") == "CLEAR d\n"
    }
  })
}

test "an exit that's only on a longer route isn't suggested" {
  roads = lanes(local_length: 2_001)
  with_broker(() => {
    start_on(roads)
    expect operate("PUBLISH c out 500 0 Crash") == "OK\n"
    expect subscribe("in 0") == "OK 1\nWARN c 3500 0 - - Crash\n"
  })
}

test "the one exit is found among a million million equally short routes" {
  pairs = List.filled_by(40, i => "road p{i} j{i} j{i + 1} 100\nroad q{i} j{i} j{i + 1} 100")
  with_broker(() => {
    start_on(pairs + ["road in s j0 100", "road out j40 z 100", "exit Far q20 50"])
    expect subscribe("in 0") == "OK 0\n"
    expect operate("PUBLISH c out 0 0 Crash") == "OK\n"
    expect receive("in 0") == "WARN c 4100 0 Far 2150 Crash\n"
  })
}
