// A sign that reads slowly holds up nobody, and misses no clear.
import server/scenarios { wait, write_bytes }
import /src/main { with_broker }
import ./helpers/clients {
  flood, flood_the_ramp, lines_about, long_message, operate, receive, subscribe,
}

with scenarios

test "a sign that has stopped reading holds up nobody, and hears each clear when it catches up" {
  with_broker(() => {
    expect subscribe("ramp 0") == "OK 0\n"
    flood_the_ramp()

    // The new n0 looks just like the old one.
    expect subscribe("lower-2 0") == "OK 0\n"
    expect operate("CLEAR n0\nCLEAR n1\nPUBLISH n0 ramp 100 0 {long_message}") == "OK\nOK\nOK\n"
    expect operate("PUBLISH fog lower-2 9 0 Fog") == "OK\n"
    expect receive("lower-2 0") == "WARN fog 9 0 - - Fog\n"

    heard = receive("ramp 0")
    warning = "WARN n0 100 0 - - {long_message}"
    expect lines_about("n0", heard) == [warning, "CLEAR n0", warning]
    expect lines_about("n1", heard) == ["WARN n1 100 0 - - {long_message}", "CLEAR n1"]
  })
}

test "a sign hears of the changes made while its line was blocked, even with as many warnings" {
  with_broker(() => {
    flood_the_ramp()
    expect subscribe("ramp 0").lines().size == 401

    flood(name => "QUEUE {name} 5")
    expect operate("CLEAR n0\nPUBLISH fog ramp 9 0 Fog\nQUEUE n1 6") == "OK\nOK\nOK\n"

    heard = receive("ramp 0")
    expect lines_about("n0", heard) == ["WARN n0 100 5 - - {long_message}", "CLEAR n0"]
    expect lines_about("n1", heard).last() == "WARN n1 100 6 - - {long_message}"
    expect lines_about("fog", heard) == ["WARN fog 9 0 - - Fog"]
  })
}

test "a slow sign skips drops that are out of date, but hears each clear that it's owed" {
  with_broker(() => {
    expect subscribe("ramp 0") == "OK 0\n"
    for name in ["back", "early", "late", "out"] {
      expect operate("PUBLISH {name} ramp 9 0 Fog") == "OK\n"
    }

    expect operate("RANGE early 0 -") == "OK\n"
    expect receive("ramp 0").ends_with("WARN out 9 0 - - Fog\nDROP early\n")

    flood_the_ramp()
    for requests in [
      "RANGE back 0 -\nRANGE back - -",
      "CLEAR early\nOPEN early ramp 9 0 0 - Fog",
      "RANGE late 0 -\nCLEAR late",
      "RANGE out 0 -\nQUEUE out 5",
    ] {
      expect operate(requests) == "OK\nOK\n"
    }

    heard = receive("ramp 0").lines().filter(line => not line.starts_with("WARN n")).join(", ")
    expect heard == "CLEAR early, CLEAR late, DROP out"
  })
}

test "a sign is dropped once it has read nothing for a minute, and not before" {
  (pause, is_dropped) = each((55s, false), (65s, true))
  with_broker(() => {
    expect subscribe("ramp 0") == "OK 0\n"
    flood_the_ramp()
    expect operate("CLEAR n0") == "OK\n"

    // It's never left connected without the clear.
    wait(pause)
    reply = write_bytes("ramp 0", "", 1s)
    expect reply.is_closed() == is_dropped
    expect reply.bytes().contains("CLEAR n0\n") == not is_dropped
    expect subscribe("ramp 1").starts_with("OK 399\n")
  })
}
