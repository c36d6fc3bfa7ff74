// When a diversion is suggested, and how long it lasts.
import tasks
import server/scenarios { power_loss, set_disk_fault, start }
import /src/main { arguments, start_on, with_broker }
import ./helpers/clients { face_after, operate, receive, send, subscribe }
import ./helpers/one_road {
  expect_news, far_at_first, far_to_b, mid_at_first, mid_to_b, near_at_first, one_road,
  start_on_one_road, twelve_km, with_crash,
}

with scenarios

test "the signs that have the diversion exit ahead suggest it, and only hear if their words change" {
  with_crash(() => {
    expect_news("DIVERT c B", mid: mid_to_b, far: far_to_b)
    expect operate("DIVERSIONS") == "OK 1\nDIVERSION c B\n"
    expect subscribe("m 12000") == "OK 1\nWARN c 7000 0 C 4000 Crash\n"
    scenarios.close("m 12000")

    expect_news(
      "QUEUE c 1000",
      "WARN c 4000 1000 C 1000 Crash",
      "WARN c 8000 1000 B 1000 Crash",
      "WARN c 12000 1000 B 5000 Crash",
    )
    expect_news(
      "DIVERT c A",
      mid: "WARN c 8000 1000 C 5000 Crash",
      far: "WARN c 12000 1000 A 2000 Crash",
    )
    expect_news("DIVERT c A")
    expect_news("DIVERT c -", far: "WARN c 12000 1000 C 9000 Crash")
    expect_news("DIVERT c -")
    expect operate("DIVERSIONS") == "OK 0\n"
    expect_news("DIVERT c C")
  })
}

test "a diversion is the furthest exit of its name that's on a shortest drive and in no queue" {
  with_broker(() => {
    start_on([
      "road in s a 1000\nroad up a b 2000\nroad down a b 2000\nroad slow a b 2001\nroad out b c 2000",
      "exit Park up 500\nexit Park down 800\nexit Mill slow 900\nexit Dock out 500",
    ])
    expect subscribe("in 0") == "OK 0\n"
    for (request, heard) in [
      ("PUBLISH c out 1500 0 Crash", "0 Dock 3500"),
      ("DIVERT c Park", "0 Park 1800"),
      ("DIVERT c Mill", "0 Dock 3500"),
      ("DIVERT c Park", "0 Park 1800"),
      ("OPEN d down 900 100 0 - Stall", "0 Park 1500"),
      ("OPEN e up 500 0 0 - Stall", "0 Dock 3500"),
      ("CLEAR e", "0 Park 1500"),
      ("CLEAR d", "0 Park 1800"),
      ("QUEUE c 2699", "2699 Park 1800"),
      ("QUEUE c 2700", "2700 Park 1500"),
      ("QUEUE c 3000", "3000 - -"),
    ] {
      expect operate(request) == "OK\n"
      expect receive("in 0") == "WARN c 4500 {heard} Crash\n"
    }
  })
}

test "a diversion exit isn't suggested while its own incident's queue covers it" {
  with_crash(() => {
    expect_news("DIVERT c B", mid: mid_to_b, far: far_to_b)
    expect_news(
      "QUEUE c 7000",
      "WARN c 4000 7000 - - Crash",
      "WARN c 8000 7000 - - Crash",
      "WARN c 12000 7000 A 2000 Crash",
    )
    expect operate("DIVERSIONS") == "OK 1\nDIVERSION c B\n"
    expect_news("QUEUE c 0", near_at_first, mid_to_b, far_to_b)
  })
}

test "a diversion doesn't bring a sign into range" {
  with_crash(() => {
    expect_news("RANGE c 5000 -", mid: "DROP c", far: "DROP c")
    expect_news("DIVERT c B")
    expect_news("RANGE c - -", mid: mid_to_b, far: far_to_b)
  })
}

test "each incident has its own diversion, which ends when it clears" {
  with_crash(() => {
    expect_news(
      "PUBLISH d m 18000 0 Fog",
      "WARN d 3000 0 C 1000 Fog",
      "WARN d 7000 0 C 5000 Fog",
      "WARN d 11000 0 C 9000 Fog",
    )
    expect_news("DIVERT d B", mid: "WARN d 7000 0 B 1000 Fog", far: "WARN d 11000 0 B 5000 Fog")
    expect_news("DIVERT c A", far: "WARN c 12000 0 A 2000 Crash")
    expect operate("DIVERSIONS") == "OK 2\nDIVERSION c A\nDIVERSION d B\n"
    expect_news("CLEAR c", "CLEAR c", "CLEAR c", "CLEAR c")
    expect_news("PUBLISH c m 19000 0 Crash", near_at_first, mid_at_first, far_at_first)
    expect operate("DIVERSIONS") == "OK 1\nDIVERSION d B\n"
  })
}

test "a diversion is replaced or removed by DIVERT, kept by QUEUE and RANGE, and ended by CLEAR" {
  with_broker(() => {
    start_on_one_road()
    for (requests, listed) in [
      ("PUBLISH d m 18000 0 Fog\nPUBLISH c m 19000 0 Crash\nDIVERT c -", "OK 0\n"),
      ("DIVERT d B", "OK 1\nDIVERSION d B\n"),
      ("DIVERT c B\nDIVERT c A", "OK 2\nDIVERSION c A\nDIVERSION d B\n"),
      ("QUEUE c 15000\nRANGE d 0 0", "OK 2\nDIVERSION c A\nDIVERSION d B\n"),
      ("DIVERT d -", "OK 1\nDIVERSION c A\n"),
      ("CLEAR c\nPUBLISH c m 19000 0 Crash", "OK 0\n"),
    ] {
      expect operate(requests) == "OK\n".repeat(requests.lines().size)
      expect operate("DIVERSIONS") == listed
      power_loss()
      start([])
      expect operate("DIVERSIONS") == listed
    }
  })
}

test "a diversion outlasts a kill, and a restart on a network that has lost its exit" {
  with_crash(() => {
    expect_news("DIVERT c B", mid: mid_to_b, far: far_to_b)
    scenarios.kill()
    start_on_one_road(twelve_km)
    expect send("again", "SIGN m 7000\n") == "OK 1\n{far_to_b}\n"

    scenarios.write_file("no-b.roads", one_road.replace("exit B m 12000\n", ""))
    start(arguments("no-b.roads") + twelve_km)
    expect send("without", "SIGN m 7000\n") == "OK 1\n{far_at_first}\n"
    expect operate("QUEUE c 0\nRANGE c - -\nDIVERT c B\nDIVERSIONS")
      == "OK\nOK\nERR no_such_exit\nOK 1\nDIVERSION c B\n"

    start_on_one_road(twelve_km)
    expect send("back", "SIGN m 7000\n") == "OK 1\n{far_to_b}\n"
  })
}

test "a DIVERT that's refused or can't be saved changes nothing" {
  with_crash(() => {
    expect_news("DIVERT c B", mid: mid_to_b, far: far_to_b)
    expect operate("DIVERT c Z\nDIVERT c m\nDIVERT d B\nDIVERT d Z\nDIVERT d -")
      == "ERR no_such_exit\n".repeat(2) + "ERR no_such_incident\n".repeat(3)
    for request in [
      "DIVERT c",
      "DIVERT c A B",
      "DIVERSIONS c",
      "DIVERT - A",
      "DIVERT c {"x".repeat(65)}",
    ] {
      expect operate("{request}\nDIVERT c A") == "ERR bad_request\n"
    }

    set_disk_fault(:full)
    expect operate("DIVERT c A") == "ERR down\n"
    set_disk_fault(:ok)
    expect operate("DIVERSIONS") == "OK 1\nDIVERSION c B\n"
    expect receive("near") + receive("mid") + receive("far") == ""
  })
}

test "however operators race, no diversion outlives its incident or undoes another change" {
  with_crash(() => {
    work = ["DIVERT c A\nDIVERT c B", "QUEUE c 5\nRANGE c - 0"]
    replies = simulate(only: [], () => tasks.map_index(2, i => operate(work[i], "operator-{i}")))
    expect replies == ["OK\nOK\n", "OK\nOK\n"] and operate("RANGES") == "OK 1\nRANGE c - 0 12000\n"
    expect face_after(receive("far")) == ["WARN c 12000 5 B 5000 Crash"]

    (diverted, cleared) = simulate(only: [], () => {
      tasks.all(() => operate("DIVERT c A", "camera"), () => operate("CLEAR c"))
    })

    expect cleared == "OK\n" and diverted is "OK\n" | "ERR no_such_incident\n"
    expect operate("DIVERSIONS") == "OK 0\n" and receive("far").ends_with("CLEAR c\n")
  })
}
