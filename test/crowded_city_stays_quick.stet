// Runs the built broker on a grid of 99,224 roads where all drives tie, with 9,025 signs close
// together. The limits on time leave room for a slow machine. OPERATING.md has the usual times.
import io
import ./helpers/broker { Client, is_skipped_for_few_files, sign_in, sign_port, start_broker, stop }
import ./helpers/grid { Spot, crowd }
import ./helpers/signs { Sign }

// They subscribe one at a time, and each reads its first warnings.
fn connect_crowd() -> List<Sign> {
  crowd().map(spot => {
    var sign = Sign.subscribe(spot)
    count = sign.read_reply() else panic("a sign was refused")
    for _ in 0..count { _ = sign.client.next_line() }
    sign
  })
}

fn publish_hundred(edit operator: Client) {
  for i in 0..100 {
    operator.ask("PUBLISH n{i} e{35 + 9 * (i % 10)}_{35 + 9 * (i / 10)} 100 500 Crash", "OK")
  }
}

fn expect_within<E>(limit: Duration, what: Str, work: fn() fails E) {
  began = Clock.monotonic()
  work()
  taken = Clock.monotonic() - began
  Console.print("{what} took {taken}")
  if taken > limit { panic("that's too long") }
}

// Warns a sign that's far from everything else, which has to wait for whatever the broker is doing.
fn warn_far_corner(warnings: Int = 0) {
  var sign = Client(sign_port(), "SIGN e0_157 0", "OK {warnings}"), operator = sign_in()
  for _ in 0..warnings { _ = sign.next_line() }
  operator.ask("OPEN y e0_157 100 0 100 - Crash", "OK")
  sign.hear("WARN y 100 0 - - Crash")
  operator.ask("CLEAR y", "OK")
  sign.hear("CLEAR y")
}

fn check_changes_near_no_sign(edit operator: Client) {
  for request in ["PUBLISH k e156_0 100 0 Crash", "QUEUE k 500", "CLEAR k"] {
    expect_within(2s, request, () => {
      operator.ask(request, "OK")
      warn_far_corner()
    })
  }
}

// The last of these is just in range of the crowd's corner.
fn check_operators_at_once() {
  var operators = List.filled_by(4, _ => sign_in())
  expect_within(4s, "four PUBLISHes at once", () => {
    for j, other in operators { other.say("PUBLISH k{j} e156_{j} 100 0 Crash") }
    for edit other in operators { other.hear("OK") }
  })
}

// This also shows that no sign has been sent a line that the script hasn't read.
fn check_pings(edit signs: List<Sign>) {
  expect_within(3s, "a PING from each sign", () => {
    for sign in signs { sign.client.say("PING") }
    warn_far_corner()
    for edit sign in signs { sign.client.hear("PONG") }
  })
}

// An incident that's 100 m along the road that runs east from X_Y.
data Incident { name: Text, x: Int, y: Int, range: Int }

fn Incident.distance_from(self, sign: Spot) -> Int {
  if (sign.x, sign.y) == (@x, @y) { return 100 }
  300 + 200 * ((sign.x + 1 - @x).abs() + (sign.y - @y).abs())
}

// Makes a request, and has each sign in range hear its new warning. Returns them by position.
fn warnings_after(
  request: Str,
  incident: Incident,
  queue: Int,
  edit signs: List<Sign>,
  limit: Duration,
) -> Map<(Int, Int), Text> {
  var heard = Map<(Int, Int), Text>(), operator = sign_in()
  expect_within(limit, request, () => {
    operator.ask(request, "OK")
    for edit sign in signs {
      distance = incident.distance_from(sign.spot)
      if distance > incident.range { continue }
      line = sign.client.next_line()
      if not line.starts_with("WARN {incident.name} {distance} {queue} ") {
        panic("a sign heard `{line}`")
      }

      heard[(sign.spot.x, sign.spot.y)] = line
    }
  })

  heard
}

fn check_queue_report(edit signs: List<Sign>) {
  c = Incident { name: "c", x: 77, y: 77, range: 12_000 }
  for (request, queue) in [("PUBLISH c e77_77 100 500 Crash", 500), ("QUEUE c 510", 510)] {
    heard = warnings_after(request, c, queue, edit signs, 5s)
    if heard.size != 6_359 or heard[(70, 77)] != "WARN c 1500 {queue} Xe73_77 650 Crash" {
      panic("the wrong warnings followed `{request}`")
    }
  }
}

fn check_busy_city() {
  running = start_broker(["--warning-distance", "12000"])
  var operator = sign_in()
  publish_hundred(edit operator)
  var signs = connect_crowd()
  check_pings(edit signs)
  check_changes_near_no_sign(edit operator)
  check_pings(edit signs)
  check_queue_report(edit signs)
  check_pings(edit signs)
  check_operators_at_once()
  stop(running)
}

fn check_far_incident() {
  running = start_broker()
  var signs = connect_crowd()
  far = Incident { name: "far", x: 156, y: 156, range: 1_000_000 }
  for (request, queue, exit) in [
    ("OPEN far e156_156 100 0 1000000 - Fog", 0, "Xe154_156 12450"),
    ("QUEUE far 3000", 3_000, "Xe139_156 9450"),
    ("QUEUE far 2990", 2_990, "Xe139_156 9450"),
    ("QUEUE far 2980", 2_980, "Xe139_156 9450"),
    ("QUEUE far 2979", 2_979, "Xe139_156 9450"),
    ("QUEUE far 0", 0, "Xe154_156 12450"),
  ] {
    heard = warnings_after(request, far, queue, edit signs, 3s)
    if heard[(124, 124)] != "WARN far 12900 {queue} {exit} Fog" {
      panic("the wrong warning followed `{request}`")
    }
  }

  // Another incident's queue takes the far one's exits.
  var operator = sign_in()
  for request in ["PUBLISH d e156_156 50 0 Crash", "QUEUE d 1000", "QUEUE d 2000", "QUEUE d 3000"] {
    expect_within(3s, request, () => {
      operator.ask(request, "OK")
      warn_far_corner(warnings: 1)
    })
  }

  stop(running)
}

fn main() {
  if is_skipped_for_few_files() { return }
  io.save("city.roads", grid.network_text(158))
  check_far_incident()
  check_busy_city()
}
