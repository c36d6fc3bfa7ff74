// Fills the built broker's memory with incidents and signs together. Whatever it has accepted, no
// sign may be cut off, and every incident can be cleared.
import io
import random
import tasks
import ./broker { Client, is_skipped_for_few_files, sign_in, sign_port, start_broker, stop }
import ./grid

// `owed` is the incidents that it was warned of, and hasn't heard the clear for.
type Sign { client: Client, owed: Set<Text> = Set() }

// The sign acts on all that it has been sent. This panics if it has been cut off.
fn Sign.read_to_pong(edit self) {
  loop {
    line = @client.next_line()
    match line.words().list() {
      ["WARN", name, ..] => @owed.add(name)
      ["DROP", _] => {}
      ["CLEAR", name] => if not @owed.swap_remove(name) { panic("a clear wasn't owed") }
      ["PONG"] => return
      else => panic("a sign heard `{line}`")
    }
  }
}

// What the broker has accepted, and the places of the signs that it has refused.
type Load { open: List<Text> = [], signs: List<Sign> = [], refused: List<Text> = [] }

// They all connect at once, as after a restart.
fn Load.connect(edit self, places: [Text]) {
  var clients = List<Client>()
  for place in places {
    client = Client.connect(sign_port())
    client.say("SIGN {place}")
    clients.push(client)
  }

  for at, client in take clients {
    var sign = Sign { client }
    reply = sign.client.next_line()
    if reply.starts_with("OK ") {
      @signs.push(sign)
    } else if reply == "ERR full" {
      @refused.push(places[at])
    } else {
      panic("a new sign got `{reply}`")
    }
  }
}

// Each is a name, and the rest of its OPEN. Returns false at the first that's refused.
fn Load.open_all(edit self, incidents: [(Text, Text)], is_batch: Bool) -> Bool {
  var operator = sign_in()
  requests = incidents.map(((name, rest)) => "OPEN {name} {rest}")
  if is_batch { operator.say(requests.join("\n")) }
  for at, request in requests {
    if not is_batch { operator.say(request) }
    reply = operator.next_line()
    if reply == "ERR down" { return false }
    if reply != "OK" { panic("an OPEN got `{reply}`") }
    @open.push(incidents[at].0)
  }

  true
}

fn Load.catch_up(edit self) {
  for sign in @signs { sign.client.say("PING") }
  for edit sign in @signs { sign.read_to_pong() }
}

fn Load.expect_all_can_be_cleared(edit self) {
  @catch_up()
  if @open.size < 4 or not @signs.any(sign => not sign.owed.is_empty()) {
    panic("the broker accepted too little")
  }

  var operator = sign_in()
  (first, other) = (@open[0], @open[3])
  for request in ["QUEUE {other} 0", "RANGE {other} 0 -", "DIVERT {other} -", "CLEAR {first}"] {
    operator.ask(request, "OK")
  }

  @catch_up()
  if @signs.any(sign => sign.owed.has(first)) { panic("a sign didn't hear the first clear") }
  for name in @open[1..] { operator.ask("CLEAR {name}", "OK") }
  operator.ask("LIST", "OK 0")
  @catch_up()
  if @signs.any(sign => not sign.owed.is_empty()) { panic("a sign didn't hear a clear") }
  Console.print("{@open.size} incidents and {@signs.size} signs, with {@refused.size} refused")
}

fn Load.expect_room_for_a_refused_sign(self) {
  if @refused.first() is some(place) { _ = Client(sign_port(), "SIGN {place}", "OK 0") }
}

fn crowd() -> List<Text> {
  List.filled_by(95 * 95, i => "e{30 + i / 95}_{30 + i % 95} 0")
}

fn incidents(count: Size) -> List<(Text, Text)> {
  List.filled_by(count, i => {
    ("n{i}", "e{40 + 8 * (i % 10)}_{40 + 4 * (i / 10)} 100 1000 8000 - Crash")
  })
}

fn check_signs_first(is_batch: Bool) {
  running = start_broker(memory: "512M")
  var load = Load {}
  load.connect(crowd())
  if not load.refused.is_empty() { panic("a sign was refused with no incident open") }
  _ = load.open_all(incidents(100), is_batch)
  load.expect_all_can_be_cleared()
  stop(running)
}

fn check_incidents_first() {
  running = start_broker(memory: "512M")
  var load = Load {}
  if not load.open_all(incidents(60), false) { panic("an incident was refused with no signs") }
  load.connect(crowd())
  load.expect_all_can_be_cleared()
  load.expect_room_for_a_refused_sign()
  stop(running)
}

const small_side = 50

fn draw_road(edit rng: random.Rng) -> Text {
  "e{rng.below(small_side - 1)}_{rng.below(small_side)}"
}

// Some of these have the longest name and message allowed, and some reach the whole city.
fn draw_incidents(edit rng: random.Rng, first: Int, count: Size) -> List<(Text, Text)> {
  prefix = "n".repeat([1, 60][rng.below(2)])
  message = "x".repeat([5, 256][rng.below(2)])
  least = [3_000, 8_000, 1_000_000][rng.below(3)]
  List.filled_by(count, i => {
    ("{prefix}{first + i}", "{draw_road(edit rng)} 100 {rng.below(2_000)} {least} - {message}")
  })
}

// Waves of signs and of incidents come in any order. Between them the signs may stop reading, and
// warnings may be dropped, which leaves their clears owed.
fn check_drawn_load(seed: u64) {
  var rng = random.new(seed), load = Load {}
  running = start_broker(memory: if rng.below(2) == 0 { "64M" } else { "128M" })
  _ = load.open_all(draw_incidents(edit rng, 0, 4), false)
  for _ in 0..12 {
    match rng.below(6) {
      0 | 1 => load.connect(List.filled_by(rng.below(1_000), _ => "{draw_road(edit rng)} 0"))
      2 | 3 => {
        drawn = draw_incidents(edit rng, load.open.size, rng.below(80))
        _ = load.open_all(drawn, is_batch: rng.below(2) == 0)
      }
      4 => {
        var operator = sign_in()
        for name in load.open[4..] { operator.ask("RANGE {name} 0 -", "OK") }
      }
      else => load.catch_up()
    }
  }

  load.expect_all_can_be_cleared()

  // The port itself may be full, which no clear can mend, so one sign leaves.
  _ = load.signs.pop()
  _ = tasks.sleep(500ms)
  load.expect_room_for_a_refused_sign()
  stop(running)
}

fn main() {
  if is_skipped_for_few_files() { return }
  io.save("city.roads", grid.network_text(158))
  check_signs_first(is_batch: false)
  check_signs_first(is_batch: true)
  check_incidents_first()

  io.save("city.roads", grid.network_text(small_side))
  for seed in 1..=6 { check_drawn_load(u64(seed)) }
}
