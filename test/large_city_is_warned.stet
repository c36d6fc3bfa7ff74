// Runs the built broker on a very large city: 100,000 roads, 2,000 signs and 1,000 incidents.
// It starts in an empty folder, with the program's path in PROGRAM and a free port in PORT.
import exec
import io
import ./helpers/broker { Client, sign_in, sign_port, start_broker, stop }

// The city is a stack of rings. Each road is 200 m long, and every fifth has an exit halfway along.
const decks = 20
const roads_per_deck = 5_000

// Each site has an incident on its 20th road, a sign 3 km before that, and a sign just past it.
const sites_per_deck = 50
const roads_per_site = roads_per_deck / sites_per_deck

fn network_text() -> Text {
  var text = ""
  for deck in 0..decks {
    for road in 0..roads_per_deck {
      next = (road + 1) % roads_per_deck
      text.add("road r{deck}-{road} j{deck}-{road} j{deck}-{next} 200\n")
      if road % 5 == 0 { text.add("exit e{deck}-{road} r{deck}-{road} 100\n") }
      if road % roads_per_site == 60 {
        text.add("road ramp{deck}-{road} j{deck}-{road} j{(deck + 1) % decks}-{road} 300\n")
      }
    }
  }

  text
}

type Site { name: Text, deck: Int, first_road: Int, before: Client, past: Client }

fn Site.new(deck: Int, first_road: Int) -> Site {
  Site {
    name: "crash{deck}-{first_road}",
    deck,
    first_road,
    before: Client(sign_port(), "SIGN r{deck}-{first_road + 5} 0", "OK 0"),
    past: Client(sign_port(), "SIGN r{deck}-{first_road + 20} 1", "OK 0"),
  }
}

// Moves the queue of crash0-0 back and forth, and returns how long it took the signs to hear.
fn time_changes(edit operator: Client, edit signs: List<Client>) -> Duration {
  began = Clock.monotonic()
  for queue in 1..=200 {
    operator.ask("QUEUE crash0-0 {queue}", "OK")
    for edit sign in signs { sign.hear("WARN crash0-0 3000 {queue} e0-15 2100 Crash") }
  }

  Clock.monotonic() - began
}

fn expect_as_fast(edit operator: Client, edit signs: List<Client>, alone: Duration, cause: Str) {
  beside = time_changes(edit operator, edit signs)
  if beside > alone * 5 + 2s {
    panic("changes took {beside} with {cause}, and {alone} without")
  }
}

// An incident that's 990 km on is in range too. If each change made these signs follow that whole
// drive again, the changes would take over thirty times as long.
fn check_far_incident(edit operator: Client) {
  operator.ask("QUEUE crash0-0 0", "OK")
  var signs = List<Client>()
  for _ in 0..20 { signs.push(Client(sign_port(), "SIGN r0-5 0", "OK 1")) }
  for edit sign in signs { sign.hear("WARN crash0-0 3000 0 e0-15 2100 Crash") }
  alone = time_changes(edit operator, edit signs)

  operator.ask("OPEN far r5-4950 0 0 1000000 1000000 Fog", "OK")
  for edit sign in signs { sign.hear("WARN far 990500 0 e5-4945 989600 Fog") }
  expect_as_fast(edit operator, edit signs, alone, "a far incident")

  // The first of these is far from the back of the queue, and the second is on another deck.
  for (diversion, exit) in [("e0-10", "e0-10 1100"), ("e9-10", "e5-4945 989600")] {
    operator.ask("DIVERT far {diversion}", "OK")
    for edit sign in signs { sign.hear("WARN far 990500 0 {exit} Fog") }
    expect_as_fast(edit operator, edit signs, alone, "a diversion at {diversion}")
  }

  operator.ask("RANGE far 0 -", "OK")
  for edit sign in signs { sign.hear("DROP far") }
  operator.ask("CLEAR far", "OK")
  for edit sign in signs { sign.hear("CLEAR far") }
}

fn main() {
  io.save("city.roads", network_text())
  running = start_broker()

  var sites = List<Site>()
  for deck in 0..decks {
    for road in 0..roads_per_deck by roads_per_site { sites.push(Site(deck, road)) }
  }

  var operator = sign_in()
  for edit site in sites {
    operator.ask("PUBLISH {site.name} r{site.deck}-{site.first_road + 20} 0 0 Crash", "OK")
    site.before.hear("WARN {site.name} 3000 0 e{site.deck}-{site.first_road + 15} 2100 Crash")
  }

  operator.ask("PUBLISH extra r0-0 0 0 Crash", "ERR too_many")
  for edit site in sites {
    operator.ask("QUEUE {site.name} 900", "OK")
    site.before.hear("WARN {site.name} 3000 900 e{site.deck}-{site.first_road + 10} 1100 Crash")
  }

  // The second site's queue takes the first one's exit, 21.9 km back, and then gives it up.
  for (queue, first_exit, second_exit) in [
    (21_900, "e0-5 100", "- -"),
    (900, "e0-10 1100", "e0-110 1100"),
  ] {
    operator.ask("QUEUE crash0-100 {queue}", "OK")
    sites[0].before.hear("WARN crash0-0 3000 900 {first_exit} Crash")
    sites[1].before.hear("WARN crash0-100 3000 {queue} {second_exit} Crash")
  }

  // Every site but the first is cleared. The signs past the incidents have heard nothing.
  for edit site in sites[1..] {
    operator.ask("CLEAR {site.name}", "OK")
    site.before.hear("CLEAR {site.name}")
    site.past.ask("PING", "PONG")
  }

  // The longest queue allowed reaches almost every road, and it outlasts a kill.
  operator.ask("QUEUE crash0-0 1000000", "OK")
  sites[0].before.hear("WARN crash0-0 3000 1000000 - - Crash")
  _ = exec.stop(running, :kill, 10s)
  restarted = start_broker()
  var sign = Client(sign_port(), "SIGN r0-5 0", "OK 1")
  sign.hear("WARN crash0-0 3000 1000000 - - Crash")

  operator = sign_in()
  check_far_incident(edit operator)
  stop(restarted)
}
