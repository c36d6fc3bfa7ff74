// Runs the built broker on a very large city: 100,000 roads, 2,000 signs and 1,000 incidents.
// It starts in an empty folder, with the program's path in PROGRAM and a free port in PORT.
import exec
import io
import net
import settings
import streams

// The city is a stack of rings. Each road is 200 m long, and every fifth has an exit halfway along.
const decks = 20
const roads_per_deck = 5_000

// Each site has an incident on its 20th road, a sign 3 km before that, and a sign just past it.
const sites_per_deck = 50
const roads_per_site = roads_per_deck / sites_per_deck

fn network_text() -> Text {
  var text = ""
  for deck in 0..decks {
    for road in 0..roads_per_deck {
      next = (road + 1) % roads_per_deck
      text.add("road r{deck}-{road} j{deck}-{road} j{deck}-{next} 200\n")
      if road % 5 == 0 { text.add("exit e{deck}-{road} r{deck}-{road} 100\n") }
      if road % roads_per_site == 60 {
        text.add("road ramp{deck}-{road} j{deck}-{road} j{(deck + 1) % decks}-{road} 300\n")
      }
    }
  }

  text
}

type Client { socket: net.Conn, lines: streams.LineReader }

fn Client.new(port: net.Port, first_line: Str, answer: Str) -> Client {
  var client = Client {
    socket: net.connect("127.0.0.1", port),
    lines: streams.LineReader.new(1_024),
  }

  client.ask(first_line, answer)
  client
}

fn Client.ask(edit self, request: Str, answer: Str) {
  @socket.add("{request}\n".bytes)
  @hear(answer)
}

fn Client.hear(edit self, expected: Str) {
  if not @socket.next_line(edit @lines) { panic("the connection closed before `{expected}`") }
  line = @lines.line().utf8_lossy()
  if line != expected { panic("expected `{expected}`, but got `{line}`") }
}

type Site { name: Text, deck: Int, first_road: Int, before: Client, past: Client }

fn Site.new(port: net.Port, deck: Int, first_road: Int) -> Site {
  Site {
    name: "crash{deck}-{first_road}",
    deck,
    first_road,
    before: Client(port, "SIGN r{deck}-{first_road + 5} 0", "OK 0"),
    past: Client(port, "SIGN r{deck}-{first_road + 20} 1", "OK 0"),
  }
}

fn start_broker(sign_port: net.Port, operator_port: net.Port) -> exec.Child {
  program = Env.get("PROGRAM") else panic("PROGRAM isn't set")
  command = exec.any_program(program, [
    "--network",
    "city.roads",
    "--signs",
    "127.0.0.1:{sign_port}",
    "--operators",
    "127.0.0.1:{operator_port}",
  ])
  tokens = exec.EnvVar { name: "OPERATOR_TOKENS", value: "ann:0123456789abcdef" }
  :started(broker) = exec.start(command, exec.Start {
    output: :pipe,
    error: :inherit,
    settings: [tokens],
  }) else panic("the broker didn't start")

  // It prints a line for each of its ports.
  output = Exec.stream(broker, :output) else panic("the broker has no output")
  var lines = streams.LineReader.new(1_024)
  for _ in 0..2 {
    if not output.next_line(edit lines) { panic("the broker didn't listen") }
  }

  broker
}

// Moves the queue of crash0-0 back and forth, and returns how long it took the signs to hear.
fn time_changes(edit operator: Client, edit signs: List<Client>) -> Duration {
  began = Clock.monotonic()
  for queue in 1..=200 {
    operator.ask("QUEUE crash0-0 {queue}", "OK")
    for edit sign in signs { sign.hear("WARN crash0-0 3000 {queue} e0-15 2100 Crash") }
  }

  Clock.monotonic() - began
}

fn expect_as_fast(edit operator: Client, edit signs: List<Client>, alone: Duration, cause: Str) {
  beside = time_changes(edit operator, edit signs)
  if beside > alone * 5 + 2s {
    panic("changes took {beside} with {cause}, and {alone} without")
  }
}

// An incident that's 990 km on is in range too. If each change made these signs follow that whole
// drive again, the changes would take over thirty times as long.
fn check_far_incident(edit operator: Client, port: net.Port) {
  operator.ask("QUEUE crash0-0 0", "OK")
  var signs = List<Client>()
  for _ in 0..20 { signs.push(Client(port, "SIGN r0-5 0", "OK 1")) }
  for edit sign in signs { sign.hear("WARN crash0-0 3000 0 e0-15 2100 Crash") }
  alone = time_changes(edit operator, edit signs)

  operator.ask("OPEN far r5-4950 0 0 1000000 1000000 Fog", "OK")
  for edit sign in signs { sign.hear("WARN far 990500 0 e5-4945 989600 Fog") }
  expect_as_fast(edit operator, edit signs, alone, "a far incident")

  // The first of these is far from the back of the queue, and the second is on another deck.
  for (diversion, exit) in [("e0-10", "e0-10 1100"), ("e9-10", "e5-4945 989600")] {
    operator.ask("DIVERT far {diversion}", "OK")
    for edit sign in signs { sign.hear("WARN far 990500 0 {exit} Fog") }
    expect_as_fast(edit operator, edit signs, alone, "a diversion at {diversion}")
  }

  operator.ask("RANGE far 0 -", "OK")
  for edit sign in signs { sign.hear("DROP far") }
  operator.ask("CLEAR far", "OK")
  for edit sign in signs { sign.hear("CLEAR far") }
}

fn main() {
  sign_port = settings.port("PORT") else panic("PORT isn't set")
  operator_port: net.Port = sign_port + 1
  io.save("city.roads", network_text())
  broker = start_broker(sign_port, operator_port)

  var sites = List<Site>()
  for deck in 0..decks {
    for road in 0..roads_per_deck by roads_per_site { sites.push(Site(sign_port, deck, road)) }
  }

  var operator = Client(operator_port, "AUTH 0123456789abcdef", "OK")
  for edit site in sites {
    operator.ask("PUBLISH {site.name} r{site.deck}-{site.first_road + 20} 0 0 Crash", "OK")
    site.before.hear("WARN {site.name} 3000 0 e{site.deck}-{site.first_road + 15} 2100 Crash")
  }

  operator.ask("PUBLISH extra r0-0 0 0 Crash", "ERR too_many")
  for edit site in sites {
    operator.ask("QUEUE {site.name} 900", "OK")
    site.before.hear("WARN {site.name} 3000 900 e{site.deck}-{site.first_road + 10} 1100 Crash")
  }

  // The second site's queue takes the first one's exit, 21.9 km back, and then gives it up.
  for (queue, first_exit, second_exit) in [
    (21_900, "e0-5 100", "- -"),
    (900, "e0-10 1100", "e0-110 1100"),
  ] {
    operator.ask("QUEUE crash0-100 {queue}", "OK")
    sites[0].before.hear("WARN crash0-0 3000 900 {first_exit} Crash")
    sites[1].before.hear("WARN crash0-100 3000 {queue} {second_exit} Crash")
  }

  // Every site but the first is cleared. The signs past the incidents have heard nothing.
  for edit site in sites[1..] {
    operator.ask("CLEAR {site.name}", "OK")
    site.before.hear("CLEAR {site.name}")
    site.past.ask("PING", "PONG")
  }

  // The longest queue allowed reaches almost every road, and it outlasts a kill.
  operator.ask("QUEUE crash0-0 1000000", "OK")
  sites[0].before.hear("WARN crash0-0 3000 1000000 - - Crash")
  _ = exec.stop(broker, :kill, 10s)
  restarted = start_broker(sign_port, operator_port)
  var sign = Client(sign_port, "SIGN r0-5 0", "OK 1")
  sign.hear("WARN crash0-0 3000 1000000 - - Crash")

  operator = Client(operator_port, "AUTH 0123456789abcdef", "OK")
  check_far_incident(edit operator, sign_port)

  if exec.stop(restarted, :term, 10s) is not :exited(0) { panic("the broker didn't stop cleanly") }
}
