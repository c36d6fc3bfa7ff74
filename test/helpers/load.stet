// Loads the built broker with incidents and signs. Whatever it has accepted, no sign may be cut
// off, and every incident can be cleared.
import ./broker { Client, sign_in, sign_port }

// `owed` is the incidents that it was warned of, and hasn't heard the clear for.
pub type Sign { client: Client, owed: Set<Text> = Set() }

// The sign acts on all that it has been sent. This panics if it has been cut off.
fn Sign.read_to_pong(edit self) {
  loop {
    line = @client.next_line()
    match line.words().list() {
      ["WARN", name, ..] => @owed.add(name)
      ["DROP", _] => {}
      ["CLEAR", name] => if not @owed.swap_remove(name) { panic("a clear wasn't owed") }
      ["PONG"] => return
      else => panic("a sign heard `{line}`")
    }
  }
}

// What the broker has accepted, and the places of the signs that it has refused.
pub data Load { open: List<Text> = [], signs: List<Sign> = [], refused: List<Text> = [] }

// They all connect at once, as after a restart.
pub fn Load.connect(edit self, places: [Text]) {
  var clients = List<Client>()
  for place in places {
    client = Client.connect(sign_port())
    client.say("SIGN {place}")
    clients.push(client)
  }

  for at, client in take clients {
    var sign = Sign { client }
    reply = sign.client.next_line()
    if reply.starts_with("OK ") {
      @signs.push(sign)
    } else if reply == "ERR full" {
      @refused.push(places[at])
    } else {
      panic("a new sign got `{reply}`")
    }
  }
}

// Each is a name, and the rest of its OPEN. Returns false at the first that's refused.
pub fn Load.open_all(edit self, incidents: [(Text, Text)], is_batch: Bool) -> Bool {
  var operator = sign_in()
  requests = incidents.map(((name, rest)) => "OPEN {name} {rest}")
  if is_batch { operator.say(requests.join("\n")) }
  for at, request in requests {
    if not is_batch { operator.say(request) }
    reply = operator.next_line()
    if reply == "ERR down" { return false }
    if reply != "OK" { panic("an OPEN got `{reply}`") }
    @open.push(incidents[at].0)
  }

  true
}

pub fn Load.catch_up(edit self) {
  for sign in @signs { sign.client.say("PING") }
  for edit sign in @signs { sign.read_to_pong() }
}

pub fn Load.expect_all_can_be_cleared(edit self) {
  @catch_up()
  if @open.size < 4 or not @signs.any(sign => not sign.owed.is_empty()) {
    panic("the broker accepted too little")
  }

  var operator = sign_in()
  (first, other) = (@open[0], @open[3])
  for request in ["QUEUE {other} 0", "RANGE {other} 0 -", "DIVERT {other} -", "CLEAR {first}"] {
    operator.ask(request, "OK")
  }

  @catch_up()
  if @signs.any(sign => sign.owed.has(first)) { panic("a sign didn't hear the first clear") }
  for name in @open[1..] { operator.ask("CLEAR {name}", "OK") }
  operator.ask("LIST", "OK 0")
  @catch_up()
  if @signs.any(sign => not sign.owed.is_empty()) { panic("a sign didn't hear a clear") }
  Console.print("{@open.size} incidents and {@signs.size} signs, with {@refused.size} refused")
}

pub fn Load.expect_room_for_a_refused_sign(self) {
  if @refused.first() is some(place) { _ = Client(sign_port(), "SIGN {place}", "OK 0") }
}
