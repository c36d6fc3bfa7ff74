// Loads the built broker with incidents and signs. Whatever it has accepted, no sign may be cut
// off, and every incident can be cleared.
import ./broker { sign_in }
import ./grid { Spot }
import ./signs { Sign }

// What the broker has accepted, and the places of the signs that it has refused.
pub data Load { open: List<Text> = [], signs: List<Sign> = [], refused: List<Spot> = [] }

// They all connect at once, as after a restart.
pub fn Load.connect(edit self, spots: [Spot]) {
  signs = spots.map(spot => Sign.subscribe(spot))
  for connected in take signs {
    var sign = connected
    if sign.read_reply() is none { @refused.push(sign.spot) } else { @signs.push(sign) }
  }
}

// Each is a name, and the rest of its OPEN. Returns false at the first that's refused.
pub fn Load.open_all(edit self, incidents: [(Text, Text)], is_batch: Bool) -> Bool {
  var operator = sign_in()
  requests = incidents.map(((name, rest)) => "OPEN {name} {rest}")
  if is_batch { operator.say(requests.join("\n")) }
  for at, request in requests {
    if not is_batch { operator.say(request) }
    reply = operator.next_line()
    if reply == "ERR down" { return false }
    if reply != "OK" { panic("an OPEN got `{reply}`") }
    @open.push(incidents[at].0)
  }

  true
}

pub fn Load.catch_up(edit self) {
  for sign in @signs { sign.client.say("PING") }
  for edit sign in @signs { sign.read_to_pong() }
}

pub fn Load.expect_all_can_be_cleared(edit self) {
  @catch_up()
  if @open.size < 4 or not @signs.any(sign => not sign.owed.is_empty()) {
    panic("the broker accepted too little")
  }

  var operator = sign_in()
  (first, other) = (@open[0], @open[3])
  for request in ["QUEUE {other} 0", "RANGE {other} 0 -", "DIVERT {other} -", "CLEAR {first}"] {
    operator.ask(request, "OK")
  }

  @catch_up()
  if @signs.any(sign => sign.owed.has(first)) { panic("a sign didn't hear the first clear") }
  for name in @open[1..] { operator.ask("CLEAR {name}", "OK") }
  operator.ask("LIST", "OK 0")
  @catch_up()
  if @signs.any(sign => not sign.owed.is_empty()) { panic("a sign didn't hear a clear") }
  Console.print("{@open.size} incidents and {@signs.size} signs, with {@refused.size} refused")
}

pub fn Load.expect_room_for_a_refused_sign(self) {
  var sign = Sign.subscribe(@refused.first() else return)
  sign.client.hear("OK 0")
}
