// A sign on the grid, connected to the built broker.
import ./broker { Client, sign_port }
import ./grid { Spot }

// `owed` is the incidents that it was warned of, and hasn't heard the clear for.
pub data Sign { spot: Spot, client: Client, owed: Set<Text> = Set() }

// It doesn't wait for the reply, so that many signs can subscribe at once.
pub fn Sign.subscribe(spot: Spot) -> Sign {
  client = Client.connect(sign_port())
  client.say("SIGN {spot.road()} 0")
  Sign { spot, client }
}

// Reads that reply. Returns how many warnings follow it, or none if the broker is full.
pub fn Sign.read_reply(edit self) -> Int? {
  reply = @client.next_line()
  if reply == "ERR full" { return none }
  reply.strip_prefix("OK ")?.to_int() else panic("a new sign got `{reply}`")
}

// The sign acts on all that it has been sent. This panics if it has been cut off.
pub fn Sign.read_to_pong(edit self) {
  loop {
    line = @client.next_line()
    match line.words().list() {
      ["WARN", name, ..] => @owed.add(name)
      ["DROP", _] => {}
      ["CLEAR", name] => if not @owed.swap_remove(name) { panic("a clear wasn't owed") }
      ["PONG"] => return
      else => panic("a sign heard `{line}`")
    }
  }
}
