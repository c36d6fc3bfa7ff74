// How a scene plays signs and operators.
import server/scenarios { write_bytes }
import /src/main { token }

// Sends text on the named connection, which stays open, and returns what arrives within a second.
pub fn send(connection: Str, text: Str) -> Text {
  write_bytes(connection, text, 1s).bytes().utf8_lossy()
}

pub fn receive(connection: Str) -> Text { send(connection, "") }

// Connects a sign at a position such as "upper-1 500", which is also the connection's name.
pub fn subscribe(sign: Str) -> Text { send(sign, "SIGN {sign}\n") }

// Signs in on a connection that stays open.
pub fn sign_in(connection: Str, given: Str = token) -> Text {
  scenarios.connect_to(connection, 9000)
  send(connection, "AUTH {given}\n")
}

// Makes one request as an operator, on a connection of its own.
pub fn operate(request: Str, connection: Str = "operator") -> Text {
  scenarios.connect_to(connection, 9000)
  reply = send(connection, "AUTH {token}\n{request}\n")
  scenarios.close(connection)
  reply.trim_prefix("OK\n")  // That's the answer to AUTH.
}

pub const long_message = "x".repeat(250)

// Makes a request for each of the incidents n0 to n399. Their warnings are more than a sign's
// connection can hold.
pub fn flood(request_about: fn(Str) -> Text) {
  requests = List.filled_by(400, i => request_about("n{i}") + "\n").join("")
  wanted = "OK\n".repeat(400)
  expect sign_in("flood") == "OK\n"
  replies =
    scenarios.write_bytes_until("flood", requests, 10s, reply => reply.bytes().size >= wanted.size)
  expect replies.bytes() == wanted
  scenarios.close("flood")
}

pub fn flood_the_ramp() { flood(name => "PUBLISH {name} ramp 100 0 {long_message}") }

pub fn lines_about(incident: Str, text: Str) -> List<Text> {
  text.lines().filter(line => line.words().get(1) == incident).map(line => "{line}")
}

// The lines that a sign is left showing once it has acted on these in order, sorted by name.
pub fn face_after(heard: Str) -> List<Text> {
  var face = Map<Text, Text>(), dropped = Set<Text>()
  for line in heard.lines() {
    match line.words().list() {
      ["WARN", name, ..] => {
        face[name] = line
        dropped.swap_remove(name)
      }
      ["DROP", name] => {
        expect face.swap_remove(name) is not none
        dropped.add(name)
      }
      ["CLEAR", name] => expect (face.swap_remove(name) is not none) != dropped.swap_remove(name)
      else => expect line.starts_with("OK ")
    }
  }

  face.values().sorted()
}
