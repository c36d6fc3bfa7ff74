// Handles a sign's connection. Nothing is queued for a sign. When it's woken, its task compares
// what the sign should be showing with what it has been sent, so a slow sign skips ahead and holds
// up nobody.
import tasks
import server/listener
import ./dispatcher { Dispatch, Subscription }
import ./display { Display, News }
import ./incidents { City, Warning }
import ./memory
import ./network { Place }
import ./words { Name, Position, parse_position }

const max_line_size = 256

pub const options: listener.Options = listener.Options {
  request_read_timeout: 30s,
  shutdown_timeout: 4s,
  files_per_connection: 0,
}

fn parse_subscription(line: [u8]) -> Position? {
  ["SIGN", road, offset] = (try line.utf8()).words().list() else return none
  parse_position(road, offset)
}

pub fn handle_connection(edit connection: listener.Connection, city: City) {
  // **No news is dropped.** Unless the connection fails, each update's lines are sent.
  claim if succeeds {
    after Display.update returned news {
      any listener.Connection.send(_, bytes) returned _ { bytes.ends_with(news.lines().join("")) }
    }
  }

  // That happens before it waits for the next change.
  claim before listener.Connection.read_line_or(_, _, _, _) {
    Display.update returned _
      and after Display.update returned news {
        any listener.Connection.send(_, bytes) returned _ { bytes.ends_with(news.lines().join("")) }
      }
  }

  // A new display would forget what the sign was sent, and so leave out its clears.
  claim Display.new.calls.size <= 1

  if not memory.has_room_for_caller(city) { return refuse(edit connection) }
  connection.mark_idle()
  line = connection.read_line(max_line_size)
  position = parse_subscription(line) else return connection.send("ERR bad_request\n")
  sign = city.network.locate(position) catch reason {
    return connection.send("ERR {reason.name}\n")
  }

  connection.idle_timeout = forever  // A sign may only listen. TCP keepalive drops a dead one.
  subscription = subscribe(city, sign) else return refuse(edit connection)
  var display = Display()
  connection.send(first_update(edit display, subscription))

  loop {
    connection.mark_idle()
    request =
      connection.read_line_or(max_line_size, subscription.key(), () => subscription.is_due())
    if subscription.is_due() { connection.send(next_update(edit display, subscription)) }
    if request is some(words) {
      if words != "PING" { return connection.send("ERR bad_request\n") }
      connection.send("PONG\n")
    }
  }
}

// Returns none if memory is too short. Otherwise the sign will hear of every confirmed change.
fn subscribe(city: City, place: Place) -> Subscription? {
  // It makes one guide at a time, so the first sign near hundreds of incidents holds up nobody.
  loop {
    dispatcher.refresh()
    if not memory.has_room_for_sign(city) { return none }
    if not Dispatch.add_guide_near(place) or not tasks.yield_now() { break }
  }

  memory.note_admitted_sign()
  Dispatch.join(place)
}

// The listener would keep the connection for seconds, and a crowd of those would take memory too.
fn refuse(edit connection: listener.Connection) {
  memory.note_refused_sign()
  connection.send("ERR full\n")
  connection.flush()
  Net.close(connection.socket)
}

// These return just the text, which is then all that a slow sign holds while it's being sent.
fn first_update(edit display: Display, subscription: Subscription) -> Text {
  news = catch_up(edit display, subscription)
  "OK {news.warnings.size}\n{news.lines().join("")}"
}

fn next_update(edit display: Display, subscription: Subscription) -> Text {
  catch_up(edit display, subscription).lines().join("")
}

fn catch_up(edit display: Display, subscription: Subscription) -> News {
  (state, warnings) = subscription.take_warnings()
  display.update(warnings, name => state.id_of(name))
}
