// Handles a sign's connection. Nothing is queued for a sign. When it's woken, its task compares
// what the sign should be showing with what it has been sent, so a slow sign skips ahead and holds
// up nobody.
import server/listener
import ./dispatcher { Subscription }
import ./display { Display, News }
import ./incidents { City, Warning }
import ./words { Name, Position, parse_position }

const max_line_size = 256

pub const options: listener.Options = listener.Options {
  request_read_timeout: 30s,
  shutdown_timeout: 4s,
  files_per_connection: 0,
}

fn parse_subscription(line: [u8]) -> Position? {
  ["SIGN", road, offset] = (try line.utf8()).words().list() else return none
  parse_position(road, offset)
}

pub fn handle_connection(edit connection: listener.Connection, city: City) {
  // **No news is dropped.** Unless the connection fails, each update's lines are sent.
  claim if succeeds {
    after Display.update returned news {
      any listener.Connection.send(_, bytes) returned _ { bytes.ends_with(news.lines().join("")) }
    }
  }

  // That happens before it waits for the next change.
  claim before listener.Connection.read_line_or(_, _, _, _) {
    Display.update returned _
      and after Display.update returned news {
        any listener.Connection.send(_, bytes) returned _ { bytes.ends_with(news.lines().join("")) }
      }
  }

  // A new display would forget what the sign was sent, and so leave out its clears.
  claim Display.new.calls.size <= 1

  connection.mark_idle()
  line = connection.read_line(max_line_size)
  position = parse_subscription(line) else return connection.send("ERR bad_request\n")
  sign = city.network.locate(position) catch reason {
    return connection.send("ERR {reason.name}\n")
  }

  connection.idle_timeout = forever  // A sign may only listen. TCP keepalive drops a dead one.
  subscription = dispatcher.subscribe(sign)
  var display = Display()
  first = catch_up(edit display, subscription)
  connection.send("OK {first.warnings.size}\n{first.lines().join("")}")

  loop {
    connection.mark_idle()
    request =
      connection.read_line_or(max_line_size, subscription.key(), () => subscription.is_due())
    if subscription.is_due() {
      news = catch_up(edit display, subscription)
      connection.send(news.lines().join(""))
    }

    if request is some(words) {
      if words != "PING" { return connection.send("ERR bad_request\n") }
      connection.send("PONG\n")
    }
  }
}

fn catch_up(edit display: Display, subscription: Subscription) -> News {
  (state, warnings) = subscription.take_warnings()
  display.update(warnings, name => state.id_of(name))
}
