// Handles an operator's connection. A change gets its reply only once it's on disk.
import error
import server/listener
import server/rules
import ./incidents { City, Incident }
import ./network { PlaceError }
import ./rejection { Rejection }
import ./state { database }
import ./words { Message, Name, parse_metres, parse_position }

const max_line_size = 1_024

pub const options: listener.Options = listener.Options {
  max_connections: 256,
  idle_timeout: 10m,
  request_read_timeout: 30s,
  shutdown_timeout: 4s,
  files_per_connection: 0,
}

type Request = publish(name: Name, incident: Incident)

fn parse_request(line: [u8]) -> Request? {
  parts = (try line.utf8()).words().list()
  match parts {
    ["PUBLISH", name, road, offset, queue, ..] => {
      incident = Incident {
        position: try parse_position(road, offset),
        queue: try parse_metres(queue),
        message: try Message.of(parts[5..].join(" ")),
      }

      :publish(try Name.of(name), incident)
    }
    else => none
  }
}

pub fn handle_connection(edit connection: listener.Connection, city: City) {
  loop {
    connection.mark_idle()  // A shutdown doesn't wait for a connection that is between requests.
    line = connection.read_line(max_line_size)

    // The client may be speaking another protocol, so its later lines mustn't run as requests.
    request = parse_request(line) else return connection.send("ERR bad_request\n")
    reply = respond(request, city) catch e {
      match e {
        Rejection(reason) => "ERR {reason.name}\n"
        PlaceError(reason) => "ERR {reason.name}\n"
        error.Error(failure) => {
          Log.line("can't save a change: {failure}")
          return connection.send("ERR down\n")
        }
      }
    }

    connection.send(reply)
  }
}

fn respond(request: Request, city: City) -> Text {
  match request {
    :publish(name, incident) => {
      database.change(rules.no_caller(), (state, _) => state.publish(city, name, incident))
    }
  }

  "OK\n"
}
