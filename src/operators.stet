// Handles an operator's connection. A change gets its reply only once it's on disk.
import error
import semaphore
import tasks
import server/auth_throttle
import server/config
import server/listener
import server/rules
import server/saved_state
import ./dispatcher
import ./incidents { City, Incident, Range }
import ./memory
import ./network { PlaceError }
import ./rejection { Rejection }
import ./requests { Change, Request, parse_request }
import ./state { database }
import ./words { Metres, Name }

const max_line_size = 1_024
const max_token_size = 16_384  // the longest that OPERATOR_TOKENS may hold
const max_wait = 1m            // for a turn

pub const options: listener.Options = listener.Options {
  max_connections: 256,
  idle_timeout: 10m,
  request_read_timeout: 30s,
  shutdown_timeout: 4s,
  files_per_connection: 0,
}

// Requests take turns, or many could pass the check on memory before any of them had used it.
// That also makes LIST, RANGES and DIVERSIONS wait for a change whose reply was lost.
pub shared port Turns = semaphore.Semaphore

// Returns the operator's name. If there's none, the client has been told why.
fn sign_in(edit connection: listener.Connection, tokens: config.Tokens) -> Text? {
  connection.mark_idle()
  line = connection.read_line(max_line_size + max_token_size).utf8_lossy()
  ["AUTH", _, ..] = line.words().list() else {
    connection.send("ERR denied\n")
    return none
  }

  token = line.trim().trim_prefix("AUTH").trim()  // It may have spaces inside it.
  match auth_throttle.verify_token_text(connection.socket, token, tokens) {
    :valid(operator) => {
      connection.send("OK\n")
      return operator
    }
    :invalid => connection.send("ERR denied\n")
    :try_later => connection.send("ERR try_later\n")
  }

  none
}

pub fn handle_connection(edit connection: listener.Connection, city: City, tokens: config.Tokens) {
  // **Only operators make changes.** Nothing is saved until this connection's token is accepted.
  claim before save(_, _, _) { auth_throttle.verify_token_text returned :valid(_) }
  claim never uses saved_state.Database.change except [save]

  // Until then it's only sent a fixed refusal, so a stranger learns nothing of any token.
  claim before listener.Connection.send(_, bytes) {
    bytes == "ERR denied\n"
      or bytes == "ERR try_later\n"
      or auth_throttle.verify_token_text returned :valid(_)
  }

  // A request that has failed is never answered with `OK`.
  claim before listener.Connection.send(_, bytes) {
    bytes.starts_with("ERR ")
      or parse_request never called
      or (last respond returned answer and bytes == answer)
  }

  operator = sign_in(edit connection, tokens) else return
  loop {
    connection.mark_idle()  // A shutdown doesn't wait for a connection that is between requests.
    line = connection.read_line(max_line_size)

    // The client may be speaking another protocol, so its later lines mustn't run as requests.
    request = parse_request(line) else return connection.send("ERR bad_request\n")
    reply = in_turn(() => respond(request, city, operator)) catch e {
      match e {
        Rejection(reason) => "ERR {reason.name}\n"
        PlaceError(reason) => "ERR {reason.name}\n"
        tasks.CancelReason(_) => return connection.send("ERR down\n")
        error.Error(failure) => {
          Log.line("can't save a change: {failure}")
          return connection.send("ERR down\n")
        }
      }
    }

    connection.send(reply)
  }
}

// Fails without calling `f` if its turn doesn't come within `max_wait`.
fn in_turn<E>(f: fn() -> Text fails E) -> Text fails E | tasks.CancelReason {
  deadline = Clock.monotonic() + max_wait
  semaphore.with_permit(Turns, max_wait, () => {
    // A slow disk can hold up timers too, and then the turn may come before the timeout is seen.
    if Clock.monotonic() >= deadline { fail tasks.CancelReason.timed_out }
    f()
  })
}

fn respond(request: Request, city: City, operator: Str) -> Text {
  // **A change is only confirmed once the store has it on disk.**
  claim if succeeds and request is :change(_) { saved_state.Database.change returned _ }

  match request {
    :change(change) => {
      save(change, city, operator)
      "OK\n"
    }
    :list => listing(incident_line)
    :ranges => listing((name, incident) => range_line(name, incident, city))
    :diversions => listing(diversion_line)
  }
}

// It leaves out the incidents that have no line.
fn listing(line_for: fn(Name, Incident) -> Text?) -> Text {
  incidents = database.state().open_incidents()
  lines = incidents.filter_map(((name, incident)) => line_for(name, incident))
  "OK {lines.size}\n{lines.join("")}"
}

fn incident_line(name: Name, incident: Incident) -> Text {
  Incident { position, queue, message, .. } = incident
  "INCIDENT {name} {position.road} {position.offset} {queue} {message}\n"
}

fn range_line(name: Name, incident: Incident, city: City) -> Text {
  Range { least, lead } = incident.range
  "RANGE {name} {setting_word(least)} {setting_word(lead)} {city.warning_distance_of(incident)}\n"
}

fn diversion_line(name: Name, incident: Incident) -> Text? {
  exit = try incident.diversion
  "DIVERSION {name} {exit}\n"
}

fn setting_word(setting: Metres?) -> Text {
  if setting is some(metres) { "{metres}" } else { "-" }
}

fn save(change: Change, city: City, operator: Str) {
  dispatcher.refresh()  // so that the signs' share of the last change is counted
  if not memory.has_room_for_change(change, city) { fail error.new(507, "memory is nearly full") }
  database.change(rules.no_caller(), (state, tx) => {
    if memory.may_use_reserve(change, state, city) { tx.allow_when_full() }
    match change {
      :publish(name, position, queue, range, message) => {
        state.publish(city, name, Incident { id: tx.new_id(), position, queue, message, range })
        tx.log_after_commit("{operator} published {name} at {position.road} {position.offset}")
      }
      :set_queue(name, queue) => state.set_queue(city, name, queue)
      :set_range(name, range) => state.set_range(city, name, range)
      :set_diversion(name, exit) => state.set_diversion(city, name, exit)
      :clear(name) => {
        state.clear(name)
        tx.log_after_commit("{operator} cleared {name}")
      }
    }
  })
}
