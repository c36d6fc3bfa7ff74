// How much work a change or a PING may take. Rule 12 of NOTES.md rests on these.
import runtime
import server/scenarios { start }
import /src/main { arguments, city, with_broker }
import ./helpers/clients { operate, receive, send, subscribe }
import ./helpers/steps { Step, request_for }

with scenarios

// A scene takes no time, but its work is counted, and the count is the same on any machine.
fn work_of(action: fn()) -> Int {
  before = runtime.read(:test_steps) else panic("only a test can count its work")
  action()
  (runtime.read(:test_steps) else panic("only a test can count its work")) - before
}

// Restarts on the city, with a lane of 3 km beside it. That has 600 roads, and is joined to
// nothing.
fn start_with_lane() {
  var text = city.utf8_lossy()
  for i in 0..600 {
    text.add("road lane{i} lane{i} lane{i + 1} 5\n")
    if i % 60 == 0 { text.add("exit Lane{i} lane{i} 5\n") }
  }

  scenarios.write_file("lane.roads", text)
  start(arguments("lane.roads"))
}

fn lane_request_for(step: Step) -> Text {
  match step {
    :publish(name, spot, queue) => "PUBLISH n{name} lane{599 - spot * 100} 0 {queue * 700} Crash"
    :divert(name, exit) => "DIVERT n{name} Lane{exit * 60}"
    else => request_for(step)
  }
}

// Makes the changes on the lane and undoes them. Returns the work that each took.
fn work_on_lane(steps: [Step]) -> List<Int> {
  requests = steps.map(lane_request_for) + List.filled_by(3, name => "CLEAR n{name}")
  requests.map(request => work_of(() => _ = operate(request)))
}

fn publish_many(position: Str) {
  requests = List.filled_by(30, i => "PUBLISH many{i} {position} {i * 10} Crash")
  expect operate(requests.join("\n")) == "OK\n".repeat(30)
}

test "a change that's near no sign takes about as much work as if no signs were connected" (
  steps: [Step; 5],
) {
  with_broker(() => {
    start_with_lane()
    publish_many("upper-2 1500")
    alone = work_on_lane(steps)
    signs = List.filled_by(10, i => "ramp {i}")
    for sign in signs { expect subscribe(sign).starts_with("OK 30\n") }
    for at, work in work_on_lane(steps) { expect work <= alone[at] * 5 / 4 }
    for sign in signs { expect receive(sign) == "" }
  })
}

test "a PING takes about as much work as with no incidents, whatever the sign has heard" (
  steps: [Step; 5],
) {
  with_broker(() => {
    expect subscribe("ramp 0") == "OK 0\n"
    ping_work = work_of(() => expect send("ramp 0", "PING\n") == "PONG\n")
    publish_many("upper-2 1500")
    for step in steps {
      _ = operate(request_for(step))
      _ = receive("ramp 0")
      expect work_of(() => expect send("ramp 0", "PING\n") == "PONG\n") <= ping_work * 3 / 2
    }
  })
}

// Waking a sign and sending it a line takes about 19,000. Following this drive would take 70,000
// more.
test "each sign adds a little work to a change, however long its drive is" (steps: [Step; 5]) {
  with_broker(() => {
    start_with_lane()
    expect subscribe("lane0 0") == "OK 0\n"
    with_one = work_on_lane(steps)
    for i in 1..10 { expect subscribe("lane{i} 0") == "OK 0\n" }
    for at, work in work_on_lane(steps) { expect work <= with_one[at] + 9 * 40_000 }
  })
}
