// The limit on open incidents, and the store's rules for the map.
import error
import system { FakeDisk }
import server/rules
import ./cities { city_of, crash_at }
import ./lookup { fresh_warnings }
import ./words { Position }

pub fn empty_state() -> State { State {} }

// This lets other modules' tests move an incident, or divert it to an exit that the network lacks.
pub fn overwrite(edit state: State, city: City, name: Name, incident: Incident) {
  state.put(city, name, incident)
}

fn crash_on_one_road() -> (City, Incident) {
  (city_of("road r a b 9", warning_distance: 5), crash_at("r", 5))
}

// Whether the store's rules allow this edit of a state that has one incident, named "crash".
fn is_allowed(make_edit: fn(edit State, City, Incident)) -> Bool {
  (city, crash) = crash_on_one_road()
  var before = State {}
  before.publish(city, "crash", crash)

  var after = copy before, tx = saved_state.fake_tx("", Moment.epoch())
  make_edit(edit after, city, crash)
  saved_state.run_rules(before, after, edit tx)
  tx.broken_rule is none
}

test "there's room for another incident once one has cleared" {
  (city, crash) = crash_on_one_road()
  var state = State {}
  for i in 0..1_000 { state.publish(city, "n{i}", crash) }
  expect state.publish(city, "extra", crash) fails Rejection.too_many
  expect fresh_warnings(state, Place { road: 0, offset: 0 }).size == 1_000  // They all have one id.

  state.set_queue(city, "n7", 3)
  state.clear("n7")
  state.publish(city, "extra", crash)
}

// No request breaks these rules, so nothing else would notice if they allowed too much.
test "a change is refused if it leaves the map different from what's saved" {
  expect is_allowed((state, city, _) => state.set_queue(city, "crash", 3))
  expect is_allowed((state, city, crash) => state.publish(city, "fog", crash))
  expect is_allowed((state, _, _) => state.clear("crash"))

  expect not is_allowed((state, _, _) => state.incidents.remove("crash"))
  expect not is_allowed((state, _, _) => state.mapped.remove("crash"))
  expect not is_allowed((state, _, crash) => state.incidents.put("crash", Incident {
    ..crash,
    queue: 3,
  }))

  expect not is_allowed((state, _, crash) => {
    state.incidents.put("crash", Incident { ..crash, position: Position { road: "r", offset: 6 } })
  })

  expect not is_allowed((state, _, crash) => {
    state.incidents.remove("crash")
    state.incidents.put("fog", crash)
  })
}

test "the map may catch up with what's saved, but may not pass it or fall further behind" {
  saved = each(0..=3)
  (mapped_before, mapped_after) = (each(0..=saved), each(0..=5))
  (city, crash) = crash_on_one_road()
  var before = State {}
  for i in 0..saved { before.publish(city, "n{i}", crash) }
  for i in mapped_before..saved { before.mapped.remove("n{i}") }

  var after = copy before, tx = saved_state.fake_tx("", Moment.epoch())
  for i in mapped_before..mapped_after { after.mapped.put("n{i}", Frozen.of(Mapped(city, crash))) }
  for i in mapped_after..mapped_before { after.mapped.remove("n{i}") }
  saved_state.run_rules(before, after, edit tx)
  expect (tx.broken_rule is none) == (mapped_before <= mapped_after <= saved)
}

test "the store refuses to map an incident that isn't saved, and no sign hears of it"
    with Fs, Disk, FileInfo, FileControl = FakeDisk.new() {
  (city, crash) = crash_on_one_road()
  sign = Place { road: 0, offset: 0 }
  with saved_state.Store = database.open_in("data") {
    database.upkeep().run(() => {
      database.change(rules.no_caller(), (state, _) => state.publish(city, "crash", crash))
      shown = fresh_warnings(database.state(), sign)
      watch = database.watch(state => fresh_warnings(state, sign) != shown)

      expect database.change(rules.no_caller(), (state, _) => {
        state.mapped.put("ghost", Frozen.of(Mapped(city, crash)))
      }) fails error.Error { status: 500, .. }

      expect not watch.is_due() and fresh_warnings(database.state(), sign).keys() == ["crash"]
    })
  }
}
