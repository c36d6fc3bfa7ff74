// Which signs a change wakes, and that the guides which are kept stay right.
import ./cities { city_of, crash_at, far_incident, long_city }
import ./incidents { Incident, Range }
import ./lookup { fresh_warnings }
import ./state { empty_state, overwrite }
import ./words { Metres, Position }

type Few = Int where 0 <= it <= 3
type Short = Int where 0 <= it <= 12

// The model's roads are too short to have more than a few exits each.
test "the guides that are kept never change a warning, and a sign is woken if one has changed" (
  density: Few,
  parks: Few,
  steps: [(Bool, Few, Few, Short, Short, Few?); 8],
) {
  city = long_city([7_000, 1_000, 250, 100][density], parks * 10_000)
  sign = Place { road: 0, offset: 0 }
  var state = empty_state(), shown: Warnings = Map()
  with Dispatch = Dispatcher(city, Frozen.of(copy state)) {
    subscription = Dispatch.join(sign)
    for (moves, name, road, kilometres, queue, exit) in steps {
      if moves or not state.incidents.has("n{name}") {
        on: Name = "{["in", "left", "right", "out"][road]}"
        overwrite(edit state, city, "n{name}", far_incident(on, kilometres * 2_500, 0))
      }

      state.set_queue(city, "n{name}", queue * queue * 500)
      if exit is some(choice) {
        diversion = Name.of(["-", "Park", "right7000", "out21000"][choice])
        was = state.incidents.get("n{name}") else panic("it was just saved")
        overwrite(edit state, city, "n{name}", Incident { ..was, diversion })
      }

      Dispatch.move_to(Frozen.of(copy state))
      if subscription.is_due() { shown = subscription.take_warnings().1 }
      expect shown == fresh_warnings(state, sign)
    }
  }
}

test "a sign isn't woken for a queue in its incident's range, unless that changes its advice" {
  city = long_city(1_000)
  var state = empty_state()
  state.publish(city, "far", far_incident("out", 500, 0))
  with Dispatch = Dispatcher(city, Frozen.of(copy state)) {
    left = Dispatch.join(Place { road: 1, offset: 0 })
    right = Dispatch.join(Place { road: 2, offset: 0 })
    jam = Incident { ..far_incident("out", 0, 0), range: Range { least: 0 } }
    state.publish(city, "corner", jam)
    Dispatch.move_to(Frozen.of(copy state))
    expect left.take_warnings().1["far"].exit?.name == "left29000"
    expect right.take_warnings().1["far"].exit?.name == "right29000"

    position = Position { road: "right", offset: 29_500 }
    state.publish(city, "jam", Incident { ..jam, position, queue: 2_000 })
    Dispatch.move_to(Frozen.of(copy state))
    expect right.is_due() and not left.is_due()
  }
}

// No guide depends on Late, since Level beats it from the junction. And no shortest drive from the
// start of the side road takes that road.
test "a sign is woken when a queue takes an exit that only it would suggest" {
  (road, offset, name) = each<(Name, Metres, Name)>(("in", 10, "Late"), ("side", 0, "Side"))
  text = """
    road in a b 10
    road main b c 100
    road side b c 200
    exit Level main 0
    exit Late main 50
    exit Side side 50
    road out c d 10
    """
  city = city_of(text, warning_distance: 500)
  var state = empty_state()
  state.publish(city, "crash", crash_at("out", 5))
  state.set_diversion(city, "crash", "Level")
  with Dispatch = Dispatcher(city, Frozen.of(copy state)) {
    sign = Dispatch.join(city.network.locate(Position { road, offset }))
    expect sign.take_warnings().1["crash"].exit?.name == name

    on: Name = if name == "Late" { "main" } else { "side" }
    jam = Incident { ..far_incident(on, 50, 0), id: "2", range: Range { least: 0 } }
    state.publish(city, "jam", jam)
    Dispatch.move_to(Frozen.of(copy state))
    expect sign.is_due() and sign.take_warnings().1["crash"].exit is none
  }
}
