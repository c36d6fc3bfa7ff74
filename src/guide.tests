// Which exit a guide gives, on networks that are too large for the model.
import ./cities { city_of, crash_at, far_incident, long_city }
import ./exits { Advice }
import ./incidents { Incident, Range }
import ./lookup { fresh_warnings }
import ./state { empty_state }
import ./words { Position }

const entry = Place { road: 0, offset: 0 }

// A grid of ten by ten junctions, where all drives tie. Each road east has an exit halfway along.
// Returns the guide to an incident at the far corner, when the exits on those roads are jammed.
fn grid_guide(diversion: Name?, jammed: [Name]) -> (Guide, State) {
  var text = "road in s j0-0 5\nroad out j9-9 z 5\n"
  for a in 0..=9 {
    for b in 0..9 {
      text.add("road east{b}-{a} j{b}-{a} j{b + 1}-{a} 100\nexit E{b}-{a} east{b}-{a} 50\n")
      text.add("road north{a}-{b} j{a}-{b} j{a}-{b + 1} 100\n")
    }
  }

  city = city_of(text)
  crash = Incident { ..crash_at("out", 5), diversion }
  var state = empty_state()
  for road in jammed {
    state.publish(city, road, Incident { ..crash, position: Position { road, offset: 50 } })
  }

  (Guide(Frozen.of(Mapped(city, crash)), state), state)
}

fn place_of(mapped: Mapped, road: Name) -> Place {
  mapped.approach.network.locate(Position { road, offset: 50 })
}

test "a guide gives the last open exit, or the diversion if that's open" {
  (diversion, jammed_roads, name, distance) = each<(Name?, List<Name>, Name, Int)>(
    (none, [], "E8-9", 1_755),
    (none, ["east8-9"], "E7-9", 1_655),
    (none, ["east8-9", "east7-9"], "E8-8", 1_655),
    ("E2-3", [], "E2-3", 555),
    ("E2-3", ["east2-3"], "E8-9", 1_755),
  )
  (guide, state) = grid_guide(diversion, jammed_roads)
  exit = guide.last_useful_exit(entry, 1_810, state) else panic("there's none")
  expect (exit.name, exit.distance) == (name, distance)
}

// Otherwise every queue in its range would put it out of date.
test "a guide only depends on the exits that are the best from a junction, or would be if open" {
  (guide, _) = grid_guide(none, ["east8-9"])
  expect guide.depends_on(place_of(guide.mapped, each<Name>("east8-9", "east7-9", "east8-8")))
  expect not guide.depends_on(place_of(guide.mapped, each<Name>("east6-9", "east7-8", "east0-0")))
}

test "of two exits that are equally far, on one road or at a junction, the first by bytes wins" {
  (first, second) =
    each(("Early", "Late"), ("Zoo", "airport"), ("10", "9"), ("A", "A1"), ("z", "Ö"))
  (place, other) = each(("a 10", "b 0"), ("b 0", "a 10"), ("a 7", "a 7"))
  lines = each(
    "exit {first} {place}\nexit {second} {other}",
    "exit {second} {other}\nexit {first} {place}",
  )
  roads = "road a x y 10\nroad b y z 10\n{lines}"
  city = city_of(roads, warning_distance: 20)
  var state = empty_state()
  state.publish(city, "crash", crash_at("b", 5))
  expect fresh_warnings(state, Place { road: 0, offset: 0 })["crash"].exit?.name == first
}

test "the advice goes back past all the exits in another incident's very long queue" {
  city = long_city(100)
  var state = empty_state()
  state.publish(city, "far", far_incident("out", 29_000, 0))
  state.publish(city, "jam", far_incident("out", 30_000, 80_000))
  expect fresh_warnings(state, Place { road: 0, offset: 0 })["far"].exit?.name == "in9900"
}

test "a far diversion is suggested until another incident's queue covers it" {
  (diversion, last) = each<(Name, Int)>(("in7000", 7_000), ("Park", 49_000))
  city = long_city(1_000, parks: 20_000)
  sign = Place { road: 0, offset: 0 }
  var state = empty_state()
  state.publish(city, "far", far_incident("out", 30_000, 10_000))
  state.set_diversion(city, "far", diversion)
  expect fresh_warnings(state, sign)["far"].exit == Advice { name: diversion, distance: last }

  state.publish(city, "jam", Incident { ..far_incident("left", 20_000, 49_000), range: Range {} })
  expect fresh_warnings(state, sign)["far"].exit?.name == "out19000"
}

test "hundreds of exits may have the diversion's name, or none that's ahead" {
  (diversion, suggested) = each<(Name, Name)>(("Park", "Park"), ("in0", "out19900"))
  city = long_city(100, parks: 20_000)
  var state = empty_state()
  state.publish(city, "far", far_incident("out", 30_000, 10_000))
  state.set_diversion(city, "far", diversion)
  expect fresh_warnings(state, Place { road: 0, offset: 0 })["far"].exit?.name == suggested
}
