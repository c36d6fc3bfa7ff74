import ./incidents { City, Incident }
import ./network_file
import ./words { Position }

// A grid of ten by ten junctions, where all drives tie. Each road east has an exit halfway along.
fn grid_incident(diversion: Name? = none) -> Frozen<Mapped> {
  var text = "road in s j0-0 5\nroad out j9-9 z 5\n"
  for a in 0..=9 {
    for b in 0..9 {
      text.add("road east{b}-{a} j{b}-{a} j{b + 1}-{a} 100\nexit E{b}-{a} east{b}-{a} 50\n")
      text.add("road north{a}-{b} j{a}-{b} j{a}-{b + 1} 100\n")
    }
  }

  city = City { network: Frozen.of(network_file.parse(text)), warning_distance: 5_000 }
  position = Position { road: "out", offset: 5 }
  Frozen.of(Mapped(city, Incident { id: "1", position, queue: 0, message: "Crash", diversion }))
}

const entry = Place { road: 0, offset: 0 }

fn place_of(mapped: Mapped, road: Name) -> Place {
  mapped.approach.network.locate(Position { road, offset: 50 })
}

test "a guide gives the last open exit, or the diversion if that's open" {
  (diversion, jammed_roads, name, distance) = each<(Name?, List<Name>, Name, Int)>(
    (none, [], "E8-9", 1_755),
    (none, ["east8-9"], "E7-9", 1_655),
    (none, ["east8-9", "east7-9"], "E8-8", 1_655),
    ("E2-3", [], "E2-3", 555),
    ("E2-3", ["east2-3"], "E8-9", 1_755),
  )
  mapped = grid_incident(diversion)
  jammed = jammed_roads.map(road => place_of(mapped, road))
  guide = Guide(mapped, exit => jammed.has(exit))
  exit = guide.last_useful_exit(entry, 1_810, exit => jammed.has(exit)) else panic("there's none")
  expect (exit.name, exit.distance) == (name, distance)
}

// Otherwise every queue in its range would put it out of date.
test "a guide only depends on the exits that are the best from a junction, or would be if open" {
  mapped = grid_incident()
  guide = Guide(mapped, exit => exit == place_of(mapped, "east8-9"))
  expect guide.depends_on(place_of(mapped, each<Name>("east8-9", "east7-9", "east8-8")))
  expect not guide.depends_on(place_of(mapped, each<Name>("east6-9", "east7-8", "east0-0")))
}
