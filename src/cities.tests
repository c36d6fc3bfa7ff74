// Cities and incidents that several modules' tests share.
import ./incidents { City, Incident, Range }
import ./network_file
import ./words { Metres, Name, Position }

pub fn city_of(roads: Str, warning_distance: Metres = 5_000) -> City {
  City { network: Frozen.of(network_file.parse(roads)), warning_distance }
}

pub fn crash_at(road: Name, offset: Metres) -> Incident {
  Incident { id: "1", position: Position { road, offset }, queue: 0, message: "Crash" }
}

pub fn far_incident(road: Name, offset: Metres, queue: Metres) -> Incident {
  Incident { ..crash_at(road, offset), queue, range: Range { least: 1_000_000 } }
}

// Two lanes of 30 km run side by side, and then join. Each road has an exit every `gap` metres. On
// the first `parks` metres of `in` and `left`, each has a second name, which is Park.
pub fn long_city(gap: Int, parks: Int = 0) -> City {
  var text = "road in s a 30000\nroad left a b 30000\nroad right a b 30000\nroad out b z 30000\n"
  for road in ["in", "left", "right", "out"] {
    for offset in 0..30_000 by gap { text.add("exit {road}{offset} {road} {offset}\n") }
  }

  for road in ["in", "left"] {
    for offset in 0..parks by gap { text.add("exit Park {road} {offset}\n") }
  }

  city_of(text)
}
