import ./network_file
import ./words { Name, Position }

const city: [u8] = embed "../examples/city.roads"

// The distance from a sign to an incident, each of which is a road's name and an offset.
fn distance(
  roads: [u8],
  sign: (Name, Metres),
  incident: (Name, Metres),
  limit: Metres = 5_000,
) -> Metres? {
  network = network_file.parse(roads.utf8_lossy())
  start = network.locate(Position { road: sign.0, offset: sign.1 })
  target = network.locate(Position { road: incident.0, offset: incident.1 })
  walk_back(Frozen.of(network), target, limit).distance_from(start)
}

test "the walk goes up the road and down the ramp, but not along the deck below" {
  expect distance(city, ("upper-2", 500), ("upper-2", 1_500)) == 1_000
  expect distance(city, ("upper-1", 1_000), ("upper-2", 1_500)) == 4_500
  expect distance(city, ("lower-1", 3_000), ("upper-2", 1_500)) == 2_900
  expect distance(city, ("lower-2", 1_400), ("upper-2", 1_500)) is none
}

test "a sign that's past the incident is only reached around a loop" {
  expect distance(city, ("upper-2", 1_500), ("upper-2", 1_500)) == 0
  expect distance(city, ("upper-2", 1_501), ("upper-2", 1_500)) is none
  expect distance(city, ("ring-north", 701), ("ring-north", 700)) == 2_999
  expect distance("road loop a a 100", ("loop", 60), ("loop", 50)) == 90
}

test "the limit includes its last metre" {
  expect distance(city, ("upper-1", 500), ("upper-2", 1_500)) == 5_000
  expect distance(city, ("upper-1", 499), ("upper-2", 1_500)) is none
  expect distance(city, ("upper-3", 999), ("upper-3", 6_000)) is none
}

test "a way through more junctions wins if it's shorter" {
  roads =
    "road in a b 10\nroad long b e 50\nroad x b c 10\nroad y c d 10\nroad z d e 10\nroad out e f 9"
  expect distance(roads, ("in", 0), ("out", 5)) == 45
}
