import ./network_file

// The proofs don't cover this, and without it the work would double at every block.
test "in a grid where all the drives tie, each road is followed once" {
  var text = "road in s j0-0 5\nroad out j9-9 z 5\n"
  for a in 0..=9 {
    for b in 0..9 {
      text.add("road east{a}-{b} j{b}-{a} j{b + 1}-{a} 100\n")
      text.add("road north{a}-{b} j{a}-{b} j{a}-{b + 1} 100\n")
    }
  }

  network = Frozen.of(network_file.parse(text))
  approach = approaches.walk_back(network, Place { road: 1, offset: 0 }, 5_000)
  legs = legs_from(approach, Place { road: 0, offset: 0 })
  expect legs.map(leg => leg.entry.road).sorted() == List.filled_by(182, road => road)
}
