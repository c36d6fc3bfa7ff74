// A square city where all drives tie.

// Junction X_Y has a road of 200 m to each neighbor, and every fifth has an exit on each of those.
pub fn network_text(side: Int) -> Text {
  var text = ""
  for x in 0..side {
    for y in 0..side {
      for (out, back, next_x, next_y) in [("e", "w", x + 1, y), ("n", "s", x, y + 1)] {
        if next_x == side or next_y == side { continue }
        text.add("road {out}{x}_{y} {x}_{y} {next_x}_{next_y} 200\n")
        text.add("road {back}{x}_{y} {next_x}_{next_y} {x}_{y} 200\n")
        if (x + y) % 5 != 0 { continue }
        for way in [out, back] { text.add("exit X{way}{x}_{y} {way}{x}_{y} 50\n") }
      }
    }
  }

  text
}

// The start of the road that runs east from junction X_Y.
pub data Spot { x: Int, y: Int }

pub fn Spot.road(self) -> Text { "e{@x}_{@y}" }

// The places of 9,025 signs that are close together, on a grid whose side is 158.
pub fn crowd() -> List<Spot> {
  List.filled_by(95 * 95, i => Spot { x: 30 + i / 95, y: 30 + i % 95 })
}
