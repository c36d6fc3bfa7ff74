// A square city where all drives tie.

// Junction X_Y has a road of 200 m to each neighbor, and every fifth has an exit on each of those.
pub fn network_text(side: Int) -> Text {
  var text = ""
  for x in 0..side {
    for y in 0..side {
      for (out, back, next_x, next_y) in [("e", "w", x + 1, y), ("n", "s", x, y + 1)] {
        if next_x == side or next_y == side { continue }
        text.add("road {out}{x}_{y} {x}_{y} {next_x}_{next_y} 200\n")
        text.add("road {back}{x}_{y} {next_x}_{next_y} {x}_{y} 200\n")
        if (x + y) % 5 != 0 { continue }
        for way in [out, back] { text.add("exit X{way}{x}_{y} {way}{x}_{y} 50\n") }
      }
    }
  }

  text
}
