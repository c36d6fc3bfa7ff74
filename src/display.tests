// Each incident is its name, its id and whether it's in range. Returns what the sign hears.
fn Display.hear(edit self, open: [(Name, IncidentId, Bool)]) -> Text {
  ids = Map.of(open, ((name, id, _)) => (name, id))
  var wanted: Warnings = Map()
  for (name, id, is_in_range) in open {
    if is_in_range {
      wanted[name] = Warning { id, distance: 9, queue: 0, exit: none, message: "Crash" }
    }
  }

  @update(wanted, name => ids.get(name)).lines().join("")
}

test "a warning is dropped once, comes back, and is cleared once" {
  var display = Display()
  expect display.hear([("c", "1", false)]) == ""
  for _ in 0..2 {
    expect display.hear([("c", "1", true)]) == "WARN c 9 0 - - Crash\n"
    expect display.hear([("c", "1", false)]) == "DROP c\n"
    expect display.hear([("c", "1", false)]) == ""
  }

  expect display.hear([]) == "CLEAR c\n"
  expect display.hear([]) == ""
}

test "a sign hears the clear even if another incident has taken the name, in range or not" {
  (was_in_range, is_in_range) = (each(true, false), each(true, false))
  var display = Display()
  _ = display.hear([("c", "1", true)])
  _ = display.hear([("c", "1", was_in_range)])
  expect display.hear([("c", "2", is_in_range)])
    == if is_in_range { "CLEAR c\nWARN c 9 0 - - Crash\n" } else { "CLEAR c\n" }
  expect display.hear([]) == if is_in_range { "CLEAR c\n" } else { "" }
}

test "in one update, clears come first, then drops, then warnings" {
  var display = Display()
  _ = display.hear([("b", "1", true), ("c", "2", true)])
  expect display.hear([("a", "3", true), ("b", "1", false)])
    == "CLEAR c\nDROP b\nWARN a 9 0 - - Crash\n"
}
