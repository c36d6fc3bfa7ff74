// What a sign does with the lines that it's sent, as README.md describes it. Only claims use this,
// and it knows nothing of ids or of how the broker chooses the lines.

// The line that a sign shows under `name` once it has acted on `lines` in order, if it showed
// `before` until then.
pub spec fn shown_after(before: [u8]?, lines: [Text], name: Str) -> [u8]? {
  line = lines.last() else return before
  if takes_down(line, name) { return none }
  if warns(line, name) { return line.bytes }
  shown_after(before, lines[..lines.size - 1], name)
}

pub spec fn clears(line: [u8], name: Str) -> Bool { line == "CLEAR {name}\n" }
pub spec fn drops(line: [u8], name: Str) -> Bool { line == "DROP {name}\n" }
pub spec fn warns(line: [u8], name: Str) -> Bool { line.starts_with("WARN {name} ") }

pub spec fn takes_down(line: [u8], name: Str) -> Bool { clears(line, name) or drops(line, name) }

// A sign splits what it reads at each line feed.
pub spec fn is_one_line(line: [u8]) -> Bool {
  line.size > 0 and line[line.size - 1] == '\n' and not line[..line.size - 1].has('\n')
}

// If all the lines about a name after `first` give one warning, that's what is left showing.
pub proof fn last_warning_wins(
  before: [u8]?,
  first: [Text],
  rest: [Text],
  name: Str,
  wanted: [u8]?,
) {
  require every line in rest {
    not takes_down(line, name) and (not warns(line, name) or wanted == line.bytes)
  }

  claim shown_after(before, first + rest, name)
    == if any line in rest { warns(line, name) } {
      wanted
    } else {
      shown_after(before, first, name)
    }

  if rest.size > 0 {
    last_warning_wins(before, first, rest[..rest.size - 1], name, wanted)
  }
}

pub proof fn any_take_down_wins(before: [u8]?, lines: [Text], name: Str) {
  require every line in lines { not warns(line, name) }
  claim shown_after(before, lines, name)
    == if any line in lines { takes_down(line, name) } { none } else { before }

  if lines.size > 0 { any_take_down_wins(before, lines[..lines.size - 1], name) }
}
