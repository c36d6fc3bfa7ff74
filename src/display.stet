// What one sign has been told, and what it has to be told next.
import ./faces { clears, is_one_line, shown_after, warns }
import ./incidents { Warning, Warnings }
import ./words { Name }

pub type Display { pub readonly shown: Warnings = Map() }

pub data News { cleared: List<Name>, warnings: List<(Name, Warning)> }

// What a sign that has those warnings shows under that name.
pub spec fn line_for(warnings: Warnings, name: Name) -> [u8]? {
  warning_line(name, try warnings.get(name)).bytes
}

pub fn Display.new() -> Display { Display {} }

pub fn Display.update(edit self, take wanted: Warnings) -> News {
  claim @shown == old wanted

  // **A sign that acts on the lines in order shows just the current warnings.**
  claim every name: Name {
    shown_after(line_for(old @shown, name), result.lines(), name) == line_for(@shown, name)
  } by {
    lines_lead_there(old @shown, @shown, result, name)
  }

  // **No warning is left up.** The sign hears of each one that has ended, and of no others.
  claim every name, warning in old @shown {
    @shown.get(name)?.id == warning.id or result.cleared.has(name)
  }

  claim every name in result.cleared {
    (old @shown).get(name) is some(warning) and @shown.get(name)?.id != warning.id
  }

  // It also hears each warning that's new or has changed, and no others.
  claim every name, warning in @shown {
    (old @shown).get(name) == warning or result.warnings.has((name, warning))
  }

  claim every (name, sent) in result.warnings {
    @shown.get(name) == sent and (old @shown).get(name) != sent
  }

  var news = News { cleared: [], warnings: [] }
  for name, warning in @shown {
    if wanted.get(name)?.id != warning.id { news.cleared.push(name) }
  }

  for name, warning in wanted {
    if @shown.get(name) != warning { news.warnings.push((name, warning)) }
  }

  @shown = wanted
  news
}

// The clears come first, since a new incident may have taken the name of one that has cleared.
pub fn News.lines(self) -> List<Text> {
  claim every line in result { is_one_line(line) }
  claim result.size == @cleared.size + @warnings.size
  claim every i, name in @cleared { result[i] == clear_line(name) }
  claim every i, (name, warning) in @warnings {
    result[@cleared.size + i] == warning_line(name, warning)
  }

  @cleared.map(clear_line) + @warnings.map(((name, warning)) => warning_line(name, warning))
}

fn clear_line(name: Name) -> Text {
  claim is_one_line(result)
  claim every other: Name {
    clears(result, other) == (other == name) and not warns(result, other)
  }

  proof words.has_no_line_feed(name)
  "CLEAR {name}\n"
}

fn warning_line(name: Name, warning: Warning) -> Text {
  claim is_one_line(result)
  claim every other: Name {
    warns(result, other) == (other == name) and not clears(result, other)
  }

  proof words.has_no_line_feed(name)
  proof words.has_no_line_feed(warning.message)
  prove if warning.exit is some(ahead) { not ahead.name.has('\n') }

  exit: Text = if warning.exit is some(ahead) { "{ahead.name} {ahead.distance}" } else { "- -" }
  "WARN {name} {warning.distance} {warning.queue} {exit} {warning.message}\n"
}

proof fn lines_lead_there(was: Warnings, now: Warnings, news: News, name: Name) {
  require if news.cleared.has(name) {
    was.has(name) and was.get(name) != now.get(name)
  } else {
    now.has(name) or not was.has(name)
  }

  require every (other, sent) in news.warnings { now.get(other) == sent }
  require if now.get(name) is some(warning) {
    was.get(name) == warning or news.warnings.has((name, warning))
  }

  claim shown_after(line_for(was, name), news.lines(), name) == line_for(now, name)

  lines = news.lines()
  first = lines[..news.cleared.size]
  rest = lines[news.cleared.size..]

  faces.any_clear_wins(line_for(was, name), first, name)
  faces.last_warning_wins(line_for(was, name), first, rest, name, line_for(now, name))
}
