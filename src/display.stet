// What one sign has been told, and what it has to be told next.
import ./faces { clears, drops, is_one_line, shown_after, takes_down, warns }
import ./incidents { IncidentId, Warning, Warnings }
import ./words { Name }

pub type Display {
  pub readonly shown: Warnings = Map(),
  // These are out of range now, but it's owed their clears.
  dropped: Map<Name, IncidentId> = Map(),
}
  claim every name, _ in @dropped { not @shown.has(name) }

pub data News { cleared: List<Name>, dropped: List<Name>, warnings: List<(Name, Warning)> }

// What a sign that has those warnings shows under that name.
pub spec fn line_for(warnings: Warnings, name: Name) -> [u8]? {
  warning_line(name, try warnings.get(name)).bytes
}

pub fn Display.new() -> Display { Display {} }

// The incident of that name whose clear the sign has yet to hear.
pub spec fn Display.owed(self, name: Name) -> IncidentId? {
  @shown.get(name)?.id else @dropped.get(name)
}

// `open_id` says which incident is open under a name, whether or not it's in range.
pub fn Display.update(edit self, take wanted: Warnings, open_id: fn(Name) -> IncidentId?) -> News {
  require every name, warning in wanted { open_id(name) == warning.id }
  claim @shown == old wanted

  // **A sign that acts on the lines in order shows just the current warnings.**
  claim every name: Name {
    shown_after(line_for(old @shown, name), result.lines(), name) == line_for(@shown, name)
  } by {
    lines_lead_there(old @shown, @shown, result, name)
  }

  // **A sign that was warned hears the clear,** dropped or not, and never before the incident ends.
  claim every name: Name {
    result.cleared.has(name) == ((old self).owed(name) is some(id) and open_id(name) != id)
  }

  // It's owed that from its first warning until it has heard it, and no longer.
  claim every name: Name {
    @owed(name)
      == if @shown.has(name) or (old self).owed(name) == open_id(name) {
        open_id(name)
      } else {
        none
      }
  }

  // A warning is dropped just when its incident is still open, but is out of range.
  claim every name: Name {
    result.dropped.has(name)
      == ((old @shown).get(name) is some(warning)
        and open_id(name) == warning.id
        and not @shown.has(name))
  }

  // It also hears each warning that's new or has changed, and no others.
  claim every name, warning in @shown {
    (old @shown).get(name) == warning or result.warnings.has((name, warning))
  }

  claim every (name, sent) in result.warnings {
    @shown.get(name) == sent and (old @shown).get(name) != sent
  }

  var news = News { cleared: [], dropped: [], warnings: [] }, dropped = Map<Name, IncidentId>()
  for name, id in @dropped {
    invariant every other: Name {
      news.cleared.has(other)
        == (@dropped.get(other) is some(was) and not _rest.has(other) and open_id(other) != was)
    }

    invariant every other: Name {
      dropped.get(other)
        == if not _rest.has(other)
            and @dropped.get(other) == open_id(other)
            and not wanted.has(other) {
              open_id(other)
            } else {
              none
            }
    }

    if open_id(name) != id {
      news.cleared.push(name)
    } else if not wanted.has(name) {
      dropped[name] = id
    }
  }

  for name, warning in @shown {
    invariant every other: Name {
      news.cleared.has(other)
        == (@owed(other) is some(was) and not _rest.has(other) and open_id(other) != was)
    }

    invariant every other: Name {
      news.dropped.has(other)
        == (@shown.get(other) is some(was)
          and not _rest.has(other)
          and open_id(other) == was.id
          and not wanted.has(other))
    }

    invariant every other: Name {
      dropped.get(other)
        == if not _rest.has(other) and @owed(other) == open_id(other) and not wanted.has(other) {
          open_id(other)
        } else {
          none
        }
    }

    if open_id(name) != warning.id {
      news.cleared.push(name)
    } else if not wanted.has(name) {
      news.dropped.push(name)
      dropped[name] = warning.id
    }
  }

  for name, warning in wanted {
    if @shown.get(name) != warning { news.warnings.push((name, warning)) }
  }

  @shown = wanted
  @dropped = dropped
  news
}

// The clears come first, since a new incident may have taken the name of one that has cleared.
pub fn News.lines(self) -> List<Text> {
  claim every line in result { is_one_line(line) }
  claim result.size == @cleared.size + @dropped.size + @warnings.size
  claim every i, name in @cleared { result[i] == clear_line(name) }
  claim every i, name in @dropped { result[@cleared.size + i] == drop_line(name) }
  claim every i, (name, warning) in @warnings {
    result[@cleared.size + @dropped.size + i] == warning_line(name, warning)
  }

  @cleared.map(clear_line)
    + @dropped.map(drop_line)
    + @warnings.map(((name, warning)) => warning_line(name, warning))
}

fn clear_line(name: Name) -> Text {
  claim is_one_line(result)
  claim every other: Name {
    clears(result, other) == (other == name)
      and not drops(result, other)
      and not warns(result, other)
  }

  proof words.has_no_line_feed(name)
  "CLEAR {name}\n"
}

fn drop_line(name: Name) -> Text {
  claim is_one_line(result)
  claim every other: Name {
    drops(result, other) == (other == name)
      and not clears(result, other)
      and not warns(result, other)
  }

  proof words.has_no_line_feed(name)
  "DROP {name}\n"
}

fn warning_line(name: Name, warning: Warning) -> Text {
  claim is_one_line(result)
  claim every other: Name {
    warns(result, other) == (other == name) and not takes_down(result, other)
  }

  proof words.has_no_line_feed(name)
  proof words.has_no_line_feed(warning.message)
  prove if warning.exit is some(ahead) { not ahead.name.has('\n') }

  exit: Text = if warning.exit is some(ahead) { "{ahead.name} {ahead.distance}" } else { "- -" }
  "WARN {name} {warning.distance} {warning.queue} {exit} {warning.message}\n"
}

proof fn lines_lead_there(was: Warnings, now: Warnings, news: News, name: Name) {
  require if news.cleared.has(name) or news.dropped.has(name) {
    not now.has(name) or was.get(name) != now.get(name)
  } else {
    now.has(name) or not was.has(name)
  }

  require every (other, sent) in news.warnings { now.get(other) == sent }
  require if now.get(name) is some(warning) {
    was.get(name) == warning or news.warnings.has((name, warning))
  }

  claim shown_after(line_for(was, name), news.lines(), name) == line_for(now, name)

  lines = news.lines()
  first = lines[..news.cleared.size + news.dropped.size]
  rest = lines[first.size..]

  faces.any_take_down_wins(line_for(was, name), first, name)
  faces.last_warning_wins(line_for(was, name), first, rest, name, line_for(now, name))
}
