// What one sign has been told, and what it has to be told next.
import ./incidents { Warning, Warnings }
import ./words { Name }

pub type Display { pub readonly shown: Warnings = Map() }

// Send `cleared` first, since a new incident may have taken the name of one that has cleared.
pub data News { cleared: List<Name>, warnings: List<Warning> }

pub fn Display.new() -> Display { Display {} }

pub fn Display.update(edit self, take wanted: Warnings) -> News {
  claim @shown == old wanted

  // **No warning is left up.** The sign hears of each one that has ended, and of no others.
  claim every id, warning in old @shown { @shown.has(id) or result.cleared.has(warning.incident) }
  claim every name in result.cleared {
    any id, warning in old @shown { warning.incident == name and not @shown.has(id) }
  }

  // It also hears each warning that's new or has changed, and no others.
  claim every id, warning in @shown {
    (old @shown).get(id) == warning or result.warnings.has(warning)
  }

  claim every sent in result.warnings {
    any id, warning in @shown { warning == sent and (old @shown).get(id) != warning }
  }

  var news = News { cleared: [], warnings: [] }
  for id, warning in @shown {
    if not wanted.has(id) { news.cleared.push(warning.incident) }
  }

  for id, warning in wanted {
    if @shown.get(id) != warning { news.warnings.push(warning) }
  }

  @shown = wanted
  news
}
