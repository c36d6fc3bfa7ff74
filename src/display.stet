// What one sign has been told, and what it has to be told next.
import ./incidents { Warning, Warnings }
import ./words { Name }

pub type Display { pub readonly shown: Warnings = Map() }

// Send `cleared` first, since a new incident may have taken the name of one that has cleared.
pub data News { cleared: List<Name>, warnings: List<(Name, Warning)> }

pub fn Display.new() -> Display { Display {} }

pub fn Display.update(edit self, take wanted: Warnings) -> News {
  claim @shown == old wanted

  // **No warning is left up.** The sign hears of each one that has ended, and of no others.
  claim every name, warning in old @shown {
    @shown.get(name)?.id == warning.id or result.cleared.has(name)
  }

  claim every name in result.cleared {
    (old @shown).get(name) is some(warning) and @shown.get(name)?.id != warning.id
  }

  // It also hears each warning that's new or has changed, and no others.
  claim every name, warning in @shown {
    (old @shown).get(name) == warning or result.warnings.has((name, warning))
  }

  claim every (name, sent) in result.warnings {
    @shown.get(name) == sent and (old @shown).get(name) != sent
  }

  var news = News { cleared: [], warnings: [] }
  for name, warning in @shown {
    if wanted.get(name)?.id != warning.id { news.cleared.push(name) }
  }

  for name, warning in wanted {
    if @shown.get(name) != warning { news.warnings.push((name, warning)) }
  }

  @shown = wanted
  news
}
