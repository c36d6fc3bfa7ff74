// Finding the exits on the way to a far incident means following the whole drive. So a sign's
// connection remembers the few that matter, and doesn't do that again for each change near the
// sign.
import ./approach { Approach }
import ./exits { ExitAhead, is_passed }
import ./network { Network, Place }
import ./words { Metres, Name }

// The exits that are at least `from` metres along a drive, and less than `to`. For those that are
// named `diversion`, it also reaches back to `diversion_from`.
pub data Span { from: Int, to: Int, diversion: Name?, diversion_from: Int }

pub fn Span.has(self, exit: ExitAhead) -> Bool {
  exit.distance < @to
    and (@from <= exit.distance or (exit.name == @diversion and @diversion_from <= exit.distance))
}

// Whether no exit that comes before the span could beat `best`, for an incident with that
// diversion.
pub fn Span.starts_early_enough(self, best: ExitAhead?, diversion: Name?) -> Bool {
  distance = best?.distance else 0
  if diversion is none { return @from <= distance }
  if diversion != @diversion { return false }
  if best?.name == diversion { return @diversion_from <= distance }
  @diversion_from <= 0 and @from <= distance
}

// All the exits in that span of the shortest drives from `start` to `end`. That doesn't depend on
// any queue, so it's never out of date.
pub type Shortlist {
  pub readonly network: Frozen<Network>,
  pub readonly start: Place,
  pub readonly end: Place,
  pub readonly length: Metres,
  pub readonly span: Span,
  pub readonly exits: List<ExitAhead>,
}
  claim every exit in @exits {
    is_passed(@network, @start, @end, @length, exit) and @span.has(exit)
  }

  claim every exit: ExitAhead {
    if is_passed(@network, @start, @end, @length, exit) and @span.has(exit) { @exits.has(exit) }
  }

// One sign's, under their incidents' names.
pub type Shortlists = Map<Name, Shortlist>

pub spec fn is_on(list: Shortlist?, network: Frozen<Network>) -> Bool {
  if list is some(known) { identical(known.network, network) } else { true }
}

pub spec fn are_on(lists: Shortlists, network: Frozen<Network>) -> Bool {
  every name: Name { is_on(lists.get(name), network) }
}

pub fn Shortlist.new(
  approach: Approach,
  start: Place,
  length: Metres,
  exits: [ExitAhead],
  span: Span,
) -> Shortlist {
  proved require every exit: ExitAhead {
    exits.has(exit) == is_passed(approach.network, start, approach.target, length, exit)
  }

  Shortlist {
    network: approach.network,
    start,
    end: approach.target,
    length,
    span,
    exits: exits.filter(exit => span.has(exit)),
  }
}
