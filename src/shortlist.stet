// Finding the exits on the way to a far incident means following the whole drive. So a sign's
// connection remembers the few that matter, and doesn't do that again for each change near the
// sign.
import ./approach { Approach }
import ./exits { ExitAhead, is_passed }
import ./network { Network, Place }
import ./words { Metres, Name }

// All the exits on the shortest drives from `start` to `end` that are at least `from` metres along,
// and less than `to`. That doesn't depend on any queue, so it's never out of date.
pub type Shortlist {
  pub readonly network: Frozen<Network>,
  pub readonly start: Place,
  pub readonly end: Place,
  pub readonly length: Metres,
  pub readonly from: Int,
  pub readonly to: Int,
  pub readonly exits: List<ExitAhead>,
}
  claim every exit in @exits {
    is_passed(@network, @start, @end, @length, exit) and @from <= exit.distance
  }

  claim every exit: ExitAhead {
    if is_passed(@network, @start, @end, @length, exit) and @from <= exit.distance < @to {
      @exits.has(exit)
    }
  }

// One sign's, under their incidents' names.
pub type Shortlists = Map<Name, Shortlist>

pub spec fn is_on(list: Shortlist?, network: Frozen<Network>) -> Bool {
  if list is some(known) { identical(known.network, network) } else { true }
}

pub spec fn are_on(lists: Shortlists, network: Frozen<Network>) -> Bool {
  every name: Name { is_on(lists.get(name), network) }
}

pub fn Shortlist.new(
  approach: Approach,
  start: Place,
  length: Metres,
  exits: [ExitAhead],
  from: Int,
  to: Int,
) -> Shortlist {
  proved require every exit: ExitAhead {
    exits.has(exit) == is_passed(approach.network, start, approach.target, length, exit)
  }

  Shortlist {
    network: approach.network,
    start,
    end: approach.target,
    length,
    from,
    to,
    exits: exits.filter(exit => from <= exit.distance < to),
  }
}
