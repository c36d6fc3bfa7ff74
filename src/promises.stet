// The rules of NOTES.md about warnings, proved of what a sign's connection looks up. They're stated
// in terms of the saved incidents and real drives. The map only says which drive a warning is
// about. Those about exits need the guides to be up to date, which the dispatcher proves.
part of lookup

// How far it is to the incident by that route, or none if traffic can't get there that way.
spec fn distance_by(city: City, from: Place, route: [RoadId], incident: Incident) -> Int? {
  to = try city.network.place_of(incident.position)
  if is_drive(city.network, from, route, to) {
    drive_length(city.network, from, route, to)
  } else {
    none
  }
}

// Whether a sign that's `distance` before the incident is within its warning distance.
spec fn is_in_range(city: City, incident: Incident, distance: Int) -> Bool {
  distance <= (incident.range.least else city.warning_distance)
    or ((incident.range.lead else city.lead) is some(lead)
      and distance <= incident.queue + lead
      and distance <= 1_000_000)
}

// Whether some drive from that place to the incident is `onward` metres long, and within its queue.
spec fn is_queued_by(state: State, city: City, place: Place, name: Name, onward: Int) -> Bool {
  state.incidents.row(name) is some(incident)
    and city.network.place_of(incident.position) is some(to)
    and has_drive(city.network, place, to, onward)
    and onward <= incident.queue
}

spec fn is_in_some_queue(state: State, city: City, place: Place) -> Bool {
  any name: Name, onward: Int { is_queued_by(state, city, place, name, onward) }
}

// Whether the exit is ahead of the sign on a drive of `length` metres to the incident, and by no
// route is it in any queue. A warning's distance is the shortest, so with that it's a shortest
// drive.
spec fn is_useful(
  state: State,
  city: City,
  sign: Place,
  name: Name,
  length: Int,
  exit: ExitAhead,
) -> Bool {
  state.incidents.row(name) is some(incident)
    and city.network.place_of(incident.position) is some(to)
    and is_passed(city.network, sign, to, length, exit)
    and not is_in_some_queue(state, city, exit.place)
}

// Whether an exit is suggested that's further on than the other, or as far and no later by name.
// But a diversion exit beats any that isn't one.
spec fn is_no_worse(suggested: Advice?, other: ExitAhead, diversion: Name?) -> Bool {
  advice = suggested else return false
  if other.name == diversion {
    return advice.name == diversion and advice.distance >= other.distance
  }

  advice.name == diversion
    or advice.distance > other.distance
    or (advice.distance == other.distance and advice.name <= other.name)
}

// **A sign is only warned of an open incident that its traffic can reach** within that
// incident's warning distance, and what it's told is true.
pub proof fn every_warning_is_true(
  state: State,
  city: City,
  sign: Place,
  guides: Guides,
  name: Name,
) {
  require state.is_mapped_in(city)
  claim if warnings_for(state, guides, sign).get(name) is some(warning) {
    state.incidents.row(name) is some(incident)
      and warning.id == incident.id
      and warning.queue == incident.queue
      and warning.message == incident.message
      and is_in_range(city, incident, warning.distance)
      and state.mapped.row(name) is some(mapped)
      and distance_by(city, sign, mapped.approach.route_from(sign), incident) == warning.distance
  }
}

// **No open incident in range is left out,** and by no route is it nearer than the sign is told.
pub proof fn no_incident_is_missed(
  state: State,
  city: City,
  sign: Place,
  guides: Guides,
  name: Name,
  route: [RoadId],
) {
  require state.is_mapped_in(city)
  claim if warnings_for(state, guides, sign) returns warnings
      and state.incidents.row(name) is some(incident)
      and distance_by(city, sign, route, incident) is some(distance)
      and is_in_range(city, incident, distance) {
    warnings.get(name) is some(warning) and warning.distance <= distance
  }

  if state.mapped.row(name) is some(mapped)
      and distance_by(city, sign, route, mapped.incident) is some(distance)
      and distance <= mapped.approach.limit {
    approach.no_drive_is_shorter(mapped.approach, sign, route)
  }
}

// **With a lead, no driver comes that near to the back of a queue unwarned,** within 1,000 km of
// the incident.
pub proof fn the_lead_is_kept(
  state: State,
  city: City,
  sign: Place,
  guides: Guides,
  name: Name,
  route: [RoadId],
) {
  require state.is_mapped_in(city)
  claim if warnings_for(state, guides, sign) returns warnings
      and state.incidents.row(name) is some(incident)
      and (incident.range.lead else city.lead) is some(lead)
      and distance_by(city, sign, route, incident) is some(distance)
      and distance - incident.queue <= lead
      and distance <= 1_000_000 {
    warnings.has(name)
  }

  no_incident_is_missed(state, city, sign, guides, name, route)
}

// **The suggested exit is on a shortest drive and outside every queue.** By whatever route one
// drives from it to any open incident, it's further than that incident's queue is long.
pub proof fn the_exit_is_useful(state: State, city: City, sign: Place, guides: Guides, name: Name) {
  require are_up_to_date(guides, state, city)
  claim if warnings_for(state, guides, sign).get(name) is some(warning)
      and warning.exit is some(advice) {
    any exit: ExitAhead {
      advice.is_of(exit) and is_useful(state, city, sign, name, warning.distance, exit)
    }
  }

  if warnings_for(state, guides, sign).get(name) is some(warning)
      and warning.exit is some(advice)
      and state.mapped.row(name) is some(mapped) {
    prove every exit: ExitAhead {
      if is_passed(city.network, sign, mapped.approach.target, warning.distance, exit)
          and not state.has_jam_at(exit.place) {
        is_useful(state, city, sign, name, warning.distance, exit)
      }
    } by {
      jams_are_queues(state, city, exit.place)
    }
  }
}

// **It's ahead of the sign and before the back of the queue,** by the numbers that the sign is
// sent.
pub proof fn the_exit_comes_first(
  state: State,
  city: City,
  sign: Place,
  guides: Guides,
  name: Name,
) {
  require are_up_to_date(guides, state, city)
  claim if warnings_for(state, guides, sign).get(name) is some(warning)
      and warning.exit is some(advice) {
    0 < advice.distance < warning.distance - warning.queue
  }

  if warnings_for(state, guides, sign).get(name) is some(warning) and warning.exit is some(advice) {
    the_exit_is_useful(state, city, sign, guides, name)

    // The rest of the way is one of the drives from the exit, so it's longer than the queue.
    prove every exit: ExitAhead {
      if is_useful(state, city, sign, name, warning.distance, exit) {
        not is_queued_by(state, city, exit.place, name, warning.distance - exit.distance)
      }
    }
  }
}

// **No useful exit is passed over,** on whichever of the shortest drives it is, except for the
// diversion.
pub proof fn no_exit_is_better(
  state: State,
  city: City,
  sign: Place,
  guides: Guides,
  name: Name,
  other: ExitAhead,
) {
  require are_up_to_date(guides, state, city)
  claim if warnings_for(state, guides, sign).get(name) is some(warning)
      and is_useful(state, city, sign, name, warning.distance, other) {
    is_no_worse(warning.exit, other, state.incidents.row(name)?.diversion)
  }

  if city.network.has_exit_at(other.place) { jams_are_queues(state, city, other.place) }
}

// **A sign that can use the diversion is sent to it,** and to the last exit of that name.
pub proof fn the_diversion_is_suggested(
  state: State,
  city: City,
  sign: Place,
  guides: Guides,
  name: Name,
  exit: ExitAhead,
) {
  require are_up_to_date(guides, state, city)
  claim if warnings_for(state, guides, sign).get(name) is some(warning)
      and state.incidents.row(name)?.diversion == exit.name
      and is_useful(state, city, sign, name, warning.distance, exit) {
    warning.exit is some(advice) and advice.name == exit.name and advice.distance >= exit.distance
  }

  no_exit_is_better(state, city, sign, guides, name, exit)
}

// Whether the same incidents are open in both, and differ in nothing but their diversions.
spec fn are_alike(one: State, other: State) -> Bool {
  every name: Name {
    undiverted(one.incidents.row(name)) == undiverted(other.incidents.row(name))
  }
}

spec fn undiverted(incident: Incident?) -> Incident? {
  Incident { ..(try incident), diversion: none }
}

// **A diversion never changes who is warned,** and changes only the exit in its own incident's
// warnings.
pub proof fn a_diversion_only_changes_its_exit(
  before: State,
  after: State,
  city: City,
  sign: Place,
  guides_before: Guides,
  guides_after: Guides,
  name: Name,
) {
  require are_up_to_date(guides_before, before, city)
  require are_up_to_date(guides_after, after, city)
  require are_alike(before, after)
  claim if warnings_for(before, guides_before, sign) returns were
      and warnings_for(after, guides_after, sign) returns are {
    were.has(name) == are.has(name)
      and if were.get(name) is some(was) and are.get(name) is some(now) {
        now == Warning { ..was, exit: now.exit }
          and (now.exit == was.exit
            or before.incidents.row(name)?.diversion != after.incidents.row(name)?.diversion)
      } else {
        true
      }
  }

  is_warned_as_near(before, after, city, sign, guides_before, guides_after, name)
  is_warned_as_near(after, before, city, sign, guides_after, guides_before, name)
  is_advised_as_well(before, after, city, sign, guides_before, guides_after, name)
  is_advised_as_well(after, before, city, sign, guides_after, guides_before, name)
}

proof fn is_warned_as_near(
  one: State,
  other: State,
  city: City,
  sign: Place,
  guides: Guides,
  other_guides: Guides,
  name: Name,
) {
  require one.is_mapped_in(city) and other.is_mapped_in(city) and are_alike(one, other)
  claim if warnings_for(one, guides, sign).get(name) is some(warning)
      and warnings_for(other, other_guides, sign) returns warnings {
    warnings.get(name) is some(its) and its.distance <= warning.distance
  }

  every_warning_is_true(one, city, sign, guides, name)
  if warnings_for(one, guides, sign).has(name)
      and one.mapped.row(name) is some(mapped)
      and mapped.approach.route_from(sign) returns route {
    no_incident_is_missed(other, city, sign, other_guides, name, route)
  }
}

proof fn is_advised_as_well(
  one: State,
  other: State,
  city: City,
  sign: Place,
  guides: Guides,
  other_guides: Guides,
  name: Name,
) {
  require are_up_to_date(guides, one, city)
  require are_up_to_date(other_guides, other, city)
  require are_alike(one, other)
  claim if warnings_for(one, guides, sign).get(name) is some(warning)
      and warnings_for(other, other_guides, sign).get(name) is some(its)
      and its.distance == warning.distance
      and warning.exit is some(advice) {
    any exit: ExitAhead {
      advice.is_of(exit) and is_no_worse(its.exit, exit, other.incidents.row(name)?.diversion)
    }
  }

  the_exit_is_useful(one, city, sign, guides, name)
  if warnings_for(other, other_guides, sign) returns warnings and warnings.get(name) is some(its) {
    prove every exit: ExitAhead {
      if is_useful(one, city, sign, name, its.distance, exit) {
        is_no_worse(its.exit, exit, other.incidents.row(name)?.diversion)
      }
    } by {
      prove every queued: Name, onward: Int {
        if is_queued_by(other, city, exit.place, queued, onward) {
          is_queued_by(one, city, exit.place, queued, onward)
        }
      }

      no_exit_is_better(other, city, sign, other_guides, name, exit)
    }
  }
}

// The index of jammed exits agrees with the real drives.
proof fn jams_are_queues(state: State, city: City, place: Place) {
  require state.is_mapped_in(city) and city.network.has_exit_at(place)
  claim state.has_jam_at(place) == is_in_some_queue(state, city, place)

  prove every name: Name {
    if state.mapped.row(name) is some(mapped) and mapped.jams(place) {
      is_in_some_queue(state, city, place)
    }
  } by {
    if state.mapped.row(name) is some(mapped)
        and mapped.queued.distance_from(place) is some(onward) {
      approach.distance_is_real(mapped.queued, place)
    }
  }

  prove every name: Name, onward: Int {
    if is_queued_by(state, city, place, name, onward) { state.has_jam_at(place) }
  } by {
    if state.mapped.row(name) is some(mapped) {
      approach.distance_is_least(mapped.queued, place, onward)
    }
  }
}
