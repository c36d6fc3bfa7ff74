// The rules of NOTES.md about warnings, proved of what a sign's connection looks up. They're stated
// in terms of the saved incidents and real drives. The map only says which drive a warning is
// about. They hold whatever guides the dispatcher has kept.
part of state

// How far it is to the incident by that route, or none if traffic can't get there that way.
spec fn distance_by(city: City, from: Place, route: [RoadId], incident: Incident) -> Int? {
  to = try city.network.place_of(incident.position)
  if is_drive(city.network, from, route, to) {
    drive_length(city.network, from, route, to)
  } else {
    none
  }
}

// Whether a sign that's `distance` before the incident is within its warning distance.
spec fn is_in_range(city: City, incident: Incident, distance: Int) -> Bool {
  distance <= (incident.range.least else city.warning_distance)
    or ((incident.range.lead else city.lead) is some(lead)
      and distance <= incident.queue + lead
      and distance <= 1_000_000)
}

// Whether some drive from that place to the incident is `onward` metres long, and within its queue.
spec fn State.is_queued_by(self, city: City, place: Place, name: Name, onward: Int) -> Bool {
  @incidents.row(name) is some(incident)
    and city.network.place_of(incident.position) is some(to)
    and has_drive(city.network, place, to, onward)
    and onward <= incident.queue
}

spec fn State.is_in_some_queue(self, city: City, place: Place) -> Bool {
  any name: Name, onward: Int { @is_queued_by(city, place, name, onward) }
}

// Whether the exit is ahead of the sign on a drive of `length` metres to the incident, and by no
// route is it in any queue. A warning's distance is the shortest, so with that it's a shortest
// drive.
spec fn State.is_useful(
  self,
  city: City,
  sign: Place,
  name: Name,
  length: Int,
  exit: ExitAhead,
) -> Bool {
  @incidents.row(name) is some(incident)
    and city.network.place_of(incident.position) is some(to)
    and is_passed(city.network, sign, to, length, exit)
    and not @is_in_some_queue(city, exit.place)
}

// Whether an exit is suggested that's further on than the other, or as far and no later by name.
// But a diversion exit beats any that isn't one.
spec fn is_no_worse(suggested: Advice?, other: ExitAhead, diversion: Name?) -> Bool {
  advice = suggested else return false
  if other.name == diversion {
    return advice.name == diversion and advice.distance >= other.distance
  }

  advice.name == diversion
    or advice.distance > other.distance
    or (advice.distance == other.distance and advice.name <= other.name)
}

// **A sign is only warned of an open incident that its traffic can reach** within that
// incident's warning distance, and what it's told is true.
pub proof fn every_warning_is_true(
  state: State,
  city: City,
  sign: Place,
  known: Guides,
  name: Name,
) {
  require state.is_mapped_in(city)
  claim if state.warnings_for(sign, known).get(name) is some(warning) {
    state.incidents.row(name) is some(incident)
      and warning.id == incident.id
      and warning.queue == incident.queue
      and warning.message == incident.message
      and is_in_range(city, incident, warning.distance)
      and state.mapped.row(name) is some(mapped)
      and distance_by(city, sign, mapped.approach.route_from(sign), incident) == warning.distance
  }
}

// **No open incident in range is left out,** and by no route is it nearer than the sign is told.
pub proof fn no_incident_is_missed(
  state: State,
  city: City,
  sign: Place,
  known: Guides,
  name: Name,
  route: [RoadId],
) {
  require state.is_mapped_in(city)
  claim if state.warnings_for(sign, known) returns warnings
      and state.incidents.row(name) is some(incident)
      and distance_by(city, sign, route, incident) is some(distance)
      and is_in_range(city, incident, distance) {
    warnings.get(name) is some(warning) and warning.distance <= distance
  }

  if state.mapped.row(name) is some(mapped)
      and distance_by(city, sign, route, mapped.incident) is some(distance)
      and distance <= mapped.approach.limit {
    approach.no_drive_is_shorter(mapped.approach, sign, route)
  }
}

// **With a lead, no driver comes that near to the back of a queue unwarned,** within 1,000 km of
// the incident.
pub proof fn the_lead_is_kept(
  state: State,
  city: City,
  sign: Place,
  known: Guides,
  name: Name,
  route: [RoadId],
) {
  require state.is_mapped_in(city)
  claim if state.warnings_for(sign, known) returns warnings
      and state.incidents.row(name) is some(incident)
      and (incident.range.lead else city.lead) is some(lead)
      and distance_by(city, sign, route, incident) is some(distance)
      and distance - incident.queue <= lead
      and distance <= 1_000_000 {
    warnings.has(name)
  }

  no_incident_is_missed(state, city, sign, known, name, route)
}

// **The suggested exit is on a shortest drive and outside every queue.** By whatever route one
// drives from it to any open incident, it's further than that incident's queue is long.
pub proof fn the_exit_is_useful(state: State, city: City, sign: Place, known: Guides, name: Name) {
  require state.is_mapped_in(city) and state.is_guided_by(known, city)
  claim if state.warnings_for(sign, known).get(name) is some(warning)
      and warning.exit is some(advice) {
    any exit: ExitAhead {
      advice.is_of(exit) and state.is_useful(city, sign, name, warning.distance, exit)
    }
  }

  if state.warnings_for(sign, known).get(name) is some(warning)
      and warning.exit is some(advice)
      and state.mapped.row(name) is some(mapped) {
    prove every exit: ExitAhead {
      if is_passed(city.network, sign, mapped.approach.target, warning.distance, exit)
          and not state.has_jam_at(exit.place) {
        state.is_useful(city, sign, name, warning.distance, exit)
      }
    } by {
      jams_are_queues(state, city, exit.place)
    }
  }
}

// **It's ahead of the sign and before the back of the queue,** by the numbers that the sign is
// sent.
pub proof fn the_exit_comes_first(
  state: State,
  city: City,
  sign: Place,
  known: Guides,
  name: Name,
) {
  require state.is_mapped_in(city) and state.is_guided_by(known, city)
  claim if state.warnings_for(sign, known).get(name) is some(warning)
      and warning.exit is some(advice) {
    0 < advice.distance < warning.distance - warning.queue
  }

  if state.warnings_for(sign, known).get(name) is some(warning) and warning.exit is some(advice) {
    the_exit_is_useful(state, city, sign, known, name)

    // The rest of the way is one of the drives from the exit, so it's longer than the queue.
    prove every exit: ExitAhead {
      if state.is_useful(city, sign, name, warning.distance, exit) {
        not state.is_queued_by(city, exit.place, name, warning.distance - exit.distance)
      }
    }
  }
}

// **No useful exit is passed over,** on whichever of the shortest drives it is, except for the
// diversion.
pub proof fn no_exit_is_better(
  state: State,
  city: City,
  sign: Place,
  known: Guides,
  name: Name,
  other: ExitAhead,
) {
  require state.is_mapped_in(city) and state.is_guided_by(known, city)
  claim if state.warnings_for(sign, known).get(name) is some(warning)
      and state.is_useful(city, sign, name, warning.distance, other) {
    is_no_worse(warning.exit, other, state.incidents.row(name)?.diversion)
  }

  if city.network.has_exit_at(other.place) { jams_are_queues(state, city, other.place) }
}

// **A sign that can use the diversion is sent to it,** and to the last exit of that name.
pub proof fn the_diversion_is_suggested(
  state: State,
  city: City,
  sign: Place,
  known: Guides,
  name: Name,
  exit: ExitAhead,
) {
  require state.is_mapped_in(city) and state.is_guided_by(known, city)
  claim if state.warnings_for(sign, known).get(name) is some(warning)
      and state.incidents.row(name)?.diversion == exit.name
      and state.is_useful(city, sign, name, warning.distance, exit) {
    warning.exit is some(advice) and advice.name == exit.name and advice.distance >= exit.distance
  }

  no_exit_is_better(state, city, sign, known, name, exit)
}

// Whether the same incidents are open in both, and differ in nothing but their diversions.
spec fn State.is_alike(self, other: State) -> Bool {
  every name: Name {
    undiverted(@incidents.row(name)) == undiverted(other.incidents.row(name))
  }
}

spec fn undiverted(incident: Incident?) -> Incident? {
  Incident { ..(try incident), diversion: none }
}

// **A diversion never changes who is warned,** and changes only the exit in its own incident's
// warnings.
pub proof fn a_diversion_only_changes_its_exit(
  before: State,
  after: State,
  city: City,
  sign: Place,
  known_before: Guides,
  known_after: Guides,
  name: Name,
) {
  require before.is_mapped_in(city) and before.is_guided_by(known_before, city)
  require after.is_mapped_in(city) and after.is_guided_by(known_after, city)
  require before.is_alike(after)
  claim if before.warnings_for(sign, known_before) returns were
      and after.warnings_for(sign, known_after) returns are {
    were.has(name) == are.has(name)
      and if were.get(name) is some(was) and are.get(name) is some(now) {
        now == Warning { ..was, exit: now.exit }
          and (now.exit == was.exit
            or before.incidents.row(name)?.diversion != after.incidents.row(name)?.diversion)
      } else {
        true
      }
  }

  is_warned_as_near(before, after, city, sign, known_before, known_after, name)
  is_warned_as_near(after, before, city, sign, known_after, known_before, name)
  is_advised_as_well(before, after, city, sign, known_before, known_after, name)
  is_advised_as_well(after, before, city, sign, known_after, known_before, name)
  every_warning_is_true(before, city, sign, known_before, name)
  every_warning_is_true(after, city, sign, known_after, name)
}

proof fn is_warned_as_near(
  one: State,
  other: State,
  city: City,
  sign: Place,
  known: Guides,
  other_known: Guides,
  name: Name,
) {
  require one.is_mapped_in(city) and other.is_mapped_in(city) and one.is_alike(other)
  claim if one.warnings_for(sign, known).get(name) is some(warning)
      and other.warnings_for(sign, other_known) returns warnings {
    warnings.get(name) is some(its) and its.distance <= warning.distance
  }

  every_warning_is_true(one, city, sign, known, name)
  if one.warnings_for(sign, known).has(name)
      and one.mapped.row(name) is some(mapped)
      and mapped.approach.route_from(sign) returns route {
    no_incident_is_missed(other, city, sign, other_known, name, route)
  }
}

proof fn is_advised_as_well(
  one: State,
  other: State,
  city: City,
  sign: Place,
  known: Guides,
  other_known: Guides,
  name: Name,
) {
  require one.is_mapped_in(city) and one.is_guided_by(known, city)
  require other.is_mapped_in(city) and other.is_guided_by(other_known, city)
  require one.is_alike(other)
  claim if one.warnings_for(sign, known).get(name) is some(warning)
      and other.warnings_for(sign, other_known).get(name) is some(its)
      and its.distance == warning.distance
      and warning.exit is some(advice) {
    any exit: ExitAhead {
      advice.is_of(exit) and is_no_worse(its.exit, exit, other.incidents.row(name)?.diversion)
    }
  }

  the_exit_is_useful(one, city, sign, known, name)
  if other.warnings_for(sign, other_known) returns warnings and warnings.get(name) is some(its) {
    prove every exit: ExitAhead {
      if one.is_useful(city, sign, name, its.distance, exit) {
        is_no_worse(its.exit, exit, other.incidents.row(name)?.diversion)
      }
    } by {
      prove every queued: Name, onward: Int {
        if other.is_queued_by(city, exit.place, queued, onward) {
          one.is_queued_by(city, exit.place, queued, onward)
        }
      }

      no_exit_is_better(other, city, sign, other_known, name, exit)
    }
  }
}

// The index of jammed exits agrees with the real drives.
proof fn jams_are_queues(state: State, city: City, place: Place) {
  require state.is_mapped_in(city) and city.network.has_exit_at(place)
  claim state.has_jam_at(place) == state.is_in_some_queue(city, place)

  prove every name: Name {
    if state.mapped.row(name) is some(mapped) and mapped.jams(place) {
      state.is_in_some_queue(city, place)
    }
  } by {
    if state.mapped.row(name) is some(mapped)
        and mapped.queued.distance_from(place) is some(onward) {
      approach.distance_is_real(mapped.queued, place)
    }
  }

  prove every name: Name, onward: Int {
    if state.is_queued_by(city, place, name, onward) { state.has_jam_at(place) }
  } by {
    if state.mapped.row(name) is some(mapped) {
      approach.distance_is_least(mapped.queued, place, onward)
    }
  }
}
