// The rules of NOTES.md about warnings, proved of what a sign's connection looks up. They're stated
// in terms of the saved incidents and real drives. The map only says which drive a warning is
// about.
part of state

// How far it is to the incident by that route, or none if traffic can't get there that way.
spec fn distance_by(city: City, from: Place, route: [RoadId], incident: Incident) -> Int? {
  to = try city.network.place_of(incident.position)
  if is_drive(city.network, from, route, to) {
    drive_length(city.network, from, route, to)
  } else {
    none
  }
}

spec fn State.is_queued_by(self, city: City, place: Place, name: Name, onward: [RoadId]) -> Bool {
  @incidents.row(name) is some(incident)
    and distance_by(city, place, onward, incident) is some(distance)
    and distance <= incident.queue
}

spec fn State.is_in_some_queue(self, city: City, place: Place) -> Bool {
  any name: Name, onward: List<RoadId> { @is_queued_by(city, place, name, onward) }
}

// **A sign is only warned of an open incident that its traffic can reach** within the warning
// distance, and what it's told is true.
pub proof fn every_warning_is_true(state: State, city: City, sign: Place, name: Name) {
  require state.is_mapped_in(city)
  claim if state.warnings_for(sign).get(name) is some(warning) {
    state.incidents.row(name) is some(incident)
      and warning.id == incident.id
      and warning.queue == incident.queue
      and warning.message == incident.message
      and warning.distance <= city.warning_distance
      and state.mapped.row(name) is some(mapped)
      and distance_by(city, sign, mapped.approach.route_from(sign), incident) == warning.distance
  }
}

// **No open incident in range is left out,** and by no route is it nearer than the sign is told.
pub proof fn no_incident_is_missed(
  state: State,
  city: City,
  sign: Place,
  name: Name,
  route: [RoadId],
) {
  require state.is_mapped_in(city)
  claim if state.warnings_for(sign) returns warnings
      and state.incidents.row(name) is some(incident)
      and distance_by(city, sign, route, incident) is some(distance)
      and distance <= city.warning_distance {
    warnings.get(name) is some(warning) and warning.distance <= distance
  }

  if state.mapped.row(name) is some(mapped)
      and distance_by(city, sign, route, mapped.incident) is some(distance)
      and distance <= city.warning_distance {
    approach.no_drive_is_shorter(mapped.approach, sign, route)
  }
}

// **Nobody is sent to an exit that's in any queue.** By whatever route one drives from a suggested
// exit to any open incident, it's further than that incident's queue is long.
pub proof fn no_exit_is_in_a_queue(
  state: State,
  city: City,
  sign: Place,
  name: Name,
  other: Name,
  onward: [RoadId],
) {
  require state.is_mapped_in(city)
  claim if state.warnings_for(sign).get(name) is some(warning)
      and warning.exit is some(exit)
      and state.incidents.row(other) is some(incident)
      and distance_by(city, exit.place, onward, incident) is some(distance) {
    distance > incident.queue
  }

  if state.warnings_for(sign).get(name) is some(warning)
      and warning.exit is some(exit)
      and state.mapped.row(other) is some(mapped)
      and distance_by(city, exit.place, onward, mapped.incident) is some(distance)
      and distance <= mapped.incident.queue {
    approach.no_drive_is_shorter(mapped.queued, exit.place, onward)
    prove mapped.jams(exit.place)
  }
}

// **The suggested exit is on the way,** ahead of the sign and before the back of the queue.
pub proof fn the_exit_is_on_the_way(state: State, city: City, sign: Place, name: Name) {
  require state.is_mapped_in(city)
  claim if state.warnings_for(sign).get(name) is some(warning) and warning.exit is some(exit) {
    state.mapped.row(name) is some(mapped)
      and is_passed(
        city.network,
        sign,
        mapped.approach.route_from(sign),
        mapped.approach.target,
        exit,
      )
      and 0 < exit.distance < warning.distance - warning.queue
  }

  if state.warnings_for(sign).get(name) is some(warning)
      and warning.exit is some(exit)
      and state.mapped.row(name) is some(mapped) {
    route = mapped.approach.route_from(sign)
    every_warning_is_true(state, city, sign, name)

    // The rest of the route is one of the drives from the exit, so it's longer than the queue.
    exits.rest_of_drive(city.network, sign, route, mapped.approach.target, exit)
    no_exit_is_in_a_queue(state, city, sign, name, name, route[exit.leg..])
  }
}

// **No useful exit is passed over.** If the drive has an exit after the suggested one, or has one
// when none is suggested, there's a real drive from it that's within some open incident's queue.
pub proof fn every_later_exit_is_in_a_queue(
  state: State,
  city: City,
  sign: Place,
  name: Name,
  later: ExitAhead,
) {
  require state.is_mapped_in(city)
  claim if state.warnings_for(sign).get(name) is some(warning)
      and state.mapped.row(name) is some(mapped)
      and is_passed(
        city.network,
        sign,
        mapped.approach.route_from(sign),
        mapped.approach.target,
        later,
      )
      and later.distance > (warning.exit?.distance else 0) {
    state.is_in_some_queue(city, later.place)
  }

  prove every other: Name {
    if state.mapped.row(other) is some(mapped) and mapped.jams(later.place) {
      state.is_in_some_queue(city, later.place)
    }
  } by {
    jam_is_real(state, city, other, later.place)
  }
}

proof fn jam_is_real(state: State, city: City, name: Name, place: Place) {
  require state.is_mapped_in(city)
  claim if state.mapped.row(name) is some(mapped) and mapped.jams(place) {
    state.is_in_some_queue(city, place)
  }

  if state.mapped.row(name) is some(mapped) and mapped.jams(place) {
    if mapped.queued.route_from(place) returns onward {
      prove state.is_queued_by(city, place, name, onward)
    }
  }
}
