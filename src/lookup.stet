// What a sign should be showing. An incident's map says who is warned and how far away they are,
// and its guide says which exit to suggest. Nothing here makes a guide. The dispatcher keeps one
// for each incident that's in range of a connected sign.
part promises

import ./approach
import ./drives { drive_length, has_drive, is_drive }
import ./exits { Advice, ExitAhead, advice_for, is_passed }
import ./guide { Guides, are_up_to_date }
import ./incidents { City, Incident, Warning, Warnings }
import ./network { Place, RoadId }
import ./state { State }
import ./words { Name }

// They're in the order of the incidents' names.
pub fn warnings_for(state: State, guides: Guides, sign: Place) -> Warnings {
  claim every name, warning in result { warning_about(state, guides, name, sign) == warning }

  // The index leaves out no incident that's in range.
  claim every name: Name {
    if state.warns(name, sign) { result.has(name) }
  }

  near = state.incidents_near(sign.road)
  var warnings: Warnings = Map()
  for done, name in near {
    invariant every i in 0..done { not state.warns(near[i], sign) or warnings.has(near[i]) }

    if warning_about(state, guides, name, sign) is some(warning) { warnings[name] = warning }
  }

  warnings
}

// Returns none unless that incident is open, and the sign is in its range.
pub fn warning_about(state: State, guides: Guides, name: Name, sign: Place) -> Warning? {
  claim (result is not none) == state.warns(name, sign)

  // **Only traffic that can get there is warned.** There's a real drive from the sign to the
  // incident, of the length that the sign is told, and within the warning distance.
  claim if result is some(warning) and state.mapped.row(name) is some(mapped) {
    route = mapped.approach.route_from(sign)
    is_drive(mapped.approach.network, sign, route, mapped.approach.target)
      and warning.distance
        == drive_length(mapped.approach.network, sign, route, mapped.approach.target)
      and warning.distance <= mapped.approach.limit
  }

  claim if result is some(warning) and state.mapped.row(name) is some(mapped) {
    warning.id == mapped.incident.id
      and warning.queue == mapped.incident.queue
      and warning.message == mapped.incident.message
      and warning.distance == mapped.approach.distance_from(sign)
  }

  // The exit is on a shortest drive, and isn't jammed.
  claim every city: City {
    if are_up_to_date(guides, state, city)
        and state.mapped.row(name) is some(mapped)
        and result is some(warning)
        and warning.exit is some(advice) {
      any exit: ExitAhead {
        advice.is_of(exit)
          and is_passed(city.network, sign, mapped.approach.target, warning.distance, exit)
          and not state.has_jam_at(exit.place)
      }
    }
  }

  // No other such exit is better.
  claim every city: City, other: ExitAhead {
    if are_up_to_date(guides, state, city)
        and state.mapped.row(name) is some(mapped)
        and result is some(warning)
        and is_passed(city.network, sign, mapped.approach.target, warning.distance, other)
        and not state.has_jam_at(other.place) {
      is_no_worse(warning.exit, other, mapped.incident.diversion)
    }
  }

  mapped = try state.mapped.get(name)
  distance = try mapped.approach.distance_from(sign)
  guide = guides.get(name) else panic("an incident has a guide while a sign is in its range")
  Warning {
    id: mapped.incident.id,
    distance,
    queue: mapped.incident.queue,
    exit: advice_for(guide.last_useful_exit(sign, distance, state)),
    message: mapped.incident.message,
  }
}
