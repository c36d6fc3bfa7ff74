// The exits that a driver can pass on the way to an incident, by any of the shortest drives.
import ./approach as approaches { Approach }
import ./drives { Route, drive_length, has_drive, is_drive }
import ./network { JunctionId, Network, Place, RoadId }
import ./words { Name }

// An exit takes three forms on its way to a sign, since each stage has to leave something out.
// 1. A guide's has no sign in it, so that all of an incident's signs can share it. It's `left`
//    metres before the incident.
pub data ExitBefore { name: Name, place: Place, left: Int }

// 2. For one sign, that becomes `distance` metres ahead. It keeps its place, by which the claims
//    say that it's on the sign's drive and in no queue.
pub data ExitAhead { name: Name, place: Place, distance: Int }

// 3. What the sign is told has no place. Exits of one name may be equally far along two lanes, and
//    a switch between them mustn't count as a new warning.
pub data Advice { name: Name, distance: Int }

// The same exit, on a drive that's `length` metres long.
pub spec fn ExitAhead.before(self, length: Int) -> ExitBefore {
  ExitBefore { name: @name, place: @place, left: length - @distance }
}

pub fn advice_for(take exit: ExitAhead?) -> Advice? {
  ExitAhead { name, distance, .. } = try exit
  Advice { name, distance }
}

pub spec fn Advice.is_of(self, exit: ExitAhead) -> Bool {
  @name == exit.name and @distance == exit.distance
}

// Whether the network has that exit, and a drive of `length` metres from `start` to `end` comes to
// it after setting out and before it ends.
pub spec fn is_passed(
  network: Network,
  start: Place,
  end: Place,
  length: Int,
  exit: ExitAhead,
) -> Bool {
  network.has_exit(exit.name, exit.place)
    and 0 < exit.distance < length
    and has_drive(network, start, exit.place, exit.distance)
    and has_drive(network, exit.place, end, length - exit.distance)
}

// Whether the network has it, and it isn't level with the target.
spec fn is_real(approach: Approach, exit: ExitBefore) -> Bool {
  approach.network.has_exit(exit.name, exit.place) and exit.left > 0
}

// Whether it's on a shortest drive from `start`, even if it's level with that.
pub spec fn is_ahead(approach: Approach, start: Place, exit: ExitBefore) -> Bool {
  is_real(approach, exit)
    and approach.distance_from(exit.place) == exit.left
    and approach.network.contains(start)
    and approach.distance_from(start) is some(length)
    and has_drive(approach.network, start, exit.place, length - exit.left)
}

// The same, before the drive leaves its first road.
pub spec fn is_on_road(approach: Approach, start: Place, exit: ExitBefore) -> Bool {
  is_real(approach, exit)
    and approach.network.contains(start)
    and exit.place.road == start.road
    and start.offset <= exit.place.offset
    and approach.distance_from(start) == exit.left + exit.place.offset - start.offset
}

// The same, on a shortest drive from a junction.
pub spec fn is_beyond(approach: Approach, junction: JunctionId, exit: ExitBefore) -> Bool {
  any road: RoadId {
    approach.is_best_road(junction, road) and is_ahead(approach, Place { road, offset: 0 }, exit)
  }
}

// So the exits ahead can be found a road at a time.
pub proof fn ahead_by_steps(approach: Approach, start: Place, exit: ExitBefore) {
  require approach.network.contains(start) and approach.distance_from(start) is not none
  claim is_ahead(approach, start, exit)
    == (is_on_road(approach, start, exit)
      or (approach.junction_after(start) is some(junction) and is_beyond(approach, junction, exit)))

  spec length = (approach.distance_from(start) else 0) - exit.left
  if is_on_road(approach, start, exit) {
    drives.drive_of(approach.network, start, [start.road], exit.place, length)
  } else if is_ahead(approach, start, exit) {
    prove every route: Route {
      if is_drive(approach.network, start, route.roads, exit.place)
          and drive_length(approach.network, start, route.roads, exit.place) == length {
        approach.junction_after(start) is some(junction) and is_beyond(approach, junction, exit)
      }
    } by {
      drive_takes_a_best_road(approach, start, route.roads, exit)
    }
  } else if approach.junction_after(start) is some(junction) {
    prove every road: RoadId {
      if approach.is_best_road(junction, road)
          and is_ahead(approach, Place { road, offset: 0 }, exit) {
        is_ahead(approach, start, exit)
      }
    } by {
      onward = (approach.distance_at(junction) else 0) - exit.left
      drives.drive_before(approach.network, start, road, exit.place, onward)
    }
  }
}

proof fn drive_takes_a_best_road(
  approach: Approach,
  start: Place,
  route: [RoadId],
  exit: ExitBefore,
) {
  require is_ahead(approach, start, exit) and not is_on_road(approach, start, exit)
  require is_drive(approach.network, start, route, exit.place)
  require approach.distance_from(start)
    == drive_length(approach.network, start, route, exit.place) + exit.left
  claim approach.junction_after(start) is some(junction) and is_beyond(approach, junction, exit)

  // If there were a shorter way on from its second road, the whole drive wouldn't be a shortest
  // one.
  next = Place { road: route[1], offset: 0 }
  approaches.no_detour_is_shorter(approach, next, route[1..], exit.place, exit.left)
}

// The exits that a driver passes are those that are ahead, and not level with the start.
pub proof fn passed_is_ahead(approach: Approach, start: Place, length: Int, exit: ExitAhead) {
  spec before = exit.before(length)

  require approach.network.contains(start) and approach.distance_from(start) == length
  require 0 < exit.distance < length

  claim is_passed(approach.network, start, approach.target, length, exit)
    == is_ahead(approach, start, before)

  if is_ahead(approach, start, before) { approaches.distance_is_real(approach, exit.place) }
  if is_passed(approach.network, start, approach.target, length, exit) {
    approaches.distance_is_least(approach, exit.place, before.left)
    prove every route: Route {
      if is_drive(approach.network, start, route.roads, exit.place)
          and drive_length(approach.network, start, route.roads, exit.place) == exit.distance {
        approach.distance_from(exit.place) == before.left
      }
    } by {
      approaches.no_detour_is_shorter(
        approach,
        start,
        route.roads,
        exit.place,
        approach.distance_from(exit.place) else 0,
      )
    }
  }
}
