// The exits that a driver can pass on the way to an incident, by any of the shortest drives.
import ./approach as approaches { Approach }
import ./drives { Route, drive_length, has_drive, is_drive }
import ./network { Exit, JunctionId, Network, Place, RoadId }
import ./words { Metres, Name }

// An exit that's `distance` metres from where the driver starts.
pub data ExitAhead { name: Name, place: Place, distance: Int }

// Whether the network has that exit, and a drive of `length` metres from `start` to `end` comes to
// it after setting out and before it ends.
pub spec fn is_passed(
  network: Network,
  start: Place,
  end: Place,
  length: Int,
  exit: ExitAhead,
) -> Bool {
  network.contains(exit.place)
    and network.roads[exit.place.road].exits.has(Exit {
      name: exit.name,
      offset: exit.place.offset,
    })
    and 0 < exit.distance < length
    and has_drive(network, start, exit.place, exit.distance)
    and has_drive(network, exit.place, end, length - exit.distance)
}

// A driver gets onto a road at `entry`, after driving `distance` metres.
data Leg { entry: Place, distance: Int }

// A driver gets to a junction after driving `distance` metres.
data Arrival { junction: JunctionId, distance: Int }

fn is_earlier(a: Arrival, b: Arrival) -> Bool {
  (a.distance, a.junction) < (b.distance, b.junction)
}

// Where the leg's road ends, or none if the driver comes to the target before that.
fn end_of(approach: Approach, leg: Leg) -> Arrival? {
  require approach.network.contains(leg.entry)

  if leg.entry.road == approach.target.road and leg.entry.offset <= approach.target.offset {
    return none
  }

  road = approach.network.roads[leg.entry.road]
  Arrival { junction: road.to, distance: leg.distance + road.length - leg.entry.offset }
}

// Whether a shortest drive from `start` has that leg.
spec fn is_leg(approach: Approach, start: Place, leg: Leg) -> Bool {
  approach.network.contains(start)
    and approach.network.contains(leg.entry)
    and (leg.entry.offset == 0 or leg.distance == 0)
    and has_drive(approach.network, start, leg.entry, leg.distance)
    and approach.distance_from(leg.entry) is some(left)
    and approach.distance_from(start) == leg.distance + left
}

// Whether `legs` has each of the best ways on from there.
spec fn is_followed(approach: Approach, legs: [Leg], arrival: Arrival) -> Bool {
  every road: RoadId {
    if approach.is_best_road(arrival.junction, road) { legs.has(leg_after(arrival, road)) }
  }
}

fn leg_after(arrival: Arrival, road: RoadId) -> Leg {
  Leg { entry: Place { road, offset: 0 }, distance: arrival.distance }
}

// Whether each of the best ways on from there is a leg of a shortest drive from `start`.
spec fn is_on_the_way(approach: Approach, start: Place, arrival: Arrival) -> Bool {
  every road: RoadId {
    if approach.is_best_road(arrival.junction, road) {
      is_leg(approach, start, leg_after(arrival, road))
    }
  }
}

spec fn has_every_leg(approach: Approach, start: Place, legs: [Leg]) -> Bool {
  legs.has(Leg { entry: start, distance: 0 }) and every leg in legs {
    is_leg(approach, start, leg)
      and if end_of(approach, leg) is some(end) { is_followed(approach, legs, end) } else { true }
  }
}

// The legs of all the shortest drives. There may be far more drives than roads, so it lists each
// once.
fn legs_from(approach: Approach, start: Place) -> List<Leg> {
  require approach.network.contains(start) and approach.distance_from(start) is not none
  claim has_every_leg(approach, start, result)

  first = Leg { entry: start, distance: 0 }
  proof drives.drive_of(approach.network, start, [start.road], start, 0)
  proof leg_leads_on(approach, start, first)
  var legs: List<Leg> = [first], frontier = Heap<Arrival>(), latest: Arrival? = none
  if end_of(approach, first) is some(end) { frontier.push(end, is_earlier) }
  while frontier.pop(is_earlier) is some(arrival) {
    invariant legs.has(first)
    invariant every leg in legs { is_leg(approach, start, leg) }
    invariant every waiting in frontier.items() { is_on_the_way(approach, start, waiting) }
    invariant if latest is some(done) { is_followed(approach, legs, done) }
    invariant every leg in legs {
      if end_of(approach, leg) is some(end) {
        is_followed(approach, legs, end) or frontier.items().has(end)
      }
    }

    // Drives that meet at a junction come off the heap together, and go on as one.
    if latest == arrival { continue }
    latest = arrival
    roads = approach.best_roads_from(arrival.junction)
    for at, road in roads {
      invariant every leg in legs { is_leg(approach, start, leg) }
      invariant every taken in roads[..at] { legs.has(leg_after(arrival, taken)) }
      invariant every leg in legs {
        if end_of(approach, leg) is some(end) {
          is_followed(approach, legs, end) or frontier.items().has(end) or end == arrival
        }
      }

      leg = leg_after(arrival, road)
      proof leg_leads_on(approach, start, leg)
      legs.push(leg)
      if end_of(approach, leg) is some(end) { frontier.push(end, is_earlier) }
    }
  }

  legs
}

// The exits on all the shortest drives from `start` to the target, which are `length` metres long.
pub fn exits_ahead(approach: Approach, start: Place, length: Metres) -> List<ExitAhead> {
  require approach.network.contains(start) and approach.distance_from(start) == length
  claim every exit in result {
    is_passed(approach.network, start, approach.target, length, exit)
  }

  claim every exit: ExitAhead {
    if is_passed(approach.network, start, approach.target, length, exit) { result.has(exit) }
  }

  var found = List<ExitAhead>()
  legs = legs_from(approach, start)
  for done, leg in legs {
    invariant every exit in found {
      is_passed(approach.network, start, approach.target, length, exit)
    }

    invariant every i in 0..done, exit: ExitAhead {
      if is_passed(approach.network, start, approach.target, length, exit)
          and is_on(legs[i], exit.place, exit.distance) {
        found.has(exit)
      }
    }

    spec earlier = found
    road = leg.entry.road
    for at, Exit { name, offset } in approach.network.roads[road].exits {
      invariant every exit in found {
        is_passed(approach.network, start, approach.target, length, exit)
      }

      invariant every exit in earlier { found.has(exit) }
      invariant every exit: ExitAhead {
        if 0 < exit.distance < length
            and is_on(leg, exit.place, exit.distance)
            and approach.network.roads[road].exits[..at].has(Exit {
              name: exit.name,
              offset: exit.place.offset,
            }) {
          found.has(exit)
        }
      }

      distance = leg.distance + offset - leg.entry.offset
      if 0 < distance < length {
        place = Place { road, offset }
        proof drives.drive_on(
          approach.network,
          start,
          leg.entry,
          leg.distance,
          place,
          offset - leg.entry.offset,
        )
        proof approaches.distance_is_real(approach, place)
        found.push(ExitAhead { name, place, distance })
      }
    }
  }

  prove every exit: ExitAhead {
    if is_passed(approach.network, start, approach.target, length, exit) { found.has(exit) }
  } by {
    exit_is_on_a_leg(approach, start, length, legs, exit)
  }

  found
}

// Whether a driver on that leg is at `place` after driving `distance` metres in all.
spec fn is_on(leg: Leg, place: Place, distance: Int) -> Bool {
  place.road == leg.entry.road and distance == leg.distance + place.offset - leg.entry.offset
}

proof fn leg_leads_on(approach: Approach, start: Place, leg: Leg) {
  require is_leg(approach, start, leg)
  claim if end_of(approach, leg) is some(end) { is_on_the_way(approach, start, end) }

  if end_of(approach, leg) is some(end) {
    prove every road: RoadId {
      if approach.is_best_road(end.junction, road) { is_leg(approach, start, leg_after(end, road)) }
    } by {
      next = Place { road, offset: 0 }
      drives.drive_on(
        approach.network,
        start,
        leg.entry,
        leg.distance,
        next,
        end.distance - leg.distance,
      )
    }
  }
}

// A drive that can still be made into a shortest one has kept to the legs.
proof fn drive_ends_on_a_leg(
  approach: Approach,
  start: Place,
  legs: [Leg],
  route: [RoadId],
  place: Place,
) {
  spec driven = drive_length(approach.network, start, route, place)

  require is_drive(approach.network, start, route, place) and has_every_leg(approach, start, legs)
  require approach.distance_from(start) is some(length)
    and approach.distance_from(place) is some(left)
    and driven < length
    and driven + left <= length

  claim any leg in legs { is_on(leg, place, driven) }

  if route.size > 1 {
    before = route[..route.size - 1]
    road = approach.network.roads[before[before.size - 1]]
    corner = Place { road: before[before.size - 1], offset: road.length }
    prove drive_length(approach.network, start, before, corner) == driven - place.offset
    drive_ends_on_a_leg(approach, start, legs, before, corner)
    if legs.first_where(it => is_on(it, corner, driven - place.offset)) is some(leg) {
      prove end_of(approach, leg) is some(end)
        and end.junction == road.to
        and end.distance == driven - place.offset
      prove approach.is_best_road(road.to, place.road)
      if end_of(approach, leg) is some(end) { prove legs.has(leg_after(end, place.road)) }
    }
  }
}

proof fn exit_is_on_a_leg(
  approach: Approach,
  start: Place,
  length: Metres,
  legs: [Leg],
  exit: ExitAhead,
) {
  require has_every_leg(approach, start, legs) and approach.distance_from(start) == length
  require is_passed(approach.network, start, approach.target, length, exit)
  claim any leg in legs { is_on(leg, exit.place, exit.distance) }

  approaches.distance_is_least(approach, exit.place, length - exit.distance)
  prove every route: Route {
    if is_drive(approach.network, start, route.roads, exit.place)
        and drive_length(approach.network, start, route.roads, exit.place) == exit.distance {
      any leg in legs { is_on(leg, exit.place, exit.distance) }
    }
  } by {
    drive_ends_on_a_leg(approach, start, legs, route.roads, exit.place)
  }
}
