// The exits that a driver passes along a route.
import ./drives { drive_length, is_drive, total_length }
import ./network { Exit, Network, Place, RoadId }
import ./words { Name }

// An exit on road number `leg` of a route, `distance` metres from where the driver starts.
pub data ExitAhead { name: Name, place: Place, leg: Size, distance: Int }

// Whether the network has that exit, and the driver comes to it after setting out and before the
// route ends.
pub spec fn is_passed(
  network: Network,
  start: Place,
  route: [RoadId],
  end: Place,
  exit: ExitAhead,
) -> Bool {
  exit.leg < route.size
    and route[exit.leg] == exit.place.road
    and network.contains(exit.place)
    and network.roads[exit.place.road].exits.has(Exit {
      name: exit.name,
      offset: exit.place.offset,
    })
    and exit.distance == drive_length(network, start, route[..exit.leg + 1], exit.place)
    and 0 < exit.distance < drive_length(network, start, route, end)
}

pub fn exits_along(network: Network, start: Place, route: [RoadId], end: Place) -> List<ExitAhead> {
  proved require is_drive(network, start, route, end)
  claim every exit in result { is_passed(network, start, route, end, exit) }
  claim every exit: ExitAhead {
    if is_passed(network, start, route, end, exit) { result.has(exit) }
  }

  length =
    route[..route.size - 1].sum(road => Int(network.roads[road].length)) - start.offset + end.offset
  prove length == drive_length(network, start, route, end)
  var found = List<ExitAhead>(), to_road: Int = -start.offset
  for leg, road in route {
    invariant to_road == total_length(network, route[..leg]) - start.offset

    for at, Exit { name, offset } in network.roads[road].exits {
      invariant every exit: ExitAhead {
        if is_passed(network, start, route, end, exit)
            and (exit.leg < leg
              or (exit.leg == leg and network.roads[road].exits[..at].has(Exit {
                name: exit.name,
                offset: exit.place.offset,
              }))) {
          found.has(exit)
        }
      }

      distance = to_road + offset
      if 0 < distance < length {
        found.push(ExitAhead { name, place: Place { road, offset }, leg, distance })
      }
    }

    to_road += network.roads[road].length
  }

  found
}

// A driver who stays on past an exit has the rest of the route left.
pub proof fn rest_of_drive(
  network: Network,
  start: Place,
  route: [RoadId],
  end: Place,
  exit: ExitAhead,
) {
  require is_drive(network, start, route, end) and is_passed(network, start, route, end, exit)
  claim is_drive(network, exit.place, route[exit.leg..], end)
  claim exit.distance + drive_length(network, exit.place, route[exit.leg..], end)
    == drive_length(network, start, route, end)
}
