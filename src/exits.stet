// The exits that a driver can pass on the way to an incident, by any of the shortest drives.
import ./drives { has_drive }
import ./network { Exit, Network, Place }
import ./words { Name }

// An exit that's `distance` metres from where the driver starts.
pub data ExitAhead { name: Name, place: Place, distance: Int }

// Whether the network has that exit, and a drive of `length` metres from `start` to `end` comes to
// it after setting out and before it ends.
pub spec fn is_passed(
  network: Network,
  start: Place,
  end: Place,
  length: Int,
  exit: ExitAhead,
) -> Bool {
  network.contains(exit.place)
    and network.roads[exit.place.road].exits.has(Exit {
      name: exit.name,
      offset: exit.place.offset,
    })
    and 0 < exit.distance < length
    and has_drive(network, start, exit.place, exit.distance)
    and has_drive(network, exit.place, end, length - exit.distance)
}
