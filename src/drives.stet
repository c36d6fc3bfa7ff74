// What it means to drive from one place to another. Only claims use this, and it knows nothing of
// how the broker searches.
import ./network { Network, Place, RoadId }

// Whether a driver at `from` gets to `to` by following `route`, with the traffic all the way.
// A route lists each road that's used, including the first and the last.
pub spec fn is_drive(network: Network, from: Place, route: [RoadId], to: Place) -> Bool {
  network.contains(from)
    and network.contains(to)
    and route.size > 0
    and route[0] == from.road
    and route[route.size - 1] == to.road
    and (route.size > 1 or from.offset <= to.offset)
    and (every road in route { road < network.roads.size })
    and every i in 1..route.size {
      network.roads[route[i - 1]].to == network.roads[route[i]].from
    }
}

// How far that driver goes.
pub spec fn drive_length(network: Network, from: Place, route: [RoadId], to: Place) -> Int {
  total_length(network, route[..max(route.size - 1, 0)]) - from.offset + to.offset
}

pub spec fn total_length(network: Network, roads: [RoadId]) -> Int {
  claim result >= 0

  roads.sum(road => if road < network.roads.size { Int(network.roads[road].length) } else { 0 })
}

// Unlike a list in the code, this may be of any length.
pub spec data Route { roads: List<RoadId> }

// Whether some drive from one place to the other is exactly that long.
pub spec fn has_drive(network: Network, from: Place, to: Place, length: Int) -> Bool {
  any route: Route {
    is_drive(network, from, route.roads, to)
      and drive_length(network, from, route.roads, to) == length
  }
}

pub proof fn drive_of(network: Network, from: Place, route: [RoadId], to: Place, length: Int) {
  require is_drive(network, from, route, to) and drive_length(network, from, route, to) == length
  claim has_drive(network, from, to, length)
}

// A drive can begin earlier, on any road that leads to its first one.
pub proof fn drive_before(network: Network, from: Place, next: RoadId, to: Place, length: Int) {
  spec entry = Place { road: next, offset: 0 }
  spec whole = network.roads[from.road].length - from.offset + length

  require network.contains(from)
    and network.contains(entry)
    and has_drive(network, entry, to, length)
  require network.roads[next].from == network.roads[from.road].to

  claim has_drive(network, from, to, whole)

  prove every route: Route {
    if is_drive(network, entry, route.roads, to)
        and drive_length(network, entry, route.roads, to) == length {
      has_drive(network, from, to, whole)
    }
  } by {
    drive_of(network, from, [from.road] + route.roads, to, whole)
  }
}
