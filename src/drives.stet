// What it means to drive from one place to another. Only claims use this, and it knows nothing of
// how the broker searches.
import ./network { Network, Place, RoadId }

// Whether a driver at `from` gets to `to` by following `route`, with the traffic all the way.
// A route lists each road that's used, including the first and the last.
pub spec fn is_drive(network: Network, from: Place, route: [RoadId], to: Place) -> Bool {
  network.contains(from)
    and network.contains(to)
    and route.size > 0
    and route[0] == from.road
    and route[route.size - 1] == to.road
    and (route.size > 1 or from.offset <= to.offset)
    and (every road in route { road < network.roads.size })
    and every i in 1..route.size {
      network.roads[route[i - 1]].to == network.roads[route[i]].from
    }
}

// How far that driver goes.
pub spec fn drive_length(network: Network, from: Place, route: [RoadId], to: Place) -> Int {
  total_length(network, route[..max(route.size - 1, 0)]) - from.offset + to.offset
}

pub spec fn total_length(network: Network, roads: [RoadId]) -> Int {
  claim result >= 0

  roads.sum(road => if road < network.roads.size { Int(network.roads[road].length) } else { 0 })
}
