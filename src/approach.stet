// The walk backward from an incident, against the traffic, and the routes that it finds.
import ./drives { Route, drive_length, has_drive, is_drive, total_length }
import ./network { JunctionId, Network, Place, RoadId }
import ./words { Metres }

// From a junction, the target is `distance` away, and the way there begins with `road`.
// If it `is_tied`, other roads from there are as good.
// A large incident has one for every junction, and with a u32 it fits in 16 bytes.
data Turn { road: RoadId, distance: u32, is_tied: Bool = false }

// All the ways to drive to `target` in at most `limit` metres.
pub type Approach {
  pub readonly network: Frozen<Network>,
  pub readonly target: Place,
  pub readonly limit: Metres,
  turns: Map<JunctionId, Turn>,
}
  claim @network.contains(@target)
  claim every junction, turn in @turns {
    leads_to_target(@network, @target, @turns, junction, turn)
  }
  claim every _, turn in @turns { turn.distance <= @limit }
  claim every road in 0..@network.roads.size {
    is_no_shortcut(@network, @target, @limit, @turns, road)
  }

// The distance from the start of a road to the target, as far as `turns` knows.
spec fn distance_along(
  network: Network,
  target: Place,
  turns: Map<JunctionId, Turn>,
  road: Int,
) -> Int? {
  if road == target.road { return target.offset }
  stretch = try network.roads.get(road)
  stretch.length + (try turns.get(stretch.to)).distance
}

spec fn leads_to_target(
  network: Network,
  target: Place,
  turns: Map<JunctionId, Turn>,
  junction: JunctionId,
  turn: Turn,
) -> Bool {
  network.roads.get(turn.road) is some(stretch)
    and stretch.from == junction
    and distance_along(network, target, turns, turn.road) is some(distance)
    and distance <= turn.distance
}

// Whether the turn at the start of this road is at least as good as taking the road, and knows of
// any tie with it.
spec fn is_no_shortcut(
  network: Network,
  target: Place,
  limit: Int,
  turns: Map<JunctionId, Turn>,
  road: Int,
) -> Bool {
  if network.roads.get(road) is some(stretch)
      and distance_along(network, target, turns, road) is some(distance)
      and distance <= limit {
    turns.get(stretch.from) is some(turn)
      and turn.distance <= distance
      and (turn.distance < distance or turn.road == road or turn.is_tied)
  } else {
    true
  }
}

data Visit { junction: JunctionId, distance: Metres }

fn is_nearer(a: Visit, b: Visit) -> Bool { a.distance < b.distance }

// This is Dijkstra's search, cut off at `limit`, so its cost doesn't depend on the size of the
// city.
pub fn walk_back(network: Frozen<Network>, target: Place, limit: Metres) -> Approach {
  require network.contains(target)
  claim identical(result.network, network) and result.target == target and result.limit == limit

  var turns = Map<JunctionId, Turn>(), frontier = Heap<Visit>()
  if target.offset <= limit {
    junction = network.roads[target.road].from
    turns[junction] = Turn { road: target.road, distance: u32(target.offset) }
    frontier.push(Visit { junction, distance: target.offset }, is_nearer)
  }

  while frontier.pop(is_nearer) is some(visit) {
    invariant every junction, turn in turns {
      leads_to_target(network, target, turns, junction, turn)
    }

    invariant every road in 0..network.roads.size {
      is_no_shortcut(network, target, limit, turns, road)
        or (road != target.road and is_waiting(turns, frontier, network.roads[road].to))
    }

    // A shorter way was found.
    if turns.get(visit.junction)?.distance != visit.distance { continue }
    feeders = network.roads_into.get(visit.junction) else continue
    for at, road in feeders {
      invariant turns.get(visit.junction)?.distance == visit.distance
      invariant every junction, turn in turns {
        leads_to_target(network, target, turns, junction, turn)
      }

      invariant every other in 0..network.roads.size {
        is_no_shortcut(network, target, limit, turns, other)
          or (other != target.road
            and (is_waiting(turns, frontier, network.roads[other].to) or feeders[at..].has(other)))
      }

      junction = network.roads[road].from
      distance = visit.distance + network.roads[road].length
      if distance > limit { continue }
      if edit turns.get(junction) is some(known) and known.distance <= distance {
        if known.distance == distance { known.is_tied = true }
        continue
      }

      turns[junction] = Turn { road, distance: u32(distance) }
      frontier.push(Visit { junction, distance }, is_nearer)
    }
  }

  Approach { network, target, limit, turns }
}

spec fn is_waiting(
  turns: Map<JunctionId, Turn>,
  frontier: Heap<Visit>,
  junction: JunctionId,
) -> Bool {
  turns.get(junction) is some(turn)
    and frontier.items().has(Visit { junction, distance: turn.distance })
}

// The shortest driving distance to the target, or none if there's no way there within the limit.
pub fn Approach.distance_from(self, start: Place) -> Metres? {
  require @network.contains(start)

  if start.road == @target.road and start.offset <= @target.offset {
    return @within_limit(@target.offset - start.offset)
  }

  road = @network.roads[start.road]
  @within_limit(road.length - start.offset + (try @turns.get(road.to)).distance)
}

fn Approach.within_limit(self, distance: Size) -> Metres? {
  if distance <= @limit { distance } else { none }
}

// The same, from a junction.
pub fn Approach.distance_at(self, junction: JunctionId) -> Metres? {
  @within_limit((try @turns.get(junction)).distance)
}

// Where that place's road ends, or none if a driver comes to the target before that.
pub fn Approach.junction_after(self, start: Place) -> JunctionId? {
  require @network.contains(start)

  if start.road == @target.road and start.offset <= @target.offset { return none }
  @network.roads[start.road].to
}

// The same, if the place is at the very end of its road, and otherwise none.
pub fn Approach.junction_at(self, place: Place) -> JunctionId? {
  require @network.contains(place)

  if place.offset == @network.roads[place.road].length { @junction_after(place) } else { none }
}

// The junctions within the limit are numbered from 0, so a list can hold something for each.
pub fn Approach.slot_of(self, junction: JunctionId) -> Int? { @turns.position(junction) }

pub fn Approach.slot_count(self) -> Size { @turns.size }

pub fn Approach.junctions_nearest_first(self) -> List<JunctionId> {
  claim every junction: JunctionId { result.has(junction) == (@distance_at(junction) is not none) }
  claim every i in 0..result.size, j in 0..i {
    (@distance_at(result[j]) else 0) <= (@distance_at(result[i]) else 0)
  }

  var visits = @turns.map((junction, turn) => (junction, turn.distance))
  visits.sort_by_int(visit => visit.1)
  visits.map(visit => visit.0)
}

pub spec fn Approach.touches(self, road: RoadId) -> Bool {
  road == @target.road or (@network.roads.get(road) is some(stretch) and @turns.has(stretch.to))
}

// The roads that may have a place within the limit.
pub fn Approach.roads(self) -> Set<RoadId> {
  claim every road: RoadId { result.has(road) == @touches(road) }
  claim every start: Place {
    if @network.contains(start) and @distance_from(start) is not none { result.has(start.road) }
  }

  var roads = Set.of([@target.road])
  for junction, _ in @turns {
    invariant roads.has(@target.road)
    invariant every road in roads { @touches(road) }
    invariant every id, road in @network.roads {
      if @turns.has(road.to) and not _rest.has(road.to) { roads.has(id) }
    }

    if @network.roads_into.get(junction) is some(feeders) { roads.extend(feeders) }
  }

  roads
}

// Whether a shortest drive from that junction begins with that road.
pub spec fn Approach.is_best_road(self, junction: JunctionId, road: RoadId) -> Bool {
  @network.roads.get(road)?.from == junction
    and @turns.get(junction) is some(turn)
    and @distance_from(Place { road, offset: 0 }) == turn.distance
}

pub fn Approach.best_roads_from(self, junction: JunctionId) -> List<RoadId> {
  claim every road: RoadId { result.has(road) == @is_best_road(junction, road) }

  turn = @turns.get(junction) else return []
  if not turn.is_tied { return [turn.road] }
  @network.roads_out_of[junction].filter(
    road => @distance_from(Place { road, offset: 0 }) == turn.distance
  )
}

// One of the shortest drives. Only proofs use this, to show that there is one.
pub fn Approach.route_from(self, start: Place) -> List<RoadId> {
  require @network.contains(start) and @distance_from(start) is not none

  // Traffic really can get there, and in exactly the distance that's reported.
  claim is_drive(@network, start, result, @target)
  claim @distance_from(start) == drive_length(@network, start, result, @target)
  claim terminates

  var route: List<RoadId> = [start.road]
  if start.road == @target.road and start.offset <= @target.offset { return route }
  var junction = @network.roads[start.road].to
  loop {
    invariant route.size > 0 and route[0] == start.road
    invariant every road in route { road < @network.roads.size }
    invariant every i in 1..route.size {
      @network.roads[route[i - 1]].to == @network.roads[route[i]].from
    }

    invariant junction == @network.roads[route[route.size - 1]].to
    invariant @turns.get(junction) is some(turn)
      and turn.distance <= @limit
      and @distance_from(start) == total_length(@network, route) - start.offset + turn.distance
    decreases @turns[junction].distance

    road = @turns[junction].road
    route.push(road)
    if road == @target.road { return route }
    junction = @network.roads[road].to
  }
}

// No drive within the limit is missed, and none is shorter than the distance that's reported.
pub proof fn no_drive_is_shorter(approach: Approach, start: Place, route: [RoadId]) {
  require is_drive(approach.network, start, route, approach.target)
  require drive_length(approach.network, start, route, approach.target) <= approach.limit
  claim approach.distance_from(start) is some(distance)
    and distance <= drive_length(approach.network, start, route, approach.target)

  if route.size > 1 {
    no_drive_is_shorter(approach, Place { road: route[1], offset: 0 }, route[1..])
  }
}

// Nor is it shorter to drive somewhere else, and go on from there.
pub proof fn no_detour_is_shorter(
  approach: Approach,
  start: Place,
  route: [RoadId],
  via: Place,
  left: Int,
) {
  spec length = drive_length(approach.network, start, route, via) + left

  require is_drive(approach.network, start, route, via) and approach.distance_from(via) == left
  require length <= approach.limit

  claim approach.distance_from(start) is some(distance) and distance <= length

  if route.size > 1 {
    no_detour_is_shorter(approach, Place { road: route[1], offset: 0 }, route[1..], via, left)
  }
}

// The distance that's reported is that of a real drive.
pub proof fn distance_is_real(approach: Approach, start: Place) {
  require approach.network.contains(start)
  claim if approach.distance_from(start) is some(distance) {
    has_drive(approach.network, start, approach.target, distance)
  }

  if approach.distance_from(start) is some(distance) and approach.route_from(start) returns route {
    drives.drive_of(approach.network, start, route, approach.target, distance)
  }
}

// This is `no_drive_is_shorter`, for a drive of which only the length is known.
pub proof fn distance_is_least(approach: Approach, start: Place, length: Int) {
  require has_drive(approach.network, start, approach.target, length) and length <= approach.limit
  claim approach.distance_from(start) is some(distance) and distance <= length

  prove every route: Route {
    if is_drive(approach.network, start, route.roads, approach.target)
        and drive_length(approach.network, start, route.roads, approach.target) == length {
      approach.distance_from(start) is some(distance) and distance <= length
    }
  } by {
    no_drive_is_shorter(approach, start, route.roads)
  }
}
