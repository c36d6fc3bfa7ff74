// The directed road network. Roads meet only at junctions, so two that cross on different levels
// have nothing to do with each other, however close they are.
import ./words { Metres, Name, Position }

// Roads and junctions are numbered in the order in which they're first mentioned.
pub type RoadId = Size
pub type JunctionId = Size

pub type Length = Metres where it >= 1

// A way off a road. Several may have one name, as on the two sides of an expressway.
pub data Exit { name: Name, offset: Metres }

// A one-way stretch of road, such as a carriageway between two junctions, a ramp or a loop.
pub data Road { from: JunctionId, to: JunctionId, length: Length, exits: List<Exit> = [] }

// A Position that has been found in the network.
pub data Place { road: RoadId, offset: Metres }

// A junction where roads only end, or only start. It's an edge of the network, or else a slip.
pub data LooseJunction { name: Name, is_dead_end: Bool }

pub type PlaceError = no_such_road | past_end_of_road
pub data DuplicateRoad {}

pub type Network {
  pub readonly roads: List<Road> = [],
  pub readonly roads_into: Map<JunctionId, List<RoadId>> = Map(),
  pub readonly roads_out_of: Map<JunctionId, List<RoadId>> = Map(),
  road_ids: Map<Name, RoadId> = Map(),
  junction_ids: Map<Name, JunctionId> = Map(),
}
  // `roads_into` lists all of the roads that end at a junction, and no others.
  claim every id, road in @roads { @roads_into.get(road.to) is some(ids) and ids.has(id) }
  claim every junction, ids in @roads_into {
    every id in ids { id < @roads.size and @roads[id].to == junction }
  }

  // `roads_out_of` does the same for those that start there.
  claim every id, road in @roads { @roads_out_of.get(road.from) is some(ids) and ids.has(id) }
  claim every junction, ids in @roads_out_of {
    every id in ids { id < @roads.size and @roads[id].from == junction }
  }

  claim every road in @roads {
    every exit in road.exits { exit.offset <= road.length }
  }

pub fn Network.new() -> Network { Network {} }

pub fn Network.add_road(edit self, name: Name, from: Name, to: Name, length: Length) {
  if @road_ids.has(name) { fail DuplicateRoad {} }
  road = Road {
    from: number_of(edit @junction_ids, from),
    to: number_of(edit @junction_ids, to),
    length,
  }

  id = @roads.size
  @road_ids[name] = id
  @roads_into.get_or_insert(road.to, []).push(id)
  @roads_out_of.get_or_insert(road.from, []).push(id)
  @roads.push(road)
}

pub fn Network.add_exit(edit self, name: Name, position: Position) {
  place = @locate(position)
  @roads[place.road].exits.push(Exit { name, offset: place.offset })
}

fn number_of(edit ids: Map<Name, JunctionId>, junction: Name) -> JunctionId {
  next_id = ids.size
  ids.get_or_insert(junction, next_id)
}

// The roads that end where this one starts, and then this one.
pub fn Network.road_and_feeders(self, road: RoadId) -> List<RoadId> {
  feeders = @roads_into.get(@roads[road].from) else return [road]
  feeders + [road]
}

pub fn Network.exit_count(self) -> Int { @roads.sum(road => road.exits.size) }

pub fn Network.has_exit_named(self, name: Name) -> Bool {
  @roads.any(road => road.exits.any(exit => exit.name == name))
}

// They're in the order of their names.
pub fn Network.loose_junctions(self) -> List<LooseJunction> {
  var loose = List<LooseJunction>()
  for name, id in @junction_ids {
    is_dead_end = not @roads_out_of.has(id)
    if is_dead_end or not @roads_into.has(id) { loose.push(LooseJunction { name, is_dead_end }) }
  }

  loose.sort_by(junction => junction.name[..])
  loose
}

pub fn Network.contains(self, place: Place) -> Bool {
  place.road < @roads.size and place.offset <= @roads[place.road].length
}

pub spec fn Network.has_exit(self, name: Name, place: Place) -> Bool {
  @contains(place) and @roads[place.road].exits.has(Exit { name, offset: place.offset })
}

pub spec fn Network.has_exit_at(self, place: Place) -> Bool {
  @contains(place) and any exit in @roads[place.road].exits { exit.offset == place.offset }
}

// The place that `position` names, if the network has it.
pub spec fn Network.place_of(self, position: Position) -> Place? {
  place = Place { road: try @road_ids.get(position.road), offset: position.offset }
  if @contains(place) { place } else { none }
}

pub fn Network.locate(self, position: Position) -> Place fails PlaceError {
  claim succeeds == (@place_of(position) is not none)
  claim if succeeds { @place_of(position) == result }
  claim if succeeds { @contains(result) and result.offset == position.offset }

  road = @road_ids.get(position.road) else fail PlaceError.no_such_road
  if position.offset > @roads[road].length { fail PlaceError.past_end_of_road }
  Place { road, offset: position.offset }
}
