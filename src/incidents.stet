// An incident, where its range and its queue reach, and the warning that a sign is given of it.
import ./approach { Approach, walk_back }
import ./exits { Advice }
import ./network { Network, Place }
import ./words { Message, Metres, Name, Position, max_metres }

// A name can be used again once its incident has cleared, but an id never is.
pub type IncidentId = Text

// How far back an incident is warned of: `least` metres, or `lead` behind its queue if that's
// further. Each is none if it follows the broker's own.
pub data Range { least: Metres? = none, lead: Metres? = none }

// `queue` is the driving distance from the back of the queue to the incident. `diversion` names
// the exit that an operator prefers, which may have gone from the network since.
pub data Incident {
  id: IncidentId,
  position: Position,
  queue: Metres,
  message: Message,
  range: Range = Range {},
  diversion: Name? = none,
}

// What the broker was started with.
pub data City { network: Frozen<Network>, warning_distance: Metres, lead: Metres? = none }

pub fn City.warning_distance_of(self, incident: Incident) -> Metres {
  least = incident.range.least else @warning_distance
  lead = (incident.range.lead else @lead) else return least
  min(max(least, incident.queue + lead), max_metres)
}

pub data Warning {
  id: IncidentId,
  distance: Metres,
  queue: Metres,
  exit: Advice?,
  message: Message,
}

// They're kept under their incidents' names, as a sign keeps them.
pub type Warnings = Map<Name, Warning>

// An incident that has been found in the network, along with the ways to drive to it.
pub type Mapped {
  pub readonly incident: Incident,
  pub readonly approach: Approach,  // Its limit is the warning distance.
  pub readonly queued: Approach,    // The queue reaches back up every road that feeds it.
}
  claim identical(@queued.network, @approach.network) and @queued.target == @approach.target
  claim @queued.limit == @incident.queue
  claim @approach.network.place_of(@incident.position) == @approach.target

pub spec fn Mapped.is_in(self, city: City) -> Bool {
  identical(@approach.network, city.network)
    and @approach.limit == city.warning_distance_of(@incident)
}

pub fn Mapped.new(city: City, incident: Incident) -> Mapped {
  claim if succeeds { result.incident == incident and result.is_in(city) }
  claim succeeds == (city.network.place_of(incident.position) is not none)

  place = city.network.locate(incident.position)
  approach = walk_back(city.network, place, city.warning_distance_of(incident))
  queued = walk_back(city.network, place, incident.queue)
  Mapped { incident, approach, queued }
}

// A place that's level with the back of the queue is in it.
pub fn Mapped.is_in_queue(self, place: Place) -> Bool {
  require @approach.network.contains(place)

  @queued.distance_from(place) is not none
}

// Whether there's an exit at that place, and it's in this incident's queue.
pub spec fn Mapped.jams(self, place: Place) -> Bool {
  @approach.network.has_exit_at(place) and @is_in_queue(place)
}

pub fn Mapped.exits_in_queue(self) -> List<Place> {
  claim every place in result { @jams(place) }
  claim every place: Place {
    if @jams(place) { result.has(place) }
  }

  var places = List<Place>()
  roads = @queued.roads()
  for road in roads {
    invariant every place: Place {
      if @jams(place) { places.has(place) or _rest.has(place.road) }
    }

    spec earlier = places
    for at, exit in @queued.network.roads[road].exits {
      invariant every place in earlier { places.has(place) }
      invariant every passed in @queued.network.roads[road].exits[..at] {
        not @is_in_queue(Place { road, offset: passed.offset })
          or places.has(Place { road, offset: passed.offset })
      }

      place = Place { road, offset: exit.offset }
      if @is_in_queue(place) { places.push(place) }
    }
  }

  places
}

pub spec fn Mapped.warns(self, sign: Place) -> Bool {
  @approach.network.contains(sign) and @approach.distance_from(sign) is not none
}
