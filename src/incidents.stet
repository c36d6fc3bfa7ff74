// An incident, and the rules for what one sign is told about it.
import ./approach { Approach, walk_back }
import ./drives { drive_length, has_drive, is_drive }
import ./exits { ExitAhead, exits_ahead, is_passed }
import ./network { Network, Place, RoadId }
import ./shortlist { Shortlist, Span, is_on }
import ./words { Message, Metres, Name, Position, max_metres }

// A shortlist has the first slack that leaves it with no more than that many exits, and as many
// again of the diversion's. It lasts until the queue has moved by about that many metres. With
// none, only other incidents' queues make it long.
const slacks_and_sizes: List<(Metres, Size)> = [(5_000, 50), (1_000, 50), (0, 500)]

// If a drive has no more diversion exits than this, its shortlist reaches back to them all.
const few_diversions = 50

// A name can be used again once its incident has cleared, but an id never is.
pub type IncidentId = Text

// How far back an incident is warned of: `least` metres, or `lead` behind its queue if that's
// further. Each is none if it follows the broker's own.
pub data Range { least: Metres? = none, lead: Metres? = none }

// `queue` is the driving distance from the back of the queue to the incident. `diversion` names
// the exit that an operator prefers, which may have gone from the network since.
pub data Incident {
  id: IncidentId,
  position: Position,
  queue: Metres,
  message: Message,
  range: Range = Range {},
  diversion: Name? = none,
}

// What the broker was started with.
pub data City { network: Frozen<Network>, warning_distance: Metres, lead: Metres? = none }

pub fn City.warning_distance_of(self, incident: Incident) -> Metres {
  least = incident.range.least else @warning_distance
  lead = (incident.range.lead else @lead) else return least
  min(max(least, incident.queue + lead), max_metres)
}

// All that a sign is told of an exit. It may be reached from several roads.
pub data Advice { name: Name, distance: Int }

pub spec fn Advice.is_of(self, exit: ExitAhead) -> Bool {
  @name == exit.name and @distance == exit.distance
}

pub data Warning {
  id: IncidentId,
  distance: Metres,
  queue: Metres,
  exit: Advice?,
  message: Message,
}

// They're kept under their incidents' names, as a sign keeps them.
pub type Warnings = Map<Name, Warning>

// An incident that has been found in the network, along with the ways to drive to it.
pub type Mapped {
  pub readonly incident: Incident,
  pub readonly approach: Approach,  // Its limit is the warning distance.
  pub readonly queued: Approach,    // The queue reaches back up every road that feeds it.
}
  claim identical(@queued.network, @approach.network) and @queued.target == @approach.target
  claim @queued.limit == @incident.queue
  claim @approach.network.place_of(@incident.position) == @approach.target

pub spec fn Mapped.is_in(self, city: City) -> Bool {
  identical(@approach.network, city.network)
    and @approach.limit == city.warning_distance_of(@incident)
}

pub fn Mapped.new(city: City, incident: Incident) -> Mapped {
  claim if succeeds { result.incident == incident and result.is_in(city) }
  claim succeeds == (city.network.place_of(incident.position) is not none)

  place = city.network.locate(incident.position)
  approach = walk_back(city.network, place, city.warning_distance_of(incident))
  queued = walk_back(city.network, place, incident.queue)
  Mapped { incident, approach, queued }
}

// A place that's level with the back of the queue is in it.
pub fn Mapped.is_in_queue(self, place: Place) -> Bool {
  require @approach.network.contains(place)

  @queued.distance_from(place) is not none
}

// Whether there's an exit at that place, and it's in this incident's queue.
pub spec fn Mapped.jams(self, place: Place) -> Bool {
  @approach.network.has_exit_at(place) and @is_in_queue(place)
}

pub fn Mapped.exits_in_queue(self) -> List<Place> {
  claim every place in result { @jams(place) }
  claim every place: Place {
    if @jams(place) { result.has(place) }
  }

  var places = List<Place>()
  roads = @queued.roads()
  for road in roads {
    invariant every place: Place {
      if @jams(place) { places.has(place) or _rest.has(place.road) }
    }

    spec earlier = places
    for at, exit in @queued.network.roads[road].exits {
      invariant every place in earlier { places.has(place) }
      invariant every passed in @queued.network.roads[road].exits[..at] {
        not @is_in_queue(Place { road, offset: passed.offset })
          or places.has(Place { road, offset: passed.offset })
      }

      place = Place { road, offset: exit.offset }
      if @is_in_queue(place) { places.push(place) }
    }
  }

  places
}

pub spec fn Mapped.warns(self, sign: Place) -> Bool {
  @approach.network.contains(sign) and @approach.distance_from(sign) is not none
}

// `is_jammed` says whether an exit is in some other incident's queue. `known` only saves time.
pub fn Mapped.warning_for(
  self,
  sign: Place,
  is_jammed: fn(Place) -> Bool,
  known: read Shortlist?,
) -> Warning? {
  require @approach.network.contains(sign)

  // **Only traffic that can get there is warned.** There's a real drive from the sign to the
  // incident, of the length that the sign is told, and within the warning distance.
  claim if result is some(warning) {
    route = @approach.route_from(sign)
    is_drive(@approach.network, sign, route, @approach.target)
      and warning.distance == drive_length(@approach.network, sign, route, @approach.target)
      and warning.distance <= @approach.limit
  }

  claim if result is some(warning) {
    warning.id == @incident.id
      and warning.queue == @incident.queue
      and warning.message == @incident.message
  }

  claim result?.distance == @approach.distance_from(sign)
  claim if result is some(warning) {
    warning.exit == advice_for(@last_useful_exit(sign, warning.distance, is_jammed, known))
  }

  distance = try @approach.distance_from(sign)
  Warning {
    id: @incident.id,
    distance,
    queue: @incident.queue,
    exit: advice_for(@last_useful_exit(sign, distance, is_jammed, known)),
    message: @incident.message,
  }
}

fn advice_for(take exit: ExitAhead?) -> Advice? {
  ExitAhead { name, distance, .. } = try exit
  Advice { name, distance }
}

// The incident is `length` metres from the sign.
fn Mapped.last_useful_exit(
  self,
  sign: Place,
  length: Metres,
  is_jammed: fn(Place) -> Bool,
  known: read Shortlist?,
) -> ExitAhead? {
  require @approach.network.contains(sign) and @approach.distance_from(sign) == length

  // **The exit is on a shortest drive,** and outside every queue.
  claim if is_on(known, @approach.network) and result is some(exit) {
    is_passed(@approach.network, sign, @approach.target, length, exit)
      and not @is_in_queue(exit.place)
      and not is_jammed(exit.place)
  }

  // If there are any such exits, it's the best of them.
  claim every other: ExitAhead {
    if is_on(known, @approach.network)
        and is_passed(@approach.network, sign, @approach.target, length, other)
        and not @is_in_queue(other.place)
        and not is_jammed(other.place) {
      result is some(exit) and not is_better(other, exit, @incident.diversion)
    }
  }

  if known is some(list) and @is_settled_by(list, sign, length, is_jammed) {
    prove every other: ExitAhead {
      if is_passed(@approach.network, sign, @approach.target, length, other)
          and other.distance >= list.span.to {
        @is_in_queue(other.place)
      }
    } by {
      approach.distance_is_least(@queued, other.place, length - other.distance)
    }

    return @best_of(list.exits, is_jammed, @incident.diversion)
  }

  @best_of(exits_ahead(@approach, sign, length), is_jammed, @incident.diversion)
}

fn Mapped.best_of(
  self,
  exits: [ExitAhead],
  is_jammed: fn(Place) -> Bool,
  diversion: Name?,
) -> ExitAhead? {
  proved require every exit in exits { @approach.network.contains(exit.place) }
  claim if result is some(exit) {
    exits.has(exit) and not @is_in_queue(exit.place) and not is_jammed(exit.place)
  }

  claim every other in exits {
    @is_in_queue(other.place)
      or is_jammed(other.place)
      or (result is some(exit) and not is_better(other, exit, diversion))
  }

  // The far ones mostly come last, so going backward saves looking the rest up in the queues.
  var best: ExitAhead? = none
  for at, exit in reverse exits {
    invariant if best is some(known) {
      exits.has(known) and not @is_in_queue(known.place) and not is_jammed(known.place)
    }

    invariant every other in exits[at..] {
      @is_in_queue(other.place)
        or is_jammed(other.place)
        or (best is some(known) and not is_better(other, known, diversion))
    }

    if best is some(known) and not is_better(exit, known, diversion) { continue }
    if not @is_in_queue(exit.place) and not is_jammed(exit.place) { best = exit }
  }

  best
}

fn is_better(a: ExitAhead, b: ExitAhead, diversion: Name?) -> Bool {
  if (a.name == diversion) != (b.name == diversion) { return a.name == diversion }
  a.distance > b.distance or (a.distance == b.distance and a.name < b.name)
}

// Whether the shortlist is enough to tell which exit is the last useful one, or that there's none.
fn Mapped.is_settled_by(
  self,
  list: Shortlist,
  sign: Place,
  length: Metres,
  is_jammed: fn(Place) -> Bool,
) -> Bool {
  (list.start, list.end, list.length) == (sign, @approach.target, length)
    and length - @incident.queue <= list.span.to
    and list.exits.all(exit => @approach.network.contains(exit.place))
    and list.span.starts_early_enough(
      @best_of(list.exits, is_jammed, @incident.diversion),
      @incident.diversion,
    )
}

// Returns `known` if that still settles the exit, and otherwise one that does, if it's short
// enough.
pub fn Mapped.shortlist_for(
  self,
  sign: Place,
  length: Metres,
  is_jammed: fn(Place) -> Bool,
  take known: Shortlist?,
) -> Shortlist? {
  require @approach.network.contains(sign) and @approach.distance_from(sign) == length
  claim if is_on(old known, @approach.network) { is_on(result, @approach.network) }

  if known is some(list) and @is_settled_by(list, sign, length, is_jammed) { return known }
  exits = exits_ahead(@approach, sign, length)
  from = @best_of(exits, is_jammed, none)?.distance else 0
  to = length - @incident.queue
  diversion = @incident.diversion
  diversions = exits.filter(exit => exit.name == diversion)
  diversion_from = if diversions.size <= few_diversions {
    0
  } else {
    @best_of(diversions, is_jammed, none)?.distance else 0
  }

  for (slack, max_size) in slacks_and_sizes {
    span = Span {
      from: from - slack,
      to: to + slack,
      diversion,
      diversion_from: diversion_from - slack,
    }

    list = Shortlist(@approach, sign, length, exits, span)
    kept_diversions = diversions.count(exit => span.has(exit))
    if max(kept_diversions, list.exits.size - kept_diversions) <= max_size { return list }
  }

  none
}

// **All traffic that can get there is warned,** and by no route is it nearer than it's told.
pub proof fn no_sign_is_missed(
  mapped: Mapped,
  sign: Place,
  is_jammed: fn(Place) -> Bool,
  route: [RoadId],
) {
  spec length = drive_length(mapped.approach.network, sign, route, mapped.approach.target)

  require is_drive(mapped.approach.network, sign, route, mapped.approach.target)
  require length <= mapped.approach.limit

  claim if mapped.warning_for(sign, is_jammed, none) returns found {
    found is some(warning) and warning.distance <= length
  }

  approach.no_drive_is_shorter(mapped.approach, sign, route)
}

// **Nobody is sent to an exit that's in the queue.** By whatever route one drives from a suggested
// exit to the incident, it's further than the queue is long.
pub proof fn exit_is_outside_queue(
  mapped: Mapped,
  sign: Place,
  length: Metres,
  is_jammed: fn(Place) -> Bool,
  onward: Int,
) {
  require mapped.approach.network.contains(sign) and mapped.approach.distance_from(sign) == length
  claim if mapped.last_useful_exit(sign, length, is_jammed, none) is some(exit)
      and has_drive(mapped.approach.network, exit.place, mapped.approach.target, onward) {
    onward > mapped.incident.queue
  }

  if mapped.last_useful_exit(sign, length, is_jammed, none) is some(exit)
      and has_drive(mapped.approach.network, exit.place, mapped.approach.target, onward)
      and onward <= mapped.queued.limit {
    approach.distance_is_least(mapped.queued, exit.place, onward)
  }
}

// The numbers that a sign is sent agree with that: a driver comes to the exit before the queue.
pub proof fn exit_comes_before_queue(mapped: Mapped, sign: Place, is_jammed: fn(Place) -> Bool) {
  require mapped.approach.network.contains(sign)
  claim if mapped.warning_for(sign, is_jammed, none) is some(warning)
      and warning.exit is some(exit) {
    0 < exit.distance < warning.distance - warning.queue
  }

  if mapped.warning_for(sign, is_jammed, none) is some(warning) and warning.exit is some(exit) {
    // The rest of the way is one of the drives from the exit, so it's longer than the queue.
    exit_is_outside_queue(
      mapped,
      sign,
      warning.distance,
      is_jammed,
      warning.distance - exit.distance,
    )
  }
}
