// The exit to suggest for an incident, from each junction in its range. That's worked out once,
// back from the incident, and shared by all its signs, so none of them has to follow its own drive.
import ./approach { Approach }
import ./exits { ExitAhead }
import ./incidents { Mapped }
import ./network { Exit, JunctionId, Network, Place, RoadId }
import ./words { Metres, Name }

// An exit that's `left` metres before the incident.
data ExitBefore { name: Name, place: Place, left: Int }

// Many junctions have the same one.
type Choice = Frozen<ExitBefore>?

// It stays right for as long as the incident and the exits that it depends on stay as they were.
// It takes little memory whatever the queues are, since clearing an incident may have to remake it.
pub type Guide {
  pub readonly mapped: Frozen<Mapped>,
  choices: List<Choice>,  // by the junctions' slots
}

// They're kept under their incidents' names.
pub type Guides = Map<Name, Guide>

// `is_jammed` says whether an exit is in any queue, including this incident's.
pub fn Guide.new(mapped: Frozen<Mapped>, is_jammed: fn(Place) -> Bool) -> Guide {
  junctions = mapped.approach.junctions_nearest_first()
  var choices = List.filled<Choice>(junctions.size, none)
  for junction in junctions {
    slot = mapped.approach.slot_of(junction) else panic("the junction was just listed")
    choices[slot] = best_from_junction(mapped, choices, junction, 0, is_jammed)
  }

  Guide { mapped, choices }
}

fn choice_at(mapped: Mapped, choices: [Choice], junction: JunctionId) -> Choice {
  choices[try mapped.approach.slot_of(junction)]
}

// Whether it matters to any junction that the exits at that place are jammed, or that they aren't.
pub fn Guide.depends_on(self, place: Place) -> Bool {
  require @mapped.approach.network.contains(place)

  road = @mapped.approach.network.roads[place.road]
  length = @mapped.approach.distance_at(road.from) else return false
  if @mapped.approach.distance_from(Place { road: place.road, offset: 0 }) != length {
    return false
  }

  if place.offset >= length { return false }
  choice = choice_at(@mapped, @choices, road.from)
  choice?.place == place or road.exits.any(exit => {
    exit.offset == place.offset
      and beats(
        ExitBefore { name: exit.name, place, left: length - place.offset },
        choice,
        @mapped.incident.diversion,
      )
  })
}

// Whether it's for that incident, which is `length` metres from the sign.
pub fn Guide.fits(self, mapped: Mapped, sign: Place, length: Metres) -> Bool {
  @mapped.approach.target == mapped.approach.target
    and @mapped.incident.diversion == mapped.incident.diversion
    and @mapped.approach.network.contains(sign)
    and @mapped.approach.distance_from(sign) == length
}

// The incident is `length` metres from the sign.
pub fn Guide.last_useful_exit(
  self,
  sign: Place,
  length: Metres,
  is_jammed: fn(Place) -> Bool,
) -> ExitAhead? {
  require @mapped.approach.network.contains(sign) and @mapped.approach.distance_from(sign) == length

  // A junction's own choice may be level with a sign that's right at it.
  best = if @mapped.approach.junction_after(sign) is some(junction)
      and sign.offset == @mapped.approach.network.roads[sign.road].length {
    best_from_junction(@mapped, @choices, junction, 1, is_jammed)
  } else {
    best_from(@mapped, @choices, sign, length, 1, none, is_jammed)
  }

  exit = try best
  ExitAhead { name: exit.name, place: exit.place, distance: length - exit.left }
}

// The roads whose signs may check that exit for themselves, though no guide depends on it.
pub fn roads_that_check(network: Network, exit: Place) -> List<RoadId> {
  feeders = network.roads_into.get(network.roads[exit.road].from) else return [exit.road]
  feeders + [exit.road]
}

// The best exit that's at least `gap` metres past the junction.
fn best_from_junction(
  mapped: Mapped,
  choices: [Choice],
  junction: JunctionId,
  gap: Gap,
  is_jammed: fn(Place) -> Bool,
) -> Choice {
  length = try mapped.approach.distance_at(junction)
  var best: Choice = none
  for road in mapped.approach.best_roads_from(junction) {
    start = Place { road, offset: 0 }
    best = best_from(mapped, choices, start, length, gap, best, is_jammed)
  }

  best
}

type Gap = Int where 0 <= it <= 1

// The best of `known` and the exits that are at least `gap` metres past `start`.
fn best_from(
  mapped: Mapped,
  choices: [Choice],
  start: Place,
  length: Metres,
  gap: Gap,
  take known: Choice,
  is_jammed: fn(Place) -> Bool,
) -> Choice {
  diversion = mapped.incident.diversion
  var best = known
  if mapped.approach.junction_after(start) is some(junction)
      and choice_at(mapped, choices, junction) is some(onward)
      and beats(onward, best, diversion) {
    best = onward
  }

  // The far ones mostly come last, so going backward saves checking the rest.
  for Exit { name, offset } in reverse mapped.approach.network.roads[start.road].exits {
    distance = offset - start.offset
    if distance < gap or distance >= length { continue }
    exit = ExitBefore { name, place: Place { road: start.road, offset }, left: length - distance }
    if beats(exit, best, diversion) and not is_jammed(exit.place) { best = Frozen.of(exit) }
  }

  best
}

fn beats(exit: ExitBefore, best: Choice, diversion: Name?) -> Bool {
  other = best else return true
  if (exit.name == diversion) != (other.name == diversion) { return exit.name == diversion }
  exit.left < other.left or (exit.left == other.left and exit.name < other.name)
}
