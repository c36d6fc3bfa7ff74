// The exit to suggest for an incident, from each junction in its range. That's worked out once,
// back from the incident, and shared by all its signs, so none of them has to follow its own drive.
import ./approach { Approach }
import ./exits { ExitAhead }
import ./incidents { Mapped }
import ./network { Exit, JunctionId, Network, Place, RoadId }
import ./words { Metres, Name }

// An exit that's `left` metres before the incident.
data ExitBefore { name: Name, place: Place, left: Int }

// Many junctions have the same one.
type Choice = Frozen<ExitBefore>?

// The exits that were looked up in the queues. Most aren't, since a better one is known to be open.
pub data Checked { open: Set<Place> = Set(), jammed: Set<Place> = Set() }

// It stays right for as long as the incident and the exits that it checked stay as they were.
pub type Guide {
  pub readonly mapped: Frozen<Mapped>,
  pub readonly checked: Checked,
  choices: Map<JunctionId, Frozen<ExitBefore>>,
}

// They're kept under their incidents' names.
pub type Guides = Map<Name, Guide>

// `is_jammed` says whether an exit is in any queue, including this incident's.
pub fn Guide.new(mapped: Frozen<Mapped>, is_jammed: fn(Place) -> Bool) -> Guide {
  var choices = Map<JunctionId, Frozen<ExitBefore>>(), checked = Checked {}
  for junction in mapped.approach.junctions_nearest_first() {
    best = best_from_junction(mapped, choices, junction, 0, is_jammed, edit checked)
    if best is some(exit) { choices[junction] = exit }
  }

  Guide { mapped, checked, choices }
}

pub fn Guide.has_checked_any(self, exits: Set<Place>) -> Bool {
  @checked.open.has_any(exits) or @checked.jammed.has_any(exits)
}

// Whether it's for that incident, which is `length` metres from the sign.
pub fn Guide.fits(self, mapped: Mapped, sign: Place, length: Metres) -> Bool {
  @mapped.approach.target == mapped.approach.target
    and @mapped.incident.diversion == mapped.incident.diversion
    and @mapped.approach.network.contains(sign)
    and @mapped.approach.distance_from(sign) == length
}

// The incident is `length` metres from the sign.
pub fn Guide.last_useful_exit(
  self,
  sign: Place,
  length: Metres,
  is_jammed: fn(Place) -> Bool,
) -> ExitAhead? {
  require @mapped.approach.network.contains(sign) and @mapped.approach.distance_from(sign) == length

  // A junction's own choice may be level with a sign that's right at it.
  var checked = Checked {}
  best = if @mapped.approach.junction_after(sign) is some(junction)
      and sign.offset == @mapped.approach.network.roads[sign.road].length {
    best_from_junction(@mapped, @choices, junction, 1, is_jammed, edit checked)
  } else {
    best_from(@mapped, @choices, sign, length, 1, none, is_jammed, edit checked)
  }

  exit = try best
  ExitAhead { name: exit.name, place: exit.place, distance: length - exit.left }
}

// The roads whose signs may check that exit for themselves, though no guide has.
pub fn roads_that_check(network: Network, exit: Place) -> List<RoadId> {
  feeders = network.roads_into.get(network.roads[exit.road].from) else return [exit.road]
  feeders + [exit.road]
}

// The best exit that's at least `gap` metres past the junction.
fn best_from_junction(
  mapped: Mapped,
  choices: Map<JunctionId, Frozen<ExitBefore>>,
  junction: JunctionId,
  gap: Gap,
  is_jammed: fn(Place) -> Bool,
  edit checked: Checked,
) -> Choice {
  length = try mapped.approach.distance_at(junction)
  var best: Choice = none
  for road in mapped.approach.best_roads_from(junction) {
    start = Place { road, offset: 0 }
    best = best_from(mapped, choices, start, length, gap, best, is_jammed, edit checked)
  }

  best
}

type Gap = Int where 0 <= it <= 1

// The best of `known` and the exits that are at least `gap` metres past `start`.
fn best_from(
  mapped: Mapped,
  choices: Map<JunctionId, Frozen<ExitBefore>>,
  start: Place,
  length: Metres,
  gap: Gap,
  take known: Choice,
  is_jammed: fn(Place) -> Bool,
  edit checked: Checked,
) -> Choice {
  diversion = mapped.incident.diversion
  var best = known
  if mapped.approach.junction_after(start) is some(junction)
      and choices.get(junction) is some(onward)
      and beats(onward, best, diversion) {
    best = onward
  }

  // The far ones mostly come last, so going backward saves checking the rest.
  for Exit { name, offset } in reverse mapped.approach.network.roads[start.road].exits {
    distance = offset - start.offset
    if distance < gap or distance >= length { continue }
    exit = ExitBefore { name, place: Place { road: start.road, offset }, left: length - distance }
    if not beats(exit, best, diversion) { continue }
    if is_jammed(exit.place) {
      checked.jammed.add(exit.place)
    } else {
      checked.open.add(exit.place)
      best = Frozen.of(exit)
    }
  }

  best
}

fn beats(exit: ExitBefore, best: Choice, diversion: Name?) -> Bool {
  other = best else return true
  if (exit.name == diversion) != (other.name == diversion) { return exit.name == diversion }
  exit.left < other.left or (exit.left == other.left and exit.name < other.name)
}
