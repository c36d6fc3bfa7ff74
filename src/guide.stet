// The exit to suggest for an incident, from each junction in its range. That's worked out once,
// back from the incident, and shared by all its signs, so none of them has to follow its own drive.
import ./exits { ExitAhead, ExitBefore, is_ahead, is_beyond, is_on_road, is_passed }
import ./incidents { City, Mapped }
import ./network { Exit, JunctionId, Place, RoadId }
import ./state { State }
import ./words { Metres, Name }

// Many junctions have the same one.
type Choice = Frozen<ExitBefore>?

// It stays right for as long as the incident and the exits that it depends on stay as they were.
// It takes little memory whatever the queues are, since clearing an incident may have to remake it.
pub type Guide {
  pub readonly mapped: Frozen<Mapped>,
  choices: List<Choice>,  // by the junctions' slots
}
  claim @choices.size == @mapped.approach.slot_count()
  claim are_on_the_way(@mapped, @choices)

  // A junction's choice is no worse than that of the next one on a shortest drive.
  claim every junction: JunctionId, road: RoadId {
    if @mapped.approach.is_best_road(junction, road) {
      matches_or_beats(
        choice_at(@mapped, @choices, junction),
        choice_after(@mapped, @choices, start_of(road)),
        @mapped.incident.diversion,
      )
    }
  }

// They're kept under their incidents' names.
pub type Guides = Map<Name, Guide>

// Whether it's for the incident that's saved under that name, and still fits the queues.
pub spec fn Guide.is_up_to_date(self, name: Name, state: State, city: City) -> Bool {
  state.incidents.row(name) == @mapped.incident and @mapped.is_in(city) and @fits_queues(state)
}

// Whether each of the guides is, and so is the state's own map. The dispatcher keeps this true, and
// the promises about exits rest on it.
pub spec fn are_up_to_date(guides: Guides, state: State, city: City) -> Bool {
  state.is_mapped_in(city)
    and every name, guide in guides { guide.is_up_to_date(name, state, city) }
}

spec fn are_on_the_way(mapped: Mapped, choices: [Choice]) -> Bool {
  every junction: JunctionId {
    if choice_at(mapped, choices, junction) is some(exit) {
      is_beyond(mapped.approach, junction, exit)
    }
  }
}

// Whether some junction's choice is at that place.
spec fn is_chosen(mapped: Mapped, choices: [Choice], place: Place) -> Bool {
  any junction: JunctionId { choice_at(mapped, choices, junction)?.place == place }
}

// Whether an exit at that place would beat the choice at the start of its road.
spec fn Guide.passes_over(self, place: Place) -> Bool {
  any exit: ExitBefore {
    exit.place == place
      and @is_first(exit)
      and beats(exit, @choice_before(place), @mapped.incident.diversion)
  }
}

pub spec fn Guide.needs(self, place: Place) -> Bool {
  is_chosen(@mapped, @choices, place) or @passes_over(place)
}

// Whether the exits that it has chosen are open, and those that it passes over are jammed. That's
// the part of being up to date that any incident's queue can spoil.
pub spec fn Guide.fits_queues(self, state: State) -> Bool {
  (every place: Place {
    if is_chosen(@mapped, @choices, place) { not state.has_jam_at(place) }
  })
    and every place: Place {
      if @passes_over(place) { state.has_jam_at(place) }
    }
}

// Whether a shortest drive from the start of the exit's road passes it.
spec fn Guide.is_first(self, exit: ExitBefore) -> Bool {
  is_on_road(@mapped.approach, start_of(exit.place.road), exit)
    and @mapped.approach.is_best_road(
      @mapped.approach.network.roads[exit.place.road].from,
      exit.place.road,
    )
}

spec fn Guide.choice_before(self, place: Place) -> Choice {
  choice_at(@mapped, @choices, (try @mapped.approach.network.roads.get(place.road)).from)
}

pub fn Guide.new(mapped: Frozen<Mapped>, state: State) -> Guide {
  claim identical(result.mapped, mapped) and result.fits_queues(state)

  var choices = List.filled<Choice>(mapped.approach.slot_count(), none)
  junctions = mapped.approach.junctions_nearest_first()
  for done, junction in junctions {
    invariant choices.size == mapped.approach.slot_count() and are_on_the_way(mapped, choices)
    invariant every other: JunctionId {
      if choice_at(mapped, choices, other) is some(exit) { not state.has_jam_at(exit.place) }
    }

    invariant every i in 0..done, road: RoadId {
      if mapped.approach.is_best_road(junctions[i], road) {
        is_unbeaten(
          choice_at(mapped, choices, junctions[i]),
          mapped,
          choices,
          start_of(road),
          :junction,
          state,
        )
      }
    }

    slot = mapped.approach.slot_of(junction) else panic("the junction was just listed")
    choices[slot] = best_from_junction(mapped, choices, junction, :junction, state)
  }

  Guide { mapped, choices }
}

fn choice_at(mapped: Mapped, choices: [Choice], junction: JunctionId) -> Choice {
  choices[try mapped.approach.slot_of(junction)]
}

// The choice at the end of that place's road.
fn choice_after(mapped: Mapped, choices: [Choice], start: Place) -> Choice {
  choice_at(mapped, choices, try mapped.approach.junction_after(start))
}

fn start_of(road: RoadId) -> Place { Place { road, offset: 0 } }

// Whether it may matter to a junction that the exits at that place are jammed, or that they aren't.
pub fn Guide.depends_on(self, place: Place) -> Bool {
  require @mapped.approach.network.contains(place)
  claim if @needs(place) { result }

  prove every junction: JunctionId {
    if choice_at(@mapped, @choices, junction) is some(exit) {
      @is_first(exit)
        and matches_or_beats(
          choice_at(@mapped, @choices, junction),
          @choice_before(exit.place),
          @mapped.incident.diversion,
        )
    }
  } by {
    if choice_at(@mapped, @choices, junction) is some(exit) {
      choices_only_worsen(self, junction, exit)
    }
  }

  road = @mapped.approach.network.roads[place.road]
  length = @mapped.approach.distance_at(road.from) else return false
  if @mapped.approach.distance_from(start_of(place.road)) != length { return false }
  left = length - place.offset
  choice = choice_at(@mapped, @choices, road.from)
  left > 0 and road.exits.any(exit => {
    exit.offset == place.offset
      and (choice is not some(best)
        or not is_better(
          best,
          ExitBefore { name: exit.name, place, left },
          @mapped.incident.diversion,
        ))
  })
}

// The incident is `length` metres from the sign.
pub fn Guide.last_useful_exit(self, sign: Place, length: Metres, state: State) -> ExitAhead? {
  require @mapped.approach.network.contains(sign) and @mapped.approach.distance_from(sign) == length

  // **The exit is on a shortest drive,** and outside every queue.
  claim if @fits_queues(state) and result is some(exit) {
    is_passed(@mapped.approach.network, sign, @mapped.approach.target, length, exit)
      and not state.has_jam_at(exit.place)
  }

  // If there are any such exits, it's the best of them.
  claim every other: ExitAhead {
    if @fits_queues(state)
        and is_passed(@mapped.approach.network, sign, @mapped.approach.target, length, other)
        and not state.has_jam_at(other.place) {
      result is some(exit)
        and not is_better(other.before(length), exit.before(length), @mapped.incident.diversion)
    }
  } by {
    exits.passed_is_ahead(@mapped.approach, sign, length, other)
  }

  best = try @best_past(sign, length, state)
  exit = ExitAhead { name: best.name, place: best.place, distance: length - best.left }
  exit
}

fn Guide.best_past(self, sign: Place, length: Metres, state: State) -> Choice {
  require @mapped.approach.network.contains(sign) and @mapped.approach.distance_from(sign) == length
  claim if result is some(exit) {
    is_ahead(@mapped.approach, sign, exit)
      and exit.left < length
      and (not state.has_jam_at(exit.place) or is_chosen(@mapped, @choices, exit.place))
  }

  claim every other: ExitBefore {
    if is_ahead(@mapped.approach, sign, other)
        and other.left < length
        and not state.has_jam_at(other.place)
        and not @passes_over(other.place) {
      not beats(other, result, @mapped.incident.diversion)
    }
  } by {
    if @mapped.approach.junction_at(sign) is some(junction) {
      none_beyond_is_better(self, result, sign, junction, state, other)
    } else {
      none_ahead_is_better(self, result, sign, state, other)
    }
  }

  // A sign looks along its own road, and leaves the rest to the choice at the end of that. But if
  // it's right at that junction, the choice may be level with it, so it looks along the next roads.
  if @mapped.approach.junction_at(sign) is some(junction) {
    best_from_junction(@mapped, @choices, junction, :sign, state)
  } else {
    best_from(@mapped, @choices, sign, length, :sign, none, state)
  }
}

// Who an exit is being chosen for, and how far ahead it has to be. A junction chooses for the signs
// before it, so an exit that's level with it will do. A sign can't suggest one that's level.
table Chooser | gap: Metres {
  junction    | 0
  sign        | 1
}

// The best exit that's far enough past the junction.
fn best_from_junction(
  mapped: Mapped,
  choices: [Choice],
  junction: JunctionId,
  chooser: Chooser,
  state: State,
) -> Choice {
  proved require choices.size == mapped.approach.slot_count() and are_on_the_way(mapped, choices)
  claim if result is some(exit) {
    is_beyond(mapped.approach, junction, exit)
      and mapped.approach.distance_at(junction) is some(length)
      and exit.left <= length - chooser.gap
      and (not state.has_jam_at(exit.place) or is_chosen(mapped, choices, exit.place))
  }

  claim every road: RoadId {
    if mapped.approach.is_best_road(junction, road) {
      is_unbeaten(result, mapped, choices, start_of(road), chooser, state)
    }
  }

  length = try mapped.approach.distance_at(junction)
  var best: Choice = none
  roads = mapped.approach.best_roads_from(junction)
  for at, road in roads {
    invariant if best is some(exit) {
      is_beyond(mapped.approach, junction, exit)
        and exit.left <= length - chooser.gap
        and (not state.has_jam_at(exit.place) or is_chosen(mapped, choices, exit.place))
    }

    invariant every taken in roads[..at] {
      is_unbeaten(best, mapped, choices, start_of(taken), chooser, state)
    }

    best = best_from(mapped, choices, start_of(road), length, chooser, best, state)
  }

  best
}

// The best of `known` and the exits that are far enough past `start`.
fn best_from(
  mapped: Mapped,
  choices: [Choice],
  start: Place,
  length: Metres,
  chooser: Chooser,
  known: Choice,
  state: State,
) -> Choice {
  proved require choices.size == mapped.approach.slot_count() and are_on_the_way(mapped, choices)
  proved require mapped.approach.network.contains(start)
    and mapped.approach.distance_from(start) == length
  proved require mapped.approach.junction_at(start) is none
  claim matches_or_beats(result, known, mapped.incident.diversion)
  claim is_unbeaten(result, mapped, choices, start, chooser, state)
  claim result == known
      or (result is some(exit)
        and is_ahead(mapped.approach, start, exit)
        and exit.left <= length - chooser.gap
        and (not state.has_jam_at(exit.place) or is_chosen(mapped, choices, exit.place))) by {
    if result is some(exit) { exits.ahead_by_steps(mapped.approach, start, exit) }
  }

  diversion = mapped.incident.diversion
  var best = choice_after(mapped, choices, start)
  spec onward = best
  if best is not some(exit) or not beats(exit, known, diversion) { best = known }

  // The far ones mostly come last, so going backward saves looking the rest up in the queues.
  exits_here = mapped.approach.network.roads[start.road].exits
  for at, Exit { name, offset } in reverse exits_here {
    invariant matches_or_beats(best, known, diversion) and matches_or_beats(best, onward, diversion)
    invariant best == known
      or best == onward
      or (best is some(exit)
        and is_on_road(mapped.approach, start, exit)
        and exit.left <= length - chooser.gap
        and not state.has_jam_at(exit.place))
    invariant every other: ExitBefore {
      if is_on_road(mapped.approach, start, other)
          and exits_here[at..].has(Exit { name: other.name, offset: other.place.offset })
          and other.place.offset >= start.offset + chooser.gap {
        state.has_jam_at(other.place) or not beats(other, best, diversion)
      }
    }

    distance = offset - start.offset
    if distance < chooser.gap or distance >= length { continue }
    exit = ExitBefore { name, place: Place { road: start.road, offset }, left: length - distance }
    if beats(exit, best, diversion) and not state.is_jammed(exit.place) { best = Frozen.of(exit) }
  }

  best
}

// Whether `best` is as good as each open exit on the rest of that road, and as the choice at its
// end.
spec fn is_unbeaten(
  best: Choice,
  mapped: Mapped,
  choices: [Choice],
  start: Place,
  chooser: Chooser,
  state: State,
) -> Bool {
  matches_or_beats(best, choice_after(mapped, choices, start), mapped.incident.diversion)
    and every other: ExitBefore {
      if is_on_road(mapped.approach, start, other)
          and other.place.offset >= start.offset + chooser.gap {
        state.has_jam_at(other.place) or not beats(other, best, mapped.incident.diversion)
      }
    }
}

pub fn is_better(a: ExitBefore, b: ExitBefore, diversion: Name?) -> Bool {
  if (a.name == diversion) != (b.name == diversion) { return a.name == diversion }
  a.left < b.left or (a.left == b.left and a.name < b.name)
}

fn beats(exit: ExitBefore, choice: Choice, diversion: Name?) -> Bool {
  is_better(exit, choice else return true, diversion)
}

spec fn matches_or_beats(choice: Choice, other: Choice, diversion: Name?) -> Bool {
  if other is some(exit) { not beats(exit, choice, diversion) } else { true }
}

// The choices only get worse along a shortest drive, as the exits run out.
proof fn choices_only_worsen(guide: Guide, junction: JunctionId, exit: ExitBefore) {
  spec choice = choice_at(guide.mapped, guide.choices, junction)
  spec holds = guide.is_first(exit)
    and matches_or_beats(choice, guide.choice_before(exit.place), guide.mapped.incident.diversion)

  require is_beyond(guide.mapped.approach, junction, exit)

  claim holds

  decreases guide.mapped.approach.distance_at(junction) else 0

  prove every road: RoadId {
    if guide.mapped.approach.is_best_road(junction, road)
        and is_ahead(guide.mapped.approach, start_of(road), exit) {
      holds
    }
  } by {
    exits.ahead_by_steps(guide.mapped.approach, start_of(road), exit)
    if not is_on_road(guide.mapped.approach, start_of(road), exit)
        and guide.mapped.approach.junction_after(start_of(road)) is some(next) {
      choices_only_worsen(guide, next, exit)
    }
  }
}

// So it's enough to look at one road, and the choice at its end.
proof fn none_ahead_is_better(
  guide: Guide,
  best: Choice,
  start: Place,
  state: State,
  other: ExitBefore,
) {
  require is_ahead(guide.mapped.approach, start, other)
  require is_unbeaten(best, guide.mapped, guide.choices, start, :sign, state)
  require guide.mapped.approach.distance_from(start) is some(length) and other.left < length
  claim state.has_jam_at(other.place)
    or guide.passes_over(other.place)
    or not beats(other, best, guide.mapped.incident.diversion)

  exits.ahead_by_steps(guide.mapped.approach, start, other)
  if not is_on_road(guide.mapped.approach, start, other)
      and guide.mapped.approach.junction_after(start) is some(next) {
    choices_only_worsen(guide, next, other)
  }
}

// For a sign that's right at a junction, it's enough to do that for each best road from there.
proof fn none_beyond_is_better(
  guide: Guide,
  best: Choice,
  sign: Place,
  junction: JunctionId,
  state: State,
  other: ExitBefore,
) {
  spec approach = guide.mapped.approach
  spec holds = state.has_jam_at(other.place)
    or guide.passes_over(other.place)
    or not beats(other, best, guide.mapped.incident.diversion)

  require is_ahead(approach, sign, other) and approach.junction_at(sign) == junction
  require approach.distance_from(sign) is some(length) and other.left < length
  require every road: RoadId {
    if approach.is_best_road(junction, road) {
      is_unbeaten(best, guide.mapped, guide.choices, start_of(road), :sign, state)
    }
  }

  claim holds

  exits.ahead_by_steps(approach, sign, other)
  prove every road: RoadId {
    if approach.is_best_road(junction, road) and is_ahead(approach, start_of(road), other) { holds }
  } by {
    none_ahead_is_better(guide, best, start_of(road), state, other)
  }
}
