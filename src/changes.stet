// What's different between two states, which may be several changes apart.
import ./approach
import ./guide { Guide, Guides, are_up_to_date }
import ./incidents { City, Mapped }
import ./network { Place }
import ./state { State }
import ./words { Name }

// The incidents that were opened, changed or cleared, and the exits that were jammed or freed.
pub data Changes { incidents: List<Name>, exits: Set<Place> }

// Whether they leave out nothing that differs between those states.
pub spec fn Changes.are_complete(self, before: State, after: State) -> Bool {
  (every name: Name {
    @incidents.has(name) or before.incidents.row(name) == after.incidents.row(name)
  })
    and every exit: Place {
      @exits.has(exit) or before.has_jam_at(exit) == after.has_jam_at(exit)
    }
}

pub fn changes_between(before: State, after: State) -> Changes {
  claim every city: City {
    if before.is_mapped_in(city) and after.is_mapped_in(city) { result.are_complete(before, after) }
  } by {
    if before.is_mapped_in(city) and after.is_mapped_in(city) {
      prove every exit: Place {
        result.exits.has(exit) or before.has_jam_at(exit) == after.has_jam_at(exit)
      } by {
        jam_stays(before, after, city, result.incidents, exit)
        jam_stays(after, before, city, result.incidents, exit)
      }
    }
  }

  // Only an incident that has changed has new places in its range.
  claim every city: City, name: Name, sign: Place {
    if before.is_mapped_in(city) and after.is_mapped_in(city) and after.warns(name, sign) {
      result.incidents.has(name) or before.warns(name, sign)
    }
  } by {
    if before.mapped.row(name) is some(was)
        and after.mapped.row(name) is some(now)
        and was.incident == now.incident {
      is_mapped_alike(now, was, city, sign)
    }
  }

  incidents = names_that_differ(before, after)
  freed = exits_jammed_only_in(before, after, incidents)
  jammed = exits_jammed_only_in(after, before, incidents)
  Changes { incidents, exits: freed.union(jammed) }
}

// The exits that those incidents jam in one state, and that nothing jams in the other.
fn exits_jammed_only_in(one: State, other: State, names: [Name]) -> Set<Place> {
  claim every exit: Place {
    if is_jammed_by(one, names, exit) { result.has(exit) or other.has_jam_at(exit) }
  }

  var found = Set<Place>()
  for name in names {
    mapped = one.mapped.get(name) else continue
    spec earlier = found
    exits = mapped.exits_in_queue()
    for at, exit in exits {
      invariant every passed in earlier { found.has(passed) }
      invariant every passed in exits[..at] { found.has(passed) or other.has_jam_at(passed) }

      if not other.is_jammed(exit) { found.add(exit) }
    }
  }

  found
}

spec fn is_jammed_by(state: State, names: [Name], exit: Place) -> Bool {
  any name in names { state.mapped.row(name) is some(mapped) and mapped.jams(exit) }
}

// The rows are in order, so only those between the first difference and the last have to be looked
// up, and usually that's one.
fn names_that_differ(before: State, after: State) -> List<Name> {
  claim every name: Name {
    result.has(name) or before.mapped.row(name)?.incident == after.mapped.row(name)?.incident
  }

  were = before.mapped.all().to_list()
  are = after.mapped.all().to_list()
  shorter = min(were.size, are.size)
  var head = 0, tail = 0
  while head < shorter and is_same(were[head], are[head]) {
    invariant every i in 0..head { is_same(were[i], are[i]) }

    head += 1
  }

  while head + tail < shorter and is_same(were[were.size - 1 - tail], are[are.size - 1 - tail]) {
    tail += 1
  }

  prove every i in 0..were.size {
    head <= i < were.size - tail or after.mapped.row(were[i].0)?.incident == were[i].1.incident
  }

  prove every i in 0..are.size {
    head <= i < are.size - tail or before.mapped.row(are[i].0)?.incident == are[i].1.incident
  }

  var names = Set.of(were[head..were.size - tail].map(row => row.0))
  names.extend(are[head..are.size - tail].map(row => row.0))
  prove every i in head..were.size - tail { names.has(were[i].0) }
  prove every i in head..are.size - tail { names.has(are[i].0) }
  prove every name: Name {
    names.has(name) or before.mapped.row(name)?.incident == after.mapped.row(name)?.incident
  }

  var differing = List<Name>()
  for name in names {
    invariant every other: Name {
      differing.has(other)
        or _rest.has(other)
        or before.mapped.row(other)?.incident == after.mapped.row(other)?.incident
    }

    if before.mapped.get(name)?.incident != after.mapped.get(name)?.incident {
      differing.push(name)
    }
  }

  differing
}

type Row = (Name, Frozen<Mapped>)

fn is_same(a: Row, b: Row) -> Bool { a.0 == b.0 and a.1.incident == b.1.incident }

// The incidents that have changed, and those whose guides depend on an exit that has.
pub fn Changes.affected(self, guides: Guides) -> Set<Name> {
  claim every name in @incidents { result.has(name) }

  // **Every other guide is still right afterward.**
  claim every city: City, before: State, after: State {
    if are_up_to_date(guides, before, city) and @are_complete(before, after) {
      every name, guide in guides { result.has(name) or guide.is_up_to_date(name, after, city) }
    }
  }

  var affected = Set.of(@incidents)
  for name, guide in guides {
    invariant every changed in @incidents { affected.has(changed) }
    invariant every other, its in guides {
      _rest.has(other) or affected.has(other) or every exit in @exits { not its.needs(exit) }
    }

    if depends_on_any(guide, @exits) { affected.add(name) }
  }

  affected
}

fn depends_on_any(guide: Guide, exits: Set<Place>) -> Bool {
  claim result or every exit in exits { not guide.needs(exit) }

  for exit in exits {
    if guide.depends_on(exit) { return true }
  }

  false
}

// Two maps of one incident have the same queue and range, since each distance on one is that of a
// real drive.
proof fn is_mapped_alike(one: Mapped, other: Mapped, city: City, place: Place) {
  require one.is_in(city) and other.is_in(city) and one.incident == other.incident
  claim if one.jams(place) { other.jams(place) }
  claim if one.warns(place) { other.warns(place) }

  if city.network.contains(place) and one.queued.distance_from(place) is some(distance) {
    approach.distance_is_real(one.queued, place)
    approach.distance_is_least(other.queued, place, distance)
  }

  if city.network.contains(place) and one.approach.distance_from(place) is some(distance) {
    // One map has a real drive of that length, so the other's distance is no longer.
    approach.distance_is_real(one.approach, place)
    approach.distance_is_least(other.approach, place, distance)
  }
}

// An exit stays jammed, unless an incident that has changed was jamming it.
proof fn jam_stays(one: State, other: State, city: City, changed: [Name], exit: Place) {
  require one.is_mapped_in(city) and other.is_mapped_in(city)
  require every name: Name {
    changed.has(name) or one.mapped.row(name)?.incident == other.mapped.row(name)?.incident
  }

  claim if one.has_jam_at(exit) { is_jammed_by(one, changed, exit) or other.has_jam_at(exit) }

  prove every name: Name {
    if not changed.has(name) and one.mapped.row(name) is some(mapped) and mapped.jams(exit) {
      other.has_jam_at(exit)
    }
  } by {
    if one.mapped.row(name) is some(was) and other.mapped.row(name) is some(now) {
      is_mapped_alike(was, now, city, exit)
    }
  }
}
