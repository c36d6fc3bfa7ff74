// What's different between two states, which may be several changes apart.
part of state

// The incidents that were opened, changed or cleared, and the exits that were jammed or freed.
pub data Changes { incidents: List<Name>, exits: Set<Place> }

pub spec fn Changes.lead(self, before: State, after: State) -> Bool {
  (every name: Name {
    @incidents.has(name) or before.incidents.row(name) == after.incidents.row(name)
  })
    and every exit: Place {
      @exits.has(exit) or before.has_jam_at(exit) == after.has_jam_at(exit)
    }
}

pub fn State.changes_since(self, before: State) -> Changes {
  claim every city: City {
    if before.is_mapped_in(city) and @is_mapped_in(city) { result.lead(before, self) }
  } by {
    if before.is_mapped_in(city) and @is_mapped_in(city) {
      prove every exit: Place {
        result.exits.has(exit) or before.has_jam_at(exit) == @has_jam_at(exit)
      } by {
        jam_stays(before, self, city, result.incidents, exit)
        jam_stays(self, before, city, result.incidents, exit)
      }
    }
  }

  incidents = names_that_differ(before, self)
  freed = before.exits_open_in(self, incidents)
  jammed = @exits_open_in(before, incidents)
  Changes { incidents, exits: freed.union(jammed) }
}

// The exits that those incidents jam here, and that nothing jams in the other state.
fn State.exits_open_in(self, other: State, names: [Name]) -> Set<Place> {
  claim every exit: Place {
    if @is_jammed_by(names, exit) { result.has(exit) or other.has_jam_at(exit) }
  }

  var open = Set<Place>()
  for name in names {
    mapped = @mapped.get(name) else continue
    spec earlier = open
    exits = mapped.exits_in_queue()
    for at, exit in exits {
      invariant every passed in earlier { open.has(passed) }
      invariant every passed in exits[..at] { open.has(passed) or other.has_jam_at(passed) }

      if not other.is_jammed(exit) { open.add(exit) }
    }
  }

  open
}

spec fn State.is_jammed_by(self, names: [Name], exit: Place) -> Bool {
  any name in names { @mapped.row(name) is some(mapped) and mapped.jams(exit) }
}

// The rows are in order, so only those between the first difference and the last have to be looked
// up, and usually that's one.
fn names_that_differ(before: State, after: State) -> List<Name> {
  claim every name: Name {
    result.has(name) or before.mapped.row(name)?.incident == after.mapped.row(name)?.incident
  }

  were = before.mapped.all().to_list()
  are = after.mapped.all().to_list()
  shorter = min(were.size, are.size)
  var head = 0, tail = 0
  while head < shorter and is_same(were[head], are[head]) {
    invariant every i in 0..head { is_same(were[i], are[i]) }

    head += 1
  }

  while head + tail < shorter and is_same(were[were.size - 1 - tail], are[are.size - 1 - tail]) {
    tail += 1
  }

  prove every i in 0..were.size {
    head <= i < were.size - tail or after.mapped.row(were[i].0)?.incident == were[i].1.incident
  }

  prove every i in 0..are.size {
    head <= i < are.size - tail or before.mapped.row(are[i].0)?.incident == are[i].1.incident
  }

  var names = Set.of(were[head..were.size - tail].map(row => row.0))
  names.extend(are[head..are.size - tail].map(row => row.0))
  prove every i in head..were.size - tail { names.has(were[i].0) }
  prove every i in head..are.size - tail { names.has(are[i].0) }
  prove every name: Name {
    names.has(name) or before.mapped.row(name)?.incident == after.mapped.row(name)?.incident
  }

  var differing = List<Name>()
  for name in names {
    invariant every other: Name {
      differing.has(other)
        or _rest.has(other)
        or before.mapped.row(other)?.incident == after.mapped.row(other)?.incident
    }

    if before.mapped.get(name)?.incident != after.mapped.get(name)?.incident {
      differing.push(name)
    }
  }

  differing
}

fn is_same(a: Row, b: Row) -> Bool { a.0 == b.0 and a.1.incident == b.1.incident }

// The incidents that have changed, and those whose guides depend on an exit that has.
pub fn Changes.affected(self, guides: Guides) -> Set<Name> {
  // **Every other guide is still right afterward.**
  claim every city: City, before: State, after: State {
    if before.is_guided_by(guides, city) and @lead(before, after) {
      every name, guide in guides { result.has(name) or after.suits(guide, name, city) }
    }
  }

  var affected = Set.of(@incidents)
  for name, guide in guides {
    invariant every changed in @incidents { affected.has(changed) }
    invariant every other, its in guides {
      _rest.has(other) or affected.has(other) or every exit in @exits { not its.needs(exit) }
    }

    if @upset(guide) { affected.add(name) }
  }

  affected
}

fn Changes.upset(self, guide: Guide) -> Bool {
  claim result or every exit in @exits { not guide.needs(exit) }

  for exit in @exits {
    if guide.depends_on(exit) { return true }
  }

  false
}

// Two maps of one incident have the same queue, since each distance on one is that of a real drive.
proof fn is_mapped_alike(one: Mapped, other: Mapped, city: City, place: Place) {
  require one.is_in(city) and other.is_in(city) and one.incident == other.incident
  claim if one.jams(place) { other.jams(place) }

  if city.network.contains(place) and one.queued.distance_from(place) is some(distance) {
    approach.distance_is_real(one.queued, place)
    approach.distance_is_least(other.queued, place, distance)
  }
}

// An exit stays jammed, unless an incident that has changed was jamming it.
proof fn jam_stays(one: State, other: State, city: City, changed: [Name], exit: Place) {
  require one.is_mapped_in(city) and other.is_mapped_in(city)
  require every name: Name {
    changed.has(name) or one.mapped.row(name)?.incident == other.mapped.row(name)?.incident
  }

  claim if one.has_jam_at(exit) { one.is_jammed_by(changed, exit) or other.has_jam_at(exit) }

  prove every name: Name {
    if not changed.has(name) and one.mapped.row(name) is some(mapped) and mapped.jams(exit) {
      other.has_jam_at(exit)
    }
  } by {
    if one.mapped.row(name) is some(was) and other.mapped.row(name) is some(now) {
      is_mapped_alike(was, now, city, exit)
    }
  }
}
