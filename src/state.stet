// The open incidents, and the changes that operators make to them.
import server/saved_state
import server/store
import ./incidents { City, Incident, IncidentId, Mapped, Range }
import ./network { Place, RoadId }
import ./rejection { Rejection }
import ./words { Metres, Name }

const max_incidents = 1_000

// With these, a sign only has to look at the incidents that are near it.
data ByPlace { road: store.Index<RoadId>, jammed_exit: store.Index<(RoadId, Metres)> }

ByPlace is store.Indexes<Name, Frozen<Mapped>> {
  fn add_keys(edit self, _name: Name, mapped: Frozen<Mapped>) {
    claim every road: RoadId {
      @road.has(road) == ((old @road).has(road) or mapped.approach.touches(road))
    }

    claim every key: (RoadId, Metres) {
      @jammed_exit.has(key)
        == ((old @jammed_exit).has(key) or mapped.jams(Place { road: key.0, offset: key.1 }))
    }

    for road in mapped.approach.roads() { @road.add(road) }
    exits = mapped.exits_in_queue()
    for at, exit in exits {
      invariant every key: (RoadId, Metres) {
        @jammed_exit.has(key)
          == ((old @jammed_exit).has(key) or exits[..at].has(Place { road: key.0, offset: key.1 }))
      }

      @jammed_exit.add((exit.road, exit.offset))
    }
  }
}

// `mapped` depends on the network, so it isn't saved, and `map_next_incident` fills it at startup.
pub type State {
  // for `version`
  pub readonly incidents: store.Table<Name, Incident> = store.Table(max_history: 1),
  pub readonly mapped: store.Table<Name, Frozen<Mapped>, store.Unsaved, ByPlace> = store.Table(),
}

pub State is store.Tables

pub State is saved_state.Stored {
  fn rules(before: State, after: State, edit tx: saved_state.Tx) {
    tx.guard_rule("no incident drops off the map", after.unmapped() <= before.unmapped())
    tx.guard_rule("no more incidents are mapped than saved", after.unmapped() >= 0)

    is_as_saved =
      after.incidents.all_changes(before.incidents, (name, _, _) => after.is_mapped_as_saved(name))
    kept_as_saved = tx.keeps_rule("an incident is mapped just as it's saved", is_as_saved)
    proved require kept_as_saved

    // This also covers an edit of the map alone. It isn't guarded, since `all_changes` on `mapped`
    // would compare the whole network whenever a queue is reported unchanged.
    if not tx.skips_proof {
      proved require every name: Name {
        if before.is_mapped_as_saved(name) { after.is_mapped_as_saved(name) }
      }
    }
  }
}

// This is 0 once the broker has started.
fn State.unmapped(self) -> Int { @incidents.size() - @mapped.size() }

fn State.is_mapped_as_saved(self, name: Name) -> Bool {
  @mapped.get(name)?.incident == @incidents.get(name)
}

// The map has each saved incident as it's saved, on this city's roads, and has no others.
pub spec fn State.is_mapped_in(self, city: City) -> Bool {
  every name: Name {
    @has_mapped(city, name) or (@mapped.row(name) is none and @incidents.row(name) is none)
  }
}

// The same, except that some saved incidents may not be on the map yet.
pub spec fn State.is_partly_mapped_in(self, city: City) -> Bool {
  every name: Name { @has_mapped(city, name) or @mapped.row(name) is none }
}

spec fn State.has_mapped(self, city: City, name: Name) -> Bool {
  @mapped.row(name) is some(mapped)
    and mapped.is_in(city)
    and @incidents.row(name) == mapped.incident
}

pub const database = saved_state.Database<State>.new()

// A saved incident is at a place that the network no longer has.
pub data OffTheNetwork { name: Name }

// Maps one more of the saved incidents, or returns false if none is left.
pub fn State.map_next_incident(edit self, city: City) -> Bool {
  claim identical(@incidents, old @incidents)
  claim if (old @mapped).contents().is_empty() or (old self).is_partly_mapped_in(city) {
    @is_partly_mapped_in(city) and (fails or result or @is_mapped_in(city))
  }

  names = @incidents.all().keys()
  name = names.first_where(saved => not @mapped.has(saved)) else return false
  incident = @incidents.get(name) else panic("its name was just listed")
  mapped = Mapped(city, incident) catch _ { fail OffTheNetwork { name } }
  @mapped.put(name, Frozen.of(copy mapped))  // A copy has no spare capacity in its maps.
  true
}

pub fn State.publish(edit self, city: City, name: Name, incident: Incident) {
  claim if succeeds {
    (old @incidents).row(name) is none and @incidents.row(name) == incident
  }

  claim succeeds
    == ((old @incidents).row(name) is none
      and (old @incidents).size() < 1_000
      and city.network.place_of(incident.position) is not none)
  claim if succeeds { @incidents.differs_only_at(old @incidents, name) }
  claim if (old self).is_mapped_in(city) { @is_mapped_in(city) }

  if @incidents.has(name) { fail Rejection.exists }
  if @incidents.size() >= max_incidents { fail Rejection.too_many }
  @put(city, name, incident)
}

pub fn State.set_queue(edit self, city: City, name: Name, queue: Metres) {
  claim if succeeds {
    (old @incidents).row(name) is some(was) and @incidents.row(name) == Incident { ..was, queue }
  }

  claim if succeeds { @incidents.differs_only_at(old @incidents, name) }
  claim if (old self).is_mapped_in(city) {
    @is_mapped_in(city) and succeeds == ((old @incidents).row(name) is not none)
  }

  incident = @incidents.get(name) else fail Rejection.no_such_incident
  @put(city, name, Incident { ..incident, queue })
}

pub fn State.set_range(edit self, city: City, name: Name, range: Range) {
  claim if succeeds {
    (old @incidents).row(name) is some(was) and @incidents.row(name) == Incident { ..was, range }
  }

  claim if succeeds { @incidents.differs_only_at(old @incidents, name) }
  claim if (old self).is_mapped_in(city) {
    @is_mapped_in(city) and succeeds == ((old @incidents).row(name) is not none)
  }

  incident = @incidents.get(name) else fail Rejection.no_such_incident
  @put(city, name, Incident { ..incident, range })
}

pub fn State.set_diversion(edit self, city: City, name: Name, diversion: Name?) {
  claim if succeeds {
    (old @incidents).row(name) is some(was)
      and @incidents.row(name) == Incident { ..was, diversion }
  }

  claim if succeeds { @incidents.differs_only_at(old @incidents, name) }
  claim if (old self).is_mapped_in(city) {
    @is_mapped_in(city)
      and succeeds
        == ((old @incidents).row(name) is not none
          and if diversion is some(exit) { city.network.has_exit_named(exit) } else { true })
  }

  incident = @incidents.get(name) else fail Rejection.no_such_incident
  if diversion is some(exit) and not city.network.has_exit_named(exit) {
    fail Rejection.no_such_exit
  }

  @put(city, name, Incident { ..incident, diversion })
}

fn State.put(edit self, city: City, name: Name, incident: Incident) {
  // A guide would keep the old map alive beside an equal new one.
  if @incidents.get(name) != incident { @mapped.put(name, Frozen.of(Mapped(city, incident))) }

  @incidents.put(name, incident)
}

pub fn State.clear(edit self, name: Name) {
  claim succeeds == ((old @incidents).row(name) is not none)
  claim if succeeds {
    @incidents.row(name) is none and @incidents.differs_only_at(old @incidents, name)
  }

  claim every city: City {
    if (old self).is_mapped_in(city) { @is_mapped_in(city) }
  }

  if not @incidents.has(name) { fail Rejection.no_such_incident }
  @mapped.remove(name)
  @incidents.remove(name)
}

pub fn State.queue_of(self, name: Name) -> Metres? { @incidents.get(name)?.queue }

// Whether those settings would make the open incident's warning distance longer than it is now.
pub fn State.is_lengthened_by(self, city: City, name: Name, range: Range) -> Bool {
  was = @incidents.get(name) else return false
  city.warning_distance_of(Incident { ..was, range }) > city.warning_distance_of(was)
}

pub fn State.id_of(self, name: Name) -> IncidentId? {
  claim result == @incidents.row(name)?.id

  @incidents.read(name, incident => incident.id)
}

pub fn State.open_incidents(self) -> List<(Name, Incident)> { @incidents.all().to_list() }

// Whether that incident is open, and a sign at that place is in its range.
pub spec fn State.warns(self, name: Name, sign: Place) -> Bool {
  @mapped.row(name) is some(mapped) and mapped.warns(sign)
}

// The incidents whose range may reach some of that road, in the order of their names.
pub fn State.incidents_near(self, road: RoadId) -> List<Name> {
  claim every name: Name, sign: Place {
    if sign.road == road and @warns(name, sign) { result.has(name) }
  }

  @mapped.all_with_key(it => it.road, road).keys()
}

pub fn State.incidents_in_range(self, place: Place) -> List<(Name, Frozen<Mapped>)> {
  claim every name: Name {
    if @warns(name, place) {
      any row in result { row.0 == name }
    }
  }

  near = @mapped.all_with_key(it => it.road, place.road).to_list()
  near.filter(((_, mapped)) => mapped.approach.distance_from(place) is not none)
}

// It's different after each change that's saved.
pub fn State.version(self) -> Int { @incidents.watch_position() }

pub spec fn State.has_jam_at(self, exit: Place) -> Bool {
  opaque
  any name: Name { @mapped.row(name) is some(mapped) and mapped.jams(exit) }
}

pub fn State.is_jammed(self, exit: Place) -> Bool {
  claim result == @has_jam_at(exit)

  @mapped.count_by(it => it.jammed_exit, (exit.road, exit.offset)) > 0
}
