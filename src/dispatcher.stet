// Follows the saved incidents, and wakes the signs that a change may have news for. The store's own
// watch isn't fine enough for that, since a change to a few hundred roads' keys ends every watch.
import tasks
import ./audiences { Audiences, SignId, Totals }
import ./changes { changes_between }
import ./guide { Guide, Guides, are_up_to_date }
import ./incidents { City, Warnings }
import ./lookup { warning_about, warnings_for }
import ./network { Place }
import ./state { database, State }
import ./words { Name }

const news = tasks.Notify.new()

pub shared port Dispatch = Dispatcher

pub port type Dispatcher {
  city: City,
  state: Frozen<State>,
  guides: Guides = Map(),  // An incident needs none until it has an audience.
  audiences: Audiences = Audiences(),
  due: Set<SignId> = Set(),
  last_id: SignId = 0,
}
  // **No guide that's kept is out of date,** which is what promises.stet asks of them.
  claim every method {
    if are_up_to_date(old @guides, old @state, old @city) and @state.is_mapped_in(@city) {
      are_up_to_date(@guides, @state, @city)
    }
  }

  // **No guide that a lookup needs is missing.** Those two methods are only steps of `move_to`.
  claim every method except [update_audiences, add_guides_for_audiences] {
    if (old self).serves_every_sign()
        and (old @state).is_mapped_in(@city)
        and @state.is_mapped_in(@city) {
      @serves_every_sign()
    }
  }

// Whether each incident that's in range of a connected sign has that sign in its audience, and has
// a guide.
pub spec fn Dispatcher.serves_every_sign(self) -> Bool {
  every sign, place in @audiences.places, name: Name {
    if @state.warns(name, place) { @audiences.has(name, sign) and @guides.has(name) }
  }
}

pub fn Dispatcher.new(take city: City, take state: Frozen<State>) -> Dispatcher {
  claim result.serves_every_sign()
  claim if (old state).is_mapped_in(old city) {
    are_up_to_date(result.guides, result.state, result.city)
  }

  Dispatcher { city, state }
}

// A connected sign. However its connection ends, the dispatcher forgets it.
pub unique type Subscription { id: SignId } cleanup Dispatch.leave(id)

pub fn Subscription.key(self) -> tasks.Notify { news.derive(@id) }

pub fn Subscription.is_due(self) -> Bool { Dispatch.is_due(@id) }

// Returns the open incidents, and what the sign should be showing of them. It isn't due again until
// there's more news.
pub fn Subscription.take_warnings(self) -> (Frozen<State>, Warnings) {
  Dispatch.mark_told(@id)
  Dispatch.warnings_for(@id)
}

// Brings the dispatcher up to date with every change that has been confirmed.
pub fn refresh() {
  state = database.state()
  if state.version() != Dispatch.version() { Dispatch.move_to(state) }
}

// This is a task of its own, since a change may be saved after its operator's task has given up.
pub fn follow_changes() {
  while not tasks.is_canceled() {
    refresh()
    version = Dispatch.version()
    watch = database.watch(state => state.version() != version) catch failure {
      if tasks.sleep(1s) is :woke { Log.line("can't watch for incidents: {failure}") }
      continue
    }

    _ = watch.key.wait_until(forever, () => watch.is_due())
  }
}

internal fn Dispatcher.version(self) -> Int { @state.version() }

internal fn Dispatcher.join(edit self, place: Place) -> Subscription {
  @last_id += 1
  @audiences.connect(@last_id, place)
  rows = @state.incidents_in_range(place)
  for done, (name, mapped) in rows {
    invariant every other, _ in old @guides { @guides.has(other) }
    invariant every other: Name, sign: SignId {
      if (old @audiences).has(other, sign) { @audiences.has(other, sign) }
    }

    invariant every i in 0..done {
      not @state.warns(rows[i].0, place)
        or (@audiences.has(rows[i].0, @last_id) and @guides.has(rows[i].0))
    }

    @audiences.add(name, mapped.incident, @last_id)
    @add_guide(name)
  }

  Subscription { id: @last_id }
}

internal fn Dispatcher.leave(edit self, sign: SignId) {
  @audiences.disconnect(sign)
  @due.swap_remove(sign)
}

internal fn Dispatcher.totals(self) -> Totals { @audiences.totals() }

internal fn Dispatcher.is_due(self, sign: SignId) -> Bool { @due.has(sign) }

internal fn Dispatcher.mark_told(edit self, sign: SignId) { @due.swap_remove(sign) }

internal fn Dispatcher.warnings_for(self, sign: SignId) -> (Frozen<State>, Warnings) {
  (@state, warnings_for(@state, @guides, @audiences.places[sign]))
}

// Returns false if each incident that's in range of that place already has its guide.
internal fn Dispatcher.add_guide_near(edit self, place: Place) -> Bool {
  names = @state.incidents_in_range(place).map(row => row.0)
  @add_guide(names.first_where(name => not @guides.has(name)) else return false)
  true
}

fn Dispatcher.add_guide(edit self, name: Name) {
  claim every other: Name {
    @guides.has(other)
      == ((old @guides).has(other) or (other == name and @state.mapped.row(name) is not none))
  }

  if not @guides.has(name) and @state.mapped.get(name) is some(mapped) {
    @guides[name] = Guide(mapped, @state)
  }
}

internal fn Dispatcher.move_to(edit self, take state: Frozen<State>) {
  changes = changes_between(@state, state)
  affected = changes.affected(@guides)
  old_guides = take_guides(edit @guides, affected)
  before = replace(edit @state, state)
  @update_audiences(changes.incidents, before)
  @add_guides_for_audiences(affected)
  @wake_if_warning_differs(affected, before, old_guides)
  @wake_beside(changes.exits)
}

fn take_guides(edit guides: Guides, names: Set<Name>) -> Guides {
  claim every name, guide in guides {
    not names.has(name) and identical((old guides).get(name), guide)
  }

  claim every name, _ in old guides {
    guides.has(name) != names.has(name) and result.has(name) == names.has(name)
  }

  var taken: Guides = Map()
  for name in names {
    invariant every other, guide in guides {
      (_rest.has(other) or not names.has(other)) and identical((old guides).get(other), guide)
    }

    invariant every other, _ in old guides {
      guides.has(other) != taken.has(other) and (names.has(other) or guides.has(other))
    }

    if take guides.swap_remove(name) is some(guide) { taken[name] = guide }
  }

  taken
}

// An incident that has cleared wakes its whole audience, even if its name is in use again.
fn Dispatcher.update_audiences(edit self, names: [Name], before: State) {
  claim every sign, place in @audiences.places, name: Name {
    if @state.warns(name, place) and (names.has(name) or (old @audiences).has(name, sign)) {
      @audiences.has(name, sign)
    }
  }

  for done, name in names {
    invariant every sign, place in @audiences.places, other: Name {
      if @state.warns(other, place)
          and (names[..done].has(other) or (old @audiences).has(other, sign)) {
        @audiences.has(other, sign)
      }
    }

    if @state.id_of(name) != before.id_of(name) and @audiences.dismiss(name) is some(owed) {
      for sign in owed.signs { wake(edit @due, sign) }
    }

    if @state.mapped.get(name) is some(mapped) { @audiences.add_all_in_range(name, mapped) }
  }
}

fn Dispatcher.add_guides_for_audiences(edit self, names: Set<Name>) {
  claim every name: Name, sign: SignId {
    if (old @guides).has(name)
        or (names.has(name)
          and @audiences.has(name, sign)
          and @state.mapped.row(name) is not none) {
      @guides.has(name)
    }
  }

  for name in names {
    invariant every other, _ in old @guides { @guides.has(other) }
    invariant every other in names, sign: SignId {
      if @audiences.has(other, sign) and @state.mapped.row(other) is not none {
        @guides.has(other) or _rest.has(other)
      }
    }

    if @audiences.has_anyone(name) { @add_guide(name) }
  }
}

// This finds all the news that comes from an incident itself or from its guide.
fn Dispatcher.wake_if_warning_differs(
  edit self,
  names: Set<Name>,
  before: State,
  old_guides: Guides,
) {
  for name in names {
    audience = @audiences.by_incident.get(name) else continue
    for sign in audience.signs {
      if @due.has(sign) { continue }
      place = @audiences.places[sign]
      was = warning_about(before, old_guides, name, place)
      if warning_about(@state, @guides, name, place) != was { wake(edit @due, sign) }
    }
  }
}

// A guide only has the best exits from junctions, and a sign looks at the nearest ones for itself.
// So it may suggest an exit that no guide depends on, and the rule above would miss it if:
// - it's past the exit that's best from the start of its road, or level with that
// - its road's start is out of range, or has a shorter way to the incident
// - it's at the very end of a road, level with the exit that's best from that junction.
// In each case its exit is on its own road, or on one that starts where that ends. There are few
// such signs, so they're all woken, and those with no news are sent nothing.
fn Dispatcher.wake_beside(edit self, exits: Set<Place>) {
  for exit in exits {
    for road in @city.network.road_and_feeders(exit.road) {
      for sign in @audiences.on_road.get(road) else continue { wake(edit @due, sign) }
    }
  }
}

fn wake(edit due: Set<SignId>, sign: SignId) {
  if due.add(sign) { news.derive(sign).wake_all() }
}
