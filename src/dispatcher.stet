// Follows the saved incidents, and wakes the signs that a change may have news for. The store's own
// watch isn't fine enough for that, since a change to a few hundred roads' keys ends every watch.
import tasks
import ./changes { changes_between }
import ./guide { Guide, Guides, are_up_to_date, roads_that_check }
import ./incidents { City, Incident, Warnings }
import ./lookup { warning_about, warnings_for }
import ./network { Place, RoadId }
import ./state { database, State }
import ./words { Name }

const news = tasks.Notify.new()

type SignId = Int

// The signs that have been in an open incident's range, and so may be owed its clear.
// `text_size` is that of its name and message.
data Audience { signs: Set<SignId> = Set(), text_size: Size }

fn Audience.new(name: Name, incident: Incident) -> Audience {
  Audience { text_size: name.size + incident.message.size }
}

// The connected signs, the warnings that they're due or owed a clear for, and all of those
// warnings' names and messages.
pub data Totals { signs: Int, warnings: Int = 0, text_size: Int = 0 }

pub shared port Dispatch = Dispatcher

pub port type Dispatcher {
  city: City,
  state: Frozen<State>,
  guides: Guides = Map(),  // An incident needs none until it has an audience.
  places: Map<SignId, Place> = Map(),
  on_road: Map<RoadId, Set<SignId>> = Map(),
  audiences: Map<Name, Audience> = Map(),
  due: Set<SignId> = Set(),
  last_id: SignId = 0,
}
  // **No guide that's kept is out of date,** which is what promises.stet asks of them.
  claim every method {
    if are_up_to_date(old @guides, old @state, old @city) and @state.is_mapped_in(@city) {
      are_up_to_date(@guides, @state, @city)
    }
  }

pub fn Dispatcher.new(take city: City, take state: Frozen<State>) -> Dispatcher {
  claim if (old state).is_mapped_in(old city) {
    are_up_to_date(result.guides, result.state, result.city)
  }

  Dispatcher { city, state }
}

// A connected sign. However its connection ends, the dispatcher forgets it.
pub unique type Subscription { id: SignId } cleanup Dispatch.leave(id)

pub fn Subscription.key(self) -> tasks.Notify { news.derive(@id) }

pub fn Subscription.is_due(self) -> Bool { Dispatch.is_due(@id) }

// Returns the open incidents, and what the sign should be showing of them. It isn't due again until
// there's more news.
pub fn Subscription.take_warnings(self) -> (Frozen<State>, Warnings) {
  Dispatch.mark_told(@id)
  Dispatch.warnings_for(@id)
}

// Brings the dispatcher up to date with every change that has been confirmed.
pub fn refresh() {
  state = database.state()
  if state.version() != Dispatch.version() { Dispatch.move_to(state) }
}

// This is a task of its own, since a change may be saved after its operator's task has given up.
pub fn follow_changes() {
  while not tasks.is_canceled() {
    refresh()
    version = Dispatch.version()
    watch = database.watch(state => state.version() != version) catch failure {
      if tasks.sleep(1s) is :woke { Log.line("can't watch for incidents: {failure}") }
      continue
    }

    _ = watch.key.wait_until(forever, () => watch.is_due())
  }
}

internal fn Dispatcher.version(self) -> Int { @state.version() }

internal fn Dispatcher.join(edit self, place: Place) -> Subscription {
  @last_id += 1
  @places[@last_id] = place
  @on_road.get_or_insert(place.road, Set()).add(@last_id)
  for (name, mapped) in @state.incidents_in_range(place) {
    @audiences.get_or_insert(name, Audience(name, mapped.incident)).signs.add(@last_id)
    @add_guide(name)
  }

  Subscription { id: @last_id }
}

internal fn Dispatcher.totals(self) -> Totals {
  var totals = Totals { signs: @places.size }
  for _, audience in @audiences {
    totals.warnings += audience.signs.size
    totals.text_size += audience.signs.size * audience.text_size
  }

  totals
}

internal fn Dispatcher.leave(edit self, sign: SignId) {
  place = @places.swap_remove(sign) else return
  @on_road[place.road].swap_remove(sign)
  if @on_road[place.road].is_empty() { @on_road.swap_remove(place.road) }
  @due.swap_remove(sign)
  for _, edit audience in @audiences { audience.signs.swap_remove(sign) }
}

internal fn Dispatcher.is_due(self, sign: SignId) -> Bool { @due.has(sign) }

internal fn Dispatcher.mark_told(edit self, sign: SignId) { @due.swap_remove(sign) }

internal fn Dispatcher.warnings_for(self, sign: SignId) -> (Frozen<State>, Warnings) {
  (@state, warnings_for(@state, @guides, @places[sign]))
}

// Returns false if each incident that's in range of that place already has its guide.
internal fn Dispatcher.add_guide_near(edit self, place: Place) -> Bool {
  names = @state.incidents_in_range(place).map(row => row.0)
  @add_guide(names.first_where(name => not @guides.has(name)) else return false)
  true
}

fn Dispatcher.add_guide(edit self, name: Name) {
  if not @guides.has(name) and @state.mapped.get(name) is some(mapped) {
    @guides[name] = Guide(mapped, @state)
  }
}

internal fn Dispatcher.move_to(edit self, take state: Frozen<State>) {
  changes = changes_between(@state, state)
  affected = changes.affected(@guides)
  old_guides = take_guides(edit @guides, affected)
  before = replace(edit @state, state)
  spec was_up_to_date = are_up_to_date(@guides, @state, @city)
  for name in changes.incidents {
    invariant if was_up_to_date { are_up_to_date(@guides, @state, @city) }

    @update_audience(name, before)
  }

  for name in affected {
    invariant if was_up_to_date { are_up_to_date(@guides, @state, @city) }

    @wake_if_changed(name, before, old_guides)
  }

  for exit in changes.exits {
    for road in roads_that_check(@city.network, exit) {
      for sign in @on_road.get(road) else continue { wake(edit @due, sign) }
    }
  }
}

fn take_guides(edit guides: Guides, names: Set<Name>) -> Guides {
  claim every name, guide in guides {
    not names.has(name) and identical((old guides).get(name), guide)
  }

  var taken: Guides = Map()
  for name in names {
    invariant every other, guide in guides {
      (_rest.has(other) or not names.has(other)) and identical((old guides).get(other), guide)
    }

    if take guides.swap_remove(name) is some(guide) { taken[name] = guide }
  }

  taken
}

fn Dispatcher.update_audience(edit self, name: Name, before: State) {
  if @state.id_of(name) != before.id_of(name) and @audiences.swap_remove(name) is some(owed) {
    for sign in owed.signs { wake(edit @due, sign) }
  }

  mapped = @state.mapped.get(name) else return
  edit audience = @audiences.get_or_insert(name, Audience(name, mapped.incident))
  for road in mapped.approach.roads() {
    for sign in @on_road.get(road) else continue {
      if mapped.approach.distance_from(@places[sign]) is not none { audience.signs.add(sign) }
    }
  }
}

fn Dispatcher.wake_if_changed(edit self, name: Name, before: State, old_guides: Guides) {
  claim if are_up_to_date(old @guides, old @state, old @city) {
    are_up_to_date(@guides, @state, @city)
  }

  if @audiences.get(name)?.signs.is_empty() != false { return }
  @add_guide(name)
  for sign in @audiences[name].signs {
    if @due.has(sign) { continue }
    was = warning_about(before, old_guides, name, @places[sign])
    if warning_about(@state, @guides, name, @places[sign]) != was { wake(edit @due, sign) }
  }
}

fn wake(edit due: Set<SignId>, sign: SignId) {
  if due.add(sign) { news.derive(sign).wake_all() }
}
