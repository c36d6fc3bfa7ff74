// Follows the saved incidents, and wakes the signs that a change may have news for. The store's own
// watch isn't fine enough for that, since a change to a few hundred roads' keys ends every watch.
import tasks
import ./network { Place, RoadId }
import ./state { database, State }
import ./words { Name }

const news = tasks.Notify.new()

type SignId = Int

pub shared port Dispatch = Dispatcher

pub port type Dispatcher {
  state: Frozen<State>,
  places: Map<SignId, Place> = Map(),
  on_road: Map<RoadId, Set<SignId>> = Map(),
  // The signs that have been in each open incident's range, and so may be owed its clear.
  audiences: Map<Name, Set<SignId>> = Map(),
  due: Set<SignId> = Set(),
  last_id: SignId = 0,
}

pub fn Dispatcher.new(take state: Frozen<State>) -> Dispatcher { Dispatcher { state } }

// A connected sign. However its connection ends, the dispatcher forgets it.
pub unique type Subscription { id: SignId } cleanup Dispatch.leave(id)

pub fn Subscription.key(self) -> tasks.Notify { news.derive(@id) }

pub fn Subscription.is_due(self) -> Bool { Dispatch.is_due(@id) }

// Returns what the sign should catch up with. It isn't due again until that has changed.
pub fn Subscription.take_state(self) -> Frozen<State> { Dispatch.take_state(@id) }

// Brings the dispatcher up to date with every change that has been confirmed.
pub fn refresh() {
  state = database.state()
  if state.version() != Dispatch.version() { Dispatch.move_to(state) }
}

// This is a task of its own, since a change may be saved after its operator's task has given up.
pub fn follow_changes() {
  while not tasks.is_canceled() {
    refresh()
    version = Dispatch.version()
    watch = database.watch(state => state.version() != version) catch failure {
      if tasks.sleep(1s) is :woke { Log.line("can't watch for incidents: {failure}") }
      continue
    }

    _ = watch.key.wait_until(forever, () => watch.is_due())
  }
}

internal fn Dispatcher.version(self) -> Int { @state.version() }

internal fn Dispatcher.subscribe(edit self, place: Place) -> Subscription {
  @last_id += 1
  @places[@last_id] = place
  @on_road.get_or_insert(place.road, Set()).add(@last_id)
  for name in @state.incidents_in_range(place) {
    @audiences.get_or_insert(name, Set()).add(@last_id)
  }

  Subscription { id: @last_id }
}

internal fn Dispatcher.leave(edit self, sign: SignId) {
  place = @places.swap_remove(sign) else return
  @on_road[place.road].swap_remove(sign)
  if @on_road[place.road].is_empty() { @on_road.swap_remove(place.road) }
  @due.swap_remove(sign)
  for _, edit audience in @audiences { audience.swap_remove(sign) }
}

internal fn Dispatcher.is_due(self, sign: SignId) -> Bool { @due.has(sign) }

internal fn Dispatcher.take_state(edit self, sign: SignId) -> Frozen<State> {
  @due.swap_remove(sign)
  @state
}

internal fn Dispatcher.move_to(edit self, take state: Frozen<State>) {
  before = replace(edit @state, state)
  changes = @state.changes_since(before)
  for name in changes.incidents {
    if @state.id_of(name) != before.id_of(name) { @wake(@audiences.swap_remove(name) else Set()) }

    mapped = @state.mapped(name) else continue
    edit audience = @audiences.get_or_insert(name, Set())
    for road in mapped.approach.roads() {
      for sign in @on_road.get(road) else continue {
        if mapped.approach.distance_from(@places[sign]) is not none { audience.add(sign) }
      }
    }
  }

  var affected = Set.of(changes.incidents)
  for exit in changes.exits { affected.extend(@state.incidents_in_range(exit)) }
  for name in affected {
    if @audiences.get(name) is some(audience) { @wake(audience) }
  }
}

fn Dispatcher.wake(edit self, signs: Set<SignId>) {
  for sign in signs {
    if @due.add(sign) { news.derive(sign).wake_all() }
  }
}
