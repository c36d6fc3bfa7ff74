// All the rules on memory: what signs are allowed, and who is refused as it fills. The runtime
// starts to stop large tasks, even a CLEAR's, before three quarters of memory is used, so the
// broker has to stay well short of that.
import runtime
import server/config
import ./dispatcher { Dispatch }
import ./incidents { City }
import ./requests { Change }
import ./state { database, State }

// A change that needs more memory stops here. A restart may pack the indexes less tightly, and
// every sign has to fit again then.
const percent_for_changes = 50

// New signs stop later, so that incidents alone can't shut them all out.
const percent_for_signs = 60

// A caller that has yet to send SIGN, and may never, takes memory too. It's turned away unheard
// only a little after signs are, so that a crowd of silent callers can't stop a CLEAR.
const percent_for_callers = 63

// Those three go by an estimate. In case that's too low, all three also stop when this much is
// really in use, which is just short of the 70% where the server library stops its own growth.
const percent_in_use = 69

// What a sign's connection was measured to hold when it's busy, besides the long-lived part that
// the runtime counts. Each update builds all its warnings afresh, and the old ones are freed late.
const bytes_per_sign = 6_000
const bytes_per_warning = 1_200
const copies_of_text = 3  // of each warning's name and message

// About what it takes to change an incident that reaches every road.
const spare_bytes_per_road = 400

// What becomes of a change when memory is short. The broker's own limit comes first. Much later, or
// when the disk is full, the store refuses whatever adds data, unless it may use a small reserve.
table Priority | passes_broker_limit: Bool | may_use_reserve: Bool {
  growth       | false                     | false
  report       | true                      | false
  relief       | true                      | true
}

fn priority_of(change: Change, state: State, city: City) -> Priority {
  match change {
    :publish(_, _, _, _, _) => :growth
    // A shorter queue needs no more memory. But queues are reported all the time, so that's kept
    // from the reserve, which is for what an operator does to manage or end an incident.
    :set_queue(name, queue) => {
      if state.queue_of(name) is some(was) and queue > was { :growth } else { :report }
    }
    :set_range(name, range) => {
      if state.is_lengthened_by(city, name, range) { :growth } else { :relief }
    }
    :set_diversion(_, _) | :clear(_) => :relief
  }
}

pub fn has_room_for_change(change: Change, city: City) -> Bool {
  priority_of(change, database.state(), city).passes_broker_limit
    or is_within(percent_for_changes, city)
}

pub fn may_use_reserve(change: Change, state: State, city: City) -> Bool {
  priority_of(change, state, city).may_use_reserve
}

pub fn has_room_for_sign(city: City) -> Bool { is_within(percent_for_signs, city) }

pub fn has_room_for_caller(city: City) -> Bool { is_within(percent_for_callers, city) }

// What the signs hold isn't long-lived, and a reading of it lags both ways: a sign that's slow has
// yet to take its warnings, and one that's idle gives memory back late. So it's estimated, and the
// reading is only a last resort.
fn is_within(percent: Int, city: City) -> Bool {
  spare = spare_bytes_per_road * city.network.roads.size
  match (runtime.read(:memory_long_lived), runtime.read(:memory), runtime.read(:memory_limit)) {
    (some(long_lived), some(in_use), some(limit)) => {
      long_lived + bytes_for_signs() + spare <= limit / 100 * percent
        and in_use + spare <= limit / 100 * percent_in_use
    }
    else => config.has_memory_for_growth(spare)
  }
}

// What the connected signs will hold once they've all caught up.
fn bytes_for_signs() -> Int {
  totals = Dispatch.totals()
  totals.signs * bytes_per_sign
    + totals.warnings * bytes_per_warning
    + totals.text_size * copies_of_text
}

// A refused sign tries again and again, so only the first refusal is logged until a sign gets in.
pub shared port Refusals = RefusalLog

pub port type RefusalLog { has_logged: Bool = false }

pub fn RefusalLog.new() -> RefusalLog { RefusalLog {} }

// Returns what it was before.
internal fn RefusalLog.set_logged(edit self, has_logged: Bool) -> Bool {
  replace(edit @has_logged, has_logged)
}

pub fn note_refused_sign() {
  if not Refusals.set_logged(true) { Log.line("can't take more signs: memory is nearly full") }
}

pub fn note_admitted_sign() { _ = Refusals.set_logged(false) }
