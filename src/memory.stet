// Says when to refuse more. The runtime starts to stop large tasks, even a CLEAR's, before three
// quarters of memory is used, so the broker has to stay well short of that.
import runtime
import server/config
import ./dispatcher { Dispatch }
import ./incidents { City }

// About what it takes to change an incident that reaches every road.
const spare_bytes_per_road = 400

// A restart may pack the indexes less tightly, and every sign has to fit again then.
pub fn has_room_for_change(city: City) -> Bool { is_within(50, city) }

// This is higher, so that incidents alone can't shut all the signs out.
pub fn has_room_for_sign(city: City) -> Bool { is_within(60, city) }

// This is for a connection that has yet to say anything, and may never.
pub fn has_room_for_caller(city: City) -> Bool { is_within(63, city) }

// What the signs hold isn't long-lived, and a reading of it lags both ways: a sign that's slow has
// yet to take its warnings, and one that's idle gives memory back late. So it's estimated, and the
// reading is only a last resort.
fn is_within(percent: Int, city: City) -> Bool {
  spare = spare_bytes_per_road * city.network.roads.size
  match (runtime.read(:memory_long_lived), runtime.read(:memory), runtime.read(:memory_limit)) {
    (some(long_lived), some(in_use), some(limit)) => {
      long_lived + Dispatch.bytes_for_signs() + spare <= limit / 100 * percent
        and in_use + spare <= limit / 100 * 69
    }
    else => config.has_memory_for_growth(spare)
  }
}
