// Says when to refuse more. The runtime starts to stop tasks once three quarters of memory is used,
// even a CLEAR's, so the broker has to stay well short of that.
import runtime
import server/config
import ./dispatcher { Dispatch }
import ./incidents { City }

// About what it takes to change an incident that reaches every road.
const spare_bytes_per_road = 400

// A restart may pack the indexes less tightly, and every sign has to fit again then.
pub fn has_room_for_change(city: City) -> Bool { is_within(50, city) }

// This is higher, so that incidents alone can't shut all the signs out.
pub fn has_room_for_sign(city: City) -> Bool { is_within(62, city) }

// This goes by a reading, so it also covers whatever the estimate for signs leaves out.
pub fn has_room_for_caller(city: City) -> Bool {
  match (runtime.read(:memory), runtime.read(:memory_limit)) {
    (some(used), some(limit)) => used + spare_bytes(city) <= limit / 100 * 70
    else => true
  }
}

// What the signs hold isn't long-lived, and a reading of it lags both ways: a sign that's slow has
// yet to take its warnings, and one that's idle gives memory back late. So it's estimated.
fn is_within(percent: Int, city: City) -> Bool {
  has_room_for_caller(city)
    and match (runtime.read(:memory_long_lived), runtime.read(:memory_limit)) {
      (some(long_lived), some(limit)) => {
        long_lived + Dispatch.bytes_for_signs() + spare_bytes(city) <= limit / 100 * percent
      }
      else => config.has_memory_for_growth(spare_bytes(city))
    }
}

fn spare_bytes(city: City) -> Int { spare_bytes_per_road * city.network.roads.size }
