// Fills 512 MB with incidents and 9,025 signs, on a grid of 99,224 roads. Whichever come first,
// no sign is cut off, and every incident can be cleared.
import io
import ./helpers/broker { is_skipped_for_few_files, start_broker, stop }
import ./helpers/grid { crowd }
import ./helpers/load { Load }

fn incidents(count: Size) -> List<(Text, Text)> {
  List.filled_by(count, i => {
    ("n{i}", "e{40 + 8 * (i % 10)}_{40 + 4 * (i / 10)} 100 1000 8000 - Crash")
  })
}

fn check_signs_first(is_batch: Bool) {
  running = start_broker(memory: "512M")
  var load = Load {}
  load.connect(crowd())
  if not load.refused.is_empty() { panic("a sign was refused with no incident open") }
  _ = load.open_all(incidents(100), is_batch)
  load.expect_all_can_be_cleared()
  stop(running)
}

fn check_incidents_first() {
  running = start_broker(memory: "512M")
  var load = Load {}
  if not load.open_all(incidents(60), false) { panic("an incident was refused with no signs") }
  load.connect(crowd())
  load.expect_all_can_be_cleared()
  load.expect_room_for_a_refused_sign()
  stop(running)
}

fn main() {
  if is_skipped_for_few_files() { return }
  io.save("city.roads", grid.network_text(158))
  check_signs_first(is_batch: false)
  check_signs_first(is_batch: true)
  check_incidents_first()
}
