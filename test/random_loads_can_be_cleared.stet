// Fills a small broker's memory in many ways. After each, no sign has been cut off, and every
// incident can be cleared.
import io
import random
import tasks
import ./helpers/broker { Client, is_skipped_for_few_files, sign_in, sign_port, start_broker, stop }
import ./helpers/grid { Spot }
import ./helpers/load { Load }

const side = 50

fn draw_spot(edit rng: random.Rng) -> Spot { Spot { x: rng.below(side - 1), y: rng.below(side) } }

// Some of these have the longest name and message allowed, and some reach the whole city.
fn draw_incidents(edit rng: random.Rng, first: Int, count: Size) -> List<(Text, Text)> {
  prefix = "n".repeat([1, 60][rng.below(2)])
  message = "x".repeat([5, 256][rng.below(2)])
  least = [3_000, 8_000, 1_000_000][rng.below(3)]
  List.filled_by(count, i => {
    road = draw_spot(edit rng).road()
    ("{prefix}{first + i}", "{road} 100 {rng.below(2_000)} {least} - {message}")
  })
}

// They're enough to fill the port, and never say where they are.
fn clear_beside_silent_callers(edit load: Load) {
  _silent = List.filled_by(3_000, _ => Client.connect(sign_port()))
  load.expect_all_can_be_cleared()
}

// Waves of signs and of incidents come in any order. Between them the signs may stop reading, and
// warnings may be dropped, which leaves their clears owed.
fn check_drawn_load(seed: u64) {
  var rng = random.new(seed), load = Load {}
  running = start_broker(memory: if rng.below(2) == 0 { "64M" } else { "128M" })
  _ = load.open_all(draw_incidents(edit rng, 0, 4), false)
  for _ in 0..12 {
    match rng.below(6) {
      0 | 1 => load.connect(List.filled_by(rng.below(1_000), _ => draw_spot(edit rng)))
      2 | 3 => {
        drawn = draw_incidents(edit rng, load.open.size, rng.below(80))
        _ = load.open_all(drawn, is_batch: rng.below(2) == 0)
      }
      4 => {
        var operator = sign_in()
        for name in load.open[4..] { operator.ask("RANGE {name} 0 -", "OK") }
      }
      else => load.catch_up()
    }
  }

  clear_beside_silent_callers(edit load)

  // The port itself may be full, which no clear can mend, so one sign leaves.
  _ = load.signs.pop()
  _ = tasks.sleep(500ms)
  load.expect_room_for_a_refused_sign()
  stop(running)
}

fn main() {
  if is_skipped_for_few_files() { return }
  io.save("city.roads", grid.network_text(side))
  for seed in 1..=6 { check_drawn_load(u64(seed)) }
}
