// A network of one road, with three exits and three signs.
import server/scenarios { start }
import /src/main { arguments, with_broker }
import ./clients { operate, receive, send }

pub const one_road = "road m a b 20000\nexit A m 9000\nexit B m 12000\nexit C m 16000"

pub fn start_on_one_road(options: List<Text> = []) {
  scenarios.write_file("m.roads", one_road)
  start(arguments("m.roads") + options)
}

// Starts the broker on that road, with three signs: near, mid and far.
pub fn with_three_signs(options: List<Text>, scene: fn()) {
  with_broker(() => {
    start_on_one_road(options)
    for (sign, offset) in [("near", 15_000), ("mid", 11_000), ("far", 7_000)] {
      expect send(sign, "SIGN m {offset}\n") == "OK 0\n"
    }

    scene()
  })
}

// Expects the requests to be taken, and each of the three signs to hear just those lines.
pub fn expect_news(requests: Str, near: Str = "", mid: Str = "", far: Str = "") {
  expect operate(requests) == "OK\n".repeat(requests.lines().size)
  for (sign, lines) in [("near", near), ("mid", mid), ("far", far)] {
    expect receive(sign) == if lines == "" { "" } else { "{lines}\n" }
  }
}

pub const twelve_km: List<Text> = ["--warning-distance", "12000"]
pub const near_at_first = "WARN c 4000 0 C 1000 Crash"
pub const mid_at_first = "WARN c 8000 0 C 5000 Crash"
pub const far_at_first = "WARN c 12000 0 C 9000 Crash"
pub const mid_to_b = "WARN c 8000 0 B 1000 Crash"
pub const far_to_b = "WARN c 12000 0 B 5000 Crash"

// All three signs have been warned of the crash.
pub fn with_crash(scene: fn()) {
  with_three_signs(twelve_km, () => {
    expect_news("PUBLISH c m 19000 0 Crash", near_at_first, mid_at_first, far_at_first)
    scene()
  })
}
