import ./cities { city_of, crash_at }
import ./incidents { Incident, Range }
import ./requests { Request, parse_request }
import ./state { empty_state }

test "each change has its priority when memory is short" {
  (line, priority) = each<(Text, Priority)>(
    ("PUBLISH d r 0 0 Fog", :growth),
    ("QUEUE c 4", :growth),
    ("QUEUE c 3", :report),
    ("QUEUE c 2", :report),
    ("QUEUE missing 4", :report),
    ("RANGE c 6 -", :growth),
    ("RANGE c - 3", :growth),
    ("RANGE c - 2", :relief),
    ("RANGE c 0 -", :relief),
    ("RANGE missing 6 -", :relief),
    ("DIVERT c Park", :relief),
    ("CLEAR c", :relief),
  )
  city = city_of("road r a b 9", warning_distance: 5)
  var state = empty_state()
  state.publish(city, "c", Incident { ..crash_at("r", 5), queue: 3 })
  some(:change(change)) = parse_request(line) else panic("that isn't a change")
  expect priority_of(change, state, city) == priority
}
