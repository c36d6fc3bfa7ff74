// What the broker reports or refuses as it starts, and how it stops.
import server/scenarios { checkpoint, send_sigterm, start }
import /src/main { arguments, city, start_on, token, with_broker }
import ./helpers/clients { operate, send, subscribe }
import ./helpers/one_road { start_on_one_road }
import ./helpers/steps { Few }

with scenarios

// They're in the order of their bytes. A log would put quotes around some of them.
const junction_names: List<Text> = ["\"a\\", "10", "9", "U1", "u1", "u1+", "x".repeat(64), "環状"]

type Junction = Int where 0 <= it < 8
data Link { from: Junction, to: Junction, exits: Few }

// What the broker says of a network with these lines as it starts.
fn report_on(lines: [Text]) -> List<Text> {
  since = checkpoint()
  start_on(lines)
  since.log_lines().filter(line => line.starts_with("network: "))
}

test "a misspelled junction is reported at every start, and the broker still runs" {
  right = city.utf8_lossy()
  misspelled = right.replace("road upper-2     u1", "road upper-2     U1")
  with_broker(() => {
    for _ in 0..2 {
      expect report_on([misspelled]) == [
        "network: roads 8, exits 5",
        "network: no road enters U1",
        "network: no road enters l0",
        "network: no road leaves l2",
        "network: no road enters u0",
        "network: no road leaves u1",
      ]
      expect subscribe("upper-1 0") == "OK 0\n"
      scenarios.close("upper-1 0")
    }

    expect report_on([right]) == [
      "network: roads 8, exits 5",
      "network: no road enters l0",
      "network: no road leaves l2",
      "network: no road enters u0",
    ]
    expect report_on([]) == ["network: roads 0, exits 0"]
    expect report_on(["road ring a a 900"]) == ["network: roads 1, exits 0"]
  })
}

test "a start reports just the junctions where roads only end or only start" (links: [Link?; 8]) {
  roads = links.filter_map(link => link)
  var lines = List<Text>()
  for id, road in roads {
    lines.push("road r{id} {junction_names[road.from]} {junction_names[road.to]} 9")
    for _ in 0..road.exits { lines.push("exit Park r{id} 5") }
  }

  var wanted: List<Text> = ["network: roads {roads.size}, exits {lines.size - roads.size}"]
  for junction, name in junction_names {
    is_entered = roads.any(road => road.to == junction)
    is_left = roads.any(road => road.from == junction)
    if is_entered and not is_left { wanted.push("network: no road leaves {name}") }
    if is_left and not is_entered { wanted.push("network: no road enters {name}") }
  }

  with_broker(() => { expect report_on(lines) == wanted })
}

test "the broker won't start without a network that it can read, and says why" {
  (file, reason) = each(
    ("missing.roads", "can't read the network"),
    ("wrong.roads", "line 2 of the network: an earlier road has that name"),
  )
  with_broker(() => {
    send_sigterm()
    scenarios.write_file("wrong.roads", "road a x y 1\nroad a y z 1")
    since = checkpoint()
    start(arguments(file))
    expect since.exit_codes() == [2] and since.was_logged(reason)
  })
}

test "the broker won't start on a network that has no place for an open incident" {
  with_broker(() => {
    expect operate("PUBLISH crash upper-2 1500 0 Crash") == "OK\n"
    send_sigterm()
    since = checkpoint()
    start(arguments("village.roads"))
    expect since.exit_codes() == [2]

    start(arguments())
    expect subscribe("upper-2 500") == "OK 1\nWARN crash 1000 0 Stadium 300 Crash\n"
  })
}

test "the broker won't start if an open incident's road has become a metre too short" {
  with_broker(() => {
    expect operate("PUBLISH crash ramp 300 0 Crash") == "OK\n"
    send_sigterm()
    scenarios.write_file("new.roads", "road ramp a b 299")
    since = checkpoint()
    start(arguments("new.roads"))
    expect since.exit_codes() == [2] and since.was_logged("crash")

    // The road also has another number now, so the incident has to be found by the road's name.
    scenarios.write_file("new.roads", "road ramp a b 300\nroad feeder z a 50\nexit Park feeder 20")
    start(arguments("new.roads"))
    expect subscribe("feeder 0") == "OK 1\nWARN crash 350 0 Park 20 Crash\n"
  })
}

test "the broker won't start with a bad warning distance or lead" {
  (option, value) = (each("--warning-distance", "--lead"), each("1000001", "-1", "-", "1.5", ""))
  with_broker(() => {
    send_sigterm()
    since = checkpoint()
    start_on_one_road([option, value])
    expect since.exit_codes() == [2]
  })
}

test "a shutdown doesn't wait for signs or idle operators" {
  with_broker(() => {
    expect subscribe("ramp 0") == "OK 0\n"
    scenarios.connect_to("operator", 9000)
    expect send("operator", "AUTH {token}\n") == "OK\n"
    since = checkpoint()
    send_sigterm()
    expect since.exit_codes() == [0]
    expect checkpoint().at - since.at < 1_000
  })
}
