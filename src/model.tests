// Compares the broker with a model on small, tangled networks. The model treats every metre of road
// as a point, and drives forward from each one. It calls none of the broker's code.
import random
import ./dispatcher { Dispatch, Dispatcher, Subscription }
import ./display { Display }
import ./incidents { City, Incident, Range, Warning }
import ./network_file
import ./rejection { Rejection }
import ./state { State, empty_state }
import ./words { Name, Position }

type Few = Int where 0 <= it <= 3
type Short = Int where 0 <= it <= 12

// There are few, so that exits often share one. They're in the order of their bytes.
const exit_names: List<Text> = ["Park", "Zoo", "airport", "Öst"]

// The road is `size + 1` metres long, and each metre has up to two exits. Those that would be past
// its end are left out.
data ModelRoad { from: Few, to: Few, size: Few, exits: [[Few?; 2]; 5] }
data Point { road: Size, offset: Size }

data ModelIncident {
  id: Text,
  point: Size,
  queue: Int,
  least: Short?,
  lead: Short?,
  diversion: Few? = none,
}

type Step =
  | publish(name: Few, point: u8, queue: Short, least: Short?, lead: Short?)
  | queue(name: Few, queue: Short)
  | range(name: Few, least: Short?, lead: Short?)
  | divert(name: Few, exit: Few?)
  | clear(name: Few)

const unreachable = 1_000

type Model {
  roads: List<ModelRoad>,
  points: List<Point>,
  distances: List<List<Int>> = [],
  incidents: Map<Int, ModelIncident> = Map(),
}

fn Model.new(roads: [ModelRoad]) -> Model {
  var model = Model { roads, points: [] }
  for road, stretch in roads {
    for offset in 0..=stretch.size + 1 { model.points.push(Point { road, offset }) }
  }

  // This is the Floyd-Warshall algorithm.
  count = model.points.size
  var matrix = List.filled_by(count, a => List.filled_by(count, b => if a == b {
    0
  } else {
    model.step(a, b)
  }))

  for via in 0..count {
    for a in 0..count {
      for b in 0..count {
        matrix[a][b] = min(matrix[a][b], matrix[a][via] + matrix[via][b])
      }
    }
  }

  model.distances = matrix
  model
}

// Traffic goes a metre along a road, or from the end of one road to the start of the next.
fn Model.step(self, a: Size, b: Size) -> Int {
  from = @points[a]
  to = @points[b]
  if from.road == to.road and to.offset == from.offset + 1 { return 1 }
  is_at_end = from.offset == @roads[from.road].size + 1
  if is_at_end and to.offset == 0 and @roads[from.road].to == @roads[to.road].from {
    0
  } else {
    unreachable
  }
}

fn Model.exits_at(self, point: Size) -> List<Few> {
  @roads[@points[point].road].exits[@points[point].offset].filter_map(name => name)
}

fn Model.position(self, point: Size) -> Position {
  Position { road: "r{@points[point].road}", offset: @points[point].offset }
}

// The lines come in an order that the rest of the model knows nothing of.
fn Model.network_text(self, order: u64) -> Text {
  var road_lines = List<Text>(), exit_lines = List<Text>(), rng = random.new(order)
  for id, road in @roads {
    road_lines.push("road r{id} j{road.from} j{road.to} {road.size + 1}")
  }

  for id, point in @points {
    for name in @exits_at(id) {
      exit_lines.push("exit {exit_names[name]} r{point.road} {point.offset}")
    }
  }

  rng.shuffle(edit road_lines)
  rng.shuffle(edit exit_lines)
  (road_lines + exit_lines).join("\n")
}

// The name and distance of the one exit that the sign should be told of.
fn Model.best_exit(self, sign: Size, incident: ModelIncident) -> Text {
  if incident.diversion is some(name) and @last_exit(sign, incident.point, [name]) is some(exit) {
    return exit
  }

  @last_exit(sign, incident.point, [0, 1, 2, 3]) else "none"
}

fn Model.last_exit(self, sign: Size, incident: Size, names: [Few]) -> Text? {
  for distance in reverse 1..=@distances[sign][incident] {
    for name in names {
      for at in 0..@points.size {
        if @distances[sign][at] == distance
            and distance + @distances[at][incident] == @distances[sign][incident]
            and @exits_at(at).has(name)
            and not @incidents.any((_, other) => @distances[at][other.point] <= other.queue) {
          return "{exit_names[name]} {distance}"
        }
      }
    }
  }

  none
}

fn Model.has_exit(self, name: Few) -> Bool {
  @points.any(point => @roads[point.road].exits[point.offset].has(name))
}

// Takes the step in both, and expects the broker to refuse just what the model does.
fn take_step(edit model: Model, edit state: State, city: City, step: Step, id: Text) {
  match step {
    :publish(name, choice, queue, least, lead) => {
      point = Int(choice) % model.points.size
      range = Range { least, lead }
      incident = Incident { id, position: model.position(point), queue, message: "Crash", range }
      if model.incidents.has(name) {
        expect state.publish(city, "n{name}", incident) fails Rejection.exists
      } else {
        state.publish(city, "n{name}", incident)
        model.incidents[name] = ModelIncident { id, point, queue, least, lead }
      }
    }
    :queue(name, queue) => if edit model.incidents.get(name) is some(incident) {
      state.set_queue(city, "n{name}", queue)
      incident.queue = queue
    } else {
      expect state.set_queue(city, "n{name}", queue) fails Rejection.no_such_incident
    }
    :range(name, least, lead) => if edit model.incidents.get(name) is some(incident) {
      state.set_range(city, "n{name}", Range { least, lead })
      incident.least = least
      incident.lead = lead
    } else {
      expect state.set_range(city, "n{name}", Range {
        least,
        lead,
      }) fails Rejection.no_such_incident
    }
    :divert(name, exit) => {
      diversion = if exit is some(number) { Name.of(exit_names[number]) } else { none }
      if not model.incidents.has(name) {
        expect state.set_diversion(city, "n{name}", diversion) fails Rejection.no_such_incident
      } else if exit is some(number) and not model.has_exit(number) {
        expect state.set_diversion(city, "n{name}", diversion) fails Rejection.no_such_exit
      } else {
        state.set_diversion(city, "n{name}", diversion)
        model.incidents[name].diversion = exit
      }
    }
    :clear(name) => if model.incidents.swap_remove(name) is not none {
      state.clear("n{name}")
    } else {
      expect state.clear("n{name}") fails Rejection.no_such_incident
    }
  }
}

// A sign, which knows only what it has been sent.
type Sign {
  subscription: Subscription,
  display: Display = Display(),
  face: Map<Text, Warning> = Map(),
  uncleared: Map<Text, Text> = Map(),  // the id of each incident that it was warned of, by name
}

fn Sign.catch_up(edit self, model: Model) {
  (state, warnings) = @subscription.take_warnings()
  news = @display.update(warnings, name => state.id_of(name))
  open_ids = model.incidents.map((_, incident) => incident.id)
  ended = @uncleared.keys().filter(name => not open_ids.has(@uncleared[name]))
  expect news.cleared.sorted() == ended.sorted()
  for name in news.cleared {
    @uncleared.swap_remove(name)
    @face.swap_remove(name)
  }

  for name in news.dropped {
    expect @face.swap_remove(name) is not none and not news.warnings.any(sent => sent.0 == name)
  }

  for (name, warning) in news.warnings {
    if @face.get(name) is some(was) {
      expect was.queue != warning.queue or exit_words(was) != exit_words(warning)  // It's news.
    }

    @face[name] = warning
    @uncleared[name] = warning.id
  }
}

fn exit_words(warning: Warning) -> Text {
  if warning.exit is some(ahead) { "{ahead.name} {ahead.distance}" } else { "none" }
}

fn Model.is_in_range(self, point: Size, incident: ModelIncident, city: City) -> Bool {
  distance = @distances[point][incident.point]
  if distance <= (incident.least else city.warning_distance) { return true }
  (incident.lead else city.lead) is some(lead) and distance - incident.queue <= lead
}

fn Model.check_sign(self, point: Size, sign: Sign, city: City) {
  in_range = @incidents.filter((_, incident) => @is_in_range(point, incident, city))
  expect sign.face.size == in_range.size
  expect sign.uncleared.all((_, id) => @incidents.any((_, incident) => incident.id == id))
  for name, incident in in_range {
    warning = sign.face.get("n{name}") else panic("a sign in range wasn't warned")
    expect warning.distance == @distances[point][incident.point] and warning.queue == incident.queue
    expect exit_words(warning) == @best_exit(point, incident)
  }
}

// Signs subscribe after different batches, and from then on only catch up if they've been woken.
test "every sign shows what the model says, whatever the order of the network's lines" (
  roads: [ModelRoad; 7],
  order: u64,
  warning_distance: Short,
  lead: Short?,
  batches: [[Step; 3]; 7],
) {
  var model = Model(roads), state = empty_state()
  city = City {
    network: Frozen.of(network_file.parse(model.network_text(order))),
    warning_distance,
    lead,
  }

  with Dispatch = Dispatcher(city, Frozen.of(copy state)) {
    var signs = Map<Size, Sign>()
    for batch, steps in batches {
      for at, step in steps {
        take_step(edit model, edit state, city, step, "{batch}.{at}")
      }

      Dispatch.move_to(Frozen.of(copy state))
      for point in 0..model.points.size {
        if batch < point % 3 { continue }
        place = city.network.locate(model.position(point))
        is_new = not signs.has(point)
        if is_new { signs[point] = Sign { subscription: Dispatch.join(place) } }

        edit sign = signs[point]
        if is_new or sign.subscription.is_due() { sign.catch_up(model) }
        model.check_sign(point, sign, city)
      }
    }
  }
}
