// Compares the broker with a model on small, tangled networks. The model treats every metre of road
// as a point, and drives forward from each one. It calls none of the broker's code.
import error
import random
import system { FakeDisk }
import tasks
import server/rules
import ./dispatcher { Dispatch, Dispatcher, Subscription }
import ./display { Display }
import ./network_file
import ./words { Position }

type Few = Int where 0 <= it <= 3
type Short = Int where 0 <= it <= 12

// There are few, so that exits often share one. They're in the order of their bytes.
const exit_names: List<Text> = ["Park", "Zoo", "airport", "Öst"]

// The road is `size + 1` metres long, and each metre has up to two exits. Those that would be past
// its end are left out.
data ModelRoad { from: Few, to: Few, size: Few, exits: [[Few?; 2]; 5] }
data Point { road: Size, offset: Size }

data ModelIncident {
  id: Text,
  point: Size,
  queue: Int,
  least: Short?,
  lead: Short?,
  diversion: Few? = none,
}

type Step =
  | publish(name: Few, point: u8, queue: Short, least: Short?, lead: Short?)
  | queue(name: Few, queue: Short)
  | range(name: Few, least: Short?, lead: Short?)
  | divert(name: Few, exit: Few?)
  | clear(name: Few)

const unreachable = 1_000

type Model {
  roads: List<ModelRoad>,
  points: List<Point>,
  distances: List<List<Int>> = [],
  incidents: Map<Int, ModelIncident> = Map(),
}

fn Model.new(roads: [ModelRoad]) -> Model {
  var model = Model { roads, points: [] }
  for road, stretch in roads {
    for offset in 0..=stretch.size + 1 { model.points.push(Point { road, offset }) }
  }

  // This is the Floyd-Warshall algorithm.
  count = model.points.size
  var matrix = List.filled_by(count, a => List.filled_by(count, b => if a == b {
    0
  } else {
    model.step(a, b)
  }))

  for via in 0..count {
    for a in 0..count {
      for b in 0..count {
        matrix[a][b] = min(matrix[a][b], matrix[a][via] + matrix[via][b])
      }
    }
  }

  model.distances = matrix
  model
}

// Traffic goes a metre along a road, or from the end of one road to the start of the next.
fn Model.step(self, a: Size, b: Size) -> Int {
  from = @points[a]
  to = @points[b]
  if from.road == to.road and to.offset == from.offset + 1 { return 1 }
  is_at_end = from.offset == @roads[from.road].size + 1
  if is_at_end and to.offset == 0 and @roads[from.road].to == @roads[to.road].from {
    0
  } else {
    unreachable
  }
}

fn Model.exits_at(self, point: Size) -> List<Few> {
  @roads[@points[point].road].exits[@points[point].offset].filter_map(name => name)
}

fn Model.position(self, point: Size) -> Position {
  Position { road: "r{@points[point].road}", offset: @points[point].offset }
}

// The lines come in an order that the rest of the model knows nothing of.
fn Model.network_text(self, order: u64) -> Text {
  var road_lines = List<Text>(), exit_lines = List<Text>(), rng = random.new(order)
  for id, road in @roads {
    road_lines.push("road r{id} j{road.from} j{road.to} {road.size + 1}")
  }

  for id, point in @points {
    for name in @exits_at(id) {
      exit_lines.push("exit {exit_names[name]} r{point.road} {point.offset}")
    }
  }

  rng.shuffle(edit road_lines)
  rng.shuffle(edit exit_lines)
  (road_lines + exit_lines).join("\n")
}

// The name and distance of the one exit that the sign should be told of.
fn Model.best_exit(self, sign: Size, incident: ModelIncident) -> Text {
  if incident.diversion is some(name) and @last_exit(sign, incident.point, [name]) is some(exit) {
    return exit
  }

  @last_exit(sign, incident.point, [0, 1, 2, 3]) else "none"
}

fn Model.last_exit(self, sign: Size, incident: Size, names: [Few]) -> Text? {
  for distance in reverse 1..=@distances[sign][incident] {
    for name in names {
      for at in 0..@points.size {
        if @distances[sign][at] == distance
            and distance + @distances[at][incident] == @distances[sign][incident]
            and @exits_at(at).has(name)
            and not @incidents.any((_, other) => @distances[at][other.point] <= other.queue) {
          return "{exit_names[name]} {distance}"
        }
      }
    }
  }

  none
}

fn Model.has_exit(self, name: Few) -> Bool {
  @points.any(point => @roads[point.road].exits[point.offset].has(name))
}

// Takes the step in both, and expects the broker to refuse just what the model does.
fn take_step(edit model: Model, edit state: State, city: City, step: Step, id: Text) {
  match step {
    :publish(name, choice, queue, least, lead) => {
      point = Int(choice) % model.points.size
      range = Range { least, lead }
      incident = Incident { id, position: model.position(point), queue, message: "Crash", range }
      if model.incidents.has(name) {
        expect state.publish(city, "n{name}", incident) fails Rejection.exists
      } else {
        state.publish(city, "n{name}", incident)
        model.incidents[name] = ModelIncident { id, point, queue, least, lead }
      }
    }
    :queue(name, queue) => if edit model.incidents.get(name) is some(incident) {
      state.set_queue(city, "n{name}", queue)
      incident.queue = queue
    } else {
      expect state.set_queue(city, "n{name}", queue) fails Rejection.no_such_incident
    }
    :range(name, least, lead) => if edit model.incidents.get(name) is some(incident) {
      state.set_range(city, "n{name}", Range { least, lead })
      incident.least = least
      incident.lead = lead
    } else {
      expect state.set_range(city, "n{name}", Range {
        least,
        lead,
      }) fails Rejection.no_such_incident
    }
    :divert(name, exit) => {
      diversion = if exit is some(number) { Name.of(exit_names[number]) } else { none }
      if not model.incidents.has(name) {
        expect state.set_diversion(city, "n{name}", diversion) fails Rejection.no_such_incident
      } else if exit is some(number) and not model.has_exit(number) {
        expect state.set_diversion(city, "n{name}", diversion) fails Rejection.no_such_exit
      } else {
        state.set_diversion(city, "n{name}", diversion)
        model.incidents[name].diversion = exit
      }
    }
    :clear(name) => if model.incidents.swap_remove(name) is not none {
      state.clear("n{name}")
    } else {
      expect state.clear("n{name}") fails Rejection.no_such_incident
    }
  }
}

// A sign, which knows only what it has been sent.
type Sign {
  subscription: Subscription,
  display: Display = Display(),
  face: Map<Text, incidents.Warning> = Map(),
  uncleared: Map<Text, Text> = Map(),  // the id of each incident that it was warned of, by name
}

fn Sign.catch_up(edit self, model: Model) {
  (state, warnings) = @subscription.take_warnings()
  news = @display.update(warnings, name => state.id_of(name))
  open_ids = model.incidents.map((_, incident) => incident.id)
  ended = @uncleared.keys().filter(name => not open_ids.has(@uncleared[name]))
  expect news.cleared.sorted() == ended.sorted()
  for name in news.cleared {
    @uncleared.swap_remove(name)
    @face.swap_remove(name)
  }

  for name in news.dropped {
    expect @face.swap_remove(name) is not none and not news.warnings.any(sent => sent.0 == name)
  }

  for (name, warning) in news.warnings {
    if @face.get(name) is some(was) {
      expect was.queue != warning.queue or exit_words(was) != exit_words(warning)  // It's news.
    }

    @face[name] = warning
    @uncleared[name] = warning.id
  }
}

fn exit_words(warning: Warning) -> Text {
  if warning.exit is some(ahead) { "{ahead.name} {ahead.distance}" } else { "none" }
}

fn Model.is_in_range(self, point: Size, incident: ModelIncident, city: City) -> Bool {
  distance = @distances[point][incident.point]
  if distance <= (incident.least else city.warning_distance) { return true }
  (incident.lead else city.lead) is some(lead) and distance - incident.queue <= lead
}

fn Model.check_sign(self, point: Size, sign: Sign, city: City) {
  in_range = @incidents.filter((_, incident) => @is_in_range(point, incident, city))
  expect sign.face.size == in_range.size
  expect sign.uncleared.all((_, id) => @incidents.any((_, incident) => incident.id == id))
  for name, incident in in_range {
    warning = sign.face.get("n{name}") else panic("a sign in range wasn't warned")
    expect warning.distance == @distances[point][incident.point] and warning.queue == incident.queue
    expect exit_words(warning) == @best_exit(point, incident)
  }
}

// Signs subscribe after different batches, and from then on only catch up if they've been woken.
test "every sign shows what the model says, whatever the order of the network's lines" (
  roads: [ModelRoad; 7],
  order: u64,
  warning_distance: Short,
  lead: Short?,
  batches: [[Step; 3]; 7],
) {
  var model = Model(roads), state = State {}
  city = City {
    network: Frozen.of(network_file.parse(model.network_text(order))),
    warning_distance,
    lead,
  }

  with Dispatch = Dispatcher(city, Frozen.of(copy state)) {
    var signs = Map<Size, Sign>()
    for batch, steps in batches {
      for at, step in steps {
        take_step(edit model, edit state, city, step, "{batch}.{at}")
      }

      Dispatch.move_to(Frozen.of(copy state))
      for point in 0..model.points.size {
        if batch < point % 3 { continue }
        place = city.network.locate(model.position(point))
        is_new = not signs.has(point)
        if is_new { signs[point] = Sign { subscription: Dispatch.join(place) } }

        edit sign = signs[point]
        if is_new or sign.subscription.is_due() { sign.catch_up(model) }
        model.check_sign(point, sign, city)
      }
    }
  }
}

test "there's room for another incident once one has cleared" {
  city = City { network: Frozen.of(network_file.parse("road r a b 9")), warning_distance: 5 }
  incident = Incident {
    id: "",
    position: Position { road: "r", offset: 0 },
    queue: 0,
    message: "Crash",
  }

  var state = State {}
  for i in 0..1_000 { state.publish(city, "n{i}", incident) }
  expect state.publish(city, "extra", incident) fails Rejection.too_many
  expect state.warnings_for(Place { road: 0, offset: 0 }).size == 1_000  // They all have one id.

  state.set_queue(city, "n7", 3)
  state.clear("n7")
  state.publish(city, "extra", incident)
}

test "of two exits that are equally far, on one road or at a junction, the first by bytes wins" {
  (first, second) =
    each(("Early", "Late"), ("Zoo", "airport"), ("10", "9"), ("A", "A1"), ("z", "Ö"))
  (place, other) = each(("a 10", "b 0"), ("b 0", "a 10"), ("a 7", "a 7"))
  lines = each(
    "exit {first} {place}\nexit {second} {other}",
    "exit {second} {other}\nexit {first} {place}",
  )
  roads = "road a x y 10\nroad b y z 10\n{lines}"
  city = City { network: Frozen.of(network_file.parse(roads)), warning_distance: 20 }
  position = Position { road: "b", offset: 5 }
  var state = State {}
  state.publish(city, "crash", Incident { id: "1", position, queue: 0, message: "Crash" })
  expect state.warnings_for(Place { road: 0, offset: 0 })["crash"].exit?.name == first
}

// Whether the store's rules allow this edit of a state that has one incident, named "crash".
fn is_allowed(make_edit: fn(edit State, City, Incident)) -> Bool {
  city = City { network: Frozen.of(network_file.parse("road r a b 9")), warning_distance: 5 }
  position = Position { road: "r", offset: 5 }
  crash = Incident { id: "1", position, queue: 0, message: "Crash" }
  var before = State {}
  before.publish(city, "crash", crash)

  var after = copy before, tx = saved_state.fake_tx("", Moment.epoch())
  make_edit(edit after, city, crash)
  saved_state.run_rules(before, after, edit tx)
  tx.broken_rule is none
}

// No request breaks these rules, so nothing else would notice if they allowed too much.
test "a change is refused if it leaves the map different from what's saved" {
  expect is_allowed((state, city, _) => state.set_queue(city, "crash", 3))
  expect is_allowed((state, city, crash) => state.publish(city, "fog", crash))
  expect is_allowed((state, _, _) => state.clear("crash"))

  expect not is_allowed((state, _, _) => state.incidents.remove("crash"))
  expect not is_allowed((state, _, _) => state.mapped.remove("crash"))
  expect not is_allowed((state, _, crash) => state.incidents.put("crash", Incident {
    ..crash,
    queue: 3,
  }))

  expect not is_allowed((state, _, crash) => {
    state.incidents.put("crash", Incident { ..crash, position: Position { road: "r", offset: 6 } })
  })

  expect not is_allowed((state, _, crash) => {
    state.incidents.remove("crash")
    state.incidents.put("fog", crash)
  })
}

test "the map may catch up with what's saved, but may not pass it or fall further behind" {
  saved = each(0..=3)
  (mapped_before, mapped_after) = (each(0..=saved), each(0..=5))
  city = City { network: Frozen.of(network_file.parse("road r a b 9")), warning_distance: 5 }
  position = Position { road: "r", offset: 5 }
  crash = Incident { id: "1", position, queue: 0, message: "Crash" }
  var before = State {}
  for i in 0..saved { before.publish(city, "n{i}", crash) }
  for i in mapped_before..saved { before.mapped.remove("n{i}") }

  var after = copy before, tx = saved_state.fake_tx("", Moment.epoch())
  for i in mapped_before..mapped_after { after.mapped.put("n{i}", Frozen.of(Mapped(city, crash))) }
  for i in mapped_after..mapped_before { after.mapped.remove("n{i}") }
  saved_state.run_rules(before, after, edit tx)
  expect (tx.broken_rule is none) == (mapped_before <= mapped_after <= saved)
}

test "the store refuses to map an incident that isn't saved, and no sign hears of it"
    with Fs, Disk, FileInfo, FileControl = FakeDisk.new() {
  city = City { network: Frozen.of(network_file.parse("road r a b 9")), warning_distance: 5 }
  position = Position { road: "r", offset: 5 }
  crash = Incident { id: "1", position, queue: 0, message: "Crash" }
  sign = Place { road: 0, offset: 0 }
  with saved_state.Store = database.open_in("data") {
    database.upkeep().run(() => {
      database.change(rules.no_caller(), (state, _) => state.publish(city, "crash", crash))
      shown = database.state().warnings_for(sign)
      watch = database.watch(state => state.warnings_for(sign) != shown)

      expect database.change(rules.no_caller(), (state, _) => {
        state.mapped.put("ghost", Frozen.of(Mapped(city, crash)))
      }) fails error.Error { status: 500, .. }

      expect not watch.is_due() and database.state().warnings_for(sign).keys() == ["crash"]
    })
  }
}

// Two lanes of 30 km run side by side, and then join. Each road has an exit every `gap` metres. On
// the first `parks` metres of `in` and `left`, each has a second name, which is Park.
fn long_city(gap: Int, parks: Int = 0) -> City {
  var text = "road in s a 30000\nroad left a b 30000\nroad right a b 30000\nroad out b z 30000\n"
  for road in ["in", "left", "right", "out"] {
    for offset in 0..30_000 by gap { text.add("exit {road}{offset} {road} {offset}\n") }
  }

  for road in ["in", "left"] {
    for offset in 0..parks by gap { text.add("exit Park {road} {offset}\n") }
  }

  City { network: Frozen.of(network_file.parse(text)), warning_distance: 5_000 }
}

fn far_incident(road: Name, offset: Metres, queue: Metres) -> Incident {
  position = Position { road, offset }
  Incident { id: "1", position, queue, message: "Crash", range: Range { least: 1_000_000 } }
}

// The model's roads are too short to have more than a few exits each.
test "the guides that are kept never change a warning, and a sign is woken if one has changed" (
  density: Few,
  parks: Few,
  steps: [(Bool, Few, Few, Short, Short, Few?); 8],
) {
  city = long_city([7_000, 1_000, 250, 100][density], parks * 10_000)
  sign = Place { road: 0, offset: 0 }
  var state = State {}, shown: Warnings = Map()
  with Dispatch = Dispatcher(city, Frozen.of(copy state)) {
    subscription = Dispatch.join(sign)
    for (moves, name, road, kilometres, queue, exit) in steps {
      if moves or not state.incidents.has("n{name}") {
        on: Name = "{["in", "left", "right", "out"][road]}"
        state.put(city, "n{name}", far_incident(on, kilometres * 2_500, 0))
      }

      state.set_queue(city, "n{name}", queue * queue * 500)
      if exit is some(choice) {
        diversion = Name.of(["-", "Park", "right7000", "out21000"][choice])
        was = state.incidents.get("n{name}") else panic("it was just saved")
        state.put(city, "n{name}", Incident { ..was, diversion })
      }

      Dispatch.move_to(Frozen.of(copy state))
      if subscription.is_due() { shown = subscription.take_warnings().1 }
      expect shown == state.warnings_for(sign)
    }
  }
}

test "the advice goes back past all the exits in another incident's very long queue" {
  city = long_city(100)
  var state = State {}
  state.publish(city, "far", far_incident("out", 29_000, 0))
  state.publish(city, "jam", far_incident("out", 30_000, 80_000))
  expect state.warnings_for(Place { road: 0, offset: 0 })["far"].exit?.name == "in9900"
}

test "a far diversion is suggested until another incident's queue covers it" {
  (diversion, last) = each<(Name, Int)>(("in7000", 7_000), ("Park", 49_000))
  city = long_city(1_000, parks: 20_000)
  sign = Place { road: 0, offset: 0 }
  var state = State {}
  state.publish(city, "far", far_incident("out", 30_000, 10_000))
  state.set_diversion(city, "far", diversion)
  expect state.warnings_for(sign)["far"].exit == Advice { name: diversion, distance: last }

  state.publish(city, "jam", Incident { ..far_incident("left", 20_000, 49_000), range: Range {} })
  expect state.warnings_for(sign)["far"].exit?.name == "out19000"
}

test "hundreds of exits may have the diversion's name, or none that's ahead" {
  (diversion, suggested) = each<(Name, Name)>(("Park", "Park"), ("in0", "out19900"))
  city = long_city(100, parks: 20_000)
  var state = State {}
  state.publish(city, "far", far_incident("out", 30_000, 10_000))
  state.set_diversion(city, "far", diversion)
  expect state.warnings_for(Place { road: 0, offset: 0 })["far"].exit?.name == suggested
}

test "a sign isn't woken for a queue in its incident's range, unless that changes its advice" {
  city = long_city(1_000)
  var state = State {}
  state.publish(city, "far", far_incident("out", 500, 0))
  with Dispatch = Dispatcher(city, Frozen.of(copy state)) {
    left = Dispatch.join(Place { road: 1, offset: 0 })
    right = Dispatch.join(Place { road: 2, offset: 0 })
    jam = Incident { ..far_incident("out", 0, 0), range: Range { least: 0 } }
    state.publish(city, "corner", jam)
    Dispatch.move_to(Frozen.of(copy state))
    expect left.take_warnings().1["far"].exit?.name == "left29000"
    expect right.take_warnings().1["far"].exit?.name == "right29000"

    position = Position { road: "right", offset: 29_500 }
    state.publish(city, "jam", Incident { ..jam, position, queue: 2_000 })
    Dispatch.move_to(Frozen.of(copy state))
    expect right.is_due() and not left.is_due()
  }
}

// A grid of ten by ten junctions, where all drives tie. Each road east has an exit halfway along.
// Returns the guide to an incident at the far corner, when the exits on those roads are jammed.
fn grid_guide(diversion: Name?, jammed: [Name]) -> (Guide, State) {
  var text = "road in s j0-0 5\nroad out j9-9 z 5\n"
  for a in 0..=9 {
    for b in 0..9 {
      text.add("road east{b}-{a} j{b}-{a} j{b + 1}-{a} 100\nexit E{b}-{a} east{b}-{a} 50\n")
      text.add("road north{a}-{b} j{a}-{b} j{a}-{b + 1} 100\n")
    }
  }

  city = City { network: Frozen.of(network_file.parse(text)), warning_distance: 5_000 }
  crash = Incident {
    id: "1",
    position: Position { road: "out", offset: 5 },
    queue: 0,
    message: "Crash",
    diversion,
  }

  var state = State {}
  for road in jammed {
    state.publish(city, road, Incident { ..crash, position: Position { road, offset: 50 } })
  }

  (Guide(Frozen.of(Mapped(city, crash)), state), state)
}

const entry = Place { road: 0, offset: 0 }

fn place_of(mapped: Mapped, road: Name) -> Place {
  mapped.approach.network.locate(Position { road, offset: 50 })
}

test "a guide gives the last open exit, or the diversion if that's open" {
  (diversion, jammed_roads, name, distance) = each<(Name?, List<Name>, Name, Int)>(
    (none, [], "E8-9", 1_755),
    (none, ["east8-9"], "E7-9", 1_655),
    (none, ["east8-9", "east7-9"], "E8-8", 1_655),
    ("E2-3", [], "E2-3", 555),
    ("E2-3", ["east2-3"], "E8-9", 1_755),
  )
  (guide, state) = grid_guide(diversion, jammed_roads)
  exit = guide.last_useful_exit(entry, 1_810, state) else panic("there's none")
  expect (exit.name, exit.distance) == (name, distance)
}

// Otherwise every queue in its range would put it out of date.
test "a guide only depends on the exits that are the best from a junction, or would be if open" {
  (guide, _) = grid_guide(none, ["east8-9"])
  expect guide.depends_on(place_of(guide.mapped, each<Name>("east8-9", "east7-9", "east8-8")))
  expect not guide.depends_on(place_of(guide.mapped, each<Name>("east6-9", "east7-8", "east0-0")))
}

// No guide depends on Late, since Level beats it from the junction. And no shortest drive from the
// start of the side road takes that road.
test "a sign is woken when a queue takes an exit that only it would suggest" {
  (road, offset, name) = each<(Name, Metres, Name)>(("in", 10, "Late"), ("side", 0, "Side"))
  text = """
    road in a b 10
    road main b c 100
    road side b c 200
    exit Level main 0
    exit Late main 50
    exit Side side 50
    road out c d 10
    """
  city = City { network: Frozen.of(network_file.parse(text)), warning_distance: 500 }
  position = Position { road: "out", offset: 5 }
  var state = State {}
  state.publish(city, "crash", Incident { id: "1", position, queue: 0, message: "Crash" })
  state.set_diversion(city, "crash", "Level")
  with Dispatch = Dispatcher(city, Frozen.of(copy state)) {
    sign = Dispatch.join(city.network.locate(Position { road, offset }))
    expect sign.take_warnings().1["crash"].exit?.name == name

    on: Name = if name == "Late" { "main" } else { "side" }
    jam = Incident { ..far_incident(on, 50, 0), id: "2", range: Range { least: 0 } }
    state.publish(city, "jam", jam)
    Dispatch.move_to(Frozen.of(copy state))
    expect sign.is_due() and sign.take_warnings().1["crash"].exit is none
  }
}
