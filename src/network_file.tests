import ./network { Place }

test "roads are joined where they name the same junction" {
  network = parse("\u{feff}# A merge\r\n\r\nroad a x z 100\r\n  road b y z 50\r\nroad c z x 1")
  expect network.roads.size == 3
  expect network.roads_into.get(network.roads[2].from) == [0, 1]
  expect network.locate(Position { road: "b", offset: 50 }) == Place { road: 1, offset: 50 }
  expect network.locate(Position { road: "b", offset: 51 }) fails :past_end_of_road
  expect network.locate(Position { road: "z", offset: 0 }) fails :no_such_road
}

test "a mistake is reported with its line" {
  (line, problem) = each(
    ("street b y z 5", Problem.bad_line),
    ("road b y z", Problem.bad_line),
    ("road - y z 5", Problem.bad_name),
    ("road b y z 0", Problem.bad_length),
    ("road b y z 1000001", Problem.bad_length),
    ("road a y z 5", Problem.duplicate_road),
    ("exit Park b 5", Problem.unknown_road),
    ("exit Park a 101", Problem.bad_offset),
    ("exit Park a -1", Problem.bad_offset),
  )
  expect parse("road a x y 100\n\n{line}\n") fails error
    and error == InvalidLine { number: 3, problem }
}
