// Reads a network from the text that README.md describes.
import ./network { DuplicateRoad, Length, Network, PlaceError }
import ./words { Name, Position, parse_metres }

table Problem    | explanation: Literal {
  bad_line       | "expected `road NAME FROM TO METRES` or `exit NAME ROAD OFFSET`"
  bad_name       | "a name has to be 1 to 64 bytes of printable text, and can't be `-`"
  bad_length     | "a road's length has to be a whole number of metres, from 1 to 1000000"
  duplicate_road | "an earlier road has that name"
  unknown_road   | "no earlier line has that road"
  bad_offset     | "an exit's offset has to be a whole number of metres, from 0 to its road's length"
}

pub data InvalidLine { number: Int, problem: Problem }

pub InvalidLine is Shown {
  fn text(self) -> LogLine { "line {@number} of the network: {@problem.explanation}" }
}

pub fn parse(text: Str) -> Network fails InvalidLine {
  var network = Network()
  for index, line in text.trim_prefix("\u{feff}").lines() {
    if line.is_blank() or line.trim_start().starts_with("#") { continue }
    add_line(edit network, line) catch problem { fail InvalidLine { number: index + 1, problem } }
  }

  network
}

fn add_line(edit network: Network, line: Str) fails Problem {
  match line.words().list() {
    ["road", name, from, to, metres] => {
      length =
        Length.of(parse_metres(metres) else fail Problem.bad_length) else fail Problem.bad_length
      network.add_road(
        parse_name(name),
        parse_name(from),
        parse_name(to),
        length,
      ) catch DuplicateRoad(_) {
        fail Problem.duplicate_road
      }
    }
    ["exit", name, road, metres] => {
      position = Position {
        road: parse_name(road),
        offset: parse_metres(metres) else fail Problem.bad_offset,
      }

      network.add_exit(parse_name(name), position) catch PlaceError(reason) {
        match reason {
          :no_such_road => fail Problem.unknown_road
          :past_end_of_road => fail Problem.bad_offset
        }
      }
    }
    else => fail Problem.bad_line
  }
}

fn parse_name(word: Str) -> Name { Name.of(word) else fail Problem.bad_name }
