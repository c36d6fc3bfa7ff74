// Reads a network from the text that README.md describes.
import ./network { DuplicateRoad, Length, Network }
import ./words { Name, parse_metres }

table Problem    | explanation: Str {
  bad_line       | "expected `road NAME FROM TO METRES`"
  bad_name       | "a name has to be 1 to 64 bytes of printable text, and can't be `-`"
  bad_length     | "a road's length has to be a whole number of metres, from 1 to 1000000"
  duplicate_road | "an earlier road has that name"
}

pub data InvalidLine { number: Int, problem: Problem }

pub InvalidLine is Shown {
  fn text(self) -> LogLine { "line {@number} of the network: {@problem.explanation}" }
}

pub fn parse(text: Str) -> Network fails InvalidLine {
  var network = Network()
  for index, line in text.trim_prefix("\u{feff}").lines() {
    if line.is_blank() or line.trim_start().starts_with("#") { continue }
    add_line(edit network, line) catch problem { fail InvalidLine { number: index + 1, problem } }
  }

  network
}

fn add_line(edit network: Network, line: Str) fails Problem {
  match line.words().list() {
    ["road", name, from, to, metres] => {
      length =
        Length.of(parse_metres(metres) else fail Problem.bad_length) else fail Problem.bad_length
      network.add_road(
        parse_name(name),
        parse_name(from),
        parse_name(to),
        length,
      ) catch DuplicateRoad(_) {
        fail Problem.duplicate_road
      }
    }
    else => fail Problem.bad_line
  }
}

fn parse_name(word: Str) -> Name { Name.of(word) else fail Problem.bad_name }
