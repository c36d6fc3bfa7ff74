// The values that requests and the network file are made of. Each is checked as it's read.

// This is 1,000 km, which is more than any road, queue or warning distance in a city.
pub const max_metres = 1_000_000

pub type Metres = Int where 0 <= it <= max_metres

// The name of a road, a junction, an exit or an incident. In a warning, "-" stands for no exit.
pub type Name = Text where 1 <= it.size <= 64 and it != "-" and not it.has(' ') and is_printable(it)

// What an operator has to say about an incident, for signs to show.
pub type Message = Text where 1 <= it.size <= 256 and is_printable(it)

// A place on a road, which is `offset` metres from where traffic enters that road.
pub data Position { road: Name, offset: Metres }

// A control character could make part of one line pass for another line.
fn is_printable(text: Str) -> Bool { not text.chars.any(char => char.is_unsafe_to_print()) }

pub proof fn has_no_line_feed(text: Str) {
  require is_printable(text)
  claim not text.has('\n')

  if text.find('\n') is some(at) {
    utf8_chars_cut(text, at)
    prove utf8_chars(text[at..])[0] == '\n'
    prove utf8_chars(text).has('\n')
  }
}

pub fn parse_metres(word: Str) -> Metres? { Metres.of(try word.parse_digits(10)) }

pub fn parse_position(road: Str, offset: Str) -> Position? {
  Position { road: try Name.of(road), offset: try parse_metres(offset) }
}

expect parse_metres("0") == 0 and parse_metres("1000000") == 1_000_000
expect parse_metres(each("", "-1", "+1", "1.5", "1000001", "99999999999999999999")) is none
expect Name.of("環状線-内回り") is not none
expect Name.of(each("", "-", "a b", "a\rb")) is none
