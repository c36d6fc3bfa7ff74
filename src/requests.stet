// What an operator may ask, and how it's read from a line.
import ./incidents { Range }
import ./words { Message, Metres, Name, Position, parse_metres, parse_position }

pub type Request = change(Change) | list | ranges | diversions

pub type Change =
  | publish(name: Name, position: Position, queue: Metres, range: Range, message: Message)
  | set_queue(name: Name, queue: Metres)
  | set_range(name: Name, range: Range)
  | set_diversion(name: Name, exit: Name?)
  | clear(name: Name)

pub fn parse_request(line: [u8]) -> Request? {
  parts = (try line.utf8()).words().list()
  match parts {
    ["LIST"] => :list
    ["RANGES"] => :ranges
    ["DIVERSIONS"] => :diversions
    else => :change(try parse_change(parts))
  }
}

fn parse_change(parts: [Str]) -> Change? {
  match parts {
    ["PUBLISH", _, _, _, _, ..] => parse_publish(parts[1..5], Range {}, parts[5..])
    ["OPEN", _, _, _, _, least, lead, ..] => {
      parse_publish(parts[1..5], try parse_range(least, lead), parts[7..])
    }
    ["QUEUE", name, queue] => :set_queue(try Name.of(name), try parse_metres(queue))
    ["RANGE", name, least, lead] => :set_range(try Name.of(name), try parse_range(least, lead))
    ["DIVERT", name, "-"] => :set_diversion(try Name.of(name), none)
    ["DIVERT", name, exit] => :set_diversion(try Name.of(name), try Name.of(exit))
    ["CLEAR", name] => :clear(try Name.of(name))
    else => none
  }
}

fn parse_publish(head: [Str], range: Range, message: [Str]) -> Change? {
  [name, road, offset, queue] = head else return none
  :publish(
    try Name.of(name),
    try parse_position(road, offset),
    try parse_metres(queue),
    range,
    try Message.of(message.join(" ")),
  )
}

fn parse_range(least: Str, lead: Str) -> Range? {
  var range = Range {}
  if least != "-" { range.least = try parse_metres(least) }
  if lead != "-" { range.lead = try parse_metres(lead) }
  range
}
