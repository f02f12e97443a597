// The lines that clients send.
import ./name { Name }

pub const max_line_size = 4096

pub type Command = ping | status | duty(limit: Size, qualifications: Set<Name>) | quit

// Why a command did nothing.
pub table Refusal | code: Str {
  bad_command     | "bad-command"
  name_taken      | "name-taken"
  already_on_duty | "already-on-duty"
}

// Reads a connection's first line, which gives the client's name.
pub fn parse_hello(line: [u8]) -> Name? {
  ["hello", client] = (try line.utf8()).words().list() else return none
  Name.of(client)
}

pub fn parse(line: [u8]) -> Command? {
  words = (try line.utf8()).words().list()
  match words {
    ["ping"] => :ping
    ["status"] => :status
    ["duty", limit, _, ..] => parse_duty(limit, words[2..])
    ["quit"] => :quit
    else => none
  }
}

fn parse_duty(digits: Str, words: [Str]) -> Command? {
  limit = try Size.of(try digits.parse_digits(10))
  if limit == 0 { return none }

  var qualifications = Set<Name>()
  for word in words { qualifications.add(try Name.of(word)) }
  :duty(limit, qualifications)
}

expect parse_hello("hello ann") == "ann"
expect parse_hello(each("hello", "hello Ann", "hello ann bob", "ping", "")) is none
expect parse(" ping ") == :ping
expect parse(each("", "ping 1", "PING", "hello ann")) is none
expect parse("duty 2 gas fire gas") == :duty(2, Set.of([Name("gas"), Name("fire")]))

expect parse("duty {each("", "2", "gas", "0 gas", "-1 gas", "1 Gas", "{"9".repeat(30)} gas")}")
  is none
