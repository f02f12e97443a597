// The lines that clients send.
import ./name { Name }

pub const max_line_size = 4096

pub type Command = ping | status | quit

// Why a command did nothing.
pub table Refusal | code: Str {
  bad_command     | "bad-command"
  name_taken      | "name-taken"
}

// Reads a connection's first line, which gives the client's name.
pub fn parse_hello(line: [u8]) -> Name? {
  ["hello", client] = (try line.utf8()).words().list() else return none
  Name.of(client)
}

pub fn parse(line: [u8]) -> Command? {
  match (try line.utf8()).words().list() {
    ["ping"] => :ping
    ["status"] => :status
    ["quit"] => :quit
    else => none
  }
}

expect parse_hello("hello ann") == "ann"
expect parse_hello(each("hello", "hello Ann", "hello ann bob", "ping", "")) is none
expect parse(" ping ") == :ping
expect parse(each("", "ping 1", "PING", "hello ann")) is none
