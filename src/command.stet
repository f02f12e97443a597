// The lines that clients send.
import ./name { Name }

pub const max_line_size = 4096
const max_message_size = 1000

pub type Command =
  | ping
  | status
  | listen(channel: Name)
  | unlisten(channel: Name)
  | recent(channel: Name)
  | post(channel: Name, text: Text)
  | open(channel: Name)
  | ack(channel: Name, number: Int)
  | take_channel(channel: Name)
  | duty(limit: Size, qualifications: Set<Name>)
  | take_break
  | stay
  | quit

// Why a command did nothing.
pub table Refusal     | code: Str {
  bad_command         | "bad-command"
  name_taken          | "name-taken"
  too_long            | "too-long"
  bad_message         | "bad-message"
  no_such_channel     | "no-such-channel"
  already_on_duty     | "already-on-duty"
  not_on_duty         | "not-on-duty"
  no_acks             | "no-acks"
  not_responsible     | "not-responsible"
  no_such_message     | "no-such-message"
  not_overdue         | "not-overdue"
  already_responsible | "already-responsible"
  not_qualified       | "not-qualified"
  at_limit            | "at-limit"
}

// Reads a connection's first line, which gives the client's name.
pub fn parse_hello(line: [u8]) -> Name? {
  ["hello", client] = (try line.utf8()).words().list() else return none
  Name.of(client)
}

pub fn parse(line: [u8]) -> Command fails Refusal {
  text = line.utf8() else fail Refusal.bad_command
  command = parse_text(text) else fail Refusal.bad_command
  if command is :post(_, message) and not is_message(message) { fail Refusal.bad_message }
  command
}

// For a line that's taken straight from the input, and so may be too long or end in CR. Returns
// none if it would be refused.
pub fn in_raw_line(line: [u8]) -> Command? {
  if (line.strip_suffix("\r") else line).size > max_line_size { return none }
  parse(line) catch _ { none }
}

// With a control character, such as CR, a message could pass for a line of the broker's own.
fn is_message(text: Str) -> Bool {
  1 <= text.size <= max_message_size and not text.char_list().any(char => char.is_unsafe_to_print())
}

fn parse_text(line: Str) -> Command? {
  words = line.words().list()
  match words {
    ["ping"] => :ping
    ["status"] => :status
    ["listen", channel] => :listen(try Name.of(channel))
    ["unlisten", channel] => :unlisten(try Name.of(channel))
    ["recent", channel] => :recent(try Name.of(channel))
    ["post", channel, ..] => :post(try Name.of(channel), after_word(after_word(line)))
    ["open", channel] => :open(try Name.of(channel))
    ["ack", channel, number] => :ack(try Name.of(channel), try parse_number(number))
    ["take", channel] => :take_channel(try Name.of(channel))
    ["duty", limit, _, ..] => parse_duty(limit, words[2..])
    ["break"] => :take_break
    ["stay"] => :stay
    ["quit"] => :quit
    else => none
  }
}

// Returns what follows the first word, without the blanks around it.
fn after_word(text: Str) -> Str {
  trimmed = text.trim()
  trimmed[(trimmed.bytes.find_where(byte => byte.is_space()) else trimmed.size)..].trim()
}

// A number that's too large for an Int is still a whole number, and no message has it yet.
fn parse_number(digits: Str) -> Int? {
  if not digits.bytes.all(byte => byte.is_digit()) { return none }
  number = digits.to_int() else Int.max_value()
  if number > 0 { number } else { none }
}

fn parse_duty(digits: Str, words: [Str]) -> Command? {
  limit = try Size.of(try digits.parse_digits(10))
  if limit == 0 { return none }

  var qualifications = Set<Name>()
  for word in words { qualifications.add(try Name.of(word)) }
  :duty(limit, qualifications)
}

expect parse_hello("hello ann") == "ann"
expect parse_hello(each("hello", "hello Ann", "hello ann bob", "ping", "")) is none
expect parse(" ping ") == :ping
expect parse(each("", "ping 1", "PING", "hello ann", "listen", "post")) fails :bad_command
expect parse([0xff]) fails :bad_command

expect parse("duty 2 gas fire gas") == :duty(2, Set.of([Name("gas"), Name("fire")]))
expect parse("duty {each("", "2", "gas", "0 gas", "-1 gas", "1 Gas")}") fails :bad_command
expect parse("duty {"9".repeat(30)} gas") fails :bad_command

expect parse("open gas") == :open("gas") and parse("ack gas 007") == :ack("gas", 7)
expect parse("ack gas {"9".repeat(30)}") == :ack("gas", Int.max_value())
expect parse("ack gas {each("", "0", "00", "-1", "+1", "1.0", "x", "1 2")}") fails :bad_command
expect parse(each("open", "open gas 1", "ack Gas 1")) fails :bad_command

expect parse("take gas") == :take_channel("gas")
expect parse(each("take", "take gas now", "take Gas")) fails :bad_command

expect parse(" post  post\tCH₄ at  2% ") == :post("post", "CH₄ at  2%")
expect parse("post gas {"x".repeat(1000)}") == :post("gas", "x".repeat(1000))
expect parse("post gas {each("", "a\rb", "a\u{1b}[2K", "x".repeat(1001))}") fails :bad_message

test "any line is a command or is refused" (start: u8, rest: List<u8>) {
  verb = ["", "post gas ", "duty ", "listen ", "ack gas ", "take "][start % 6]
  request = parse(concat([verb, rest])) catch _ { return }
  if request is :post(_, text) { expect text.bytes.all(byte => byte >= ' ') }
}
