// The operator's file of channels. Each line has a channel and the qualification that it needs.
import ./name { Name }

const max_channels = 500

pub data Channel { name: Name, needs: Name }

pub type FileError = bad_line(number: Int) | repeated(channel: Name) | no_channels | too_many

pub FileError is Shown {
  fn text(self) -> LogLine {
    match self {
      :bad_line(number) => "line {number} should be a channel's name and a qualification"
      :repeated(channel) => "the channel {channel} is listed twice"
      :no_channels => "there are no channels"
      :too_many => "there are more than {max_channels} channels"
    }
  }
}

pub spec fn are_distinct(channels: [Channel]) -> Bool {
  every at in 0..channels.size {
    every earlier in 0..at { channels[earlier].name != channels[at].name }
  }
}

pub fn parse(text: Str) -> List<Channel> {
  claim if succeeds { are_distinct(result) }

  var channels = List<Channel>()
  for index, line in text.lines() {
    (entry, _comment) = line.cut('#')
    if entry.is_blank() { continue }

    channel = parse_entry(entry) else fail FileError.bad_line(index + 1)
    if channels.any(other => other.name == channel.name) { fail FileError.repeated(channel.name) }
    if channels.size == max_channels { fail FileError.too_many }
    channels.push(channel)
  }

  if channels.is_empty() { fail FileError.no_channels }
  channels
}

fn parse_entry(entry: Str) -> Channel? {
  [channel, needs] = entry.words().list() else return none
  Channel { name: try Name.of(channel), needs: try Name.of(needs) }
}

expect parse("# level 3\r\n\r\ngas-3  gas # methane\r\nhoist shaft")
  == [Channel { name: "gas-3", needs: "gas" }, Channel { name: "hoist", needs: "shaft" }]

expect parse("a b\n{each("gas", "gas a b", "Gas a", "gas A")}") fails :bad_line(2)
expect parse("gas a\ngas b") fails :repeated("gas")
expect parse("# nothing\n") fails :no_channels

test "the limit on channels is exact" {
  lines = List.filled_by(501, at => "channel-{at} gas")
  expect parse(lines[..500].join("\n")).size == 500
  expect parse(lines.join("\n")) fails :too_many
}
