// The operator's file of channels. Each line has a channel and the qualification that it needs.
// If it ends with a time, the channel's messages are alarms.
import time
import ./name { Name }

const max_channels = 500

// How long an officer has to acknowledge an alarm.
pub type AckTime = Duration where 1s <= it <= 24h

pub data Channel { name: Name, needs: Name, ack_time: AckTime? = none }

pub type FileError = bad_line(number: Int) | repeated(channel: Name) | no_channels | too_many

pub FileError is Shown {
  fn text(self) -> LogLine {
    match self {
      :bad_line(number) =>
        "line {number} should be a channel, a qualification and perhaps a time from 1s to 24h"
      :repeated(channel) => "the channel {channel} is listed twice"
      :no_channels => "there are no channels"
      :too_many => "there are more than {max_channels} channels"
    }
  }
}

pub spec fn are_distinct(channels: [Channel]) -> Bool {
  every at in 0..channels.size {
    every earlier in 0..at { channels[earlier].name != channels[at].name }
  }
}

pub fn parse(text: Str) -> List<Channel> {
  claim if succeeds { are_distinct(result) }

  var channels = List<Channel>()
  for index, line in text.lines() {
    (entry, _comment) = line.cut('#')
    if entry.is_blank() { continue }

    channel = parse_entry(entry) else fail FileError.bad_line(index + 1)
    if channels.any(other => other.name == channel.name) { fail FileError.repeated(channel.name) }
    if channels.size == max_channels { fail FileError.too_many }
    channels.push(channel)
  }

  if channels.is_empty() { fail FileError.no_channels }
  channels
}

fn parse_entry(entry: Str) -> Channel? {
  words = entry.words().list()
  ack_time: AckTime? = match words {
    [_, _] => none
    [_, _, word] => try AckTime.of(try time.parse_duration(word))
    else => return none
  }

  Channel { name: try Name.of(words[0]), needs: try Name.of(words[1]), ack_time }
}

expect parse("# level 3\r\n\r\ngas-3  gas # methane\r\nhoist shaft")
  == [Channel { name: "gas-3", needs: "gas" }, Channel { name: "hoist", needs: "shaft" }]

expect parse("a b\n{each("gas", "gas a b", "Gas a", "gas A")}") fails :bad_line(2)

expect parse("a b 1s\nc d 1m30s # why\ne f 24h\ng h").map(channel => channel.ack_time)
  == [1s, 90s, 24h, none]

expect parse(
  "fire fire {each("0s", "999ms", "24h1ms", "25h", "-2s", "2", "soon", "2s x", "1m 2s")}"
) fails :bad_line(1)

expect parse("gas a\ngas b") fails :repeated("gas")
expect parse("# nothing\n") fails :no_channels

test "the limit on channels is exact" {
  lines = List.filled_by(501, at => "channel-{at} gas")
  expect parse(lines[..500].join("\n")).size == 500
  expect parse(lines.join("\n")) fails :too_many
}
