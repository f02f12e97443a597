// The wording of what the broker sends.
import ./name { Name }

// One or more whole lines. Everyone who is sent the same lines shares one copy.
pub type Lines {
  text: Frozen<Text>,
  // The `open` lines, which follow `text`. Together they could be too large to join.
  open_lines: Frozen<List<Frozen<Text>>>? = none,
  // Each is shown as a message, in an `open` line or as one of a `missed` line's.
  pub readonly alarms_shown: Int = 0,
  pub readonly kind: Kind = :pushed,
  pub readonly meaning: ProofOnly<Meaning>,
}

pub type Kind =
  // Sent unasked: a message, a notice, a takeover's open alarms, `overdue`, `relieved` or `bye`.
  | pushed
  // All or part of the answer to one of the client's own lines. Only `as_reply` makes one.
  | reply
  // Also sent unasked, but a later one for the same channel may replace it.
  | acked(channel: Frozen<Name>)

pub fn Lines.as_reply(take self) -> Lines {
  claim result.meaning == @meaning and result.kind is :reply

  Lines { ..self, kind: :reply }
}

pub fn Lines.open_line_count(self) -> Size { @open_lines?.value.size else 0 }

pub fn Lines.size_without_open_lines(self) -> Size { @text.value.size }

pub fn Lines.size(self) -> Int {
  @text.value.size + (@open_lines?.value.sum(line => line.value.size) else 0)
}

// The first part is `text`, and each `open` line is another.
pub fn Lines.part_count(self) -> Int { 1 + @open_line_count() }

pub fn Lines.part(self, at: Int) -> Str {
  require 0 <= at < @part_count()

  if at > 0 and @open_lines is some(texts) { texts.value[at - 1].value } else { @text.value }
}

// Claims are about what lines mean, and tests check that their text says so.
pub type Meaning =
  | news(List<Notice>)
  | message(channel: Name, number: Int, is_marked: Bool)
  | open_alarms(channel: Name, first: Int, last: Int)
  | other

// Says that `taker` is responsible for a channel from message `number` on, or that nobody is. If
// the channel is overdue, `overdue` is its oldest open alarm.
pub data Notice { channel: Name, number: Int, giver: Name?, taker: Name?, overdue: Int? = none }

pub fn Notice.line(self) -> Text {
  match (@giver, @taker) {
    (some(giver), some(taker)) => "handover {@channel} {@number} {giver} {taker}"
    (none, some(taker)) => "covered {@channel} {@number} {taker}"
    (_, none) => "uncovered {@channel} {@number}"
  }
}

pub fn overdue_line(channel: Name, number: Int, officer: Name) -> Text {
  "overdue {channel} {number} {officer}"
}

pub fn Lines.news(notices: [Notice]) -> Lines {
  claim result.meaning is :news(all) and all == notices

  var text = ""
  for notice in notices {
    text.add("{notice.line()}\n")
    if notice.overdue is some(number) and notice.taker is some(officer) {
      text.add("{overdue_line(notice.channel, number, officer)}\n")
    }
  }

  Lines { text: Frozen.of(text), meaning: proof_only(:news(copy notices)) }
}

pub fn Lines.message(
  channel: Name,
  number: Int,
  is_marked: Bool,
  is_alarm: Bool,
  sender: Name,
  text: Str,
) -> Lines {
  claim result.meaning == :message(channel, number, is_marked)

  mark = if is_marked { "responsible" } else { "copy" }
  Lines {
    text: Frozen.of("message {channel} {number} {mark} {sender} {text}\n"),
    alarms_shown: Int(is_alarm),
    meaning: proof_only(:message(channel, number, is_marked)),
  }
}

// Shows the alarms from `first` to `last`. Those that are older than the texts are shown as missed.
pub fn Lines.open_alarms(
  channel: Name,
  first: Int,
  last: Int,
  take texts: List<Frozen<Text>>,
) -> Lines {
  claim result.meaning == :open_alarms(channel, first, last)

  last_missed = last - texts.size
  missed = if first <= last_missed { "missed {channel} {first} {last_missed}\n" } else { "" }
  Lines {
    text: Frozen.of(missed),
    open_lines: Frozen.of(texts),
    alarms_shown: last - first + 1,
    meaning: proof_only(:open_alarms(channel, first, last)),
  }
}

pub fn Lines.acked(channel: Name, take text: Text) -> Lines {
  claim result.meaning is :other and result.kind is :acked(_)

  Lines { text: Frozen.of(text), kind: :acked(Frozen.of(channel)), meaning: proof_only(:other) }
}

// For any other line.
pub fn Lines.plain(take text: Text) -> Lines {
  claim result.meaning is :other and result.kind is :pushed

  Lines { text: Frozen.of(text), meaning: proof_only(:other) }
}
