// The wording of what the broker sends.
import ./name { Name }

// One or more whole lines. Everyone who is sent the same lines shares one copy.
pub type Lines { pub readonly text: Frozen<Text> }

// Says that `taker` is responsible for a channel from message `number` on, or that nobody is.
pub data Notice { channel: Name, number: Int, giver: Name?, taker: Name? }

pub fn Notice.line(self) -> Text {
  match (@giver, @taker) {
    (some(giver), some(taker)) => "handover {@channel} {@number} {giver} {taker}"
    (none, some(taker)) => "covered {@channel} {@number} {taker}"
    (_, none) => "uncovered {@channel} {@number}"
  }
}

pub fn Lines.news(notices: [Notice]) -> Lines {
  var text = ""
  for notice in notices { text.add("{notice.line()}\n") }
  Lines { text: Frozen.of(text) }
}

pub fn Lines.message(
  channel: Name,
  number: Int,
  is_marked: Bool,
  sender: Name,
  text: Str,
) -> Lines {
  mark = if is_marked { "responsible" } else { "copy" }
  Lines { text: Frozen.of("message {channel} {number} {mark} {sender} {text}\n") }
}

// For any line that is neither a notice nor a message.
pub fn Lines.plain(take text: Text) -> Lines { Lines { text: Frozen.of(text) } }
