// What one client has yet to be sent. Replies, messages and notices all go through it, so they
// arrive in the order in which they happened, and nobody waits for a slow client.
import shared_state { Queue, Visitor }

const max_waiting = 5000

// One or more whole lines. Everyone who is sent the same lines shares one copy.
pub type Lines = Frozen<Text>

pub type Outbox { waiting: Queue<Lines> = Queue(), pub readonly is_closed: Bool = false }

pub fn Outbox.new() -> Outbox { Outbox {} }

pub fn Outbox.visit_tables(edit self, edit visitor: Visitor) { @waiting.visit(edit visitor) }

pub fn Outbox.is_empty(self) -> Bool { @waiting.is_empty() }

// A full outbox still takes lines, so that its client sees no gap before it's disconnected.
pub fn Outbox.is_full(self) -> Bool { @waiting.size() >= max_waiting }

pub fn Outbox.add(edit self, take lines: Lines) {
  if not @is_closed { @waiting.push_back(lines) }
}

// The connection ends once it has sent what's here.
pub fn Outbox.close(edit self) { @is_closed = true }

pub fn Outbox.take_all(edit self) -> List<Lines> {
  var all = List<Lines>()
  while @waiting.pop_front() is some(lines) { all.push(lines) }
  all
}

test "lines leave in order, and nothing is added after the close" {
  var outbox = Outbox()
  for text in ["a\n", "b\n"] { outbox.add(Frozen.of(text)) }
  outbox.close()
  outbox.add(Frozen.of("c\n"))
  expect outbox.take_all().map(lines => lines.value) == ["a\n", "b\n"]
  expect outbox.is_empty()
}
