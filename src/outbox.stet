// What each client has yet to be sent. Replies, messages and notices all go through its outbox, so
// they arrive in the order in which they happened, and nobody waits for a slow client.
import shared_state { Queue, Table, Tx, Visitor }
import tasks
import ./lines { Lines }
import ./name { Name, names_in }

const max_waiting = 5000
const output_added = tasks.Notify.new()

pub fn output_added_for(client: Name) -> tasks.Notify { output_added.derive_from_text(client) }

type Outbox { waiting: Queue<Lines> = Queue(), is_closed: Bool = false }

fn Outbox.visit_tables(edit self, edit visitor: Visitor) { @waiting.visit(edit visitor) }

// Everyone who is connected has an outbox.
pub type Outboxes {
  rows: Table<Name, Outbox> = Table(),
  // Whose outboxes this change has filled. It's empty between changes.
  too_slow: Set<Name> = Set(),
}

pub fn Outboxes.new() -> Outboxes { Outboxes {} }

pub fn Outboxes.visit_tables(edit self, edit visitor: Visitor) {
  @rows.visit_with_rows(edit visitor, Outbox.visit_tables)
}

pub fn Outboxes.has(self, client: Name) -> Bool { @rows.has(client) }

pub fn Outboxes.is_open(self, client: Name) -> Bool {
  @rows.get(client) is some(outbox) and not outbox.is_closed
}

pub fn Outboxes.open(edit self, client: Name) { @rows.put(client, Outbox {}) }

// The connection ends once it has sent what's there.
pub fn Outboxes.close(edit self, client: Name) { @rows.at_to_edit(client).is_closed = true }

pub fn Outboxes.remove(edit self, client: Name) { @rows.remove(client) }

// A full outbox still takes lines, so that its client sees no gap before it's disconnected.
pub fn Outboxes.tell(edit self, edit tx: Tx, client: Name, lines: Lines) {
  edit outbox = @rows.at_to_edit(client)
  if outbox.is_closed { return }
  outbox.waiting.push_back(lines)
  if outbox.waiting.size() >= max_waiting { @too_slow.add(client) }
  tx.wake_all(output_added_for(client))
}

pub fn Outboxes.tell_everyone(edit self, edit tx: Tx, lines: Lines) {
  for client in names_in(@rows) { @tell(edit tx, client, lines) }
}

// Says goodbye to the clients whose outboxes have filled, and returns their names.
pub fn Outboxes.close_full(edit self, edit tx: Tx) -> List<Name> {
  clients = @too_slow.keys()
  for client in clients {
    @tell(edit tx, client, Lines.plain("bye too-slow\n"))
    @close(client)
  }

  @too_slow = Set()
  clients
}

pub fn Outboxes.has_output(self, client: Name) -> Bool { not @rows.at(client).waiting.is_empty() }

// If `is_last` is set, the connection ends after these lines.
pub data Output { lines: List<Lines>, is_last: Bool }

pub fn Outboxes.take_output(edit self, client: Name) -> Output {
  edit outbox = @rows.at_to_edit(client)
  var lines = List<Lines>()
  while outbox.waiting.pop_front() is some(next) { lines.push(next) }
  Output { lines, is_last: outbox.is_closed }
}

test "lines leave in order, and nothing is added after the close" {
  var outboxes = Outboxes(), tx = Tx.for_test()
  outboxes.open("ann")
  for text in ["a\n", "b\n"] { outboxes.tell(edit tx, "ann", Lines.plain(text)) }
  outboxes.close("ann")
  outboxes.tell(edit tx, "ann", Lines.plain("c\n"))
  expect outboxes.take_output("ann").lines.map(lines => lines.text.value) == ["a\n", "b\n"]
  expect not outboxes.has_output("ann")
}
