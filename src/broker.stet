// The state that all connections share. Each command is one change to it, made on a draft, so no
// other client sees it half done, and a panic leaves the state as it was.
import shared_state { SharedState, Table, Tx, Visitor }
import tasks
import ./command { Command, Refusal }
import ./name { Name }
import ./outbox { Lines, Outbox }

const output_added = tasks.Notify.new()

pub shared port Shared = SharedState<Broker>

pub type Broker { outboxes: Table<Name, Outbox> = Table() }

fn Broker.visit_tables(edit self, edit visitor: Visitor) {
  @outboxes.visit_with_rows(edit visitor, Outbox.visit_tables)
}

pub fn share() -> SharedState<Broker> { shared_state.new(Broker {}, Broker.visit_tables) }

// Returns false if someone who is connected has that name.
pub fn Broker.connect(edit self, edit tx: Tx, client: Name) -> Bool {
  if @outboxes.has(client) { return false }
  @outboxes.put(client, Outbox())
  @tell(edit tx, client, Frozen.of("ok hello\n"))
  true
}

pub fn Broker.disconnect(edit self, client: Name) { @outboxes.remove(client) }

// Carries out a command. Its one reply follows whatever else it makes the broker send.
pub fn Broker.run(edit self, edit tx: Tx, client: Name, command: Command) {
  reply = match command {
    :ping => "ping"
    :quit => "quit"
  }

  @tell(edit tx, client, Frozen.of("ok {reply}\n"))
  if command is :quit { @outboxes.at_to_edit(client).close() }
}

pub fn Broker.refuse(edit self, edit tx: Tx, client: Name, refusal: Refusal) {
  @tell(edit tx, client, Frozen.of("error {refusal.code}\n"))
}

fn Broker.tell(edit self, edit tx: Tx, client: Name, lines: Lines) {
  @outboxes.at_to_edit(client).add(lines)
  tx.wake_all(output_added_for(client))
}

pub fn output_added_for(client: Name) -> tasks.Notify { output_added.derive_from_text(client) }

pub fn Broker.has_output(self, client: Name) -> Bool { not @outboxes.at(client).is_empty() }

// If `is_last` is set, the connection ends after these lines.
pub data Output { lines: List<Lines>, is_last: Bool }

pub fn Broker.take_output(edit self, client: Name) -> Output {
  edit outbox = @outboxes.at_to_edit(client)
  Output { lines: outbox.take_all(), is_last: outbox.is_closed }
}
