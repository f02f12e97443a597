// What each client has yet to be sent. Replies, messages and notices all go through its outbox, so
// they arrive in the order in which they happened, and no task waits for a slow client.
import shared_state { KeyQueue, Queue, Table, Tx, Visitor }
import tasks
import ./lines { Lines, Meaning }
import ./name { Name, names_in }

// An outbox holds items, each of which is one `Lines`. That's usually one line, but it may be many,
// such as all of a channel's open alarms.
const max_pushed_items = 5000
pub const far_behind = 200  // In items of any kind.

const max_reply_surplus = 256 << 10
const output_added = tasks.Notify.new()

pub fn output_added_for(client: Name) -> tasks.Notify { output_added.derive_from_text(client) }

// An `acked` line that a later one may replace. It follows this many of the waiting items.
data LateAck { lines: Lines, follows: Size }

type Outbox {
  waiting: Queue<Lines> = Queue(),
  // The latest `acked` line of each channel since the client fell far behind, and their order.
  late_acks: Table<Name, LateAck> = Table(),
  late_order: KeyQueue<Name> = KeyQueue(),
  is_closed: Bool = false,
  pushed_items: Int = 0,  // How many of the waiting items are pushed. Only those can fill it.
  // How many `open` lines are waiting or being written. That takes a while, so each makes room for
  // one more item to pile up behind them.
  open_lines: Int = 0,
  reply_size: Int = 0,  // Of the replies that are waiting, in bytes.
  // Of the other waiting items. As many more bytes of replies may wait, so this leaves out `open`
  // lines, of which a takeover can have hundreds of megabytes.
  other_size: Int = 0,
  history: ProofOnly<List<Meaning>> = proof_only([]),  // Of all that has ever been queued here.
}

fn Outbox.visit_tables(edit self, edit visitor: Visitor) {
  @waiting.visit(edit visitor)
  @late_acks.visit(edit visitor)
  @late_order.visit(edit visitor)
}

fn Outbox.add(edit self, lines: Lines) {
  if lines.kind is :acked(channel) and @waiting.size() >= far_behind {
    @late_acks.put(channel.value, LateAck { lines, follows: @waiting.size() })
    @late_order.remove(channel.value)
    @late_order.push_back(channel.value)
  } else {
    @waiting.push_back(lines)
    if lines.kind is :pushed { @pushed_items += 1 }
    @open_lines += lines.open_line_count()
    if lines.kind is :reply {
      @reply_size += lines.size()
    } else {
      @other_size += lines.size_without_open_lines()
    }
  }
}

fn Outbox.is_full(self) -> Bool { @pushed_items >= max_pushed_items + @open_lines }

// Each late ack goes back where it would have been, after the items that were waiting when it came.
// Items leave only here, and all at once, so its `follows` still counts from the front.
fn Outbox.take_all(edit self) -> List<Lines> {
  var all = List<Lines>(), items_taken = 0
  while @waiting.pop_front() is some(next) {
    all.push(next)
    items_taken += 1
    while @late_order.first() is some(channel) and @late_acks.at(channel).follows == items_taken {
      all.push(@late_acks.at(channel).lines)
      @late_acks.remove(channel)
      @late_order.remove(channel)
    }
  }

  // The client's task comes back for more only when it has written all that it took last time.
  @open_lines = all.sum(item => item.open_line_count())
  @pushed_items = 0
  @reply_size = 0
  @other_size = 0
  all
}

// Everyone who is connected has an outbox.
pub type Outboxes {
  rows: Table<Name, Outbox> = Table(),
  // Whose outboxes this change has filled. It's empty between changes.
  pub readonly too_slow: Set<Name> = Set(),
}

pub spec fn Outboxes.history(self, client: Name) -> [Meaning] {
  if @rows.get(client) is some(outbox) { outbox.history } else { [] }
}

// The same clients are connected, and the same outboxes are open.
pub spec fn Outboxes.has_same_clients(self, other: Outboxes) -> Bool {
  every one: Name {
    @has(one) == other.has(one) and @is_open(one) == other.is_open(one)
  }
}

// This client's outbox is just as it is in `other`.
pub spec fn Outboxes.agrees_on(self, other: Outboxes, client: Name) -> Bool {
  @has(client) == other.has(client)
    and @is_open(client) == other.is_open(client)
    and @history(client) == other.history(client)
}

pub fn Outboxes.new() -> Outboxes {
  claim result.too_slow.is_empty() and every one: Name { not result.has(one) }

  Outboxes {}
}

pub fn Outboxes.visit_tables(edit self, edit visitor: Visitor) {
  claim @too_slow == old @too_slow and every one: Name { @agrees_on(old self, one) }

  @rows.visit_with_rows(edit visitor, Outbox.visit_tables)
}

pub fn Outboxes.has(self, client: Name) -> Bool { @rows.has(client) }

pub fn Outboxes.is_open(self, client: Name) -> Bool {
  @rows.get(client) is some(outbox) and not outbox.is_closed
}

// How many items are waiting, apart from late acks and what is already being written.
pub fn Outboxes.backlog(self, client: Name) -> Size { @rows.get(client)?.waiting.size() else 0 }

pub fn Outboxes.open(edit self, client: Name) {
  claim @is_open(client) and @history(client).is_empty()
  claim every one: Name { one == client or @agrees_on(old self, one) }

  @rows.put(client, Outbox {})
}

// The connection ends once it has sent what's there.
pub fn Outboxes.close(edit self, client: Name) {
  claim @has(client) and not @is_open(client) and @history(client) == (old self).history(client)
  claim every one: Name { one == client or @agrees_on(old self, one) }

  @rows.at_to_edit(client).is_closed = true
}

pub fn Outboxes.remove(edit self, client: Name) {
  claim not @has(client)
  claim every one: Name { one == client or @agrees_on(old self, one) }

  @rows.remove(client)
}

// A full outbox still takes lines, so that its client sees no gap before it's disconnected.
pub fn Outboxes.tell(edit self, edit tx: Tx, client: Name, lines: Lines) {
  claim @has_same_clients(old self)
  claim if lines.kind is not :pushed { @too_slow == old @too_slow }
  claim every one: Name {
    @history(one)
      == if one == client and @is_open(one) {
        (old self).history(one) + [lines.meaning]
      } else {
        (old self).history(one)
      }
  }

  edit outbox = @rows.at_to_edit(client)
  if outbox.is_closed { return }
  outbox.add(lines)
  outbox.history = proof_only(outbox.history + [lines.meaning])
  if outbox.is_full() and lines.kind is :pushed { @too_slow.add(client) }
  tx.wake_all(output_added_for(client))
}

pub fn Outboxes.tell_everyone(edit self, edit tx: Tx, lines: Lines) {
  claim @has_same_clients(old self)
  claim if lines.kind is not :pushed { @too_slow == old @too_slow }
  claim every one: Name {
    @history(one)
      == if @is_open(one) {
        (old self).history(one) + [lines.meaning]
      } else {
        (old self).history(one)
      }
  }

  clients = names_in(@rows)
  for at, client in clients {
    invariant every one: Name {
      @history(one)
        == if @is_open(one) and clients[..at].count_of(one) > 0 {
          (old self).history(one) + [lines.meaning]
        } else {
          (old self).history(one)
        }
    }

    @tell(edit tx, client, lines)
  }
}

// Says goodbye to the clients whose outboxes have filled, and returns their names.
pub fn Outboxes.close_full(edit self, edit tx: Tx) -> List<Name> {
  claim @too_slow.is_empty() and if result.is_empty() { (old @too_slow).is_empty() }
  claim every one: Name {
    if result.has(one) { @has(one) and not @is_open(one) } else { @agrees_on(old self, one) }
  }

  claim every one: Name {
    @history(one) == (old self).history(one) or @history(one) == (old self).history(one) + [:other]
  }

  clients = @too_slow.keys()
  for at, client in clients {
    invariant every one: Name {
      if clients[..at].has(one) {
        @has(one) and not @is_open(one)
      } else {
        @agrees_on(old self, one)
      }
    }

    invariant every one: Name {
      @history(one) == (old self).history(one)
        or @history(one) == (old self).history(one) + [:other]
    }

    @tell(edit tx, client, Lines.plain("bye too-slow\n"))
    @close(client)
  }

  @too_slow = Set()
  clients
}

pub fn Outboxes.has_output(self, client: Name) -> Bool { not @rows.at(client).waiting.is_empty() }

pub fn Outboxes.has_replies(self, client: Name) -> Bool { @rows.at(client).reply_size > 0 }

// Whether another long reply should wait until these have been taken. That limits their memory,
// and how long they hold up the next alarm.
pub fn Outboxes.has_many_replies(self, client: Name) -> Bool {
  outbox = @rows.at(client)
  outbox.reply_size >= outbox.other_size + max_reply_surplus
}

// If `is_last` is set, the connection ends after these lines.
pub data Output { lines: List<Lines>, is_last: Bool }

pub fn Outboxes.take_output(edit self, client: Name) -> Output {
  claim @too_slow == old @too_slow and every one: Name { @agrees_on(old self, one) }

  edit outbox = @rows.at_to_edit(client)
  Output { lines: outbox.take_all(), is_last: outbox.is_closed }
}

test "lines leave in order, and nothing is added after the close" {
  var outboxes = Outboxes(), tx = Tx.for_test()
  outboxes.open("ann")
  for text in ["a\n", "b\n"] { outboxes.tell(edit tx, "ann", Lines.plain(text)) }
  outboxes.close("ann")
  outboxes.tell(edit tx, "ann", Lines.plain("c\n"))
  expect outboxes.take_output("ann").lines.map(lines => Text(lines.part(0))) == ["a\n", "b\n"]
  expect not outboxes.has_output("ann")
}

test "there's room for one more line behind each open alarm, until those have been written" {
  var outboxes = Outboxes(), tx = Tx.for_test()
  outboxes.open("ann")
  texts = List.filled(300, Frozen.of(Text("open\n")))
  outboxes.tell(edit tx, "ann", Lines.open_alarms("gas", 1, 300, texts))
  (takes, room) = each((0, 5299), (1, 5300), (2, 5000))
  for _ in 0..takes { _ = outboxes.take_output("ann") }
  for _ in 0..room {
    expect outboxes.too_slow.is_empty()
    outboxes.tell(edit tx, "ann", Lines.plain("relieved\n"))
  }

  expect outboxes.too_slow.has("ann")
}
