// One channel's listeners and numbered messages.
import shared_state { Table, Visitor }
import ./name { Name, names_in }

const max_recent = 100

pub type Feed {
  pub readonly position: Size,  // The channel's position in the roster.
  pub readonly next_number: Int = 1,
  pub readonly listeners: Table<Name, ()> = Table(),
  pub readonly recent: List<Frozen<Text>> = [],  // The latest messages, oldest first.
  // Who was responsible for each message so far.
  pub readonly officers: ProofOnly<List<Name?>> = proof_only([]),
}
  // No number is used twice.
  claim every method { @next_number >= old @next_number }
  claim @next_number == @officers.size + 1

pub data Recipient { client: Name, is_responsible: Bool }
pub data Delivery { number: Int, recipients: List<Recipient> }

pub fn Feed.new(position: Size) -> Feed { Feed { position } }

pub fn Feed.visit_tables(edit self, edit visitor: Visitor) { @listeners.visit(edit visitor) }

pub fn Feed.listen(edit self, client: Name) {
  claim every one: Name {
    @listeners.has(one) == (one == client or (old @listeners).has(one))
  }

  @listeners.put(client, ())
}

pub fn Feed.unlisten(edit self, client: Name) {
  claim every one: Name {
    @listeners.has(one) == (one != client and (old @listeners).has(one))
  }

  @listeners.remove(client)
}

// Keeps a message for an officer who takes over after a gap, or from someone who vanished.
pub fn Feed.remember(edit self, take message: Frozen<Text>) {
  if @recent.size == max_recent { @recent.remove(0) }
  @recent.push(message)
}

// Numbers a message, and says who gets it. The watcher does, whether or not they asked to listen.
pub fn Feed.publish(edit self, watcher: Name?) -> Delivery {
  claim identical(@listeners, old @listeners) and @officers == old @officers + [watcher]
  claim result.number == old @next_number and @next_number == result.number + 1

  // Only the watcher's copy is marked, and there's one of those if the channel is covered.
  claim every one in result.recipients { one.is_responsible == (watcher == one.client) }
  claim result.recipients.count(one => one.is_responsible) == Int(watcher is not none)

  // Each listener gets one copy, and nobody else gets any.
  claim every client: Name {
    result.recipients.count(one => one.client == client)
      == Int(watcher == client or @listeners.has(client))
  }

  var recipients = List<Recipient>()
  if watcher is some(client) { recipients.push(Recipient { client, is_responsible: true }) }
  listeners = names_in(@listeners)
  for at, client in listeners {
    invariant every other: Name {
      recipients.count(one => one.client == other)
        == if watcher == other { 1 } else { listeners[..at].count_of(other) }
    }

    if watcher != client { recipients.push(Recipient { client, is_responsible: false }) }
  }

  number = @next_number
  @next_number += 1
  @officers = proof_only(@officers + [watcher])
  Delivery { number, recipients }
}
