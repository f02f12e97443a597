// The posts that are waiting for an officer to catch up. A sender has at most one here, since its
// later lines wait behind it, and so the senders take turns.
import shared_state { KeyQueue, Table, Tx, Visitor }
import tasks
import ./name { Name }
import ./outbox { far_behind }

// A post that would pass an older one may fill an officer's outbox only this far. The rest is kept
// for the oldest, which could otherwise wait forever for two busy officers to have room at once.
pub const passing_limit = far_behind / 2

pub const round_due = tasks.Notify.new()

pub data Post { channel: Name, text: Text }

pub type Waitlist {
  pub readonly posts: Table<Name, Post> = Table(),  // By sender.
  senders: KeyQueue<Name> = KeyQueue(),             // Whoever has waited longest is first.
  // Some of the posts may be able to go on, and a round through them will soon find out.
  pub readonly is_due: Bool = false,
}

pub fn Waitlist.new() -> Waitlist { Waitlist {} }

pub fn Waitlist.visit_tables(edit self, edit visitor: Visitor) {
  @posts.visit(edit visitor)
  @senders.visit(edit visitor)
}

pub fn Waitlist.add(edit self, sender: Name, take post: Post) {
  require not @posts.has(sender)

  @posts.put(sender, post)
  @senders.push_back(sender)
}

pub fn Waitlist.remove(edit self, sender: Name) {
  @posts.remove(sender)
  @senders.remove(sender)
}

// This sender's post waits while an officer who would be sent it has this many items waiting.
pub fn Waitlist.limit_for(self, sender: Name) -> Size {
  claim passing_limit <= result <= far_behind

  if @senders.first() is some(first) and first != sender { passing_limit } else { far_behind }
}

// Call this for any change that could let a post go on.
pub fn Waitlist.ask_for_round(edit self, edit tx: Tx) {
  if @posts.is_empty() { return }
  @is_due = true
  tx.wake_all(round_due)
}

pub data Turn { sender: Name, channel: Name }

pub fn Waitlist.start_round(edit self) -> List<Turn> {
  @is_due = false
  @senders.keys().map(sender => Turn { sender, channel: @posts.at(sender).channel })
}
