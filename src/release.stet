// Lets waiting posts go on. This is a task of its own, since a sender's may be stuck in a write.
import shared_state
import tasks
import ./broker { Shared }
import ./disconnect
import ./name { Name }
import ./waitlist { round_due }

pub fn run() {
  while round_due.wait_until(
    forever,
    () => shared_state.read(Shared, state => state.is_round_due()),
  ) {
    tasks.isolated(release_round) catch why { Log.line("couldn't post: {why}") }
  }
}

// Each post is a change of its own, which keeps the drafts small. Nothing here waits, so a new post
// can't get in ahead of these, and a channel that's held up stays so for the rest of the round.
fn release_round() {
  var held_up = Set<Name>()
  for turn in shared_state.change(Shared, (state, _) => state.start_round()) {
    if not held_up.has(turn.channel) and not release(turn.sender) { held_up.add(turn.channel) }
  }
}

// A post that panics ends only its sender's connection, as it would have if it hadn't waited.
unique type Attempt { sender: Name } cleanup abandon(sender)

fn release(sender: Name) -> Bool {
  attempt = Attempt { sender }
  has_gone = shared_state.change(Shared, (state, tx) => state.release(edit tx, sender))
  attempt.cancel_cleanup()
  has_gone
}

fn abandon(sender: Name) {
  disconnect.or_stop(
    sender,
    () => shared_state.change(Shared, (state, tx) => state.abandon(edit tx, sender)),
  )
}
