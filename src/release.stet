// Lets waiting posts go on. This is a task of its own, since a sender's may be stuck in a write.
import shared_state
import ./broker { Shared }
import ./name { Name }
import ./waitlist { round_due }

pub fn run() {
  while round_due.wait_until(
    forever,
    () => shared_state.read(Shared, state => state.is_round_due()),
  ) {
    release_round()
  }
}

// Each post is a change of its own, which keeps the drafts small. Nothing here waits, so a new post
// can't get in ahead of these, and a channel that's held up stays so for the rest of the round.
fn release_round() {
  var held_up = Set<Name>()
  for turn in shared_state.change(Shared, (state, _) => state.start_round()) {
    if not held_up.has(turn.channel) and not release(turn.sender) { held_up.add(turn.channel) }
  }
}

fn release(sender: Name) -> Bool {
  shared_state.change(Shared, (state, tx) => state.release(edit tx, sender))
}
