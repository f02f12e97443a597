// Runs the channels' clocks. One task has them all, so that channels which become overdue together
// are announced in one change.
import shared_state
import tasks
import ./broker { Shared }

const tick = 50ms

pub fn run() {
  if not shared_state.read(Shared, state => state.has_clocks()) { return }
  while tasks.sleep(tick) is :woke {
    tasks.isolated(run_clocks) catch why { Log.line("couldn't run the clocks: {why}") }
  }
}

fn run_clocks() {
  shared_state.change(Shared, (state, tx) => state.run_clocks(edit tx))
}
