// Makes sure that a client is disconnected, even if the change that does it panics.
import tasks
import ./name { Name }

const tries = 5

// If this failed for good, an officer who has gone would be shown as responsible forever. Stopping
// the broker is then the only way left to let everyone know.
pub fn or_stop(client: Name, change: concurrent fn()) {
  for _ in 0..tries {
    if try_once(client, change) { return }
    _ = tasks.sleep(500ms)
  }

  Log.line("stopping, since {client} can't be disconnected")
  tasks.quit(1)
}

fn try_once(client: Name, change: concurrent fn()) -> Bool {
  tasks.isolated(change) catch why {
    Log.line("couldn't disconnect {client}: {why}")
    return false
  }

  true
}
