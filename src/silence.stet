// Notices that a client has fallen silent.
import tasks

const shortest_nap = 100ms

pub shared port Pulse = Signs { hear, take_latest, give_up, has_given_up }

// What one connection's task and its watchdog know of the client.
pub type Signs { latest: MonotonicTime? = none, is_silent: Bool = false }

pub fn Signs.new() -> Signs { Signs {} }

fn Signs.hear(edit self, at: MonotonicTime) { @latest = at }

fn Signs.take_latest(edit self) -> MonotonicTime? { @latest.take() }

fn Signs.give_up(edit self) { @is_silent = true }

fn Signs.has_given_up(self) -> Bool { @is_silent }

// A client can't be heard while the broker is paused or busy. So a nap counts for this long at
// most, and leaves half of the time for reading what has arrived meanwhile.
pub fn longest_nap(left: Duration) -> Duration {
  if left > shortest_nap { left / 2 } else { left }
}

// Returns once the client hasn't been heard for this long, or if it's canceled.
pub fn watch(limit: Duration) {
  var left = limit
  while left > 0s {
    nap = longest_nap(left)
    if tasks.sleep(nap) is not :woke { return }
    left = match Pulse.take_latest() {
      some(heard) => limit - min(Clock.monotonic() - heard, nap)
      none => left - nap
    }
  }

  Pulse.give_up()
}
