// Notices that a client has fallen silent.
import tasks

const shortest_nap = 100ms

// All the times when a client counts as heard. An officer may have vanished since sending a line
// that had to wait, so only a new one counts for them. Anyone else may take their time.
pub table Event           | counts_on_duty: Bool {
  line_arrived            | true
  new_line_carried_out    | true
  queued_line_carried_out | false
  stuck_reply_written     | false
  post_still_waiting      | false
}

pub fn notice(event: Event, is_on_duty: fn() -> Bool) {
  if event.counts_on_duty or not is_on_duty() { Pulse.hear(Clock.monotonic()) }
}

pub shared port Pulse = Signs {
  hear,
  start_write,
  end_write,
  is_mid_write,
  take_latest,
  give_up,
  has_given_up,
}

// What one connection's task and its watchdog know of the client.
pub type Signs { latest: MonotonicTime? = none, write: Write = :done, is_silent: Bool = false }

// A line that comes while a write waits counts only once the write is done, or a client who has
// stopped reading could stay by pinging.
type Write = done | waiting(has_heard: Bool)

pub fn Signs.new() -> Signs { Signs {} }

fn Signs.hear(edit self, at: MonotonicTime) {
  if @write is :done { @latest = at } else { @write = :waiting(true) }
}

fn Signs.start_write(edit self) { @write = :waiting(false) }

fn Signs.end_write(edit self, at: MonotonicTime) {
  if replace(edit @write, :done) is :waiting(true) { @latest = at }
}

fn Signs.is_mid_write(self) -> Bool { @write is not :done }

fn Signs.take_latest(edit self) -> MonotonicTime? { @latest.take() }

fn Signs.give_up(edit self) { @is_silent = true }

fn Signs.has_given_up(self) -> Bool { @is_silent }

// A client can't be heard while the broker is paused or busy. So a nap counts for this long at
// most, and leaves half of the time for reading what has arrived meanwhile.
pub fn longest_nap(left: Duration) -> Duration {
  if left > shortest_nap { left / 2 } else { left }
}

// Returns once the client hasn't been heard for this long, or if it's canceled.
pub fn watch(limit: Duration) {
  var left = limit
  while left > 0s {
    nap = longest_nap(left)
    if tasks.sleep(nap) is not :woke { return }
    left = match Pulse.take_latest() {
      some(heard) => limit - min(Clock.monotonic() - heard, nap)
      none => left - nap
    }
  }

  Pulse.give_up()
}
