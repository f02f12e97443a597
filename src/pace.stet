// How fast the broker takes one client's lines.
import rate_limit { Bucket, BucketLimit }

// A client that sends lines faster is slowed down, so that one alone can't fill a listener's outbox
// in a burst. Several together still can, unless the listener is on duty.
const limit = BucketLimit { n: 200, per: 1s, burst: 1000 }

pub type Pace { allowance: Bucket }

pub fn Pace.new() -> Pace { Pace { allowance: Bucket.full(limit, Clock.monotonic()) } }

pub fn Pace.allows_line(self) -> Bool { @allowance.remaining(limit, Clock.monotonic()) > 0 }

// Counts one line, or else returns how long to wait before trying again.
pub fn Pace.try_to_count(edit self) -> Duration? {
  if @allowance.try_take(limit, Clock.monotonic()) is :wait(delay) { delay } else { none }
}
