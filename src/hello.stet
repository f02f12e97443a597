// Gives a client its name. Hellos for a name that's taken wait in line for it, so that a sensor's
// next connection doesn't overtake an earlier one.
import semaphore { Semaphore }
import shared_state
import tasks
import ./broker { Shared }
import ./name { Name }

const max_wait = 2s
const shortest_nap = 50ms

shared port Hellos = NameLines { handle, set_running, time_counted }

default Hellos = NameLines {}

// Whoever is first in line has its one permit. They also stop its stopwatch while a post under the
// name waits, so that a long line isn't woken for each post.
type NameLine { permit: Semaphore, counted: Duration = 0s, running_since: MonotonicTime? = none }

fn NameLine.time_counted(self, now: MonotonicTime) -> Duration {
  if @running_since is some(start) { @counted + (now - start) } else { @counted }
}

type NameLines { lines: Map<Name, NameLine> = Map() }

fn NameLines.handle(edit self, client: Name, request: semaphore.Request) -> semaphore.Response {
  edit line = @lines.get_or_insert(client, NameLine { permit: Semaphore.new(1) })
  response = line.permit.handle(request)
  if line.permit.is_idle() { @lines.swap_remove(client) }
  response
}

fn NameLines.set_running(edit self, client: Name, is_running: Bool, now: MonotonicTime) {
  edit line = @lines.get(client) else panic("only the first in line sets its stopwatch")
  line.counted = line.time_counted(now)
  line.running_since = if is_running { now } else { none }
}

// A line that hasn't formed yet will start from zero.
fn NameLines.time_counted(self, client: Name, now: MonotonicTime) -> Duration {
  if @lines.get(client) is some(line) { line.time_counted(now) } else { 0s }
}

// Connects the client to the broker. Returns false if its name stays taken for too long, or if the
// broker is shutting down.
//
// This doesn't look at the connection, since the posts of a client that has gone are still wanted.
pub fn take_name(client: Name) -> Bool {
  tasks.cancel_when(() => wait_in_line(client), () => use_up_wait(client))
}

// Returns false if it's canceled.
fn wait_in_line(client: Name) -> Bool {
  semaphore.with_permit_from(request => Hellos.handle(client, request), forever, () => {
    broker.name_changed_for(client).wait_until(forever, () => {
      is_held_up = shared_state.read(Shared, state => state.is_waiting(client))
      Hellos.set_running(client, not is_held_up, Clock.monotonic())
      shared_state.change(Shared, (state, tx) => state.connect(edit tx, client))
    })
  }) catch _ {
    false
  }
}

// Returns once the hello's time is up, or if it's canceled.
fn use_up_wait(client: Name) {
  end = Hellos.time_counted(client, Clock.monotonic()) + max_wait
  var left = max_wait
  while left > 0s and tasks.sleep(max(left, shortest_nap)) is :woke {
    left = end - Hellos.time_counted(client, Clock.monotonic())
  }
}
