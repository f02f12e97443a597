// Gives a client its name. Hellos for a name that's taken wait in line for it, so that a sensor's
// next connection doesn't overtake an earlier one.
import semaphore { Semaphore }
import shared_state
import ./broker { Shared }
import ./name { Name }

const max_wait = 2s

shared port Hellos = NameLines { handle }

default Hellos = NameLines {}

// Whoever is first in line for a name has its one permit.
type NameLines { lines: Map<Name, Semaphore> = Map() }

fn NameLines.handle(edit self, client: Name, request: semaphore.Request) -> semaphore.Response {
  edit line = @lines.get_or_insert(client, Semaphore.new(1))
  response = line.handle(request)
  if line.is_idle() { @lines.swap_remove(client) }
  response
}

// Connects the client to the broker. Returns false if its name stays taken for too long.
//
// This doesn't look at the connection, since the posts of a client that has gone are still wanted.
pub fn take_name(client: Name) -> Bool {
  deadline = Clock.monotonic() + max_wait
  semaphore.with_permit_from(request => Hellos.handle(client, request), max_wait, () => {
    broker.name_freed_for(client).wait_until(
      deadline - Clock.monotonic(),
      () => shared_state.change(Shared, (state, tx) => state.connect(edit tx, client)),
    )
  }) catch _ {
    false
  }
}
