// Tells a client why its connection is ending.
import net
import server/listener { EndReason }

// The listener calls this whenever a connection ends, unless `session.serve` returned normally.
pub fn send(socket: net.Conn, reason: EndReason) {
  why = match reason {
    :full => "full"
    :draining => "shutdown"
    :idle => "silent"
    :too_long => "too-long"
    :stopped(_) | :closed | :aborted => return
  }

  _ = Net.write(socket, "bye {why}\n")
}
