// Delivers the posts that had arrived but not been read when a connection ended, since a sensor may
// write its alarms and close without reading.
import shared_state
import tasks
import server/listener { Connection, EndReason }
import ./broker { Shared, name_changed_for }
import ./command
import ./goodbye
import ./inbox { Inbox }
import ./name { Name }
import ./pace { Pace }
import ./waitlist { Post }

const max_size = 1 << 20

// The client goes off duty at once, but keeps its name until these are posted, so that its next
// connection's posts can't overtake them.
pub fn deliver(connection: Connection, client: Name, inbox: Inbox, pace: Pace, reason: EndReason) {
  posts = unread_posts(connection, inbox)
  if posts.is_empty() and not is_waiting(client) { return }
  if not shared_state.change(Shared, (state, tx) => state.hang_up(edit tx, client)) { return }

  tasks.limit_waits(1s, () => goodbye.send(connection.socket, reason))
  Net.shutdown(connection.socket)
  if not wait_until_posted(client) { return }
  var pace_left = pace
  for post in posts {
    shared_state.change(Shared, (state, tx) => state.post_or_wait_unanswered(edit tx, client, post))
    if not (wait_until_posted(client) and keep_pace(edit pace_left)) { return }
  }
}

fn is_waiting(client: Name) -> Bool { shared_state.read(Shared, state => state.is_waiting(client)) }

// Returns false if the broker is shutting down.
fn wait_until_posted(client: Name) -> Bool {
  name_changed_for(client).wait_until(forever, () => not is_waiting(client))
}

// Returns false if the broker is shutting down.
fn keep_pace(edit pace: Pace) -> Bool {
  while pace.try_to_count() is some(delay) {
    if tasks.sleep(delay) is not :woke { return false }
  }

  tasks.yield_now()
}

fn unread_posts(connection: Connection, inbox: Inbox) -> List<Post> {
  // The connection's own reads fail after a reset, but Linux still has what came before it.
  var unread = copy connection.buffered()
  while unread.size < max_size {
    room = max_size - unread.size
    if Net.read_some(connection.socket, edit unread, room) is not :ok(1..) { break }
  }

  posts_in(if inbox.is_mid_line { unread.cut('\n').1 else return [] } else { unread })
}

// Leaves out what would have been refused, an unfinished line, and whatever follows a quit.
fn posts_in(input: [u8]) -> List<Post> {
  var posts = List<Post>()
  for line in input[..input.find_last('\n') else 0].split('\n') {
    request = command.in_raw_line(line) else continue
    if request is :quit { break }
    if request is :post(channel, text) { posts.push(Post { channel, text }) }
  }

  posts
}

const leak = Post { channel: "gas", text: "leak" }

expect posts_in("ping\npost gas leak\r\npost gas\n\npost gas leak\npost gas le") == [leak, leak]
expect posts_in("post gas leak\nquit\npost gas late\n") == [leak]
expect posts_in(each("", "post gas leak")).is_empty()

expect posts_in("{"post gas leak".pad_end(4096)}{each("\n", "\r\n")}") == [leak]
expect posts_in("{"post gas leak".pad_end(4097)}\n").is_empty()
