// What one client has sent, and how fast the broker takes it.
import rate_limit { Bucket, BucketLimit }
import tasks
import server/listener { Connection }
import ./command { Command, Refusal, max_line_size }
import ./name { Name }
import ./silence { Pulse }
import ./waitlist { Post }

// A client that sends lines faster is slowed down, so that one alone can't fill a listener's outbox
// in a burst. Several together still can, unless the listener is on duty.
const pace = BucketLimit { n: 200, per: 1s, burst: 1000 }

const max_leftover_size = 1 << 20
const never_woken = tasks.Notify.new()
const read_ahead_size = 64 << 10  // The most that a connection buffers during a wait.

// An officer's buffer also has this much room for each ack that she owes, so that her acks can't
// hide her pings. The limit allows for the largest takeover. A buffer takes up to three times its
// size while it grows, which has to fit in a connection's memory.
const ack_size = 90
const max_ack_room = 48 << 20

// How far the broker is behind what the client has sent.
type Backlog =
  | empty
  | buffered     // Whole lines are waiting in the buffer, and they've all been heard.
  | overflowing  // More is waiting than the buffer holds, and there's no telling how old it is.

pub type Inbox {
  allowance: Bucket,
  backlog: Backlog = :empty,
  is_mid_line: Bool = false,
  is_officer: Bool = false,  // It stays true on a break, since acks may still be on their way.
  acks_owed: Int = 0,        // One for each alarm that an officer was sent, until she sends one.
  last_ack: (Name, Int)? = none,
  pub readonly has_ended: Bool = false,  // No more lines can arrive, though some may be waiting.
}

pub fn Inbox.new() -> Inbox { Inbox { allowance: Bucket.full(pace, Clock.monotonic()) } }

// Whether the line that was just read had to wait its turn.
pub fn Inbox.is_behind(self) -> Bool { @backlog is not :empty }

// Call this for the alarms that the client is sent.
pub fn Inbox.expect_acks(edit self, alarm_count: Int) {
  if @is_officer { @acks_owed += alarm_count }
}

// Whether this is an officer's one ack for an alarm, which the pace doesn't apply to.
pub fn Inbox.is_owed(self, request: Command) -> Bool {
  request is :ack(channel, number) and @acks_owed > 0 and @last_ack != (channel, number)
}

// Call this for each command that's carried out.
pub fn Inbox.count(edit self, request: Command) {
  if @is_owed(request) { @acks_owed -= 1 }
  if request is :ack(channel, number) { @last_ack = (channel, number) }
  if request is :duty(_, _) { @is_officer = true }
}

// Waits, and meanwhile lets the connection's buffer fill. A line is heard when it arrives there, so
// call this after anything that may have taken a while.
pub fn Inbox.read_ahead(edit self, edit connection: Connection, time: Duration) {
  @read_ahead_until(edit connection, time, never_woken, () => false)
}

// The same, but it stops waiting once `test` is true after a wake of `key`.
pub fn Inbox.read_ahead_until(
  edit self,
  edit connection: Connection,
  time: Duration,
  key: tasks.Notify,
  test: concurrent nonblocking fn() -> Bool,
) {
  // A read may have brought in the end of an overlong line, which hasn't been heard yet.
  known = if @backlog is :empty { 0 } else { connection.buffered_size() }
  if connection.wait_for(key, time, test) is :peer_closed { @has_ended = true }
  room = read_ahead_size + min(@acks_owed * ack_size, max_ack_room)
  if connection.buffered_size() >= read_ahead_size { @fill(edit connection, room) }
  input = connection.buffered()
  if @backlog is not :overflowing and input[known..].has('\n') { Pulse.hear(Clock.monotonic()) }

  @backlog = if input.size >= room {
    :overflowing
  } else if input.has('\n') {
    :buffered
  } else {
    :empty
  }
}

// Buffers what has arrived, up to this size. A wait by itself stops at `read_ahead_size`.
fn Inbox.fill(edit self, edit connection: Connection, size: Int) {
  while connection.buffered_size() < size and Net.peek(connection.socket) is :has_input {
    connection.fill_buffer() catch :closed {
      @has_ended = true
      return
    }
  }
}

// Drops what has arrived of an overlong line, up to its end. Waiting for that end here would hold
// back the client's outbox.
pub fn Inbox.skip_start_of_line(edit self, edit connection: Connection) {
  connection.skip(connection.buffered().find_or_end('\n'))
  @is_mid_line = true
}

// Call this once for each line that's read, since it may be just the end of an overlong one.
pub fn Inbox.parse(edit self, line: [u8]) -> Command fails Refusal {
  if replace(edit @is_mid_line, false) { fail Refusal.too_long }
  command.parse(line)
}

// The command that's next in the buffer, unless its line is unfinished or will be refused.
pub fn Inbox.peek(self, connection: Connection) -> Command? {
  if @is_mid_line { none } else { first_command(connection.buffered()) }
}

pub fn Inbox.is_owed_ack_next(self, connection: Connection) -> Bool {
  @acks_owed > 0 and @peek(connection) is some(request) and @is_owed(request)
}

fn first_command(input: [u8]) -> Command? { command_in(input[..try input.find('\n')]) }

fn command_in(line: [u8]) -> Command? {
  if (line.strip_suffix("\r") else line).size > max_line_size { return none }
  command.parse(line) catch _ { none }
}

expect first_command("ping\r\nquit\n") == :ping
expect first_command("ack gas 12\nping\n") == :ack("gas", 12)
expect first_command(each("", "ping", "ack gas 1", "pong\nping\n")) is none
expect first_command("{"ping".pad_end(4097)}\n") is none

// Whether the pace allows another line now.
pub fn Inbox.has_allowance(self) -> Bool { @allowance.remaining(pace, Clock.monotonic()) > 0 }

// Waits until the client may send another line.
pub fn Inbox.keep_pace(edit self, edit connection: Connection) {
  while @allowance.try_take(pace, Clock.monotonic()) is :wait(delay) {
    @read_ahead(edit connection, delay)
  }
}

// The same, for a connection that has ended. Returns false if the broker is shutting down.
pub fn Inbox.wait_for_turn(edit self) -> Bool {
  while @allowance.try_take(pace, Clock.monotonic()) is :wait(delay) {
    if tasks.sleep(delay) is not :woke { return false }
  }

  tasks.yield_now()
}

// Returns the posts that had arrived but not been read when the connection ended.
pub fn Inbox.leftover_posts(self, connection: Connection) -> List<Post> {
  // The connection's own reads fail after a reset, but Linux still has what came before it.
  var unread = copy connection.buffered()
  while unread.size < max_leftover_size {
    room = max_leftover_size - unread.size
    if Net.read_some(connection.socket, edit unread, room) is not :ok(1..) { break }
  }

  posts_in(if @is_mid_line { unread.cut('\n').1 else return [] } else { unread })
}

// Leaves out what would have been refused, an unfinished line, and whatever follows a quit.
fn posts_in(input: [u8]) -> List<Post> {
  var posts = List<Post>()
  for line in input[..input.find_last('\n') else 0].split('\n') {
    request = command_in(line) else continue
    if request is :quit { break }
    if request is :post(channel, text) { posts.push(Post { channel, text }) }
  }

  posts
}

const leak = Post { channel: "gas", text: "leak" }

expect posts_in("ping\npost gas leak\r\npost gas\n\npost gas leak\npost gas le") == [leak, leak]
expect posts_in("post gas leak\nquit\npost gas late\n") == [leak]
expect posts_in(each("", "post gas leak")).is_empty()

expect posts_in("{"post gas leak".pad_end(4096)}{each("\n", "\r\n")}") == [leak]
expect posts_in("{"post gas leak".pad_end(4097)}\n").is_empty()
