// The lines that one client has sent, which the broker reads ahead of carrying them out.
import tasks
import server/listener { Connection }
import ./command { Command, Refusal }

const read_ahead_size = 64 << 10  // The most that a connection buffers during a wait.

// The whole lines that were waiting their turn when the broker last read ahead.
type Queue =
  | empty
  | buffered     // Whole lines are waiting in the buffer, and each was seen to arrive.
  | overflowing  // More is waiting than the buffer holds, and there's no telling how old it is.

pub type Inbox {
  queue: Queue = :empty,
  pub readonly is_mid_line: Bool = false,  // What comes next is the rest of an overlong line.
  pub readonly has_ended: Bool = false,    // No more lines can arrive, though some may be waiting.
}

pub fn Inbox.new() -> Inbox { Inbox {} }

// Whether the last read-ahead found lines waiting their turn. Reading one doesn't change that, so
// it tells both whether the next line has arrived and whether one that was just read had waited.
pub fn Inbox.has_queue(self) -> Bool { @queue is not :empty }

// Lets the connection's buffer fill for this long, or until `test` is true after a wake of `key`.
// Returns whether that brought in a line which is known to be new.
pub fn Inbox.read_ahead(
  edit self,
  edit connection: Connection,
  extra_room: Int,
  time: Duration,
  key: tasks.Notify,
  test: concurrent nonblocking fn() -> Bool,
) -> Bool {
  // A read may have brought in the end of an overlong line, which hasn't been reported yet.
  known = if @queue is :empty { 0 } else { connection.buffered_size() }
  if connection.wait_for(key, time, test) is :peer_closed { @has_ended = true }
  room = read_ahead_size + extra_room
  if connection.buffered_size() >= read_ahead_size { @fill(edit connection, room) }
  input = connection.buffered()
  has_new_line = @queue is not :overflowing and input[known..].has('\n')

  @queue = if input.size >= room {
    :overflowing
  } else if input.has('\n') {
    :buffered
  } else {
    :empty
  }

  has_new_line
}

// Buffers what has arrived, up to this size. A wait by itself stops at `read_ahead_size`.
fn Inbox.fill(edit self, edit connection: Connection, size: Int) {
  while connection.buffered_size() < size and Net.peek(connection.socket) is :has_input {
    connection.fill_buffer() catch :closed {
      @has_ended = true
      return
    }
  }
}

// Drops what has arrived of an overlong line, up to its end. Waiting for that end here would hold
// back the client's outbox.
pub fn Inbox.skip_start_of_line(edit self, edit connection: Connection) {
  connection.skip(connection.buffered().find_or_end('\n'))
  @is_mid_line = true
}

// Call this once for each line that's read, since it may be just the end of an overlong one.
pub fn Inbox.parse(edit self, line: [u8]) -> Command fails Refusal {
  if replace(edit @is_mid_line, false) { fail Refusal.too_long }
  command.parse(line)
}

// The command that's next in the buffer, unless its line is unfinished or will be refused.
pub fn Inbox.peek(self, connection: Connection) -> Command? {
  if @is_mid_line { none } else { first_command(connection.buffered()) }
}

fn first_command(input: [u8]) -> Command? { command.in_raw_line(input[..try input.find('\n')]) }

expect first_command("ping\r\nquit\n") == :ping
expect first_command("ack gas 12\nping\n") == :ack("gas", 12)
expect first_command(each("", "ping", "ack gas 1", "pong\nping\n")) is none
expect first_command("{"ping".pad_end(4097)}\n") is none
