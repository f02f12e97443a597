// What a connection does after its hello. It takes turns at writing the client's outbox and
// carrying out the client's lines.
import shared_state
import tasks
import server/listener { Connection, EndReason }
import ./broker { Shared }
import ./command { max_line_size }
import ./inbox { Inbox }
import ./name { Name }
import ./outbox { Output }
import ./owed_acks { OwedAcks }
import ./pace { Pace }
import ./silence { Pulse, Signs }
import ./writer { Writer }

const listen_every = 100ms  // While a post or a write waits, new lines are read this often.
const never_woken = tasks.Notify.new()

pub type Conversation {
  client: Name,
  pub readonly inbox: Inbox = Inbox(),
  pub readonly pace: Pace,
  owed: OwedAcks = OwedAcks(),
}

pub fn Conversation.new(client: Name) -> Conversation { Conversation { client, pace: Pace() } }

pub fn Conversation.run_until_silent(
  edit self,
  edit connection: Connection,
  max_silence: Duration,
) {
  with Pulse = Signs() {
    tasks.cancel_when(() => @run(edit connection), () => silence.watch(max_silence)) catch reason {
      // A line may have been cut off, so whatever ended the connection, no goodbye can follow.
      if Pulse.is_mid_write() { fail EndReason.aborted }
      fail if Pulse.has_given_up() { EndReason.idle } else { reason }
    }
  }
}

fn Conversation.run(edit self, edit connection: Connection) {
  // If the client has closed already, the first reply causes a reset, and some systems then drop
  // what hasn't been read.
  @read_ahead(edit connection, 0s)
  while @take_turn(edit connection) {}
}

// The stages of a turn, in order.
type Stage =
  | writing  // Output is being written, which in a storm or a takeover can last for minutes.
  | acking   // It's all written, and an officer's acks for it may have piled up.
  | idle     // There's nothing to do but wait for a line or for more output.

// Returns false if that's the end of the connection.
fn Conversation.take_turn(edit self, edit connection: Connection) -> Bool {
  Output { lines, is_last } =
    shared_state.change(Shared, (state, tx) => state.take_output(edit tx, @client))
  @owed.add(lines.sum(item => item.alarms_shown))

  var writer = Writer(lines)
  while @write_some(edit connection, edit writer) {
    has_tried_line = @try_next_line(edit connection, :writing)
    if writer.is_stuck() { pause_write(connection, has_tried_line) }
  }

  if is_last { return false }

  // A turn of a storm brings up to this many alarms, and one line a turn wouldn't keep up with
  // their acks. Taking more would hold up the next alarm.
  for _ in 0..outbox.far_behind {
    if not @try_next_line(edit connection, :acking) { break }
  }

  connection.mark_idle()
  if not @try_next_line(edit connection, :idle) and is_waiting(@client) {
    client = @client
    output_added = outbox.output_added_for(client)
    @read_ahead_until(edit connection, listen_every, output_added, () => has_output(client))
    @watch_waiting_sender()
  }

  true
}

// Whether the client's next line may be carried out now. None may while a post of its own waits.
fn Conversation.allows_next_line(self, connection: Connection, stage: Stage) -> Bool {
  is_allowed = match stage {
    // Only one that has arrived and needn't wait for the pace, so that the output isn't held up.
    :writing => @inbox.has_queue() and match @inbox.peek(connection) {
      some(request) if @owed.includes(request) => true
      some(:status | :recent(_) | :open(_)) if has_many_replies(@client) => false
      else => @pace.allows_line()
    }
    :acking =>
      @owed.count > 0 and @inbox.peek(connection) is some(request) and @owed.includes(request)
    // A read could find the end of the input, and replies to the lines before it would be lost.
    :idle => @inbox.has_queue() or not has_replies(@client)
  }

  is_allowed and not is_waiting(@client)
}

// Reads the client's next line and carries it out, or returns false if this stage doesn't allow it.
// When idle, it waits for that line, but gives up if there's output first.
fn Conversation.try_next_line(edit self, edit connection: Connection, stage: Stage) -> Bool {
  if not @allows_next_line(connection, stage) { return false }
  line = @read_line(edit connection, stage) catch :too_long {
    @inbox.skip_start_of_line(edit connection)
    none
  }

  if line is some(whole) { @carry_out(edit connection, whole) }

  // The other stages may go straight on to another line, so they have to know what's left.
  if stage is not :idle { @read_ahead(edit connection, 0s) }
  true
}

fn Conversation.read_line(self, edit connection: Connection, stage: Stage) -> List<u8>? {
  if stage is not :idle { return connection.read_line(max_line_size) }
  connection.read_line_or(
    max_line_size,
    outbox.output_added_for(@client),
    () => has_output(@client),
  )
}

// A mistyped command is only refused, since closing the connection would take an officer off duty.
fn Conversation.carry_out(edit self, edit connection: Connection, line: [u8]) {
  var is_paced = true
  {
    request = @inbox.parse(line)
    is_paced = not @owed.settle(request)
    shared_state.change(Shared, (state, tx) => state.run(edit tx, @client, request))
  } catch refusal {
    shared_state.change(Shared, (state, tx) => state.refuse(edit tx, @client, refusal))
  }

  @notice(if @inbox.has_queue() { :queued_line_carried_out } else { :new_line_carried_out })
  if is_paced { @keep_pace(edit connection) }
}

// Waits until the client may send another line.
fn Conversation.keep_pace(edit self, edit connection: Connection) {
  while @pace.try_to_count() is some(delay) { @read_ahead(edit connection, delay) }
}

// Writes what there's room for, and reads ahead. Returns whether there's more to write.
fn Conversation.write_some(edit self, edit connection: Connection, edit writer: Writer) -> Bool {
  if writer.is_done() { return false }
  was_stuck = writer.is_stuck()
  writer.write_some(connection)
  if writer.is_stuck() {
    if not was_stuck { Pulse.start_write() }
  } else {
    if was_stuck {
      if writer.has_reply { @notice(:stuck_reply_written) }
      Pulse.end_write(Clock.monotonic())
    }

    if not tasks.yield_now() { fail EndReason.draining }
  }

  @read_ahead(edit connection, 0s)
  if writer.is_stuck() and is_waiting(@client) { @watch_waiting_sender() }
  not writer.is_done()
}

// Call this before each new try at a write that's stuck.
fn pause_write(connection: Connection, has_tried_line: Bool) {
  if has_tried_line {
    // Another line may be ready, so don't wait for room. A sleep of no time still gives the other
    // clients their turn between two of this one's lines.
    _ = tasks.sleep(0s)
  } else {
    _ = tasks.limit_waits(listen_every, () => Net.wait_for_any([], [connection.socket]))
  }

  if tasks.is_canceled() { fail EndReason.aborted }
}

// Call this often while a post of the client's waits.
fn Conversation.watch_waiting_sender(self) {
  @notice(:post_still_waiting)

  // They may have gone, and with no reply to write, nothing else would show it.
  if @inbox.has_ended and is_on_duty(@client) {
    shared_state.change(Shared, (state, tx) => state.stand_down(edit tx, @client))
  }
}

// Waits, and meanwhile lets the connection's buffer fill. A line is heard when it arrives there, so
// call this after anything that may have taken a while.
fn Conversation.read_ahead(edit self, edit connection: Connection, time: Duration) {
  @read_ahead_until(edit connection, time, never_woken, () => false)
}

// The same, but it stops waiting once `test` is true after a wake of `key`.
fn Conversation.read_ahead_until(
  edit self,
  edit connection: Connection,
  time: Duration,
  key: tasks.Notify,
  test: concurrent nonblocking fn() -> Bool,
) {
  if @inbox.read_ahead(edit connection, @owed.room(), time, key, test) { @notice(:line_arrived) }
}

fn Conversation.notice(self, event: silence.Event) {
  silence.notice(event, () => is_on_duty(@client))
}

fn has_replies(client: Name) -> Bool {
  shared_state.read(Shared, state => state.has_replies(client))
}

fn has_many_replies(client: Name) -> Bool {
  shared_state.read(Shared, state => state.has_many_replies(client))
}

fn is_on_duty(client: Name) -> Bool { shared_state.read(Shared, state => state.is_on_duty(client)) }

fn is_waiting(client: Name) -> Bool { shared_state.read(Shared, state => state.is_waiting(client)) }

fn has_output(client: Name) -> Bool { shared_state.read(Shared, state => state.has_output(client)) }
