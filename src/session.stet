// One client's connection: it passes the client's lines to the broker, and sends what's in the
// client's outbox.
import shared_state
import tasks
import server/listener { Connection, EndReason }
import ./broker { Shared }
import ./command { Refusal, max_line_size }
import ./disconnect
import ./hello
import ./inbox { Inbox }
import ./leftovers
import ./lines { Lines }
import ./name { Name }
import ./outbox
import ./owed_acks { OwedAcks }
import ./pace { Pace }
import ./silence { Pulse, Signs }

const max_clients = 2000
const listen_every = 100ms  // While a post or a write waits, new lines are read this often.
const never_woken = tasks.Notify.new()
const write_size = 16 << 10  // Lines are joined into writes of about this many bytes.

pub const options: listener.Options = listener.Options {
  max_connections: max_clients,
  files_per_connection: 0,
  memory_per_connection: 64 << 10,
  shutdown_timeout: 4s,
  limits: tasks.Limits { cpu: :per_slice(10s), memory: 256 << 20 },
}

type Conversation { client: Name, inbox: Inbox = Inbox(), pace: Pace, owed: OwedAcks = OwedAcks() }

// However a connection ends, even in a panic, its Member is dropped and the broker hears of it.
unique type Member { client: Name } cleanup leave(client)

fn leave(client: Name) {
  disconnect.or_stop(
    client,
    () => shared_state.change(Shared, (state, tx) => state.disconnect(edit tx, client)),
  )
}

pub fn serve(edit connection: Connection, max_silence: Duration) {
  connection.mark_idle()

  // A bad first line closes the connection, since the client may be speaking some other protocol.
  client = command.parse_hello(connection.read_line(max_line_size))
    else return connection.send("error {Refusal.bad_command.code}\n")
  if not hello.take_name(client) {
    if tasks.is_canceled() { fail EndReason.draining }
    return connection.send("error {Refusal.name_taken.code}\n")
  }

  member = Member { client }

  // The listener's timeouts start again with every byte that moves in either direction. That would
  // keep an officer responsible who hasn't finished a line for hours, so the deadline is our own.
  connection.idle_timeout = forever
  var conversation = Conversation { client: member.client, pace: Pace() }
  conversation.run_until_silent(edit connection, max_silence) catch reason {
    if reason is :aborted | :idle {
      leftovers.deliver(connection, member.client, conversation.inbox, conversation.pace, reason)
    }

    fail reason
  }
}

fn Conversation.run_until_silent(edit self, edit connection: Connection, max_silence: Duration) {
  with Pulse = Signs() {
    tasks.cancel_when(() => @run(edit connection), () => silence.watch(max_silence)) catch reason {
      fail if Pulse.has_given_up() and not Pulse.is_mid_write() { EndReason.idle } else { reason }
    }
  }
}

fn Conversation.run(edit self, edit connection: Connection) {
  // If the client has closed already, the first reply causes a reset, and some systems then drop
  // what hasn't been read.
  @read_ahead(edit connection, 0s)
  while @take_turn(edit connection) {}
}

// Sends what's in the outbox, and then waits for a line or for more to send. Returns false if
// that's the end of the connection.
fn Conversation.take_turn(edit self, edit connection: Connection) -> Bool {
  output = shared_state.change(Shared, (state, tx) => state.take_output(edit tx, @client))
  @owed.add(output.lines.sum(lines => lines.alarm_count))
  @send_all(edit connection, output.lines)
  if output.is_last { return false }

  // A turn of a storm brings up to this many alarms, and one line a turn wouldn't keep up with
  // their acks. Taking more would hold up the next alarm.
  for _ in 0..outbox.far_behind {
    if not @is_owed_ack_next(connection) or is_waiting(@client) { break }
    @carry_out_next(edit connection)
  }

  connection.mark_idle()
  output_added = outbox.output_added_for(@client)
  if is_waiting(@client) {
    client = @client
    @inbox.read_ahead(
      edit connection,
      @owed.room(),
      listen_every,
      output_added,
      () => has_output(client),
    )
    @watch_waiting_sender()
    return true
  }

  // The read could find the end of the input, and replies to the lines before it would be lost.
  if has_replies(@client) and not @inbox.is_behind() { return true }

  line = connection.read_line_or(
    max_line_size,
    output_added,
    () => has_output(@client),
  ) catch :too_long {
    @inbox.skip_start_of_line(edit connection)
    none
  }

  if line is some(whole) { @carry_out(edit connection, whole) }
  true
}

fn Conversation.watch_waiting_sender(self) {
  if not is_on_duty(@client) {
    Pulse.hear(Clock.monotonic())
  } else if @inbox.has_ended {
    // They may have gone, and with no reply to write, nothing else would show it.
    shared_state.change(Shared, (state, tx) => state.stand_down(edit tx, @client))
  }
}

// A mistyped command is only refused, since closing the connection would take an officer off duty.
fn Conversation.carry_out(edit self, edit connection: Connection, line: [u8]) {
  var is_paced = true
  {
    request = @inbox.parse(line)
    is_paced = not @owed.settle(request)
    shared_state.change(Shared, (state, tx) => state.run(edit tx, @client, request))
  } catch refusal {
    shared_state.change(Shared, (state, tx) => state.refuse(edit tx, @client, refusal))
  }

  // An old line doesn't show that an officer is still there. Anyone else may take their time.
  is_stale = @inbox.is_behind() and is_on_duty(@client)
  if not is_stale { Pulse.hear(Clock.monotonic()) }
  if is_paced { @keep_pace(edit connection) }
}

// Whether the client's next line has arrived, and can be carried out without a wait.
fn Conversation.is_next_ready(self, connection: Connection) -> Bool {
  if not @inbox.is_behind() or is_waiting(@client) { return false }
  match @inbox.peek(connection) {
    some(request) if @owed.includes(request) => true
    some(:status | :recent(_) | :open(_)) if has_many_replies(@client) => false
    else => @pace.allows_line()
  }
}

// Call this only if the next line is ready.
fn Conversation.carry_out_next(edit self, edit connection: Connection) {
  {
    line = connection.read_line(max_line_size)
    @carry_out(edit connection, line)
  } catch :too_long {
    @inbox.skip_start_of_line(edit connection)
  }

  @read_ahead(edit connection, 0s)
}

// Sending a storm or a takeover can last for minutes, so the client's lines go on meanwhile.
fn Conversation.send_all(edit self, edit connection: Connection, all: [Lines]) {
  var joined = "", has_reply = false
  for lines in all {
    for at in 0..lines.part_count() {
      if joined.size >= write_size {
        @send_now(edit connection, joined, has_reply)
        if @is_next_ready(connection) { @carry_out_next(edit connection) }

        joined.clear()
        has_reply = false
      }

      joined.add(lines.part(at))
      if lines.kind is :reply { has_reply = true }
    }
  }

  if not joined.is_empty() { @send_now(edit connection, joined, has_reply) }
}

fn Conversation.send_now(edit self, edit connection: Connection, text: Str, has_reply: Bool) {
  sent = write_some(connection, text)
  if sent < text.size {
    Pulse.start_write()

    // A line may have been cut off, so whatever ends the connection now, no goodbye can follow.
    @finish_write(edit connection, text.bytes[sent..]) catch _ { fail EndReason.aborted }

    // Someone off duty may take their time over their replies, too.
    if has_reply and not is_on_duty(@client) { Pulse.hear(Clock.monotonic()) }
    Pulse.end_write(Clock.monotonic())
  }

  if not tasks.yield_now() { fail EndReason.draining }
  @read_ahead(edit connection, 0s)
}

// Carries out the client's lines while it has no room for the rest of a write.
fn Conversation.finish_write(edit self, edit connection: Connection, bytes: [u8]) {
  var sent = 0
  while sent < bytes.size {
    @read_ahead(edit connection, 0s)
    if is_waiting(@client) { @watch_waiting_sender() }
    if @is_next_ready(connection) {
      @carry_out_next(edit connection)
      _ = tasks.sleep(0s)
    } else {
      _ = tasks.limit_waits(listen_every, () => Net.wait_for_any([], [connection.socket]))
    }

    if tasks.is_canceled() { fail EndReason.aborted }
    sent += write_some(connection, bytes[sent..])
  }
}

fn Conversation.is_owed_ack_next(self, connection: Connection) -> Bool {
  @owed.count > 0 and @inbox.peek(connection) is some(request) and @owed.includes(request)
}

// Waits until the client may send another line.
fn Conversation.keep_pace(edit self, edit connection: Connection) {
  while @pace.try_to_count() is some(delay) { @read_ahead(edit connection, delay) }
}

// Waits, and meanwhile lets the connection's buffer fill. A line is heard when it arrives there, so
// call this after anything that may have taken a while.
fn Conversation.read_ahead(edit self, edit connection: Connection, time: Duration) {
  @inbox.read_ahead(edit connection, @owed.room(), time, never_woken, () => false)
}

fn write_some(connection: Connection, bytes: [u8]) -> Size {
  :sent(size) = Net.write_some(connection.socket, bytes) else fail EndReason.aborted
  size
}

fn has_replies(client: Name) -> Bool {
  shared_state.read(Shared, state => state.has_replies(client))
}

fn has_many_replies(client: Name) -> Bool {
  shared_state.read(Shared, state => state.has_many_replies(client))
}

fn is_on_duty(client: Name) -> Bool { shared_state.read(Shared, state => state.is_on_duty(client)) }

fn is_waiting(client: Name) -> Bool { shared_state.read(Shared, state => state.is_waiting(client)) }

fn has_output(client: Name) -> Bool { shared_state.read(Shared, state => state.has_output(client)) }
