// One client's connection: it passes the client's lines to the broker, and sends what's in the
// client's outbox.
import net
import shared_state
import tasks
import server/listener { Connection }
import ./broker { Shared }
import ./command { Refusal, max_line_size }
import ./name { Name }
import ./outbox { Lines }

const max_clients = 2000
const write_size = 16 << 10  // Lines are joined into writes of about this many bytes.

pub const options: listener.Options = listener.Options {
  max_connections: max_clients,
  files_per_connection: 0,
  memory_per_connection: 64 << 10,
  shutdown_timeout: 4s,
  limits: tasks.Limits { cpu: :per_slice(10s), memory: 64 << 20 },
}

// However a connection ends, even in a panic, its Member is dropped and the broker hears of it.
unique type Member { client: Name } cleanup disconnect(client)

fn disconnect(client: Name) {
  shared_state.change(Shared, (state, tx) => state.disconnect(edit tx, client))
}

pub fn serve(edit connection: Connection) {
  connection.mark_idle()

  // A bad first line closes the connection, since the client may be speaking some other protocol.
  client = command.parse_hello(connection.read_line(max_line_size))
    else return connection.send("error {Refusal.bad_command.code}\n")
  if not shared_state.change(Shared, (state, tx) => state.connect(edit tx, client)) {
    return connection.send("error {Refusal.name_taken.code}\n")
  }

  member = Member { client }
  loop {
    output = shared_state.change(Shared, (state, _) => state.take_output(member.client))
    send_all(edit connection, output.lines)
    if output.is_last { return }

    connection.mark_idle()
    line = connection.read_line_or(
      max_line_size,
      broker.output_added_for(member.client),
      () => shared_state.read(Shared, state => state.has_output(member.client)),
    ) else continue
    run_line(member.client, line)
  }
}

// A mistyped command is only refused, since closing the connection would take an officer off duty.
fn run_line(client: Name, line: [u8]) {
  {
    request = command.parse(line)
    shared_state.change(Shared, (state, tx) => state.run(edit tx, client, request))
  } catch refusal {
    refuse(client, refusal)
  }
}

fn refuse(client: Name, refusal: Refusal) {
  shared_state.change(Shared, (state, tx) => state.refuse(edit tx, client, refusal))
}

fn send_all(edit connection: Connection, all: [Lines]) {
  var joined = ""
  for at, lines in all {
    joined.add(lines.value)
    if joined.size >= write_size or at == all.size - 1 {
      connection.send(joined)
      joined.clear()
    }
  }
}

// The listener calls this whenever a connection ends, unless `serve` returned normally.
pub fn send_goodbye(socket: net.Conn, reason: listener.EndReason) {
  why = match reason {
    :full => "full"
    :draining => "shutdown"
    :idle => "silent"
    :too_long => "too-long"
    :stopped(_) | :closed | :aborted => return
  }

  _ = Net.write(socket, "bye {why}\n")
}
