// One client's connection, from its hello to its end.
import shared_state
import tasks
import server/listener { Connection, EndReason }
import ./broker { Shared }
import ./command { Refusal, max_line_size }
import ./conversation { Conversation }
import ./disconnect
import ./hello
import ./leftovers
import ./name { Name }

const max_clients = 2000

pub const options: listener.Options = listener.Options {
  max_connections: max_clients,
  files_per_connection: 0,
  memory_per_connection: 64 << 10,
  shutdown_timeout: 4s,
  limits: tasks.Limits { cpu: :per_slice(10s), memory: 256 << 20 },
}

// However a connection ends, even in a panic, its Member is dropped and the broker hears of it.
unique type Member { client: Name } cleanup leave(client)

fn leave(client: Name) {
  disconnect.or_stop(
    client,
    () => shared_state.change(Shared, (state, tx) => state.disconnect(edit tx, client)),
  )
}

pub fn serve(edit connection: Connection, max_silence: Duration) {
  connection.mark_idle()

  // A bad first line closes the connection, since the client may be speaking some other protocol.
  client = command.parse_hello(connection.read_line(max_line_size))
    else return connection.send("error {Refusal.bad_command.code}\n")
  if not hello.take_name(client) {
    if tasks.is_canceled() { fail EndReason.draining }
    return connection.send("error {Refusal.name_taken.code}\n")
  }

  member = Member { client }

  // The listener's timeouts start again with every byte that moves in either direction. That would
  // keep an officer responsible who hasn't finished a line for hours, so the deadline is our own.
  connection.idle_timeout = forever
  var conversation = Conversation(member.client)
  conversation.run_until_silent(edit connection, max_silence) catch reason {
    if reason is :aborted | :idle {
      leftovers.deliver(connection, member.client, conversation.inbox, conversation.pace, reason)
    }

    fail reason
  }
}
