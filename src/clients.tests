// The clients in a scene.
import net
import server/scenarios { write_bytes }
import ./lines { Lines }

// What a client would read, for tests that have no connections.
pub fn as_read(all: [Lines]) -> List<Text> {
  parts = all.flat_map(one => List.filled_by(one.part_count(), at => Text(one.part(at))))
  parts.join("").lines().map(line => Text(line))
}

// Sends text on a client's connection, which stays open, and returns what arrives within a second.
pub fn send(client: Str, text: Str) -> Text { write_bytes(client, text, 1s).bytes().utf8_lossy() }

pub fn receive(client: Str) -> Text { send(client, "") }

pub fn connect(client: Str) {
  expect send(client, "hello {client}\n").ends_with("ok hello\n")
}

// Puts each officer on duty, and drops what they've been sent so far.
pub fn staff(duties: [(Str, Str)]) {
  for (officer, duty) in duties {
    connect(officer)
    expect send(officer, "duty {duty}\n").contains("ok duty")
  }

  for (officer, _) in duties { _ = receive(officer) }
}

// A bare connection, for a client that chooses when to read and how to end. The functions above
// read all that there is at once.
pub data Link { socket: net.Conn }

pub fn Link.new() -> Link {
  :ok(socket) = Net.connect("127.0.0.1", scenarios.port) else panic("the broker isn't listening")
  Link { socket }
}

pub fn Link.write(self, text: Str) { _ = Net.write(@socket, text) }

// Waits for output. It's empty if the connection has ended.
pub fn Link.read(self, most: Size = 20_000) -> Text {
  var output = List<u8>()
  _ = Net.read(@socket, edit output, most)
  output.utf8_lossy()
}

// Resets the connection, or else closes just its sending side.
pub fn Link.end(self, is_reset: Bool) {
  if is_reset { net.reset(@socket) } else { Net.shutdown(@socket) }
}
