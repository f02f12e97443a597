// The clients in a scene.
import server/scenarios { write_bytes }

// Sends text on a client's connection, which stays open, and returns what arrives within a second.
pub fn send(client: Str, text: Str) -> Text { write_bytes(client, text, 1s).bytes().utf8_lossy() }

pub fn receive(client: Str) -> Text { send(client, "") }

pub fn connect(client: Str) {
  expect send(client, "hello {client}\n").ends_with("ok hello\n")
}

// Puts each officer on duty, and drops what they've been sent so far.
pub fn staff(duties: [(Str, Str)]) {
  for (officer, duty) in duties {
    connect(officer)
    expect send(officer, "duty {duty}\n").contains("ok duty")
  }

  for (officer, _) in duties { _ = receive(officer) }
}
