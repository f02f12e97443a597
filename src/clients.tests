// The clients in a scene.
import net
import tasks
import server/scenarios { wait, write_bytes }
import ./lines { Lines }

// What a client would read, for tests that have no connections.
pub fn as_read(all: [Lines]) -> List<Text> {
  parts = all.flat_map(one => List.filled_by(one.part_count(), at => Text(one.part(at))))
  parts.join("").lines().map(line => Text(line))
}

// Sends text on a client's connection, which stays open, and returns what arrives within a second.
pub fn send(client: Str, text: Str) -> Text { write_bytes(client, text, 1s).bytes().utf8_lossy() }

pub fn receive(client: Str) -> Text { send(client, "") }

pub fn connect(client: Str) {
  expect send(client, "hello {client}\n").ends_with("ok hello\n")
}

// Puts each officer on duty, and drops what they've been sent so far.
pub fn staff(duties: [(Str, Str)]) {
  for (officer, duty) in duties {
    connect(officer)
    expect send(officer, "duty {duty}\n").contains("ok duty")
  }

  for (officer, _) in duties { _ = receive(officer) }
}

// A client on a link that carries 200 KB a second. The others read all that there is at once.
pub type SlowClient { socket: net.Conn }

pub fn SlowClient.new() -> SlowClient {
  :ok(socket) = Net.connect("127.0.0.1", scenarios.port) else panic("the broker isn't listening")
  SlowClient { socket }
}

pub fn SlowClient.write(self, text: Str) { _ = Net.write(@socket, text) }

// Waits for output. It's empty if the connection has ended.
pub fn SlowClient.read(self, most: Size = 20_000) -> Text {
  var output = List<u8>()
  _ = Net.read(@socket, edit output, most)
  output.utf8_lossy()
}

// Resets the connection, or else closes just its sending side.
pub fn SlowClient.end(self, is_reset: Bool) {
  if is_reset { net.reset(@socket) } else { Net.shutdown(@socket) }
}

// Sends text, and returns what the link carries in the next 100 ms.
pub fn SlowClient.tick(self, text: Str, reads: Size = 20_000) -> Text {
  @write(text)
  wait(100ms)
  var output = List<u8>()
  _ = Net.read_some(@socket, edit output, reads)
  output.utf8_lossy()
}

// A client that never blocks, so that a scene can play several. It reads `speed` bytes a second,
// and pings once a second.
pub data Player {
  link: SlowClient,
  speed: Size,
  has_heartbeat: Bool = true,
  acks_each: Bool = false,
  unsent: List<u8> = [],
  partial: List<u8> = [],
  lines: List<Text> = [],  // All that it has read, with long lines cut short.
  ticks: Int = 0,
}

pub const fast = 3_000_000
const ticks_per_second = 50

pub fn Player.new(name: Str, speed: Size, first_lines: Str = "") -> Player {
  Player { link: SlowClient(), speed, unsent: concat(["hello {name}\n", first_lines]) }
}

pub fn Player.say(edit self, text: Str) { @unsent.extend(text) }

pub fn Player.count(self, start: Str) -> Int { @lines.count(line => line.starts_with(start)) }

// The numbers in the lines that start with these words, such as "message gas".
pub fn Player.numbers(self, start: Str) -> List<Int> {
  @lines.filter_map(line => (try line.strip_prefix("{start} ")).cut(' ').0.to_int())
}

fn Player.tick(edit self) {
  var room = @speed / ticks_per_second
  while Net.read_some(@link.socket, edit @partial, room) is :ok(size) and size > 0 { room -= size }
  end = (@partial.find_last('\n') else -1) + 1
  for line in @partial[..end].utf8_lossy().lines() {
    @lines.push(line.first_bytes(100))
    if @acks_each and ack_for(line) is some(ack) { @say(ack) }
  }

  @partial.remove_range(0, end)
  @ticks += 1
  if @has_heartbeat and @ticks % ticks_per_second == 0 { @say("ping\n") }
  if Net.write_some(@link.socket, @unsent) is :sent(size) { @unsent.remove_range(0, size) }
}

fn ack_for(line: Str) -> Text? {
  match line.first_bytes(100).words().list() {
    ["open", channel, number, ..] => "ack {channel} {number}\n"
    ["message", channel, number, "responsible", ..] => "ack {channel} {number}\n"
    else => none
  }
}

pub fn play(edit players: [Player], time: Duration) {
  for _ in 0..time.ms() * ticks_per_second / 1000 {
    for edit player in players { player.tick() }
    _ = tasks.sleep(1s / ticks_per_second)
  }
}
