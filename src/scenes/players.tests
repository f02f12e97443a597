// Clients that read at a set speed. They never block, so a scene can play several at once.
import tasks
import ../clients { Link }

// In bytes a second.
pub const slow = 200_000
pub const fast = 3_000_000

const tick_time = 20ms

// A player acknowledges no alarms, or each as it reads it, or just the latest in place of each
// ping.
pub type Acks = no_alarms | each_alarm | latest_alarm

// It reads and writes only while it's being played.
pub data Player {
  link: Link,
  speed: Size,
  ping_every: Duration,
  acks: Acks = :no_alarms,
  ping: Text = "ping",
  ping_size: Size = 0,  // Its pings are padded to this many bytes.
  unsent: List<u8>,
  partial: List<u8> = [],
  lines: List<Text> = [],  // All the whole lines that it has read.
  ticks: Int = 0,
}

pub fn Player.new(
  name: Str,
  speed: Size,
  first_lines: Str = "",
  ping_every: Duration = 1s,
) -> Player {
  Player { link: Link(), speed, ping_every, unsent: concat(["hello {name}\n", first_lines]) }
}

pub fn Player.say(edit self, text: Str) { @unsent.extend(text) }

pub fn Player.output(self) -> Text { @lines.map(line => "{line}\n").join("") }

pub fn Player.replies(self) -> List<Text> {
  @lines.filter(line => line.cut(' ').0 is "ok" | "error")
}

// How many of its lines start with this.
pub fn Player.count(self, start: Str) -> Int { @lines.count(line => line.starts_with(start)) }

// The numbers in the lines that start with these words, such as "message gas".
pub fn Player.numbers(self, start: Str) -> List<Int> {
  @lines.filter_map(line => (try line.strip_prefix("{start} ")).cut(' ').0.to_int())
}

pub fn Player.play(edit self, time: Duration) { tick_for(time, () => @tick()) }

fn Player.tick(edit self) {
  var room = @speed * tick_time.ms() / 1000
  while Net.read_some(@link.socket, edit @partial, room) is :ok(size) and size > 0 { room -= size }
  end = (@partial.find_last('\n') else -1) + 1
  for line in @partial[..end].utf8_lossy().lines() {
    @lines.push(line)
    ack = ack_for(line) else continue
    match @acks {
      :no_alarms => {}
      :each_alarm => @say("{ack}\n")
      :latest_alarm => @ping = ack
    }
  }

  @partial.remove_range(0, end)
  @ticks += 1
  if @ticks * tick_time.ms() % @ping_every.ms() == 0 { @say("{@ping.pad_end(@ping_size)}\n") }
  if Net.write_some(@link.socket, @unsent) is :sent(size) { @unsent.remove_range(0, size) }
}

fn ack_for(line: Str) -> Text? {
  match line.first_bytes(100).words().list() {
    ["open", channel, number, ..] => "ack {channel} {number}"
    ["message", channel, number, "responsible", ..] => "ack {channel} {number}"
    else => none
  }
}

fn tick_for(time: Duration, tick: fn()) {
  for _ in 0..time.ms() / tick_time.ms() {
    tick()
    if tasks.sleep(tick_time) is not :woke { return }
  }
}

// Several players, by name, who are played together.
pub data Cast { players: Map<Text, Player> = Map() }

pub fn Cast.join(edit self, name: Str, speed: Size, first_lines: Str = "") {
  @players[name] = Player(name, speed, first_lines)
}

pub fn Cast.at(self, name: Str) -> edit Player { @players[name] }

pub fn Cast.play(edit self, time: Duration) {
  tick_for(time, () => {
    for _, edit player in @players { player.tick() }
  })
}
