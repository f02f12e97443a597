// What the scenes of several rules send, and how they read what comes back.
import server/scenarios { checkpoint, wait, write_bytes, write_bytes_until }
import ../clients { Link, receive }

pub type Length = short | longest | one_over | several_over | over_the_buffer

pub table size_of(length: Length) -> Size {
  :short           => 4
  :longest         => 4096
  :one_over        => 4097
  :several_over    => 9000
  :over_the_buffer => 70_000
}

pub fn numbered_posts(count: Size) -> Text {
  List.filled_by(count, at => "post belt {at}\n").join("")
}

// Posts to the belt, and returns all that arrives until the last post is answered.
pub fn flood(client: Str, count: Size) -> Text {
  posts = "post belt {"x".repeat(80)}\n".repeat(count)
  reply = write_bytes_until(client, "{posts}ping\n", 60s, so_far => {
    so_far.bytes().ends_with("ok ping\n")
  })

  reply.bytes().utf8_lossy()
}

// Posts this many of the largest messages, from sensors that close without reading. Each sends only
// what its connection holds, so that the test doesn't wait when the posts do.
pub fn post_burst(sensors: Str, channel: Str, count: Size) {
  for start in 0..count by 50 {
    posts = "post {channel} {"x".repeat(1000)}\n".repeat(min(50, count - start))
    Link().write("hello {sensors}-{start}\n{posts}")
  }

  wait(100ms)
}

// Sends 1,700 lines at once, which take 3.5 s at the broker's pace. Then has the client read its
// replies for that long, and send `meanwhile` twice a second.
pub fn send_at_once(client: Str, line: Str, meanwhile: Str) -> Text {
  var output = Text("")
  for tick in 0..8 {
    reply = write_bytes(client, if tick == 0 { line.repeat(1700) } else { meanwhile }, 0s)
    output.add(reply.bytes().utf8_lossy())
    if reply.is_closed() { return output }
    wait(500ms)
  }

  output + receive(client)
}

// The same as `send`, but it outlasts a hello's wait for its name.
pub fn send_hello(client: Str, text: Str) -> Text {
  write_bytes(client, text, 3s).bytes().utf8_lossy()
}

// The numbers of the messages that are marked as the reader's responsibility.
pub fn marked_numbers(output: Str) -> List<Int> {
  output.lines().filter_map(line => {
    ["message", _, number, "responsible", ..] = line.words().list() else return none
    number.to_int()
  })
}

pub fn texts_in(output: Str) -> List<Text> {
  output.lines().filter_map(line => {
    ["message", _, _, _, _, text] = line.words().list() else return none
    Text(text)
  })
}

// Waits for the belt to go quiet, and returns the text of each message that the client was sent.
pub fn texts_heard_by(client: Str) -> List<Text> {
  var output = "", more = receive(client)
  while not more.is_empty() {
    output.add(more)
    more = receive(client)
  }

  texts_in(output)
}

// Checks that the line is announced once, within 100 ms of `time` after `start` begins.
pub fn expect_after(time: Duration, line: Str, start: fn()) {
  since = checkpoint()
  start()
  wait(time - 10ms - Duration.from_ms(checkpoint().at - since.at))
  expect not since.was_logged(line)
  wait(110ms)
  expect since.log_lines().count(one => one == "announced \"{line}\"") == 1
}
