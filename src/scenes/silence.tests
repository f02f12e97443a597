// A client is dropped once it hasn't been heard for the time of --silence, and no sooner.
import server/scenarios { checkpoint, main_host, wait, write_bytes }
import ../clients { connect, receive, send, staff }
import ../main { with_alarms, with_broker }
import ./players { Player, slow }
import ./traffic { Length, marked_numbers, numbered_posts, post_burst, send_at_once, size_of }

with scenarios

// What happens once while an officer is on a slow link. With `alarms`, they also ping.
type Traffic = quiet | ping | many_pings | long_replies | overlong | alarms

table lines_for(traffic: Traffic) -> Text {
  :quiet           => ""
  :ping or :alarms => "ping\n"
  :many_pings      => "ping\n".repeat(1100)
  :long_replies    => "recent north\n".repeat(30)
  :overlong        => "{"x".repeat(5000)}\n"
}

type Ticks = Int where 1 <= it <= 25

// Returns ann, who has the belt, reads slowly and from now on pings ten times a second.
fn pinging_officer() -> Player {
  var ann = Player("ann", slow, "duty 1 fire\n")
  ann.play(100ms)
  expect ann.lines.last() == "ok duty 1"
  ann.ping_every = 100ms
  ann
}

test "pings keep a client connected, and a silent one is told why it's dropped" {
  with_broker(silence: "10s", () => {
    staff([("ann", "1 fire")])
    for _ in 0..5 {
      wait(8s)
      expect send("ann", "ping\n") == "ok ping\n"
    }

    wait(10s)
    reply = write_bytes("ann", "", 1s)
    expect reply.bytes() == "bye silent\n" and reply.is_closed()
    expect send("again", "hello ann\n").contains("uncovered belt 1\nok hello")
  })
}

test "an officer who finishes no line in time is replaced, even in a busy channel" {
  with_broker(silence: "10s", () => {
    staff([("ann", "1 fire")])
    _ = send("ann", "ping\n")
    since = checkpoint()
    connect("cat")
    _ = send("cat", "duty 1 fire\n")

    trickle = each("", "x")
    var news = ""
    while not news.contains("handover belt") {
      expect checkpoint().at - since.at < 10_500
      _ = write_bytes("ann", trickle, 100ms)
      news = send("cat", "post belt smoke\n")
    }

    expect checkpoint().at - since.at >= 9_500
    expect news.contains(" ann cat\n")
  })
}

test "a line that's refused still shows that its client is there" {
  with_broker(silence: "10s", () => {
    staff([("ann", "1 fire")])
    (line, code) = each((Text("pong"), "bad-command"), ("x".repeat(9000), "too-long"))
    for _ in 0..3 {
      wait(7s)
      expect send("ann", "{line}\n") == "error {code}\n"
    }
  })
}

test "an officer's line counts from its arrival, whatever its length, even amid alarms" {
  with_broker(silence: "2s", () => {
    var ann = Player("ann", slow, "duty 1 fire\n", ping_every: forever)
    var sensor = Player("sensor", slow)
    ann.play(100ms)
    since = checkpoint()
    sensor.play(100ms)
    wait(1s)

    // The pause has the broker find both at once, so that it writes to ann partway through her
    // line.
    main_host().pause(100ms)
    length = each(Length.short, :longest, :one_over, :several_over)
    is_ann_first = each(true, false)
    if not is_ann_first { sensor.link.write(numbered_posts(900)) }
    ann.link.write("{"ping".pad_start(size_of(length))}\n")
    if is_ann_first { sensor.link.write(numbered_posts(900)) }

    ann.play(1900ms)
    expect not since.was_logged("uncovered belt")
    expect marked_numbers(ann.output()) == List.filled_by(900, at => at + 1)
    expect ann.count(if length is :short | :longest { "ok ping" } else { "error too-long" }) == 1
    wait(400ms)
    expect since.was_logged("uncovered belt")
  })
}

test "a pause of the broker isn't held against an officer who keeps pinging" {
  with_broker(silence: "2s", () => {
    staff([("ann", "1 fire")])
    since = checkpoint()
    for _ in 0..each(1..=4) {
      _ = write_bytes("ann", "ping\n", 500ms)
      wait(400ms)
    }

    main_host().pause(3s)
    var replies = ""
    for _ in 0..12 {
      replies.add(write_bytes("ann", "ping\n", 100ms).bytes().utf8_lossy())
      wait(400ms)
    }

    expect replies == "ok ping\n".repeat(12) and not since.was_logged("uncovered")
  })
}

test "after a pause, only the officer who fell silent is replaced" {
  with_broker(silence: "10s", () => {
    staff([("ann", "1 fire"), ("bob", "1 fire")])
    _ = send("bob", "ping\n")
    main_host().pause(30s)

    // Nothing of bob's is waiting when the pause ends, as if the network had been cut too.
    wait(31s)
    var news = ""
    for _ in 0..9 {
      news.add(send("bob", "ping\n").replace("ok ping\n", ""))
      wait(900ms)
    }

    expect news == "handover belt 1 ann bob\n"
  })
}

test "lines that wait their turn don't keep a silent officer responsible" {
  with_broker(silence: "2s", () => {
    staff([("ann", "1 fire")])
    since = checkpoint()
    _ = write_bytes("ann", each("ping\n", "post north leak\n").repeat(1700), 0s)
    wait(1900ms)
    expect not since.was_logged("uncovered belt")
    wait(200ms)
    expect since.was_logged("uncovered belt")
  })
}

test "lines that the broker had no room to read don't keep a silent officer responsible" {
  with_broker(silence: "2s", () => {
    staff([("ann", "1 fire")])
    since = checkpoint()
    for part in ["ping\n".repeat(12_000), "ping\n".repeat(12_000)] {
      _ = write_bytes("ann", part, 0s)
      wait(50ms)
    }

    wait(2100ms)
    expect since.was_logged("uncovered belt")
  })
}

test "old lines with long replies don't keep a silent officer responsible" {
  with_broker(silence: "2s", () => {
    post_burst("sensor", "north", 100)
    var ann = Player("ann", slow, "duty 1 fire\n{"recent north\n".repeat(30)}", ping_every: forever)
    since = checkpoint()
    ann.play(1900ms)
    expect not since.was_logged("uncovered belt")
    ann.play(200ms)
    expect since.was_logged("uncovered belt")
  })
}

test "an officer whose pings wait behind other lines stays responsible" {
  with_broker(silence: "2s", () => {
    staff([("ann", "1 fire")])
    output = send_at_once("ann", "post north leak\n", "ping\n")
    expect output.count("ok post") == 1700 and output.ends_with("ok ping\n".repeat(7))

    // Once those are carried out, each line counts again.
    for _ in 0..3 {
      expect send("ann", "ping\n") == "ok ping\n"
      wait(1s)
    }
  })
}

test "a sender who isn't on duty gets every reply, however long that takes" {
  with_broker(silence: "2s", () => {
    connect("sensor")
    output = send_at_once("sensor", "post north leak\n", "")
    expect output.ends_with("ok post north 1700 -\nbye silent\n")
  })
}

test "an officer who keeps pinging stays responsible while reading a long burst" {
  with_broker(silence: "2s", () => {
    var ann = pinging_officer()
    since = checkpoint()
    post_burst("sensor", "belt", 900)
    ann.play(6s)
    expect not since.was_logged("uncovered belt")
    expect marked_numbers(ann.output()) == List.filled_by(900, at => at + 1)
  })
}

test "a storm doesn't leave an officer's pings to pile up until they can't be heard" {
  with_broker(silence: "2s", () => {
    var ann = pinging_officer()
    since = checkpoint()
    post_burst("sensor", "belt", 1500)

    // With long pings, what would take an hour's storm takes a few seconds.
    ann.ping_size = 4000
    ann.play(8500ms)
    ann.ping_every = forever
    ann.play(100ms)
    expect not since.was_logged("uncovered belt") and ann.count("ok ping") == 85
    expect marked_numbers(ann.output()) == List.filled_by(1500, at => at + 1)
  })
}

test "an officer is replaced in time even while a write to them is stuck" {
  with_broker(silence: "10s", () => {
    staff([("ann", "1 fire")])
    connect("sensor")
    _ = send("sensor", "post belt {"x".repeat(1000)}\n".repeat(150))
    wait(6s)
    expect send("sensor", "ping\n").ends_with("ok ping\n")
    wait(4s)
    expect receive("sensor") == "uncovered belt 151\n"
  })
}

test "pings don't keep an officer responsible who has stopped reading" {
  with_broker(silence: "2s", () => {
    var ann = pinging_officer()
    since = checkpoint()
    post_burst("sensor", "belt", 900)
    ann.speed = 0
    ann.play(2s)
    expect since.was_logged("uncovered belt")
  })
}

test "an officer who stops reading during a takeover is replaced" {
  with_alarms(silence: "2s", () => {
    post_burst("sensor", "fire", 1000)
    var ann = Player("ann", slow, "duty 1 fire\n", ping_every: 100ms)
    ann.play(100ms)
    since = checkpoint()
    ann.speed = 0
    ann.play(2100ms)
    expect since.was_logged("uncovered fire")
  })
}

test "whatever the traffic, an officer who reads is replaced just when their lines stop" (
  steps: [(Traffic, Ticks); 5],
) {
  with_broker(silence: "2s", () => {
    post_burst("sensor", "north", 20)
    var ann = Player("ann", slow, "duty 1 fire\n", ping_every: forever)
    since = checkpoint()
    var last_sent = since.at, longest_quiet = 0
    ann.play(100ms)
    for at, (traffic, ticks) in steps[..] + [(:quiet, 25)] {
      if traffic is :alarms { post_burst("sensor-{at}", "belt", 600) }
      for tick in 0..ticks {
        // A line isn't noticed during a write, which takes a tick or two.
        quiet_for = checkpoint().at - last_sent
        longest_quiet = max(longest_quiet, quiet_for)
        if since.was_logged("uncovered belt") {
          expect longest_quiet >= 1800
          return
        }

        expect quiet_for < 2300
        text = lines_for(if tick == 0 { traffic } else { :quiet })
        if not text.is_empty() { last_sent = checkpoint().at }
        ann.say(text)
        ann.play(100ms)
      }
    }
  })
}
