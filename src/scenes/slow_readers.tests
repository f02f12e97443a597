// A client that's behind in its reading can still act, until it's dropped as too slow.
import server/scenarios { send_sigterm, wait, write_bytes_until }
import ../clients { connect, receive, send }
import ../main { with_broker }
import ./players { Cast, Player, fast, slow }
import ./traffic { flood, post_burst }

with scenarios

const storm_channels = "north gas\nsouth gas\nbelt fire 10m\nhoist shaft\n"

const overlong_line = "x".repeat(5000)

// What a listener may send while he's behind, and how its reply starts.
table Chatter | line: Str         | reply: Str {
  ping        | "ping"            | "ok ping"
  status      | "status"          | "ok status"
  recent      | "recent north"    | "ok recent"
  open        | "open belt"       | "ok open"
  listen      | "listen north"    | "ok listen"
  ack         | "ack north 1"     | "error no-acks"
  post        | "post south leak" | "ok post south"
  stay        | "stay"            | "error not-on-duty"
  mistyped    | "pong"            | "error bad-command"
  overlong    | overlong_line     | "error too-long"
}

type StormLength = Int where 0 <= it <= 4

test "however long a storm has lasted, a listener's lines don't wait for his reading" (
  seconds: [(Chatter, Chatter); 4],
  length: StormLength,
  is_reading: Bool,
) {
  set_time_limit(120s)
  with_broker("10s", storm_channels, () => {
    var cast = Cast {}
    cast.join("bob", if is_reading { 20_000 } else { 0 }, "listen north\n")
    cast.join("cal", fast, "duty 1 fire\n")
    cast.join("s", fast)
    cast.play(100ms)
    cast.at("bob").ping_every = forever
    cast.at("s").say("post north {"x".repeat(1000)}\n".repeat(100))

    var due: List<Str> = ["ok hello", "ok listen"]
    for (first, second) in seconds[..length] {
      for chatter in [first, second] {
        cast.at("s").say("post north {"x".repeat(1000)}\n".repeat(15))
        cast.play(500ms)
        cast.at("bob").say("{chatter.line}\n")
        due.push(chatter.reply)
      }
    }

    cast.at("bob").say("post belt smoke\nduty 1 shaft\n")
    cast.play(200ms)
    expect cast.at("cal").lines.has("message belt 1 responsible bob smoke")
    expect cast.at("cal").lines.has("covered hoist 1 bob")

    cast.at("bob").speed = fast
    cast.play(1s)
    due.extend(["ok post belt 1 cal", "ok duty"])
    replies = cast.at("bob").replies()
    expect replies.size == due.size
    for at, reply in replies { expect reply.starts_with(due[at]) }
    expect cast.at("bob").numbers("message north")
      == List.filled_by(100 + 30 * length, at => at + 1)
  })
}

test "a client who is behind keeps to the pace, and isn't dropped for its own replies" {
  set_time_limit(120s)
  with_broker("1h", storm_channels, () => {
    var cast = Cast {}
    cast.join("bob", 0, "listen north\n")
    cast.join("desk", fast)
    cast.play(100ms)
    post_burst("burst", "north", 200)
    cast.at("bob").say("post belt smoke\n".repeat(6000) + "duty 1 shaft\n")
    cast.play(24s)
    expect cast.at("desk").count("covered hoist") == 0
    cast.play(2s)
    expect cast.at("desk").count("covered hoist") == 1

    cast.at("bob").speed = fast
    cast.play(1s)
    expect cast.at("bob").count("ok post") == 6000 and cast.at("bob").count("bye") == 0
  })
}

test "an officer's alarm doesn't wait for all the long replies that she has asked for" {
  with_broker("2s", storm_channels, () => {
    post_burst("burst", "north", 100)
    var cast = Cast {}
    cast.join("ann", 1_000_000, "duty 1 fire\n{"recent north\n".repeat(60)}")
    cast.join("s", fast)
    cast.play(500ms)
    cast.at("s").say("post belt smoke\n")
    cast.play(2500ms)
    expect cast.at("ann").count("message belt 1 responsible") == 1
    cast.play(4s)
    expect cast.at("ann").count("ok recent") == 60 and cast.at("ann").count("bye") == 0
  })
}

test "a listener who stops sending while he's behind still gets every reply" {
  with_broker("2s", storm_channels, () => {
    var bob = Player("bob", slow, "listen north\n", ping_every: forever)
    bob.play(100ms)
    post_burst("burst", "north", 200)
    bob.say("{"recent north\n".repeat(8)}post belt smoke\n")
    bob.play(100ms)
    if each(true, false) { bob.link.end(is_reset: false) } else { bob.say("quit\n") }
    bob.play(6s)
    expect bob.count("ok recent") == 8 and bob.count("ok post belt 1") == 1
  })
}

test "a listener who falls too far behind slows nobody, is dropped, and sees no gap" {
  set_time_limit(120s)
  with_broker(() => {
    for client in ["desk", "sensor"] { connect(client) }
    _ = send("desk", "listen belt\n")
    for _ in 0..14 { expect flood("sensor", 500).count("ok post") == 500 }

    output = write_bytes_until("desk", "", 60s, reply => reply.is_closed()).bytes().utf8_lossy()
    numbers = output.lines().filter_map(line => (try line.words().get(2)).to_int())
    expect 5000 <= numbers.size < 7000 and numbers == List.filled_by(numbers.size, at => at + 1)
    expect output.ends_with("bye too-slow\n")
  })
}

// In a scene, the reset that follows would discard such a goodbye, though a real client could read
// it as the end of that line. So this also counts the goodbyes that the broker writes.
test "a line that was cut off isn't ended by a goodbye" {
  with_broker("2s", storm_channels, () => {
    connect("desk")
    var bob = Player("bob", slow, "listen north\n")
    bob.play(100ms)
    post_burst("burst", "north", 200)
    bob.link.write("post belt left over\n".repeat(each(0, 1600)))
    if each(true, false) { wait(2100ms) } else { send_sigterm() }

    var output = "", more = bob.link.read()
    while not more.is_empty() {
      output.add(more)
      more = bob.link.read()
    }

    expect output.count("bye") == output.count("\nbye")

    // The only one is for the desk, whose lines are whole.
    expect receive("desk").starts_with("bye ")
    expect Net.write.calls.count(call => call.args.bytes.starts_with("bye ")) == 1
  })
}
