// A line that isn't a command, or is too long, is refused, and holds nothing up.
import server/scenarios { write_bytes }
import ../clients { connect, receive, send, staff }
import ../main { with_broker }
import ./players { Player, slow }
import ./traffic { Length, post_burst, size_of }

with scenarios

test "a first line that isn't a hello closes the connection" {
  with_broker(() => {
    reply = write_bytes("a", "ping\nhello ann\n", 1s)
    expect reply.bytes() == "error bad-command\n" and reply.is_closed()
  })
}

test "a first line that's too long closes the connection" {
  with_broker(silence: "10m", () => {
    reply = write_bytes("a", "{"x".repeat(5000)}\n", 1s)
    expect reply.bytes() == "bye too-long\n" and reply.is_closed()
  })
}

test "a later bad line is only refused" {
  with_broker(() => {
    connect("ann")
    expect send("ann", "pong\nping\r\n") == "error bad-command\nok ping\n"
    expect send("ann", "post north {"x".repeat(9000)}\nping\n") == "error too-long\nok ping\n"
  })
}

test "an officer gets alarms while an overlong line of theirs is unfinished" {
  with_broker(() => {
    staff([("ann", "1 fire")])
    connect("sensor")
    expect send("ann", "x".repeat(5000)) == ""
    expect send("sensor", "post belt smoke\n") == "ok post belt 1 ann\n"
    expect receive("ann") == "message belt 1 responsible sensor smoke\n"
    expect send("ann", "post belt tail\nping\n") == "error too-long\nok ping\n"
  })
}

test "wherever an officer's lines break off, alarms reach them and each line gets one reply" (
  lines: [(Length, u16, Bool); 3],
) {
  with_broker(() => {
    staff([("ann", "1 fire")])
    connect("sensor")
    for at, (length, cut, has_cr) in lines {
      line = "ping".pad_start(size_of(length)) + if has_cr { "\r" } else { "" }
      sent = line.size - cut % line.size
      for piece in line[..sent].bytes.chunks(30_000) {
        expect write_bytes("ann", piece, 100ms).bytes().is_empty()
      }

      _ = send("sensor", "post belt smoke\n")
      expect receive("ann") == "message belt {at + 1} responsible sensor smoke\n"
      expect send("ann", "{line[sent..]}\n")
        == if length is :short | :longest { "ok ping\n" } else { "error too-long\n" }
    }
  })
}

test "the end of an overlong line isn't taken for a ping in a storm" {
  with_broker(() => {
    var ann = Player("ann", slow, "duty 1 fire\n{"x".repeat(5000)}", ping_every: forever)
    ann.play(100ms)
    post_burst("sensor", "belt", 500)
    ann.say("ping\nstatus\n")
    ann.play(3100ms)
    expect ann.replies() == ["ok hello", "ok duty 1", "error too-long", "ok status"]
  })
}
