// The posts that had arrived when a connection ended are still delivered.
import server/scenarios { close, wait, write_bytes }
import ../clients { connect, receive, send, staff }
import ../main { with_broker }
import ./players { Player, slow }
import ./traffic { numbered_posts, post_burst, send_at_once, send_hello, texts_heard_by }

with scenarios

test "the whole posts of a sender who closes without reading are all delivered" {
  with_broker(() => {
    staff([("ann", "1 fire")])
    count = each(2, 1100)
    posts = "{numbered_posts(count)}post west lost\npong\npost belt last\r\npost belt cut-o"
    _ = write_bytes("sensor", "hello sensor\n{posts}", 0s)
    close("sensor")
    expect texts_heard_by("ann") == List.filled_by(count, at => "{at}") + ["last"]
    connect("sensor")
  })
}

test "an officer who closes is replaced at once, and their posts keep to the pace" {
  with_broker(() => {
    connect("desk")
    staff([("ann", "1 gas")])
    _ = receive("desk")
    expect send("ann", "{"x".repeat(5000)}\n") == "error too-long\n"
    _ = write_bytes("ann", "{numbered_posts(2000)}duty 1 fire\nquit\npost belt late\n", 0s)
    close("ann")
    wait(1s)
    expect receive("desk") == "uncovered north 1\n"
    expect send_hello("again", "hello ann\n") == "error name-taken\n"

    wait(3s)
    expect send("third", "hello ann\n").ends_with("uncovered belt 2001\nok hello\n")
    expect receive("desk") == ""
  })
}

test "an officer who falls silent is told so, and their waiting posts are delivered" {
  with_broker(silence: "2s", () => {
    staff([("ann", "1 fire")])
    expect send_at_once("ann", "post north leak\n", "").ends_with("bye silent\n")
    wait(2s)
    expect send("desk", "hello desk\n").starts_with("uncovered north 1701\n")
  })
}

test "nothing that follows a quit is posted, even if its reply is lost" {
  with_broker(() => {
    staff([("ann", "1 fire")])
    count = each(1, 1000, 1001)
    _ = write_bytes("sensor", "hello sensor\n{numbered_posts(count)}quit\npost belt late\n", 0s)
    close("sensor")
    expect texts_heard_by("ann") == List.filled_by(count, at => "{at}")
  })
}

test "the end of an overlong line isn't taken for a post when its sender has gone" {
  with_broker(() => {
    staff([("ann", "1 fire")])
    _ = write_bytes("sensor", "hello sensor\n", 0s)
    _ = write_bytes(
      "sensor",
      "ping\n{" ".repeat(each(5000, 30_000))}post belt a\npost belt b\n",
      0s,
    )
    close("sensor")
    expect texts_heard_by("ann") == ["b"]
  })
}

test "the end of an overlong line isn't taken for a post when it arrives during a stuck write" {
  with_broker(silence: "2s", () => {
    var sender = Player("sender", slow, "listen north\n{"x".repeat(5000)}")
    sender.play(100ms)
    post_burst("sensor", "north", 200)
    sender.link.write("post belt tail\npost belt whole\n")
    wait(4100ms)
    connect("desk")
    expect send("desk", "recent belt\n") == "past belt 1 - sender whole\nok recent belt\n"
  })
}
