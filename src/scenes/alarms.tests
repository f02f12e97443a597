// An alarm stays open until its officer acknowledges it, and goes with its channel until then.
import tasks
import server/scenarios { checkpoint, close, write_bytes_until }
import ../clients { connect, receive, send, staff }
import ../main { with_alarms, with_broker }

with scenarios

// The lines for alarms that `post_to_fire` posted while it was uncovered.
fn open_on_fire(first: Int, last: Int) -> Text {
  List.filled_by(last + 1 - first, at => "open fire {first + at} - s {first + at}\n").join("")
}

fn post_to_fire(count: Size) {
  posts = List.filled_by(count, at => "post fire {at + 1}\n").join("")
  _ = write_bytes_until("s", posts, 60s, reply => reply.bytes().contains("fire {count} "))
}

test "an alarm is open until it's acknowledged, which its listeners hear once" {
  with_alarms(() => {
    expect send("s", "post fire smoke\npost fire flames\n")
      == "ok post fire 1 -\nok post fire 2 -\n"
    connect("cal")
    _ = send("cal", "listen fire\n")
    connect("ann")
    expect send("ann", "duty 1 fire\n")
      == "covered fire 3 ann\nopen fire 1 - s smoke\nopen fire 2 - s flames\nok duty 1\n"
    for client in ["s", "cal"] { expect receive(client) == "covered fire 3 ann\n" }

    since = checkpoint()
    for news in ["acked fire 1 ann\n", ""] {
      expect send("ann", "ack fire 1\n") == "ok ack fire 1\n"
      expect receive("cal") == news and receive("s") == ""
    }

    expect since.log_lines() == ["announced \"acked fire 1 ann\""]
    expect send("cal", "open fire\n") == "open fire 2 - s flames\nok open fire 1\n"
    expect send("ann", "listen fire\nack fire 2\nopen fire\n")
      == "ok listen fire 3\nacked fire 2 ann\nok ack fire 2\nok open fire 0\n"
  })
}

test "a listener who isn't far behind gets every `acked` line" {
  with_alarms(() => {
    staff([("ann", "1 gas")])
    _ = send("desk", "hello desk\nlisten gas-north\n")
    _ = send("s", "post gas-north CH4 high\n".repeat(3))
    _ = receive("desk")
    _ = send("ann", "ack gas-north 1\nack gas-north 2\nack gas-north 3\n")
    expect receive("desk")
      == "acked gas-north 1 ann\nacked gas-north 2 ann\nacked gas-north 3 ann\n"
  })
}

test "an ack that's refused closes nothing" {
  with_alarms(() => {
    staff([("ann", "1 fire")])
    _ = send("s", "post fire smoke\n")
    _ = receive("ann")
    refusals = [
      ("ack fire 0", "bad-command"),
      ("ack fire", "bad-command"),
      ("ack belt 0", "bad-command"),
      ("ack belt 1", "no-such-channel"),
      ("open belt", "no-such-channel"),
      ("ack gas-south 1", "no-acks"),
      ("open gas-south", "no-acks"),
      ("ack hoist 1", "not-responsible"),
      ("ack fire 2", "no-such-message"),
      ("ack fire 99999999999999999999999", "no-such-message"),
    ]
    for (line, code) in refusals { expect send("ann", "{line}\n") == "error {code}\n" }
    expect send("s", "ack fire 1\n") == "error not-responsible\n"
    expect send("s", "open fire\n") == "open fire 1 ann s smoke\nok open fire 1\n"
  })
}

test "alarms before the latest 1,000 are shown as missed, and still count" {
  with_alarms(() => {
    post_to_fire(1200)
    connect("ann")
    expect send("ann", "duty 1 fire\n")
      == "covered fire 1201 ann\nmissed fire 1 200\n{open_on_fire(201, 1200)}ok duty 1\n"

    steps = [
      (150, "missed fire 151 200\n{open_on_fire(201, 1200)}ok open fire 1050\n"),
      (199, "missed fire 200 200\n{open_on_fire(201, 1200)}ok open fire 1001\n"),
      (200, "{open_on_fire(201, 1200)}ok open fire 1000\n"),
      (201, "{open_on_fire(202, 1200)}ok open fire 999\n"),
    ]
    for (number, shown) in steps {
      expect send("ann", "ack fire {number}\nopen fire\n") == "ok ack fire {number}\n{shown}"
    }

    expect send("ann", "recent fire\n").count("past fire") == 100
  })
}

test "an alarm keeps the officer whom it was marked for, and is still recent after its ack" {
  with_broker("10m", "gas gas 10m\n", () => {
    connect("s")
    _ = send("s", "post gas a\n")
    staff([("ann", "1 gas")])
    _ = send("s", "post gas b\n")
    _ = send("ann", "quit\n")

    connect("bob")
    expect send("bob", "duty 1 gas\n")
      == "covered gas 3 bob\nopen gas 1 - s a\nopen gas 2 ann s b\nok duty 1\n"
    expect send("bob", "ack gas 2\nrecent gas\n")
      == "ok ack gas 2\npast gas 1 - s a\npast gas 2 ann s b\nok recent gas\n"
  })
}

test "each officer along a chain is sent the open alarms that they take over" {
  with_alarms(() => {
    staff([("bob", "1 fire"), ("ann", "1 gas fire"), ("dee", "1 gas"), ("eve", "1 gas")])
    _ = send("s", "post fire a\npost fire b\npost gas-north c\n")
    _ = receive("ann")
    expect send("bob", "ack fire 1\n").ends_with("ok ack fire 1\n")
    close("bob")

    news = "handover gas-north 2 ann eve\nhandover fire 3 bob ann\n"
    for client in ["s", "dee"] { expect receive(client) == news }
    expect receive("ann") == "{news}open fire 2 bob s b\n"
    expect receive("eve") == "{news}open gas-north 1 ann s c\n"
    expect send("ann", "ack gas-north 1\n") == "error not-responsible\n"
    expect send("eve", "ack gas-north 1\n") == "ok ack gas-north 1\n"
  })
}

test "when an ack, posts and a drop race, the successor gets just what's open" {
  with_alarms(() => {
    staff([("ann", "1 fire"), ("bob", "1 fire")])
    _ = send("s", "post fire 1\n")
    steps = [("s", "post fire 2\npost fire 3\npost fire 4\n"), ("ann", "ack fire 2\nquit\n")]
    replies = simulate(only: [], () => tasks.map(steps, ((client, text)) => send(client, text)))

    lines = receive("bob").lines().map(line => Text(line))
    expect lines[0].starts_with("handover fire ")
    expect lines[1..].map(line => line.cut_last(' ').1)
      == if replies[1].contains("ok ack") { ["3", "4"] } else { ["1", "2", "3", "4"] }
  })
}
