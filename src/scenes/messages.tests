// A message reaches its listeners and one responsible officer, even during a handover.
import tasks
import server/scenarios { close }
import ../clients { connect, receive, send, staff }
import ../main { with_broker }
import ./traffic { flood, marked_numbers }

with scenarios

// Checks that `leave` hands the belt from ann to bob between two messages, while two sensors post.
fn check_handover_in_a_race(leave: Str) {
  staff([("ann", "1 fire"), ("bob", "1 fire")])
  for client in ["left", "right", "desk"] { connect(client) }
  _ = send("desk", "listen belt\n")

  posts = "post belt smoke\n".repeat(3)
  steps = [("left", posts), ("ann", "ping\n{leave}\n"), ("right", posts)]
  replies = simulate(only: [], () => tasks.map(steps, ((client, text)) => send(client, text)))

  anns = marked_numbers(replies[1])
  expect anns + marked_numbers(receive("bob")) == [1, 2, 3, 4, 5, 6]

  seen = receive("desk").lines().map(line => Text(line))
  expect seen.size == 7 and seen[anns.size] == "handover belt {anns.size + 1} ann bob"
}

test "listeners get a copy of each message, and the officer gets the marked one" {
  with_broker(() => {
    staff([("ann", "1 fire")])
    for client in ["desk", "sensor"] { connect(client) }
    expect send("desk", "listen belt\nlisten belt\n") == "ok listen belt 1\n".repeat(2)
    expect send("sensor", "post belt smoke at  drive 2\n") == "ok post belt 1 ann\n"
    expect receive("ann") == "message belt 1 responsible sensor smoke at  drive 2\n"
    expect receive("desk") == "message belt 1 copy sensor smoke at  drive 2\n"

    expect send("ann", "listen belt\n") == "ok listen belt 2\n"
    expect send("desk", "unlisten belt\n") == "ok unlisten belt\n"
    expect send("sensor", "post belt clear\n") == "ok post belt 2 ann\n"
    expect receive("ann") == "message belt 2 responsible sensor clear\n"
    expect receive("desk") == ""
  })
}

test "an officer can't stop their own channel's messages" {
  with_broker("10m", "gas gas\n", () => {
    staff([("ann", "1 gas")])
    expect send("ann", "unlisten gas\n") == "ok unlisten gas\n"
    expect send("ann", "post gas leak\n")
      == "message gas 1 responsible ann leak\nok post gas 1 ann\n"
  })
}

test "a message on an uncovered channel is copied, and its sender is warned" {
  with_broker(() => {
    connect("desk")
    expect send("desk", "listen north\npost north leak\n")
      == "ok listen north 1\nmessage north 1 copy desk leak\nok post north 1 -\n"
    expect send("desk", "{each("listen west", "unlisten west", "post west leak", "recent west")}\n")
      == "error no-such-channel\n"
  })
}

test "a handover falls between two messages when an officer quits" {
  with_broker(() => check_handover_in_a_race("quit"))
}

test "a handover falls between two messages when an officer takes a break" {
  with_broker(() => check_handover_in_a_race("break"))
}

test "an officer can read what was posted before they took over" {
  with_broker(() => {
    staff([("ann", "1 fire")])
    connect("sensor")
    expect send("sensor", "recent belt\n") == "ok recent belt\n"
    _ = send("sensor", "post belt warm\n")
    close("ann")
    _ = receive("sensor")
    _ = send("sensor", "post belt on fire\n")

    staff([("bob", "1 fire")])
    expect send("bob", "recent belt\n")
      == "past belt 1 ann sensor warm\npast belt 2 - sensor on fire\nok recent belt\n"

    _ = flood("sensor", 99)
    latest = send("sensor", "recent belt\n")
    expect latest.starts_with("past belt 2 ") and latest.count("past belt") == 100
  })
}
