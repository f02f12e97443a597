// Everyone is told who is responsible for each channel, or that nobody is.
import server/scenarios { checkpoint, close }
import ../clients { connect, receive, send, staff }
import ../main { with_broker }

with scenarios

test "a newcomer is told which channels are uncovered, and can ask again" {
  with_broker(() => {
    board = "uncovered north 1\nuncovered south 1\nuncovered belt 1\n"
    expect send("ann", "hello ann\n") == "{board}ok hello\n"
    expect send("ann", "status\n") == "{board}ok status\n"
  })
}

test "everyone is told what an officer takes on" {
  with_broker(() => {
    connect("desk")
    connect("ann")
    expect send("ann", "duty 1 gas\n") == "covered north 1 ann\nok duty 2\n"
    expect send("ann", "duty 3 gas fire\n") == "error already-on-duty\n"
    expect receive("desk") == "covered north 1 ann\n"
  })
}

test "a dropped officer's channel is covered along a chain" {
  with_broker(() => {
    staff([("ann", "1 gas"), ("dan", "1 gas"), ("bob", "1 gas fire"), ("cat", "1 fire")])
    close("ann")
    expect receive("dan") == "handover north 1 ann bob\nhandover belt 1 bob cat\n"
  })
}

test "everyone is told of a channel that can't be covered, and when it is again" {
  with_broker(() => {
    staff([("ann", "1 fire"), ("bob", "5 gas")])
    connect("desk")
    expect send("ann", "quit\n") == "uncovered belt 1\nok quit\n"
    staff([("cat", "1 fire")])
    for client in ["bob", "desk"] {
      expect receive(client) == "uncovered belt 1\ncovered belt 1 cat\n"
    }
  })
}

test "the log has each change of hands, once and in order" {
  with_broker(() => {
    since = checkpoint()
    staff([("ann", "1 fire"), ("bob", "1 fire"), ("cat", "1 fire")])
    _ = send("ann", "post belt smoke\nbreak\n")
    close("bob")
    _ = receive("cat")
    _ = send("cat", "quit\n")

    news = [
      "covered belt 1 ann",
      "handover belt 2 ann bob",
      "handover belt 2 bob cat",
      "uncovered belt 2",
    ]
    expect since.log_lines() == news.map(line => "announced \"{line}\"")
  })
}
