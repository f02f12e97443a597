// These tests run the real main on a simulated network and clock, so a wait takes no time and a
// race can be repeated.
import tasks
import server/scenarios { checkpoint, close, run_command, send_sigterm, write_bytes }

fn with_broker(scenario: fn()) {
  scenarios.run(
    main,
    settings: ["--listen", "127.0.0.1:8090", "--channels", "mine.channels"],
    files: [("mine.channels", "north gas\nsouth gas\nbelt fire\n")],
    scenario,
  )
}

// Sends text on a client's connection, which stays open, and returns what arrives within a second.
fn send(client: Str, text: Str) -> Text { write_bytes(client, text, 1s).bytes().utf8_lossy() }

fn receive(client: Str) -> Text { send(client, "") }

fn connect(client: Str) {
  expect send(client, "hello {client}\n").ends_with("ok hello\n")
}

test "a newcomer is told which channels are uncovered, and can ask again" with scenarios {
  with_broker(() => {
    board = "uncovered north 1\nuncovered south 1\nuncovered belt 1\n"
    expect send("ann", "hello ann\n") == "{board}ok hello\n"
    expect send("ann", "status\n") == "{board}ok status\n"
  })
}

test "a bad or missing file of channels stops the start" with scenarios {
  scenarios.run(main, autostart: false, files: [("bad", "north gas\nsouth\n")], () => {
    bad = run_command("--listen 127.0.0.1:8090 --channels bad")
    expect bad.exit_code == 2 and bad.stderr.contains("line 2 should be")
    expect run_command("--listen 127.0.0.1:8090 --channels missing").exit_code == 2
  })
}

test "a first line that isn't a hello closes the connection" with scenarios {
  with_broker(() => {
    reply = write_bytes("a", "ping\nhello ann\n", 1s)
    expect reply.bytes() == "error bad-command\n" and reply.is_closed()
  })
}

test "a later bad line is only refused" with scenarios {
  with_broker(() => {
    connect("ann")
    expect send("ann", "pong\nping\r\n") == "error bad-command\nok ping\n"
  })
}

test "a name is taken until its client quits or drops" with scenarios {
  with_broker(() => {
    connect("ann")
    expect send("second", "hello ann\n") == "error name-taken\n"

    reply = write_bytes("ann", "quit\nping\n", 1s)
    expect reply.bytes() == "ok quit\n" and reply.is_closed()
    expect send("third", "hello ann\n").ends_with("ok hello\n")

    close("third")
    expect send("fourth", "hello ann\n").ends_with("ok hello\n")
  })
}

test "of clients that ask for one name at once, one gets it" with scenarios {
  with_broker(() => {
    replies = simulate(only: [], () => tasks.map_index(3, i => send("client-{i}", "hello ann\n")))
    expect replies.count(reply => reply.ends_with("ok hello\n")) == 1
    expect replies.count(reply => reply == "error name-taken\n") == 2
  })
}

test "a shutdown tells clients, and doesn't wait for them" with scenarios {
  with_broker(() => {
    connect("ann")
    since = checkpoint()
    send_sigterm()
    expect since.exit_codes() == [0]
    expect checkpoint().at - since.at < 1000
    expect receive("ann") == "bye shutdown\n"
  })
}
