// Scenes run the real main on a simulated network and clock, so a wait takes no time and a race can
// be repeated. These are about starting and stopping, and scenes/ has a file for each other rule.
import server/scenarios { checkpoint, run_command, send_sigterm }
import ./clients { connect, receive, send, staff }
import ./scenes/traffic { post_burst, send_hello }

with scenarios

const untimed = "north gas\nsouth gas\nbelt fire\n"

pub fn with_broker(silence: Str = "1h", channels: Str = untimed, scenario: fn()) {
  scenarios.run(
    main,
    settings: ["--listen", "127.0.0.1:8090", "--channels", "mine.channels", "--silence", silence],
    files: [("mine.channels", Text(channels))],
    scenario,
  )
}

// Runs a scene on channels that have alarms, with a sender called s.
pub fn with_alarms(silence: Str = "10m", scene: fn()) {
  channels = "gas-north gas 60s\ngas-south gas\nfire fire 60s\nhoist shaft 2s\n"
  with_broker(silence, channels, () => {
    connect("s")
    scene()
  })
}

test "a bad or missing file of channels stops the start" {
  scenarios.run(main, autostart: false, files: [("bad", "north gas\nsouth\n")], () => {
    bad = run_command("--listen 127.0.0.1:8090 --channels bad")
    expect bad.exit_code == 2 and bad.stderr.contains("line 2 should be")
    expect run_command("--listen 127.0.0.1:8090 --channels missing").exit_code == 2
  })
}

test "a channel with a bad time stops the start" {
  file = "fire fire {each("0s", "25h", "soon", "2s x")}\n"
  scenarios.run(main, autostart: false, files: [("bad", file)], () => {
    expect run_command("--listen 127.0.0.1:8090 --channels bad").exit_code == 2
  })
}

test "a --silence of under a second stops the start" {
  scenarios.run(main, autostart: false, files: [("mine", "gas gas\n")], () => {
    run = run_command("--listen 127.0.0.1:8090 --channels mine --silence 999ms")
    expect run.exit_code == 2 and run.stderr.contains("at least 1s")
  })
}

test "a shutdown tells clients, and doesn't wait for them" {
  with_broker(() => {
    connect("ann")
    since = checkpoint()
    send_sigterm()
    expect since.exit_codes() == [0]
    expect checkpoint().at - since.at < 1000
    expect receive("ann") == "bye shutdown\n"
  })
}

test "a shutdown tells a sender whose post waits, and a hello behind it" {
  with_broker(() => {
    staff([("ann", "1 fire")])
    post_burst("burst", "belt", 500)
    connect("desk")
    expect send("desk", "post belt a\n") == ""
    expect send_hello("again", "hello desk\n") == ""
    since = checkpoint()
    send_sigterm()
    expect since.exit_codes() == [0]
    expect receive("desk").ends_with("bye shutdown\n")
    expect receive("again").ends_with("bye shutdown\n")
  })
}
