// A channel is overdue once its time has run out, and its officer then waits for a break.
import server/scenarios { checkpoint, close, main_host, wait }
import ../clients { Link, connect, receive, send, staff }
import ../main { with_alarms }
import ./traffic { expect_after }

with scenarios

// Leaves ann alone with the hoist, which is overdue with two alarms.
fn let_hoist_go_overdue() {
  staff([("ann", "1 shaft")])
  expect_after(2s, "overdue hoist 1 ann", () => {
    _ = send("s", "post hoist a\n")
    wait(1s)
    _ = send("s", "post hoist b\n")
    _ = receive("ann")
  })

  for client in ["s", "ann"] { expect receive(client) == "overdue hoist 1 ann\n" }
}

test "an overdue channel is announced once, and shown until an ack ends that" {
  with_alarms(() => {
    let_hoist_go_overdue()
    wait(10s)
    board = "covered hoist 3 ann\noverdue hoist 1 ann\n"
    expect send("cal", "hello cal\nlisten hoist\n")
      .ends_with("{board}ok hello\nok listen hoist 3\n")
    expect send("s", "status\n")
      == "uncovered gas-north 1\nuncovered gas-south 1\nuncovered fire 1\n{board}ok status\n"

    expect send("ann", "ack hoist 2\n") == "acked hoist 2 ann\nok ack hoist 2\n"
    wait(10s)
    for client in ["s", "cal"] { expect receive(client) == "acked hoist 2 ann\n" }
    expect send("s", "status\n").ends_with("covered hoist 3 ann\nok status\n")
  })
}

test "an ack starts the clock again only if it closes something" {
  with_alarms(() => {
    let_hoist_go_overdue()
    expect_after(2s, "overdue hoist 2 ann", () => {
      expect send("ann", "ack hoist 1\n") == "acked hoist 1 ann\nok ack hoist 1\n"
      wait(1s)
      expect send("ann", "ack hoist 1\n") == "ok ack hoist 1\n"
    })

    expect receive("s") == "acked hoist 1 ann\noverdue hoist 2 ann\n"
  })
}

test "the clock doesn't run while a channel is uncovered" {
  with_alarms(() => {
    had_officer = each(true, false)
    if had_officer { staff([("bob", "1 shaft")]) }
    _ = send("s", "post hoist a\n")
    if had_officer { close("bob") }
    wait(10s)
    expect not receive("s").contains("overdue")
    expect_after(2s, "overdue hoist 1 ann", () => { _ = send("ann", "hello ann\nduty 1 shaft\n") })
  })
}

test "a channel with a long time is overdue as promptly as one with a short time" {
  with_alarms(() => {
    staff([("ann", "1 fire")])
    expect_after(60s, "overdue fire 1 ann", () => { _ = send("s", "post fire a\n") })
  })
}

test "a pause of the broker uses up at most half of the time that's left" {
  with_alarms(() => {
    staff([("ann", "1 shaft")])
    since = checkpoint()
    _ = send("s", "post hoist a\n")
    wait(300ms)
    main_host().pause(30s)
    wait(30s + 700ms)
    expect not since.was_logged("overdue")
    wait(200ms)
    expect since.was_logged("overdue hoist 1 ann")
  })
}

test "an overdue officer is relieved, but the last one stays responsible" {
  with_alarms(() => {
    staff([("ann", "1 shaft"), ("bob", "1 shaft")])
    expect_after(4s, "overdue hoist 1 bob", () => {
      expect_after(2s, "handover hoist 3 ann bob", () => {
        _ = send("s", "post hoist a\n")
        wait(1s)
        _ = send("s", "post hoist b\n")
        _ = receive("ann")
      })

      news = "overdue hoist 1 ann\nhandover hoist 3 ann bob\n"
      expect receive("s") == news and receive("ann") == "{news}relieved\n"
      expect receive("bob") == "{news}open hoist 1 ann s a\nopen hoist 2 ann s b\n"
    })

    wait(10s)
    for client in ["s", "ann", "bob"] { expect receive(client) == "overdue hoist 1 bob\n" }
    expect send("cal", "hello cal\n")
      .ends_with("covered hoist 3 bob\noverdue hoist 1 bob\nok hello\n")
  })
}

test "an overdue officer waits for a break until they ack, unless they've asked too" {
  with_alarms(() => {
    let_hoist_go_overdue()
    relief = "handover hoist 3 ann bob\n"
    (lines, shown) = each(
      ("stay\n", "{relief}open hoist 1 ann s a\nopen hoist 2 ann s b\n"),
      ("ack hoist 2\n", Text("")),
      ("break\nack hoist 2\n", Text(relief)),
      ("break\nstay\nack hoist 2\n", Text("")),
    )
    expect send("ann", lines).count("ok ") == lines.count("\n")
    connect("bob")
    expect send("bob", "duty 1 shaft\n") == "{shown}ok duty 1\n"
    expect receive("ann") == if shown.is_empty() { "" } else { "{relief}relieved\n" }
  })
}

test "an officer stops waiting when a chain takes their overdue channel" {
  with_alarms(() => {
    staff([("ann", "1 fire shaft")])
    _ = send("s", "post fire a\n")
    wait(61s)
    expect receive("ann").ends_with("overdue fire 1 ann\n")
    staff([("bob", "1 fire"), ("cal", "1 shaft")])
    expect receive("ann") == "handover fire 2 ann bob\ncovered hoist 1 ann\n"
  })
}

test "of two overdue officers, the first whose time ran out gets the one relief" {
  with_alarms(() => {
    staff([("dee", "1 gas"), ("ann", "1 fire"), ("eve", "1 gas")])
    is_relief_there = each(true, false)
    if is_relief_there { staff([("bob", "1 gas fire")]) }
    sensor = Link()
    sensor.write("hello sensor\npost fire a\n")
    wait(each(2ms, 5s))
    sensor.write("post gas-north b\n")
    wait(61s)
    if not is_relief_there { staff([("bob", "1 gas fire")]) }
    expect receive("ann").contains("relieved") and not receive("dee").contains("relieved")
  })
}
