// Another officer may take a channel that's overdue.
import tasks
import server/scenarios { checkpoint, wait, write_bytes_until }
import ../clients { connect, receive, send, staff }
import ../main { with_broker }
import ./traffic { expect_after, marked_numbers }

with scenarios

const north_alarms = "open gas-north 1 ann s a\nopen gas-north 2 ann s b\n"

const north_to_bob = "handover gas-north 3 ann bob\n"

// Runs a scene in which bob has the fire and ann has the rest. Her gas-north is overdue with two
// alarms, but she isn't relieved, since nobody else can cover the hoist.
fn with_ann_overdue(scene: fn()) {
  channels = "gas-north gas 2s\ngas-south gas\nfire fire 60s\nhoist shaft 2s\n"
  with_broker("10m", channels, () => {
    staff([("ann", "3 gas shaft"), ("bob", "3 gas fire")])
    connect("s")
    expect_after(2s, "overdue gas-north 1 ann", () => {
      _ = send("s", "post gas-north a\npost gas-north b\n")
      _ = receive("ann")
    })

    for client in ["ann", "bob", "s"] { expect receive(client) == "overdue gas-north 1 ann\n" }
    scene()
  })
}

type ReasonToWait = no_other | asked | hoist_overdue

test "an officer takes an overdue channel, with its open alarms" {
  with_ann_overdue(() => {
    since = checkpoint()
    expect send("bob", "take gas-north\n") == "{north_to_bob}{north_alarms}ok take gas-north\n"
    for client in ["ann", "s"] { expect receive(client) == north_to_bob }
    expect since.log_lines() == ["announced \"handover gas-north 3 ann bob\""]
    others = "covered gas-south 1 ann\ncovered fire 1 bob\ncovered hoist 1 ann\n"
    expect send("s", "status\n") == "covered gas-north 3 bob\n{others}ok status\n"

    expect send("s", "post gas-north c\n") == "ok post gas-north 3 bob\n"
    expect send("ann", "ack gas-north 3\n") == "error not-responsible\n"
    expect send("bob", "ack gas-north 3\n")
      == "message gas-north 3 responsible s c\nok ack gas-north 3\n"
  })
}

test "a taker is sent the `missed` line for alarms before the latest 1,000" {
  with_ann_overdue(() => {
    posts = List.filled_by(1198, at => "post gas-north {at + 3}\n").join("")
    _ = write_bytes_until("s", posts, 60s, reply => reply.bytes().contains("gas-north 1200 "))
    shown = List.filled_by(1000, at => "open gas-north {at + 201} ann s {at + 201}\n").join("")
    expect send("bob", "take gas-north\n")
      == "handover gas-north 1201 ann bob\nmissed gas-north 1 200\n{shown}ok take gas-north\n"
  })
}

test "a taken channel's clock starts again, and it can be taken back" {
  with_ann_overdue(() => {
    expect_after(2s, "overdue gas-north 1 bob", () => {
      _ = send("bob", "take gas-north\n")
      for client in ["ann", "s"] { _ = receive(client) }
    })

    for client in ["ann", "bob", "s"] { expect receive(client) == "overdue gas-north 1 bob\n" }
    back = "handover gas-north 3 bob ann\n"
    expect send("ann", "take gas-north\n") == "{back}{north_alarms}ok take gas-north\n"
    for client in ["bob", "s"] { expect receive(client) == back }
  })
}

test "an officer whose overdue channel is taken waits for a break only for another reason" {
  with_ann_overdue(() => {
    reason = each(ReasonToWait.all)
    if reason is :asked { expect send("ann", "break\n") == "ok break\n" }
    if reason is :hoist_overdue {
      _ = send("s", "post hoist c\n")
      wait(3s)
    }

    expect send("bob", "take gas-north\nack gas-north 2\n").ends_with("ok ack gas-north 2\n")
    for client in ["ann", "s"] { _ = receive(client) }
    connect("cal")
    expect send("cal", "duty 1 shaft\n").ends_with("ok duty 1\n")
    if reason is :no_other {
      expect receive("s") == "" and send("ann", "stay\n") == "ok stay\n"
    } else {
      number = if reason is :asked { 1 } else { 2 }
      news = "handover gas-south 1 ann bob\nhandover hoist {number} ann cal\n"
      for client in ["bob", "s"] { expect receive(client) == news }
      expect receive("ann") == "{news}relieved\n"
    }
  })
}

test "an officer who waits for a break may take a channel, and is still relieved later" {
  with_broker("10m", "gas gas 2s\nhoist shaft\nfire fire\n", () => {
    staff([("ann", "2 gas shaft"), ("bob", "2 gas fire")])
    expect send("bob", "break\n") == "ok break\n"
    connect("s")
    expect_after(2s, "overdue gas 1 ann", () => { _ = send("s", "post gas leak\n") })
    expect receive("bob") == "overdue gas 1 ann\n"

    expect send("bob", "take gas\n")
      == "handover gas 2 ann bob\nopen gas 1 ann s leak\nok take gas\n"
    expect send("bob", "ack gas 1\n") == "ok ack gas 1\n"
    staff([("cal", "1 fire")])
    expect receive("bob") == "handover gas 2 bob ann\nhandover fire 1 bob cal\nrelieved\n"
  })
}

test "a take that's refused changes nothing" {
  with_ann_overdue(() => {
    staff([("cal", "1 fire")])
    board = send("s", "status\n")
    expect board.starts_with("covered gas-north 3 ann\noverdue gas-north 1 ann\n")
    refusals = [
      ("bob", "take", "bad-command"),
      ("bob", "take gas-north now", "bad-command"),
      ("s", "take belt", "no-such-channel"),
      ("s", "take gas-north", "not-on-duty"),
      ("s", "take fire", "not-on-duty"),
      ("bob", "take gas-south", "not-overdue"),
      ("bob", "take fire", "not-overdue"),
      ("bob", "take hoist", "not-overdue"),
      ("ann", "take gas-north", "already-responsible"),
      ("cal", "take gas-north", "not-qualified"),
    ]
    for (client, line, code) in refusals { expect send(client, "{line}\n") == "error {code}\n" }
    for client in ["ann", "bob", "cal", "s"] { expect receive(client) == "" }
    expect send("s", "status\n") == board
  })
}

test "a take that's refused doesn't reset a clock that's running" {
  with_ann_overdue(() => {
    expect_after(2s, "overdue hoist 1 ann", () => {
      _ = send("s", "post hoist a\n")
      wait(1s)
      for client in ["ann", "bob"] {
        expect send(client, "take hoist\n").ends_with("error not-overdue\n")
      }
    })
  })
}

test "a channel that's uncovered isn't overdue, even if it was" {
  with_ann_overdue(() => {
    _ = send("s", "post hoist a\n")
    wait(3s)
    _ = send("ann", "quit\n")
    expect send("bob", "take hoist\n").ends_with("error not-overdue\n")
  })
}

test "an officer can't take a channel beyond their limit" {
  with_ann_overdue(() => {
    staff([("dee", "1 gas fire")])
    _ = send("bob", "quit\n")
    expect send("dee", "take gas-north\n") == "handover fire 1 bob dee\nerror at-limit\n"
    expect send("s", "status\n").contains("overdue gas-north 1 ann\n")
  })
}

test "of two officers who take a channel at once, one gets it" {
  with_ann_overdue(() => {
    staff([("dee", "1 gas")])
    takers = ["bob", "dee"]
    replies = simulate(only: [], () => tasks.map(takers, one => send(one, "take gas-north\n")))
    winner = if replies[0].contains("ok take") { 0 } else { 1 }
    news = "handover gas-north 3 ann {takers[winner]}\n"
    expect replies[winner] == "{news}{north_alarms}ok take gas-north\n"
    expect replies[1 - winner] == "{news}error not-overdue\n"
    for client in ["ann", "s"] { expect receive(client) == news }
  })
}

test "when a take races posts and an ack, each open alarm reaches the taker once" {
  with_ann_overdue(() => {
    steps = [
      ("bob", "take gas-north\n"),
      ("ann", "ack gas-north 1\n"),
      ("s", "post gas-north c\npost gas-north d\npost gas-north e\n"),
    ]
    replies = simulate(only: [], () => tasks.map(steps, ((client, text)) => send(client, text)))

    if replies[1].contains("ok ack") {
      expect replies[0] == "acked gas-north 1 ann\nerror not-overdue\n"
    } else {
      expect marked_numbers(replies[1]) + marked_numbers(replies[0]) == [3, 4, 5]
      alarms = replies[0].lines().filter(line => line.cut(' ').0 is "open" | "message")
      expect alarms.map(line => line.cut_last(' ').1) == ["a", "b", "c", "d", "e"]
    }
  })
}
