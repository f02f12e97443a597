// An officer gets a break once others can cover their channels.
import tasks
import server/scenarios
import ../clients { connect, receive, send, staff }
import ../main { with_broker }

with scenarios

test "at a shift change, the officer stays responsible until the relief arrives" {
  with_broker(() => {
    staff([("ann", "1 fire")])
    expect send("ann", "break\nbreak\n") == "ok break\nok break\n"
    expect send("ann", "post belt hot\n").starts_with("message belt 1 responsible")

    connect("bob")
    expect send("bob", "duty 1 fire\n") == "handover belt 2 ann bob\nok duty 1\n"
    expect receive("ann") == "handover belt 2 ann bob\nrelieved\n"
    expect send("ann", "break\nstay\n") == "error not-on-duty\n".repeat(2)

    // Back from the break, ann stays on duty.
    expect send("ann", "duty 1 fire\n") == "ok duty 1\n"
    expect send("bob", "break\n") == "handover belt 2 bob ann\nrelieved\nok break\n"
  })
}

test "an officer with no channel is relieved at once, and can come back with other qualifications" {
  with_broker("10m", "gas gas\n", () => {
    connect("ann")
    expect send("ann", "duty 1 first-aid\n") == "ok duty 0\n"
    expect send("ann", "break\n") == "relieved\nok break\n"
    expect send("ann", "duty 1 gas\n") == "covered gas 1 ann\nok duty 1\n"
  })
}

test "a break waits until there are reliefs for all its channels at the same time" {
  with_broker("10m", "gas gas\nfire fire\n", () => {
    staff([("ann", "2 gas fire")])
    expect send("ann", "break\n") == "ok break\n"
    staff([("bob", "1 gas")])
    expect send("bob", "quit\n") == "ok quit\n"
    staff([("cal", "1 fire")])
    expect receive("ann") == ""

    staff([("dee", "1 gas")])
    expect receive("ann") == "handover gas 1 ann dee\nhandover fire 1 ann cal\nrelieved\n"
  })
}

test "breaks are given in the order asked, and a request can be taken back" {
  with_broker(() => {
    staff([("ann", "1 gas"), ("bob", "1 gas")])
    for officer in ["ann", "bob"] { expect send(officer, "break\n") == "ok break\n" }
    expect send("ann", "stay\nbreak\n") == "ok stay\nok break\n"
    expect send("bob", "break\n") == "ok break\n"

    staff([("cat", "1 gas")])
    expect receive("bob") == "handover south 1 bob cat\nrelieved\n"
    expect receive("ann") == "handover south 1 bob cat\n"
  })
}

test "of two officers who could cover for each other, only one gets a break" {
  with_broker(() => {
    staff([("ann", "2 gas"), ("bob", "2 gas")])
    replies = simulate(only: [], () => tasks.map(["ann", "bob"], name => send(name, "break\n")))
    expect replies.count(reply => reply.contains("relieved")) == 1
    expect not replies.any(reply => reply.contains("uncovered"))
  })
}
