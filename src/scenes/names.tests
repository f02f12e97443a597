// A name belongs to one connection, and hellos wait in line for it.
import tasks
import server/scenarios { checkpoint, close, wait, write_bytes }
import ../clients { Link, connect, receive, send, staff }
import ../main { with_broker }
import ./players { Cast, slow }
import ./traffic { post_burst, send_hello, texts_heard_by, texts_in }

with scenarios

type Beats = Int where 0 <= it <= 8

const beat = 300ms

// Asks for a name with a post behind it, and keeps it for a while if it's given. Returns when the
// hello was answered, and whether with the name.
fn visit(post: Int, stay: Duration) -> (MonotonicTime, Bool) {
  client = Link()
  client.write("hello sensor\npost belt {post}\n")
  answer = client.read()
  answered_at = Clock.monotonic()
  if answer == "error name-taken\n" {
    expect client.read() == ""
    return (answered_at, false)
  }

  expect answer.contains("ok hello\n")
  _ = tasks.sleep(stay)
  (answered_at, true)
}

test "a name is taken until its client quits or drops" {
  with_broker(() => {
    connect("ann")
    expect send_hello("second", "hello ann\n") == "error name-taken\n"

    reply = write_bytes("ann", "quit\nping\n", 1s)
    expect reply.bytes() == "ok quit\n" and reply.is_closed()
    expect send("third", "hello ann\n").ends_with("ok hello\n")

    close("third")
    expect send("fourth", "hello ann\n").ends_with("ok hello\n")
  })
}

test "of clients that ask for one name at once, one gets it" {
  with_broker(() => {
    replies =
      simulate(only: [], () => tasks.map_index(3, i => send_hello("client-{i}", "hello ann\n")))
    expect replies.count(reply => reply.ends_with("ok hello\n")) == 1
    expect replies.count(reply => reply == "error name-taken\n") == 2
  })
}

test "a hello never displaces a name's holder, and doesn't inherit their duty" {
  with_broker(() => {
    staff([("ann", "1 fire")])
    since = checkpoint()
    reply = write_bytes("second", "hello ann\npost belt a\n", 3s)
    expect reply.bytes() == "error name-taken\n" and reply.is_closed()
    expect 2000 <= checkpoint().at - since.at < 2200
    expect send("ann", "status\n").ends_with("covered belt 1 ann\nok status\n")

    expect send("third", "hello ann\n") == ""
    _ = send("ann", "quit\n")
    expect receive("third") == "uncovered north 1\nuncovered south 1\nuncovered belt 1\nok hello\n"
    expect send("third", "break\n") == "error not-on-duty\n"
  })
}

test "a name that's used again doesn't inherit what it listened to" {
  with_broker(() => {
    connect("desk")
    _ = send("desk", "listen north\n")
    close("desk")
    connect("desk")
    expect send("desk", "post north leak\n") == "ok post north 1 -\n"
  })
}

test "hellos get a name in turn as it's freed, and are refused only after 2 s without it" (
  visits: [(Beats, Beats); 5],
) {
  with_broker(() => {
    staff([("bob", "1 fire")])
    start = Clock.monotonic()
    var arrivals = List<Duration>()
    for (gap, _) in visits { arrivals.push((arrivals.last() else 0s) + beat * (gap + 1)) }
    answers = tasks.map_index(visits.size, at => {
      _ = tasks.sleep(arrivals[at])
      visit(at, beat * visits[at].1)
    })

    var free_at = 0s, posted = List<Text>()
    for at, (answered_at, has_name) in answers {
      expect has_name == (free_at < arrivals[at] + 2s)
      due = if has_name { max(arrivals[at], free_at) } else { arrivals[at] + 2s }
      expect due <= answered_at - start < due + 100ms
      if has_name {
        free_at = due + beat * visits[at].1
        posted.push("{at}")
      }
    }

    expect texts_heard_by("bob") == posted
  })
}

test "a sensor that connects for each alarm loses none" {
  with_broker(() => {
    staff([("bob", "1 fire")])
    for at in 0..300 { Link().write("hello sensor\npost belt {at}\n") }
    expect texts_heard_by("bob").sorted() == List.filled_by(300, at => "{at}").sorted()
  })
}

test "behind a stuck officer, a sensor that connects for each alarm loses none" {
  with_broker(silence: "10s", () => {
    var cast = Cast {}
    for officer in ["ann", "bob"] {
      cast.join(officer, slow, "duty 2 gas\n")
      cast.play(100ms)
    }

    cast.at("ann").speed = 0
    post_burst("burst", "north", 600)
    for at in 1..=30 {
      if at <= 20 { Link().write("hello sensor\npost south {at}\n") }
      cast.play(500ms)
    }

    expect texts_in(cast.at("bob").output()).filter(text => text.size < 1000)
      == List.filled_by(20, at => "{at + 1}")
  })
}

test "a hello's 2 s stand still while a post under its name waits, and then go on" {
  with_broker(() => {
    staff([("ann", "1 fire")])
    post_burst("burst", "belt", 600)
    connect("desk")
    hellos = [Link(), Link()]
    for one in hellos { one.write("hello desk\n") }
    wait(1200ms)
    _ = write_bytes("desk", "post belt a\n", 0s)
    wait(30s)

    close("ann")
    start = Clock.monotonic()
    for one in hellos {
      expect one.read() == "error name-taken\n"
      expect 650ms < Clock.monotonic() - start <= 810ms
    }
  })
}
