// A post waits while an officer who would be sent it is far behind, and isn't lost.
import tasks
import server/scenarios { checkpoint, close, wait, write_bytes_until }
import ../clients { connect, receive, send, staff }
import ../main { with_alarms, with_broker }
import ./players { Player, slow }
import ./traffic { flood, post_burst, send_hello, texts_in }

with scenarios

// Runs a scene while ann, who pings, reads a burst on the belt so slowly that she stays far behind
// for over 5 s. She then catches up. Returns the texts that she got, besides the burst's.
fn while_ann_is_far_behind(scene: fn()) -> List<Text> {
  var ann = Player("ann", slow, "duty 1 fire\n", ping_every: 100ms)
  ann.play(100ms)
  post_burst("burst", "belt", 600)

  // Once she has read a little, the broker is sure to be writing a full batch of 200 lines.
  ann.speed = 300_000
  ann.play(100ms)
  ann.speed = 20_000
  ann.ping_every = 500ms
  tasks.cancel_when_with(edit ann, scene, player => player.play(forever))

  ann.speed = 1_000_000
  ann.play(1500ms)
  texts_in(ann.output()).filter(text => text.size < 1000)
}

test "a sender whose post waits is sent its messages, isn't silent, and keeps its order" {
  with_broker(silence: "2s", () => {
    heard = while_ann_is_far_behind(() => {
      connect("desk")
      expect send("desk", "listen north\npost belt a\nstatus\npost belt b\n")
        == "ok listen north 1\n"
      wait(3s)
      expect send("bob", "hello bob\nduty 1 gas\npost north leak\n")
        .ends_with("ok post north 1 bob\n")
      expect receive("desk") == "covered north 1 bob\nmessage north 1 copy bob leak\n"
    })

    expect heard == ["a", "b"]
    replies = receive("desk").lines().filter(line => line.starts_with("ok "))
    expect replies.map(line => line.words().get(1)) == ["post", "status", "post"]
  })
}

test "an ack waits behind its officer's own waiting post" {
  with_alarms(() => {
    var ann = Player("ann", slow, "duty 1 fire\n", ping_every: forever)
    ann.play(100ms)
    post_burst("sensor", "fire", 1500)

    // Her lines may arrive at any point in the writing of a batch, which takes her a second.
    ann.play(100ms * each(0..=10))
    ann.say("post fire mine\nack fire 1\n")
    ann.play(8600ms)
    expect ann.replies().map(line => line.words().get(1)) == ["hello", "duty", "post", "ack"]
  })
}

test "a waiting post outlasts its connection, and keeps its sender's name" {
  with_broker(() => {
    texts: List<Text> = each(["a"], ["a", "b", "c"])
    heard = while_ann_is_far_behind(() => {
      var sensor = Player("sensor", slow, texts.map(text => "post belt {text}\n").join(""))
      sensor.play(100ms)
      sensor.link.end(is_reset: each(true, false))
      expect send_hello("again", "hello sensor\npost belt late\n") == ""
    })

    expect heard == texts + ["late"]
    expect receive("again").contains("ok hello\nok post belt ")
  })
}

test "an officer whose own post waits is replaced just when their pings stop" {
  with_broker(silence: "2s", () => {
    heard = while_ann_is_far_behind(() => {
      since = checkpoint()
      var bob = Player("bob", slow, "duty 1 gas\npost belt a\npost belt b\n", ping_every: forever)
      bob.play(100ms)
      for _ in 0..each(0, 25) {
        bob.say("ping\n")
        bob.play(100ms)
      }

      expect bob.count("ok p") == 0
      wait(1700ms)
      expect not since.was_logged("uncovered north")
      wait(400ms)
      expect since.was_logged("uncovered north")
    })

    expect heard == ["a", "b"]
  })
}

test "an officer who closes while their own post waits is replaced at once" {
  with_broker(() => {
    var bob = Player("bob", slow, "duty 1 gas\npost belt a\n{"ping\n".repeat(each(0, 15_000))}")
    is_reset = each(true, false)
    heard = while_ann_is_far_behind(() => {
      since = checkpoint()
      bob.play(100ms)
      expect bob.unsent.is_empty()
      bob.link.end(is_reset)
      wait(200ms)
      expect since.was_logged("uncovered north")
    })

    expect heard == ["a"]
    if not is_reset { expect bob.link.read().contains("ok post belt") }
  })
}

test "a waiting post is delivered after `bye too-slow`, but nothing behind it is" {
  set_time_limit(120s)
  with_broker(() => {
    staff([("ann", "1 gas")])
    post_burst("burst", "north", 600)
    var desk = Player("desk", slow, "listen belt\npost north a\npost south b\nduty 1 fire\n")
    desk.play(100ms)
    connect("sensor")
    for _ in 0..14 { _ = flood("sensor", 500) }

    // It may read its goodbye, or have its connection break first.
    if each(true, false) {
      var output = desk.link.read()
      while not output.ends_with("bye too-slow\n") { output.add(desk.link.read(1 << 20)) }
    } else {
      desk.link.end(is_reset: true)
    }

    close("ann")
    wait(5s)
    expect send("cat", "hello cat\n")
      == "uncovered north 602\nuncovered south 1\nuncovered belt 7001\nok hello\n"
  })
}

test "posts that wait for a stuck officer go on when their channel is taken" {
  with_broker(channels: "north gas 2s\nhoist shaft\n", () => {
    var ann = Player("ann", slow, "duty 2 gas shaft\n")
    ann.play(100ms)
    post_burst("burst", "north", 600)
    connect("s")
    expect send("s", "post north mine\n") == ""
    wait(2s)
    staff([("bob", "1 gas")])

    output = write_bytes_until("bob", "take north\n", 5s, reply => reply.bytes().contains(" 601 "))
    alarms =
      output.bytes().utf8_lossy().lines().filter(line => line.cut(' ').0 is "open" | "message")
    expect alarms.filter_map(line => line.words().get(2)?.to_int())
      == List.filled_by(601, at => at + 1)
    expect receive("s").cut_text("ok post north ").1?.contains(" bob\n") == true
  })
}
