// A client's lines are slowed to the pace, apart from an officer's one ack for each alarm.
import server/scenarios { checkpoint, wait, write_bytes_until }
import ../clients { connect, staff }
import ../main { with_alarms, with_broker }
import ./players { Cast, Player, fast, slow }
import ./traffic { flood, marked_numbers, post_burst }

with scenarios

// With a name this long, 64 KB holds under 900 acks, which keeps these scenes small.
const gas = "gas".pad_end(64, 'x')

// Returns a cast of just ann, who has been sent 3,000 alarms as they were posted or in a takeover.
fn ann_with_alarms(is_takeover: Bool) -> Cast {
  var cast = Cast {}
  cast.join("ann", fast, if is_takeover { "" } else { "duty 1 gas\n" })
  cast.play(100ms)
  for n in 0..3 { cast.join("s{n}", fast, "post {gas} leak\n".repeat(1000)) }

  cast.play(300ms)
  if is_takeover { cast.at("ann").say("duty 1 gas\n") }
  cast.play(200ms)
  cast.players.retain((name, _) => name == "ann")
  cast
}

type AckOrder = oldest_first | newest_first | odd_ones_first

fn acks_for_all(order: AckOrder) -> Text {
  numbers = List.filled_by(3000, at => at + 1)
  sorted = match order {
    :oldest_first => numbers
    :newest_first => numbers.reversed()
    :odd_ones_first => numbers.sorted_by(number => 1 - number % 2)
  }

  sorted.map(number => "ack {gas} {number}\n").join("")
}

// What stands between an officer's acks and their being carried out, or their succeeding.
type Hitch = no_hitch | own_post_waits | own_lines_are_paced | channel_has_moved

// Has her acknowledge the latest alarm that she has read, ten times a second. With long lines, what
// would take an hour's storm takes a few seconds.
fn keep_acking(edit officer: Player, time: Duration) {
  officer.acks = :latest_alarm
  officer.ping_every = 100ms
  officer.ping_size = each(0, 4000)
  officer.play(time)
}

fn expect_no_open_alarms(edit officer: Player, channel: Str) {
  officer.ping_every = forever
  officer.say("open {channel}\n")
  officer.play(100ms)
  expect officer.lines.last() == "ok open {channel} 0"
}

test "a fast sender is slowed down, and loses nothing" {
  with_broker(() => {
    connect("sensor")
    since = checkpoint()
    for _ in 0..4 { expect flood("sensor", 399).count("ok post") == 399 }
    expect 2900 <= checkpoint().at - since.at < 3500
  })
}

test "an officer's other lines keep to the pace, and her acks use none of it" {
  with_broker("2s", "{gas} gas 10m\n", () => {
    var cast = ann_with_alarms(is_takeover: false)
    has_acked = each(true, false)
    if has_acked { cast.at("ann").say(acks_for_all(:oldest_first)) }
    line = each("stay\n", "ack {gas} 1\n")
    cast.at("ann").say(line.repeat(1500))
    cast.play(500ms)
    ann = cast.at("ann")
    expect 1000 <= ann.count("ok stay") + ann.count("ok ack") - 3000 * Int(has_acked) <= 1102
  })
}

test "acks keep to the pace if they aren't for alarms, or are from a client who is no officer" {
  (channel, first_lines) = each(("gas-south", "duty 2 gas\n"), ("fire", "listen fire\n"))
  with_alarms(() => {
    var cast = Cast {}
    cast.join("ann", fast, first_lines)
    cast.play(100ms)
    for n in 0..2 {
      cast.join("s{n}", fast, "post {channel} leak\n".repeat(1000))
    }

    cast.at("ann").acks = :each_alarm
    cast.play(200ms)
    if channel == "fire" { cast.at("ann").say("open fire\n".repeat(2)) }
    cast.play(500ms)
    expect 990 <= cast.at("ann").count("error") <= 1140
  })
}

test "an officer's acks keep to the pace if she has been sent no alarms" {
  with_broker("10m", "gas gas 60s\n", () => {
    staff([("ann", "1 gas")])
    since = checkpoint()
    acks = List.filled_by(2000, at => "ack gas {at + 1}\n").join("")
    replies = "error no-such-message\n".repeat(2000)
    output = write_bytes_until("ann", acks, 60s, so_far => so_far.bytes().size >= replies.size)
    expect output.bytes() == replies
    expect 4900 <= checkpoint().at - since.at < 5500
  })
}

test "however an officer acks each alarm, she stays on duty and her acks aren't slowed" {
  set_time_limit(120s)
  with_broker("2s", "{gas} gas 10m\nbelt fire\n", () => {
    var cast = ann_with_alarms(is_takeover: each(true, false))
    hitch = each(Hitch.all)
    match hitch {
      :no_hitch => {}
      :own_post_waits => {
        cast.join("bob", 100_000, "duty 1 fire\n")
        cast.play(100ms)
        post_burst("burst", "belt", 700)
        cast.at("ann").say("post belt mine\n".repeat(60))
      }
      :own_lines_are_paced => cast.at("ann").say("stay\n".repeat(1700))
      :channel_has_moved => {
        cast.join("bob", fast, "duty 1 gas\n")
        cast.play(100ms)
        cast.at("ann").say("break\nduty 1 fire\n")
      }
    }

    cast.at("ann").say(acks_for_all(each(AckOrder.all)))
    if hitch is :own_post_waits | :own_lines_are_paced {
      cast.play(3s)
      expect cast.at("ann").count("ok ack") == 0
      cast.play(3s)
    }

    cast.play(500ms)
    reply = if hitch is :channel_has_moved { "error not-responsible" } else { "ok ack" }
    expect cast.at("ann").count(reply) == 3000 and cast.at("ann").count("bye") == 0
  })
}

test "acks that wait their turn don't keep an officer responsible who has fallen silent" {
  with_broker("2s", "{gas} gas 10m\n", () => {
    var cast = ann_with_alarms(is_takeover: false)
    cast.at("ann").say("stay\n".repeat(1700) + acks_for_all(:oldest_first))
    cast.play(200ms)
    since = checkpoint()
    wait(1700ms)
    expect not since.was_logged("uncovered")
    wait(400ms)
    expect since.was_logged("uncovered")
  })
}

test "an officer who acks each alarm as she reads it outlasts a long storm or takeover" {
  set_time_limit(120s)
  with_broker("2s", "{gas} gas 10m\n", () => {
    is_takeover = each(true, false)
    var cast = Cast {}
    cast.join("ann", each(slow, fast), each("", "listen {gas}\n"))
    cast.at("ann").acks = :each_alarm
    if not is_takeover { cast.at("ann").say("duty 1 gas\n") }
    cast.play(100ms)
    for n in 0..2 { cast.join("s{n}", fast, "post {gas} leak\n".repeat(2000)) }

    cast.play(500ms)
    if is_takeover { cast.at("ann").say("duty 1 gas\n") }
    cast.play(8s)
    expect cast.at("ann").numbers("ok ack {gas}").last() == 4000
      and cast.at("ann").count("bye") == 0
  })
}

test "a storm doesn't leave an officer's acks to pile up" {
  with_alarms(silence: "2s", () => {
    var ann = Player("ann", slow, "duty 1 shaft\n")
    ann.play(100ms)
    post_burst("sensor", "hoist", 1500)
    keep_acking(edit ann, 9s)
    expect marked_numbers(ann.output()) == List.filled_by(1500, at => at + 1)
    expect ann.count("overdue") == 0
    expect_no_open_alarms(edit ann, "hoist")
  })
}

test "an officer's acks count while she's still reading what she took over" {
  with_alarms(silence: "2s", () => {
    post_burst("sensor", "hoist", 1000)
    var ann = Player("ann", slow, "duty 1 shaft\n")
    keep_acking(edit ann, 6s)
    expect ann.count("open hoist") == 1000 and ann.count("overdue") == 0
    expect ann.replies()[..2] == ["ok hello", "ok duty 1"]
    expect_no_open_alarms(edit ann, "hoist")
  })
}
