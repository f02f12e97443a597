// The state that all connections share. Each command is one change to it, made on a draft, so no
// other client sees it half done, and a panic leaves the state as it was.
import shared_state { SharedState, Table, Tx, Visitor }
import tasks
import ./alarms { Alarms }
import ./break_line { BreakLine }
import ./channels { Channel, are_distinct }
import ./command { Command, Refusal }
import ./feed { Delivery, Feed }
import ./history { are_marks_true, is_coherent, is_up_to_date, was_shown }
import ./lines { Lines, Notice, overdue_line }
import ./name { Name, names_in }
import ./outbox { Outboxes, Output, far_behind }
import ./reshuffle { keeps_covered }
import ./roster { Duty, Roster }
import ./waitlist { Post, Turn, Waitlist, passing_limit }

pub shared port Shared = SharedState<Broker>

const name_changed = tasks.Notify.new()

// Woken when the name is freed, and when a post under it starts or stops waiting.
pub fn name_changed_for(client: Name) -> tasks.Notify { name_changed.derive_from_text(client) }

// What's Frozen isn't copied by a change that leaves it alone.
pub type Broker {
  channels: Frozen<List<Name>>,  // In the roster's order.
  roster: Frozen<Roster>,
  break_line: BreakLine = BreakLine(),
  feeds: Table<Name, Feed>,
  alarms: Table<Name, Alarms>,  // For each channel that has a time.
  outboxes: Outboxes = Outboxes(),
  waitlist: Waitlist = Waitlist(),
}
  claim @channels.value.size == @roster.needs.size and are_indexed(@feeds, @channels.value)

  // Everyone has been told who is responsible for each channel, or that nobody is.
  claim every client: Name {
    if @outboxes.is_open(client) {
      is_up_to_date(@outboxes.history(client), @feeds, @roster.value)
    }
  }

  // In what any client is sent, each handover falls between two messages.
  claim every client: Name { is_coherent(@outboxes.history(client), client) }

  // No message has two responsible officers. Its feed records one or none, for good, and only that
  // officer's copy is marked.
  claim every client: Name { are_marks_true(@outboxes.history(client), client, @feeds) }
  claim every method {
    every channel: Name {
      if (old @feeds).get(channel) is some(earlier) {
        @feeds.get(channel) is some(later) and earlier.officers.is_prefix_of(later.officers)
      }
    }
  }

  // Every message of a channel that has a time is an alarm.
  claim every channel: Name {
    if @alarms.get(channel) is some(open) {
      @feeds.get(channel) is some(feed) and feed.next_number == open.next_number
    }
  }

  // Nothing but an ack closes an alarm. `run` and `acknowledge` say whose, and which alarms.
  claim every method except [run, acknowledge] {
    every channel: Name { @first_open(channel) == (old self).first_open(channel) }
  }

  // Whoever has gone, quit or fallen too far behind is off duty by the end of that same change.
  claim every pub method {
    if (old self).is_settled() { @is_settled() }
  }

  // By then, each officer has also been sent every open alarm of their channels, and is on the
  // clock for them.
  claim every pub method {
    if (old self).is_settled() and (old self).are_alarms_watched() { @are_alarms_watched() }
  }

spec fn Broker.is_settled(self) -> Bool {
  @outboxes.too_slow.is_empty() and every one: Name {
    if @roster.is_on_duty(one) { @outboxes.is_open(one) }
  }
}

// The alarms from this number on are open. It's none for a channel that has no time.
spec fn Broker.first_open(self, channel: Name) -> Int? { @alarms.get(channel)?.first_open }

spec fn Broker.is_responsible(self, channel: Name, client: Name) -> Bool {
  @feeds.get(channel) is some(feed) and @roster.officer_at(feed.position) == client
}

// The channel's officer is on the clock just if it has open alarms. They have been sent each of
// those, unless they've been told goodbye.
spec fn Broker.is_watched(self, channel: Name) -> Bool {
  open = @alarms.get(channel) else return true
  every one: Name {
    open.is_timing(one) == (@is_responsible(channel, one) and open.first_open < open.next_number)
      and if @is_responsible(channel, one) and @outboxes.is_open(one) {
        every number in open.first_open..open.next_number {
          was_shown(@outboxes.history(one), channel, number)
        }
      }
  }
}

spec fn Broker.are_alarms_watched(self) -> Bool {
  every channel: Name { @is_watched(channel) }
}

// If the channel has open alarms, its clock is at zero for this officer. Unless they've been told
// goodbye, they've been sent all those alarms after the first `known` entries of their history.
spec fn Broker.is_briefed(self, channel: Name, officer: Name, known: Int) -> Bool {
  open = @alarms.get(channel) else return true
  history = @outboxes.history(officer)
  if open.first_open < open.next_number {
    open.has_whole_time(officer)
      and if @outboxes.is_open(officer) {
        any at in 0..history.size {
          at >= known
            and history[at] is :open_alarms(on, first, last)
            and on == channel
            and first == open.first_open
            and last == open.next_number - 1
        }
      }
  }
}

// Whether a post to this channel would be sent to this client.
spec fn Broker.is_sent(self, channel: Name, client: Name) -> Bool {
  @feeds.get(channel) is some(feed)
    and (@roster.officer_at(feed.position) == client or feed.listeners.has(client))
}

// Each officer on duty who would be sent such a post has fewer than `limit` items waiting.
spec fn Broker.has_room(self, channel: Name, limit: Int) -> Bool {
  every one: Name {
    if @roster.is_on_duty(one) and @is_sent(channel, one) { @outboxes.backlog(one) < limit }
  }
}

// Since `earlier`, this channel has numbered one message, for its officer at that time.
spec fn Broker.has_numbered_one(self, channel: Name, earlier: Broker) -> Bool {
  earlier.feeds.get(channel) is some(before)
    and @feeds.get(channel) is some(after)
    and after.officers == before.officers + [earlier.roster.officer_at(before.position)]
}

// Each channel has one feed, which knows its position.
spec fn are_indexed(feeds: Table<Name, Feed>, channels: [Name]) -> Bool {
  (every at in 0..channels.size {
    feeds.get(channels[at]) is some(feed) and feed.position == at
  })
    and every channel: Name {
      if feeds.get(channel) is some(feed) { channels.get(feed.position) == channel }
    }
}

fn Broker.new(channels: [Channel]) -> Broker {
  proved require are_distinct(channels)
  claim result.is_settled() and result.are_alarms_watched()

  var feeds = Table<Name, Feed>(), timed = Table<Name, Alarms>()
  for position, channel in channels {
    invariant every at in 0..position {
      feeds.get(channels[at].name) is some(feed) and feed.position == at
    }

    invariant every name: Name {
      if timed.get(name) is some(open) {
        open.clock is :stopped and open.first_open == open.next_number
      }
    }

    invariant every name: Name {
      if feeds.get(name) is some(feed) {
        feed.position < position and channels[feed.position].name == name
      }
    }

    feeds.put(channel.name, Feed(position))
    if channel.ack_time is some(time) { timed.put(channel.name, Alarms(time)) }
  }

  Broker {
    channels: Frozen.of(channels.map(channel => channel.name)),
    roster: Frozen.of(Roster(channels.map(channel => channel.needs))),
    feeds,
    alarms: timed,
  }
}

fn Broker.visit_tables(edit self, edit visitor: Visitor) {
  claim if (old self).is_settled() { @is_settled() }  // The library calls this between changes.
  claim if (old self).are_alarms_watched() { @are_alarms_watched() }

  @break_line.visit_tables(edit visitor)
  @waitlist.visit_tables(edit visitor)
  @feeds.visit_with_rows(edit visitor, Feed.visit_tables)
  prove are_indexed(@feeds, @channels.value)  // Without this step, the proof needs a long search.
  @alarms.visit_with_rows(edit visitor, Alarms.visit_tables)
  @outboxes.visit_tables(edit visitor)
}

pub fn share(channels: [Channel]) -> SharedState<Broker> {
  proved require are_distinct(channels)

  shared_state.new(Broker(channels), Broker.visit_tables)
}

// Returns false if someone has that name who is connected, or whose post is still waiting.
pub fn Broker.connect(edit self, edit tx: Tx, client: Name) -> Bool {
  if @outboxes.has(client) or @is_waiting(client) { return false }
  board = @board()
  @outboxes.open(client)
  @outboxes.tell(edit tx, client, board.as_reply())
  @outboxes.tell(edit tx, client, Lines.plain("ok hello\n").as_reply())
  true
}

pub fn Broker.disconnect(edit self, edit tx: Tx, client: Name) {
  claim not @roster.is_on_duty(client)

  @outboxes.remove(client)
  tx.wake_all(name_changed_for(client))
  for channel in @feeds.keys_where((_, feed) => feed.listeners.has(client)) {
    @feeds.at_to_edit(channel).unlisten(client)
  }

  @end_duty(edit tx, client)
  @drop_slow_clients(edit tx)
}

// Takes a client off duty, and sends it nothing more. Returns false if it had already quit or been
// dropped.
pub fn Broker.hang_up(edit self, edit tx: Tx, client: Name) -> Bool {
  if not @outboxes.is_open(client) { return false }
  @outboxes.close(client)
  @end_duty(edit tx, client)
  @drop_slow_clients(edit tx)
  true
}

// Takes a client off duty, but goes on sending to it.
pub fn Broker.stand_down(edit self, edit tx: Tx, client: Name) {
  claim not @roster.is_on_duty(client)

  @end_duty(edit tx, client)
  @drop_slow_clients(edit tx)
}

// The same as `post_or_wait`, for a client that has hung up and so can't be told of a refusal.
pub fn Broker.post_or_wait_unanswered(edit self, edit tx: Tx, sender: Name, post: Post) {
  @post_or_wait(edit tx, sender, post) catch _ {}
}

// Lets a sender's waiting post go on. Returns false if it still has to wait.
pub fn Broker.release(edit self, edit tx: Tx, sender: Name) -> Bool {
  // It's numbered just as it stops waiting, and so only once.
  claim if result { not @is_waiting(sender) } else { identical(self, old self) }
  claim every channel: Name {
    if (old @waitlist).posts.get(sender)?.channel == channel {
      if result {
        @has_numbered_one(channel, old self)
      } else {
        not @has_room(channel, passing_limit)
      }
    }
  }

  post = copy @waitlist.posts.at(sender)
  if @must_wait(sender, post.channel) { return false }
  @waitlist.remove(sender)
  tx.wake_all(name_changed_for(sender))
  @post_now(edit tx, sender, post)
  true
}

// Gives up on a waiting post that failed a run-time check, and on its sender.
pub fn Broker.abandon(edit self, edit tx: Tx, sender: Name) {
  @waitlist.remove(sender)
  @waitlist.ask_for_round(edit tx)
  tx.wake_all(name_changed_for(sender))
  _ = @hang_up(edit tx, sender)
}

// Carries out a command. Its one reply follows whatever else it makes the broker send. A post may
// be left waiting, and the client's next command then has to wait too.
pub fn Broker.run(edit self, edit tx: Tx, client: Name, command: Command) fails Refusal {
  // Nothing is carried out for a client who has been told goodbye.
  claim if not (old @outboxes).is_open(client) { identical(self, old self) }

  // A command that's refused changes nothing, not even a clock.
  claim if fails { identical(self, old self) }

  // Alarms are closed only by their officer's ack, and only up to its number.
  claim every channel: Name {
    @first_open(channel) == (old self).first_open(channel)
      or (command is :ack(on, number)
        and on == channel
        and (old self).is_responsible(channel, client)
        and @first_open(channel) == number + 1)
  }

  // However far behind anyone is, an ack or a ping disconnects nobody and moves no channel.
  claim if command is :ack(_, _) | :ping and (old self).is_settled() {
    @outboxes.has_same_clients(old @outboxes) and identical(@roster, old @roster)
  }

  if not @outboxes.is_open(client) { return }

  reply = match command {
    :ping => "ping"
    :status => {
      @outboxes.tell(edit tx, client, @board().as_reply())
      "status"
    }
    :listen(channel) => {
      edit feed = @feeds.get_to_edit(channel) else fail Refusal.no_such_channel
      feed.listen(client)
      "listen {channel} {feed.next_number}"
    }
    :unlisten(channel) => {
      edit feed = @feeds.get_to_edit(channel) else fail Refusal.no_such_channel
      feed.unlisten(client)
      @waitlist.ask_for_round(edit tx)
      "unlisten {channel}"
    }
    :recent(channel) => {
      feed = @feeds.get(channel) else fail Refusal.no_such_channel
      past = Lines.plain(feed.recent.map(message => message.value).join(""))
      @outboxes.tell(edit tx, client, past.as_reply())
      "recent {channel}"
    }
    :post(channel, text) => return @post_or_wait(edit tx, client, Post { channel, text })
    :open(channel) => {
      count = @alarms_of(channel).open_count()
      @outboxes.tell(edit tx, client, @alarms.at(channel).show(channel).as_reply())
      "open {channel} {count}"
    }
    :ack(channel, number) => {
      @acknowledge(edit tx, client, channel, number)
      "ack {channel} {number}"
    }
    :take_channel(channel) => {
      @take_channel(edit tx, client, channel)
      "take {channel}"
    }
    :duty(limit, qualifications) => {
      duty = Duty { officer: client, limit, qualifications: Frozen.of(qualifications) }
      @start_duty(edit tx, duty)

      // The number of channels that they're qualified for lets an officer notice a typo.
      "duty {@roster.needs.count(need => qualifications.has(need))}"
    }
    :take_break => {
      if not @roster.is_on_duty(client) { fail Refusal.not_on_duty }
      @relieve(edit tx, copy @roster.value, [client])
      @break_line.set_asked(client, true)
      "break"
    }
    :stay => {
      if not @roster.is_on_duty(client) { fail Refusal.not_on_duty }
      @break_line.set_asked(client, false)
      @review_break(client)
      "stay"
    }
    :quit => {
      @end_duty(edit tx, client)
      "quit"
    }
  }

  // Whichever command it was, each officer has still been sent their open alarms.
  prove if (old self).are_alarms_watched() { @are_alarms_watched() }
  @outboxes.tell(edit tx, client, Lines.plain("ok {reply}\n").as_reply())
  if command is :quit { @outboxes.close(client) }
  @drop_slow_clients(edit tx)
}

pub fn Broker.refuse(edit self, edit tx: Tx, client: Name, refusal: Refusal) {
  // An error, such as the reply to an ack that came too late, disconnects nobody.
  claim @outboxes.has_same_clients(old @outboxes) and identical(@roster, old @roster)

  @outboxes.tell(edit tx, client, Lines.plain("error {refusal.code}\n").as_reply())
}

// Posts now if it can, and otherwise leaves the post waiting. While a round is due, a new post
// joins it, or it could take the room that others have waited for.
fn Broker.post_or_wait(edit self, edit tx: Tx, sender: Name, post: Post) fails Refusal {
  claim fails == not (old @feeds).has(post.channel)
  claim if fails { identical(self, old self) }
  claim if (old self).is_settled() { @is_settled() }
  claim if (old self).are_alarms_watched() { @are_alarms_watched() }

  // The post is either numbered or kept, and isn't kept without a reason.
  claim if succeeds {
    if identical(@waitlist.posts, old @waitlist.posts) {
      @has_numbered_one(post.channel, old self)
    } else {
      @waitlist.posts.get(sender) == post
        and identical(@feeds, old @feeds)
        and (@waitlist.is_due or not @has_room(post.channel, passing_limit))
    }
  }

  if not @feeds.has(post.channel) { fail Refusal.no_such_channel }
  if @waitlist.is_due or @must_wait(sender, post.channel) {
    @waitlist.add(sender, post)
    tx.wake_all(name_changed_for(sender))
  } else {
    @post_now(edit tx, sender, post)
  }
}

// Whether an officer on duty who would be sent a post to this channel is far behind.
fn Broker.must_wait(self, sender: Name, channel: Name) -> Bool {
  claim if result { not @has_room(channel, passing_limit) } else { @has_room(channel, far_behind) }

  limit = @waitlist.limit_for(sender)
  feed = @feeds.at(channel)
  watcher = @roster.watcher(feed.position)
  if watcher is some(officer) and @outboxes.backlog(officer) >= limit { return true }

  // The first test saves going through the whole roster for every post.
  names_in(feed.listeners).any(client => @outboxes.backlog(client) >= limit)
    and @roster.duties.any(duty => {
      feed.listeners.has(duty.officer) and @outboxes.backlog(duty.officer) >= limit
    })
}

fn Broker.post_now(edit self, edit tx: Tx, sender: Name, post: Post) {
  proved require @has_room(post.channel, far_behind)
  claim @has_numbered_one(post.channel, old self)
  claim if (old self).is_settled() { @is_settled() }
  claim if (old self).are_alarms_watched() { @are_alarms_watched() }

  reply = @number_and_send(edit tx, sender, post.channel, post.text)
  if @outboxes.is_open(sender) {
    @outboxes.tell(edit tx, sender, Lines.plain("ok {reply}\n").as_reply())
  }

  @drop_slow_clients(edit tx)
}

// Returns the reply, which tells the sender who is responsible, or that nobody is.
fn Broker.number_and_send(edit self, edit tx: Tx, sender: Name, channel: Name, text: Str) -> Text {
  // However many clients post, their messages can't pile up in an officer's outbox.
  proved require @has_room(channel, far_behind)
  claim @has_numbered_one(channel, old self)
  claim @outboxes.has_same_clients(old @outboxes)
  claim if (old self).are_alarms_watched() { @are_alarms_watched() }

  // The officer and each listener get the message once, under its number, and nobody else gets it.
  // Only the officer's copy is marked.
  claim if (old @feeds).get(channel) is some(posted) {
    officer = @roster.officer_at(posted.position)
    every one: Name {
      history = (old @outboxes).history(one)
      @outboxes.history(one)
        == if @outboxes.is_open(one) and (officer == one or posted.listeners.has(one)) {
          history + [:message(channel, posted.next_number, officer == one)]
        } else {
          history
        }
    }
  }

  edit feed = @feeds.at_to_edit(channel)
  watcher = @roster.watcher(feed.position)
  Delivery { number, recipients } = feed.publish(watcher)
  receipt = "{channel} {number} {watcher else "-"}"
  feed.remember(Frozen.of("past {receipt} {sender} {text}\n"))
  if edit @alarms.get_to_edit(channel) is some(open) {
    open.add("open {receipt} {sender} {text}\n", watcher)
  }

  is_alarm = @alarms.has(channel)
  marked = Lines.message(channel, number, is_marked: true, is_alarm, sender, text)
  unmarked = Lines.message(channel, number, is_marked: false, is_alarm, sender, text)
  for at, one in recipients {
    invariant @outboxes.has_same_clients(old @outboxes)
    invariant every client: Name {
      history = (old @outboxes).history(client)
      @outboxes.history(client)
        == if @outboxes.is_open(client)
            and recipients[..at].count(other => other.client == client) > 0 {
              history + [:message(channel, number, watcher == client)]
            } else {
              history
            }
    }

    prove recipients[..at].count(other => other.client == one.client) == 0
    @outboxes.tell(edit tx, one.client, if one.is_responsible { marked } else { unmarked })
  }

  "post {receipt}"
}

fn Broker.alarms_of(self, channel: Name) -> read Alarms fails Refusal {
  if not @feeds.has(channel) { fail Refusal.no_such_channel }
  @alarms.get(channel) else fail Refusal.no_acks
}

fn Broker.officer_of(self, channel: Name) -> Name? { @roster.watcher(@feeds.at(channel).position) }

fn Broker.acknowledge(edit self, edit tx: Tx, client: Name, channel: Name, number: Int)
    fails Refusal {
  claim if fails { identical(self, old self) } else { @outboxes.has_same_clients(old @outboxes) }
  claim if (old self).are_alarms_watched() { @are_alarms_watched() }
  claim @outboxes.too_slow == (old @outboxes).too_slow and identical(@roster, old @roster)
  claim succeeds
    == ((old self).is_responsible(channel, client)
      and (old @alarms).get(channel) is some(open)
      and number < open.next_number)
  claim every one: Name {
    before = (old self).first_open(one)
    @first_open(one)
      == if succeeds and one == channel and before is some(first) {
        max(first, number + 1)
      } else {
        before
      }
  }

  is_numbered = number < @alarms_of(channel).next_number
  if @officer_of(channel) != client { fail Refusal.not_responsible }
  if not is_numbered { fail Refusal.no_such_message }
  was_overdue = @alarms.at(channel).clock is :overdue(_)
  if not @alarms.at_to_edit(channel).close_through(number, client) { return }

  line = "acked {channel} {number} {client}"
  news = Lines.acked(channel, "{line}\n")
  tx.log_after_commit("announced {line}")
  if was_overdue {
    @outboxes.tell_everyone(edit tx, news)
    @review_break(client)
  } else {
    for listener in names_in(@feeds.at(channel).listeners) {
      invariant if (old self).are_alarms_watched() { @are_alarms_watched() }

      @outboxes.tell(edit tx, listener, news)
    }
  }
}

fn Broker.take_channel(edit self, edit tx: Tx, client: Name, channel: Name) fails Refusal {
  claim if fails { identical(self, old self) } else { @outboxes.has_same_clients(old @outboxes) }
  claim identical(@roster.duties, old @roster.duties)
  claim if (old self).are_alarms_watched() { @are_alarms_watched() }
  claim succeeds
    == ((old @alarms).get(channel)?.clock is some(:overdue(_))
      and not (old self).is_responsible(channel, client)
      and (old @feeds).get(channel) is some(taken)
      and (old @roster).can_take(taken.position, client))

  // That channel goes to the taker, and no other changes hands.
  claim if succeeds {
    every other: Name {
      every one: Name {
        @is_responsible(other, one)
          == if other == channel { one == client } else { (old self).is_responsible(other, one) }
      }
    }
  }

  // The taker is sent its open alarms afresh, before any more are posted, and has its whole time.
  claim if succeeds {
    @is_briefed(channel, client, (old @outboxes).history(client).size)
      and identical(@feeds, old @feeds)
  }

  feed = @feeds.get(channel) else fail Refusal.no_such_channel
  if not @roster.is_on_duty(client) { fail Refusal.not_on_duty }
  if @alarms.get(channel)?.clock is not some(:overdue(_)) { fail Refusal.not_overdue }
  if @officer_of(channel) == client { fail Refusal.already_responsible }

  var roster = copy @roster.value
  roster.reassign(feed.position, client)
  @adopt(edit tx, roster)
}

pub fn Broker.run_clocks(edit self, edit tx: Tx) {
  @mark_overdue(edit tx)
  @drop_slow_clients(edit tx)
}

// Counts the time since the last call, and tells everyone of the channels that it makes overdue.
// Their officers then wait for a break.
fn Broker.mark_overdue(edit self, edit tx: Tx) {
  claim @outboxes.has_same_clients(old @outboxes)
  claim every one: Name {
    if @roster.is_on_duty(one) { (old @roster).is_on_duty(one) }
  }

  claim if (old self).are_alarms_watched() { @are_alarms_watched() }

  // Being overdue never uncovers a channel.
  claim keeps_covered(@roster.plan, old @roster.plan)

  now = Clock.monotonic()
  var ran_out = List<(MonotonicTime, Name)>()
  for channel in @channels.value {
    invariant if (old self).are_alarms_watched() { @are_alarms_watched() }

    if @alarms.get(channel)?.clock is not some(:running(_, _, _)) { continue }
    if @alarms.at_to_edit(channel).run_clock(now) is some(at) { ran_out.push((at, channel)) }
  }

  if ran_out.is_empty() { return }
  ran_out.sort_by(((at, _)) => at)
  var text = "", not_in_line = Set<Name>()
  for (_, channel) in ran_out {
    open = @alarms.at(channel)
    :overdue(officer) = open.clock else panic("the clock of {channel} has just run out")
    line = overdue_line(channel, open.first_open, officer)
    text.add("{line}\n")
    tx.log_after_commit("announced {line}")
    if not @break_line.has(officer) { not_in_line.add(officer) }
  }

  @outboxes.tell_everyone(edit tx, Lines.plain(text))

  // Without this step, the proof needs a long search.
  prove if (old self).are_alarms_watched() { @are_alarms_watched() }
  @relieve(edit tx, copy @roster.value, not_in_line.keys())
}

fn Broker.start_duty(edit self, edit tx: Tx, take duty: Duty) fails Refusal {
  claim fails == (old @roster).is_on_duty(duty.officer)
  claim if fails { identical(self, old self) } else { @outboxes.has_same_clients(old @outboxes) }
  claim every one: Name {
    if @roster.is_on_duty(one) { one == duty.officer or (old @roster).is_on_duty(one) }
  }

  claim if (old self).are_alarms_watched() { @are_alarms_watched() }

  var roster = copy @roster.value
  if not roster.start_duty(duty) { fail Refusal.already_on_duty }

  // This is the only time to ask again, since nobody's leaving can make another officer spare.
  helped = @break_line.helped_by(roster.channels_for(duty.officer).value)
  @relieve(edit tx, roster, helped)
}

// Adopts a roster, after taking off it each of these officers, in order, who can be spared. The
// others wait in line for a break.
fn Broker.relieve(edit self, edit tx: Tx, take roster: Roster, officers: [Name]) {
  proved require roster.needs == @roster.needs
  claim @outboxes.has_same_clients(old @outboxes)
  claim every one: Name {
    if @roster.is_on_duty(one) { (old roster).is_on_duty(one) }
  }

  claim if (old self).are_alarms_watched() { @are_alarms_watched() }

  // A break never leaves a channel uncovered.
  claim keeps_covered(@roster.plan, (old roster).plan)

  var relieved = List<Name>()
  for officer in officers {
    invariant every one: Name {
      if roster.is_on_duty(one) { (old roster).is_on_duty(one) }
    }

    if roster.shortage_without(officer) is some(channels) {
      @break_line.keep_waiting(officer, channels)
    } else if roster.relieve(officer) {
      relieved.push(officer)
    } else {
      panic("{officer} can't be spared, though nothing is short")
    }
  }

  @adopt(edit tx, roster)
  for officer in relieved {
    @break_line.remove(officer)
    @outboxes.tell(edit tx, officer, Lines.plain("relieved\n"))
  }
}

fn Broker.end_duty(edit self, edit tx: Tx, client: Name) {
  claim @outboxes.has_same_clients(old @outboxes)
  claim every one: Name {
    @roster.is_on_duty(one) == (one != client and (old @roster).is_on_duty(one))
  }

  claim if (old self).are_alarms_watched() { @are_alarms_watched() }

  if not @roster.is_on_duty(client) { return }
  var roster = copy @roster.value
  roster.end_duty(client)
  @break_line.remove(client)
  @adopt(edit tx, roster)
}

// An officer stops waiting for a break once they have neither a request nor an overdue channel.
fn Broker.review_break(edit self, officer: Name) {
  is_overdue = @alarms.any((_, open) => open.clock is :overdue(one) and one == officer)
  if not is_overdue and not @break_line.has_asked(officer) { @break_line.remove(officer) }
}

// The only way that the roster changes. Everyone is told of each channel that changes hands, along
// with the number of the first message that the change applies to.
fn Broker.adopt(edit self, edit tx: Tx, take roster: Roster) {
  proved require roster.needs == @roster.needs
  claim identical(@roster.value, roster) and @outboxes.has_same_clients(old @outboxes)
  claim if (old self).are_alarms_watched() { @are_alarms_watched() }

  claim every channel: Name {
    every one: Name {
      if @is_responsible(channel, one) and not (old self).is_responsible(channel, one) {
        @is_briefed(channel, one, (old @outboxes).history(one).size)
      }
    }
  }

  notices = @changes_to(roster)
  @roster = Frozen.of(roster)
  @waitlist.ask_for_round(edit tx)
  if notices.is_empty() { return }
  @outboxes.tell_everyone(edit tx, Lines.news(notices))
  for notice in notices { tx.log_after_commit("announced {notice.line()}") }
  for at, notice in notices {
    invariant every channel: Name {
      if (old self).are_alarms_watched() {
        @is_watched(channel) or any later in notices[at..] { later.channel == channel }
      }
    }

    invariant every one: Name {
      @outboxes.history(one).size >= (old @outboxes).history(one).size
    }

    invariant every done in notices[..at] {
      if done.taker is some(one) {
        @is_briefed(done.channel, one, (old @outboxes).history(one).size)
      }
    }

    @hand_over_alarms(edit tx, notice)
  }
}

fn Broker.hand_over_alarms(edit self, edit tx: Tx, notice: Notice) {
  proved require @feeds.get(notice.channel) is some(feed)
    and notice.taker == @roster.officer_at(feed.position)
  claim @outboxes.has_same_clients(old @outboxes)
  claim every channel: Name {
    if channel == notice.channel or (old self).is_watched(channel) { @is_watched(channel) }
  }

  claim every one: Name {
    (old @outboxes).history(one).is_prefix_of(@outboxes.history(one))
  }

  claim every channel: Name {
    channel == notice.channel or identical(@alarms.get(channel), (old @alarms).get(channel))
  }

  claim if notice.taker is some(one) {
    @is_briefed(notice.channel, one, (old @outboxes).history(one).size)
  }

  edit open = @alarms.get_to_edit(notice.channel) else return
  was_overdue = open.clock is :overdue(_)
  open.restart_clock(notice.taker)
  if notice.taker is some(officer) and open.open_count() > 0 {
    @outboxes.tell(edit tx, officer, open.show(notice.channel))
  }

  if was_overdue and notice.giver is some(officer) { @review_break(officer) }
}

fn Broker.changes_to(self, roster: Roster) -> List<Notice> {
  claim every notice in result {
    @feeds.get(notice.channel) is some(feed)
      and notice.number == feed.next_number
      and notice.giver == @roster.officer_at(feed.position)
      and notice.taker == roster.officer_at(feed.position)
      and notice.giver != notice.taker
  }

  claim every at in 0..@channels.value.size {
    @roster.officer_at(at) == roster.officer_at(at)
      or any notice in result { notice.channel == @channels.value[at] }
  }

  var notices = List<Notice>()
  for position, channel in @channels.value {
    giver = @roster.watcher(position)
    taker = roster.watcher(position)
    if giver != taker {
      notices.push(Notice { channel, number: @feeds.at(channel).next_number, giver, taker })
    }
  }

  notices
}

// Says who is responsible for each channel, the number of its next message, and if it's overdue.
fn Broker.board(self) -> Lines {
  claim result.meaning is :news(all)
    and all.size == @channels.value.size
    and every at in 0..all.size {
      all[at].channel == @channels.value[at]
        and all[at].giver is none
        and all[at].taker == @roster.officer_at(at)
        and @feeds.get(all[at].channel) is some(feed)
        and all[at].number == feed.next_number
    }

  var notices = List<Notice>()
  for position, channel in @channels.value {
    number = @feeds.at(channel).next_number
    overdue = if @alarms.get(channel) is some(open) { open.overdue_number() } else { none }
    notices.push(Notice { channel, number, giver: none, taker: @roster.watcher(position), overdue })
  }

  Lines.news(notices)
}

// Takes them off duty now, since their own tasks are likely to be stuck in a write. The news of
// that may fill more outboxes.
fn Broker.drop_slow_clients(edit self, edit tx: Tx) {
  claim @outboxes.too_slow.is_empty()
  claim if (old @outboxes).too_slow.is_empty() {
    @outboxes.has_same_clients(old @outboxes) and identical(@roster, old @roster)
  }

  claim if (old self).are_alarms_watched() { @are_alarms_watched() }
  claim every one: Name {
    if @roster.is_on_duty(one) {
      (old @roster).is_on_duty(one) and @outboxes.is_open(one) == (old @outboxes).is_open(one)
    }
  }

  if @outboxes.too_slow.is_empty() { return }
  loop {
    clients = @outboxes.close_full(edit tx)
    if clients.is_empty() { return }
    for at, client in clients {
      invariant every one: Name {
        if @roster.is_on_duty(one) {
          (old @roster).is_on_duty(one)
            and (clients[at..].has(one) or @outboxes.is_open(one) == (old @outboxes).is_open(one))
        }
      }

      @end_duty(edit tx, client)
    }
  }
}

pub fn Broker.is_on_duty(self, client: Name) -> Bool { @roster.is_on_duty(client) }

pub fn Broker.has_clocks(self) -> Bool { not @alarms.is_empty() }

pub fn Broker.has_output(self, client: Name) -> Bool { @outboxes.has_output(client) }

pub fn Broker.has_replies(self, client: Name) -> Bool { @outboxes.has_replies(client) }

pub fn Broker.has_many_replies(self, client: Name) -> Bool { @outboxes.has_many_replies(client) }

pub fn Broker.take_output(edit self, edit tx: Tx, client: Name) -> Output {
  if @outboxes.backlog(client) >= passing_limit { @waitlist.ask_for_round(edit tx) }
  @outboxes.take_output(client)
}

// Whether a post of this client's is waiting.
pub fn Broker.is_waiting(self, client: Name) -> Bool { @waitlist.posts.has(client) }

pub fn Broker.is_round_due(self) -> Bool { @waitlist.is_due }

pub fn Broker.start_round(edit self) -> List<Turn> { @waitlist.start_round() }
