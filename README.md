# No Channel Left Unwatched

A mine's message broker, which keeps one qualified officer responsible for every safety channel. It
numbers each message, copies it to the channel's listeners, and marks the officer's copy. When an
officer takes a break, leaves or vanishes, it reshuffles channels along the shortest chain that
restores coverage. If there's no such chain, it tells everyone. On a channel with a time, each
message is an alarm, which stays open until the officer acknowledges it.

It has no sign-in and saves nothing, so run it on a trusted network. See [NOTES.md](NOTES.md).

## Running it

    stet build
    tmp/main --listen 127.0.0.1:9000 --channels mine.channels --silence 10m

Each line of [the channels file](mine.channels) has a channel and the qualification that it needs,
and may end with a time from 1s to 24h, which makes its messages alarms. A client that sends no line
for the time of `--silence` counts as gone. That's 10s unless you set it, and the 10m above is for
typing by hand. The log, on standard error, has every handover, unless whatever reads it falls 1 MB
behind. Lines are then dropped, so as not to hold up alarms.

Connect with any TCP client, such as `nc 127.0.0.1 9000`. Here is ann's side of a shift change:

    > hello ann
    uncovered gas-north 1
    uncovered gas-south 1
    uncovered fire 1
    uncovered hoist 1
    ok hello
    > duty 1 fire
    covered fire 1 ann
    ok duty 1
    > post fire smoke at belt 2
    message fire 1 responsible ann smoke at belt 2
    ok post fire 1 ann
    > break
    ok break

She stays responsible until someone else sends `hello bob` and `duty 2 fire`. Then she gets:

    handover fire 2 ann bob
    relieved

Now say that the file has `fire fire 30s`, and ann doesn't acknowledge her alarm. If bob is on duty
with room to spare, he takes it over after 30 seconds. Here is his side:

    overdue fire 1 ann
    handover fire 2 ann bob
    open fire 1 ann ann smoke at belt 2
    > ack fire 1
    ok ack fire 1
    > open fire
    ok open fire 0

## The protocol

Both sides send lines of UTF-8. Each command gets one reply, `ok …` or `error CODE`, after any other
lines that it causes.

| Command | What it does | Reply |
|-|-|-|
| `hello NAME` | Comes first. Shows each channel's coverage, and whether it's overdue | `ok hello` |
| `status` | Shows that again | `ok status` |
| `ping` | Keeps a quiet client connected | `ok ping` |
| `listen CHANNEL` | Asks for copies of its messages, from number N | `ok listen CHANNEL N` |
| `unlisten CHANNEL` | Stops those copies | `ok unlisten CHANNEL` |
| `post CHANNEL TEXT` | Sends a message. OFFICER is `-` if nobody is responsible | `ok post CHANNEL N OFFICER` |
| `recent CHANNEL` | Shows its last 100 messages, to catch up on taking over | `ok recent CHANNEL` |
| `open CHANNEL` | Shows its open alarms, oldest first | `ok open CHANNEL COUNT` |
| `ack CHANNEL N` | Closes its open alarms up to N. Only its present officer may | `ok ack CHANNEL N` |
| `take CHANNEL` | Makes an officer on duty responsible for an overdue channel | `ok take CHANNEL` |
| `duty LIMIT QUALIFICATION…` | Goes on duty, or back on after a break. COUNT is how many channels the officer is qualified for | `ok duty COUNT` |
| `break` | Asks to go off duty as soon as others can cover the officer's channels | `ok break` |
| `stay` | Takes that request back | `ok stay` |
| `quit` | Leaves at once, even if that uncovers a channel | `ok quit` |

Every client is sent the first three lines below whenever a channel changes hands. Their N is the
number of the first message that they apply to.

| The broker sends | Meaning |
|-|-|
| `covered CHANNEL N OFFICER` | The officer is responsible |
| `handover CHANNEL N FROM TO` | FROM is responsible for the messages before N, and TO from there on |
| `uncovered CHANNEL N` | Nobody is responsible, and no reshuffle can change that |
| `message CHANNEL N responsible SENDER TEXT` | The officer's copy, which comes without a `listen` |
| `message CHANNEL N copy SENDER TEXT` | Any other listener's copy |
| `past CHANNEL N OFFICER SENDER TEXT` | One of the messages that `recent` shows |
| `open CHANNEL N OFFICER SENDER TEXT` | An open alarm, and whom it was marked for, or `-` |
| `missed CHANNEL FIRST LAST` | These alarms are open too, but are older than the 1,000 whose text is kept |
| `acked CHANNEL N OFFICER` | An `ack` closed something. It goes to the listeners, or to everyone if the channel was overdue |
| `overdue CHANNEL N OFFICER` | The officer's time has run out, and N is the oldest open alarm. It goes to everyone |
| `relieved` | Your break has begun. You're off duty, and still connected |
| `bye WHY` | The connection is ending: `silent`, `too-slow`, `shutdown`, `full`, or `too-long` for a first line |

The errors are `bad-command`, `bad-message`, `too-long`, `name-taken`, `no-such-channel`,
`already-on-duty`, `not-on-duty`, `no-acks` (the channel has no time), `not-responsible`,
`no-such-message`, `not-overdue`, `already-responsible`, `not-qualified` and `at-limit`. Only an
error on the first line closes the connection.

A `hello` whose name is taken waits for it, and never displaces its holder. It waits for up to 2
seconds, not counting any time that a post under that name waits for an officer. If it gets the
name, it goes on as usual, with the lines behind it. Otherwise it gets `error name-taken`, and those
lines are lost. There's no limit on the hellos that wait for one name, and each keeps one of the
2,000 places for clients. **With a long `--silence` they can fill those places.** Behind a stuck
officer, a sensor that connects twice a second takes 20 by default, but 1,200 with `--silence 10m`.

**An alarm stays open until its channel's officer acknowledges it.**
- Whoever gets a channel is sent its `missed` and `open` lines unasked, after the notices and before
  its next message. Nothing is numbered or marked again.
- A channel is *overdue* once it has had an open alarm for its whole time, with the same officer and
  no `ack` that closed anything. It stays so until such an `ack`, or until it changes hands. The new
  officer's time starts at the handover, however long their `open` lines take to read.
- An officer may answer each alarm with its own `ack`, or many with one. Her one `ack` for each
  alarm isn't slowed to the *pace* of other lines, which is 200 a second after a burst of 1,000.
- An `ack` never waits for a listener. A client that's far behind, as described below, may miss an
  `acked` line, but only if a later one for that channel follows it. No other line is skipped or
  reordered.
- An overdue channel's officer waits for a break, whatever `stay` says, and is relieved as soon as
  others can cover all their channels. Until then they stay responsible.
- **Another officer on duty can step in with `take CHANNEL`,** and is responsible for the overdue
  channel at once. It's a handover like any other, so its alarms stay open until the taker
  acknowledges them. The old officer stays on duty with their other channels, and stops waiting for
  a break, unless they asked for one or have another overdue channel.
- A `take` is refused, and changes nothing, with the first of these that applies: `bad-command`,
  `no-such-channel`, `not-on-duty`, `not-overdue` (also for a channel that has no time or is
  uncovered), `already-responsible`, `not-qualified` and `at-limit`. So an officer who may have to
  step in should go on duty with room to spare.
- **An `ack` waits behind its officer's own waiting post,** and the clock runs meanwhile. So an
  officer should post on another connection.

**In a storm of alarms, the senders are slowed.** A post waits, unnumbered and unanswered, while an
officer on duty who would be sent it is *far behind*, which is 200 lines waiting at the broker. It
goes on when they catch up or go off duty, even if its sender has gone.
- The sender's later lines wait behind it, and waiting senders take turns, one post each. A post
  that would pass an older one already waits at 100 lines, so that the oldest always gets its turn.
- The sender is still sent its messages and notices. If it's off duty, the wait isn't its silence.
- A listener who is off duty slows nobody, and is dropped at 5,000 lines.
- An officer counts as having stopped reading if their system takes nothing more for the rest of
  their `--silence`. It takes data in steps, so read at least 1 MB in each `--silence`, which is 100
  KB a second by default, and ping several times in it. A receive buffer of over 8 MB needs more.
  With `--silence 2s`, 64 KB a second was enough with a small buffer, and 250 KB with one of 3 MB.
- A stuck officer holds up a post for at most `--silence`, and is then replaced. One who reads
  slowly can hold it up for longer: until they've read what was ahead of it, and one post of each
  sender.

**A client's lines don't wait for it to catch up on its reading,** on duty or off. They're carried
out in order, and each reply follows what was already waiting for the client. These can still delay
a line, and with it all the lines behind it:
- The pace, unless it's an officer's one `ack` for an alarm.
- A post's wait for an officer who is far behind. That may be its own sender, whose unread replies
  count too.
- A `status`, `recent` or `open` waits if the client's waiting replies come to 256 KB more than its
  waiting messages and notices. It goes on once the client has read what was already being written.
  So a client that asks for megabytes of replies should raise its alarms on another connection.
- Other clients' commands, which take turns with it. While a client's connection is full, the broker
  also takes up to 0.1 s to notice its next line.

**If you write a sender, rely on a post only once you've read its `ok post`.** It then has its
number, and is queued for OFFICER and every listener. That doesn't say that anyone has read it, and
if OFFICER is `-`, nobody is responsible for it. If the connection ends before that reply, the post
may or may not have been delivered, so send it again and accept a repeat. The broker tries to
deliver the posts that had reached it, within the limits in NOTES.md, but closing with replies
unread lets your own system drop what it hasn't sent yet, which is more in a storm. To leave safely,
send `quit` and read up to `ok quit`. Otherwise the name stays taken until your posts are delivered,
which can be longer than your next `hello` waits.

## How sure it is

**Proved of who watches what,** for any channels and officers:
- Nobody has a channel beyond their qualifications or limit.
- A channel is uncovered only if no assignment could cover it along with those that are covered.
- When an officer leaves, only their own channels can be left uncovered, and everyone else stays on
  duty.
- When someone goes on duty, leaves or is relieved, other channels move only along chains. Each
  chain is the shortest at its turn, though the moves in all may not be the fewest. The search for
  chains always ends.
- When an officer is relieved, all that was covered stays covered. The reshuffle for a break
  succeeds just if the others can cover all of that. But a quicker search first rules out the breaks
  that have to wait, and its answer is kept until a newcomer could change it. That's only tested.

**Proved of messages and handovers,** from the broker's start until it stops:
- Every client has been sent who is responsible for each channel, or that it's uncovered.
- A handover falls between two messages, and its notice is sent between them. A client's copy of a
  message is marked `responsible` just if the channel's latest notice named that client.
- No message is marked for two officers, and a channel never gives a number to two messages.
- A message is sent once to the officer and to each listener, and to nobody else.
- A post to a channel that exists is either numbered or left waiting. When a waiting post goes on,
  it's numbered once, for whoever is responsible then, and stops waiting.
- A post is never numbered while an officer on duty who would be sent it has 200 items queued. It's
  held back on its turn only if such an officer has 100. An item is usually a line, but all of a
  channel's `open` lines are one, and what's already being written doesn't count. So an officer can
  be far more than 200 lines behind. The counting is only tested.
- An officer goes off duty at the moment that the broker decides to disconnect them.
- A command that's refused changes nothing, not even a clock.
- Nor does a command from a client that the broker has decided to disconnect. That leaves out a post
  that was already waiting, and those left over from a broken connection. It's only tested that
  `bye too-slow` stops the leftovers.

**Proved of alarms:**
- On a channel that has alarms, every message is one. Nothing closes an alarm but an `ack` from the
  channel's present officer, and that closes none beyond its number.
- That officer has been sent every open alarm: as a message, in an `open` line, or without its text
  in a `missed` line.
- A channel's clock is running, or has run out, just while it has an officer and an open alarm. It's
  always that officer's clock.
- Carrying out an `ack` or a `ping`, or sending an `error`, disconnects nobody and moves no channel,
  however far behind anyone is.
- Making a channel overdue, and relieving its officer, uncovers no channel.
- A `take` succeeds just if the channel is overdue, and the taker is another officer on duty who is
  qualified and under their limit. It moves that channel alone, and takes nobody off duty. The taker
  is sent its open alarms before any later message, and has the channel's whole time.

**Where the proofs stop:**
- "Sent" means recorded as queued for a client, and not that it arrived. The proofs cover which
  notices, messages and open alarms are sent. They don't cover any line's wording, a message's text
  or sender, or the replies, such as `ok post`.
- They promise nothing to a client once the broker has decided to disconnect it, and say little of
  when it may decide that. Any message or notice can be the one that drops an officer as too slow,
  even an `overdue`, and that can move or uncover their channels.
- They don't say how soon anything happens, or that a channel ever becomes overdue.
- They take the channels, times, qualifications and limits as the broker recorded them.
- They rely on the library to make each change whole or not at all, even if a run-time check fails.

**Only tested:**
- That each command does what the protocol says, including who listens and which error it gets, and
  that the lines are worded rightly. So it's tests that tie `duty`, `break`, `post` and `take` to
  the proved rules above. A model that tries every assignment checks the lines, and which channels
  move.
- That what's recorded as queued reaches the socket in order, even when clients race, and without
  waiting for the client's own waiting lines.
- That a break is given as soon as it can be, and in the order asked, and that an overdue officer
  waits for one, and stops waiting when their channel is taken.
- When a channel becomes overdue, including after a pause, and who is sent `overdue` and `acked`.
- Which `acked` lines a client may miss, and that neither they nor replies use up its 5,000 lines.
- Which alarms' texts are kept, and the order of a takeover's lines.
- Noticing that a client has closed, fallen silent or become too slow, including behind a backlog,
  on a slow link and after a pause of the broker.
- That a client's lines don't wait for its reading, however long a storm has lasted.
- That a waiting post is kept, and goes on promptly and in its turn.
- That an officer who reads and pings outlasts a storm or a long takeover, even if she sends an
  `ack` for each alarm, and that just those acks skip the pace.
- The pace, delivering the posts of a sender who has gone, and a `hello`'s wait for its name.
- Reading commands and the channels file, including which channels have alarms, and that the log has
  every handover.
- The largest sizes, on real sockets. With 500 channels and 2,000 officers, a reshuffle took about
  10 ms. Alarms wait their turn among commands, and a shift change should hold one up for at most
  6 s. One waited 2 s when 500 reliefs arrived at the same moment, and under 1 s behind 1,400
  newcomers who couldn't relieve any of 250 waiting officers.
  With 1,990 senders in a storm and an officer at 100 Mbit/s, a lone alarm waited 0.2 s.
  With 1,000 of the largest alarms open on each of 500 channels, the broker took 600 MB, and other
  clients waited at most 0.03 s while one officer took them all over. With short alarms, her 500,000
  acks took 4 s. With 1,900 listeners, though, each took 18 ms. When all 500 channels went overdue
  among 2,000 clients, the last was announced 0.2 s after its time. Among as many, a `take` took
  3 ms, and others waited up to 0.11 s while one officer took 497 channels in a row.

**Checked at run time:** indexes, lookups and arithmetic that aren't proved safe. A command that
fails such a check changes nothing, and ends only its own connection. But if disconnecting that
client, or any other, keeps failing too, the broker exits with 1. Both are tested by damaging its
state.

## The code

In src/, reshuffle.stet finds chains, and roster.stet keeps who watches what. Their lemmas are in
proofs/. shortage.stet finds why a break has to wait. feed.stet numbers a channel's messages, and
alarms.stet keeps its open alarms and its clock, which the task in overdue.stet runs. broker.stet
runs each command as one change, and puts the lines of lines.stet in the outboxes of outbox.stet.
Its claims use the terms in history.stet. It keeps waiting posts in waitlist.stet, and the task in
release.stet lets them go on. session.stet runs a connection: it gets its name from hello.stet,
sends the outbox, reads at the pace of inbox.stet, and is ended by silence.stet. The scripts in
test/ run the built broker.

The script in slow/ takes over a minute, so run it by hand, in an empty folder. Set PROGRAM to the
built broker's path and PORT to a free port.
