# No Channel Left Unwatched

This is a message broker for a mine. Many people may listen to a safety channel, such as gas or
fire, and the broker keeps one qualified officer responsible for it. When an officer takes a break,
leaves or vanishes, the broker moves channels between the others, along the shortest chain that
covers them again. If that can't be done, it tells everyone.

On a channel that has a time, each message is an *alarm*, which stays open until the officer
acknowledges it. If that takes too long, everyone is told, and another officer can step in.

The broker has no sign-in and saves nothing, so run it on a trusted network, and read
[what can still go wrong](#what-can-still-go-wrong).

## From the start to an acknowledged alarm

Build the broker and start it:

    stet build
    tmp/main --listen 127.0.0.1:9000 --channels mine.channels --silence 10m

The file [mine.channels](mine.channels) lists the channels, and gives fire's officer five minutes
for an alarm. A client that sends nothing for the time of `--silence` counts as gone. That's
normally 10 seconds, which is too short for typing by hand.

In a second terminal, run `nc 127.0.0.1 9000`, and type what follows each `>`. Here ann goes on duty
for at most one channel, with the qualification `fire`:

    > hello ann
    uncovered gas-north 1
    uncovered gas-south 1
    uncovered fire 1
    uncovered hoist 1
    ok hello
    > duty 1 fire
    covered fire 1 ann
    ok duty 1

In a third terminal, connect in the same way, and raise an alarm as bob:

    > hello bob
    uncovered gas-north 1
    uncovered gas-south 1
    covered fire 1 ann
    uncovered hoist 1
    ok hello
    > post fire smoke at belt 2
    ok post fire 1 ann

It reaches ann as message 1. She acknowledges it, and then asks for a break:

    message fire 1 responsible bob smoke at belt 2
    > ack fire 1
    ok ack fire 1
    > break
    ok break

She stays responsible until someone can relieve her, as bob now does:

    > duty 1 fire
    handover fire 2 ann bob
    ok duty 1

## What is proved, and what is only tested

These rules are proved, for any channels, officers and commands:
- Nobody has a channel beyond their qualifications or limit.
- A channel is uncovered only if no assignment could cover it along with those that are covered.
  Every client is sent who is responsible for each channel, or that nobody is.
- When an officer leaves, only their own channels can be left uncovered. Giving a break, or making a
  channel overdue, uncovers none.
- A reshuffle moves channels only along chains, and always ends. Each chain is the shortest at its
  turn, though the moves in all may not be the fewest.
- No message is marked for two officers. A handover's notice is sent between two messages, and a
  client's copy is marked just if the latest notice named that client.
- A message has a number of its own, and is sent once to the officer and to each listener, and to
  nobody else. A post to a channel that exists is either numbered or left waiting, and is numbered
  once when it goes on.
- A post isn't numbered while an officer on duty who would be sent it has 200 items queued, and
  isn't held back on its turn unless one has 100. An item is usually a line, but may be many, and
  counting them is only tested.
- Only an `ack` from the channel's officer closes an alarm, and it closes none beyond its number.
  That officer has been sent every open alarm, or at least its number, and the channel's clock runs
  against them alone.
- A `take` succeeds just if the channel is overdue, and the taker is another officer on duty who is
  qualified and has room. It moves only that channel, and gives the taker its open alarms and its
  whole time.
- A refused command changes nothing. Carrying out an `ack` or a `ping`, or sending an `error`,
  disconnects nobody and moves no channel.
- Once the broker decides to disconnect a client, that client is off duty and its commands do
  nothing. This leaves out a post that was already waiting, and those left on a broken connection.

In those rules, "sent" means queued for a client, and not that it arrived. The proofs promise
nothing to a client that is being disconnected, and any message or notice can be the one that drops
an officer as too slow, which may uncover a channel. They take the channels and duties as the broker
recorded them, and rely on the library to make each change whole or not at all.

These things are only tested:
- Tests check that commands and the channels file are read rightly, that each command calls on the
  proved rules, and that every line has the right wording, text and readers.
- They check that a break is given as soon as it can be, and in its turn, against a model that tries
  every assignment.
- They check everything about time: when a channel becomes overdue, when a client counts as silent
  or too slow, the pace, and how long a post or a `hello` waits.
- They check that lines reach the socket in order, which `acked` lines may be skipped, that an
  officer who reads and pings outlasts a storm, and that a departed sender's posts are delivered.
- Scripts run the largest sizes on real sockets. With 500 channels and 2,000 officers, a reshuffle
  took about 10 ms. A shift change should hold up an alarm for at most 6 s, and 500 reliefs at once
  took 2 s. With 1,000 of the largest alarms open on every channel, the broker took 600 MB. An
  officer's 500,000 acks took 4 s, though with 1,900 listeners each took 18 ms.

Indexes, lookups and arithmetic that aren't proved safe are checked as the broker runs. A command
that fails such a check changes nothing, and ends only its own connection.

## What can still go wrong

An alarm can be lost or go unanswered:
- Anyone who can connect can go on duty, take an overdue channel and close its alarms, since
  officers are believed about their qualifications.
- A restart forgets the open alarms, and doesn't say so. The log doesn't have their texts.
- On a channel with no time, a message for an officer who has vanished isn't sent to their
  successor, who has to ask for `recent`. In mine.channels, only fire has a time.
- A chattering sensor can erase an alarm that nobody has seen, since a channel keeps the texts of
  only its latest 1,000.
- An alarm may never be overdue if its channel keeps changing hands, which resets the clock.
- An uncovered channel's alarm is never overdue, so nobody can take it.
- A sensor that connects for each alarm can lose one, if its last connection still has its name.
- Such a sensor's alarms can also be numbered out of order, so that an old reading looks new.

The wrong officer can be responsible:
- An officer who is at their limit can't `take` a channel, even if a colleague could have one of
  theirs. So anyone who may have to step in should go on duty with room to spare.
- A break can hand channels to an officer who is overdue.
- A break can also hand them to an officer who has vanished unnoticed.
- An officer can be relieved for an alarm that hasn't reached them yet, since the clock starts at
  the handover, however long the open alarms take to read.
- An officer can be relieved for posting to a stuck colleague, since their `ack` waits behind that
  post while the clock runs. So an officer should post on another connection, above all in bulk.

One client can get in another's way:
- A stuck officer delays other officers' alarms, on any channel that the stuck one listens to.
- After a drop that the broker hasn't noticed, an officer can't get their name back until
  `--silence` has passed, and the dead connection stays responsible.
- Listeners can fill the 2,000 places for clients, and shut officers out. So can hellos that wait
  for a name. Behind a stuck officer, a sensor that connects twice a second takes 20 by default, and
  1,200 with `--silence 10m`.
- A client's short unread replies are limited only by the pace and `--silence`, and so can use much
  memory.

## Reference

[NOTES.md](NOTES.md) has the rules that must always hold, and the limits and finer rules that aren't
given here.

Each line of the channels file has a channel, the qualification that it needs, and perhaps a time
from 1s to 24h. The log goes to standard error, and has every handover. If whatever reads it falls
1 MB behind, lines are dropped so as not to hold up alarms.

### Commands

Both sides send lines of UTF-8. Each command gets one reply, `ok …` or `error CODE`, after any other
lines that it causes.

| Command | What it does | Reply |
|-|-|-|
| `hello NAME` | Comes first. Shows each channel's coverage, and whether it's overdue | `ok hello` |
| `status` | Shows that again | `ok status` |
| `ping` | Keeps a quiet client connected | `ok ping` |
| `listen CHANNEL` | Asks for copies of its messages, from number N | `ok listen CHANNEL N` |
| `unlisten CHANNEL` | Stops those copies | `ok unlisten CHANNEL` |
| `post CHANNEL TEXT` | Sends a message. OFFICER is `-` if nobody is responsible | `ok post CHANNEL N OFFICER` |
| `recent CHANNEL` | Shows its last 100 messages, to catch up on taking over | `ok recent CHANNEL` |
| `open CHANNEL` | Shows its open alarms, oldest first | `ok open CHANNEL COUNT` |
| `ack CHANNEL N` | Closes its open alarms up to N. Only its present officer may | `ok ack CHANNEL N` |
| `take CHANNEL` | Makes an officer on duty responsible for an overdue channel | `ok take CHANNEL` |
| `duty LIMIT QUALIFICATION…` | Goes on duty, or back on after a break. COUNT is how many channels the officer is qualified for | `ok duty COUNT` |
| `break` | Asks to go off duty as soon as others can cover the officer's channels | `ok break` |
| `stay` | Takes that request back | `ok stay` |
| `quit` | Leaves at once, even if that uncovers a channel | `ok quit` |

### What the broker sends

Every client is sent the first three lines below whenever a channel changes hands. Their N is the
number of the first message that they apply to.

| The broker sends | Meaning |
|-|-|
| `covered CHANNEL N OFFICER` | The officer is responsible |
| `handover CHANNEL N FROM TO` | FROM is responsible for the messages before N, and TO from there on |
| `uncovered CHANNEL N` | Nobody is responsible, and no reshuffle can change that |
| `message CHANNEL N responsible SENDER TEXT` | The officer's copy, which comes without a `listen` |
| `message CHANNEL N copy SENDER TEXT` | Any other listener's copy |
| `past CHANNEL N OFFICER SENDER TEXT` | One of the messages that `recent` shows |
| `open CHANNEL N OFFICER SENDER TEXT` | An open alarm, and whom it was marked for, or `-` |
| `missed CHANNEL FIRST LAST` | These alarms are open too, but are older than the 1,000 whose text is kept |
| `acked CHANNEL N OFFICER` | An `ack` closed something. It goes to the listeners, or to everyone if the channel was overdue |
| `overdue CHANNEL N OFFICER` | The officer's time has run out, and N is the oldest open alarm. It goes to everyone |
| `relieved` | Your break has begun. You're off duty, and still connected |
| `bye WHY` | The connection is ending: `silent`, `too-slow`, `shutdown`, `full`, or `too-long` for a first line |

The errors are `bad-command`, `bad-message`, `too-long`, `name-taken`, `no-such-channel`,
`already-on-duty`, `not-on-duty`, `no-acks` (the channel has no time), `not-responsible`,
`no-such-message`, `not-overdue`, `already-responsible`, `not-qualified` and `at-limit`. Only an
error on the first line closes the connection.

### Names

A `hello` whose name is taken waits for up to 2 seconds, not counting any time that a post under
that name waits, and never displaces the holder. If it doesn't get the name, it gets
`error name-taken`, and the lines behind it are lost. Any number of hellos may wait, and each keeps
one of the places for clients.

### Alarms

Whoever gets a channel is sent its `missed` and `open` lines, after the notices. Nothing is numbered
or marked again. An officer may answer each alarm with its own `ack`, or many with one.

A channel is *overdue* once it has had an open alarm for its whole time, with the same officer and
no `ack` that closed anything. It stays so until such an `ack`, or until it changes hands. Meanwhile
its officer stays responsible but waits for a break, whatever `stay` says.

A `take` is a handover like any other, and the old officer stays on duty with their other channels.
It's refused with the first of these that applies: `bad-command`, `no-such-channel`, `not-on-duty`,
`not-overdue` (also for a channel that has no time or is uncovered), `already-responsible`,
`not-qualified` and `at-limit`.

### Storms and slow readers

The *pace* of a client's lines is 200 a second, after a burst of 1,000. An officer's one `ack` for
each alarm skips it.

A client is *far behind* when 200 lines are waiting for it at the broker. It may then miss an
`acked` line, but only if a later one for that channel follows. No other line is skipped or
reordered. A listener who is off duty slows nobody, and is dropped at 5,000 lines.

A post waits, unnumbered and unanswered, while an officer on duty who would be sent it is far
behind, even if that's its sender. It goes on when they catch up or go off duty, even if its sender
has gone. Waiting senders take turns, one post each, and a post that would pass an older one already
waits at 100 lines. A waiting sender is still sent its messages and notices, and if it's off duty,
the wait doesn't count as silence.

A stuck officer holds up a post for at most `--silence`, and is then replaced. A slow one can hold
it up until they've read what was ahead of it, and one post of each sender. To avoid counting as
stuck, an officer should read at least 1 MB and ping several times in each `--silence`. A receive
buffer of over 8 MB needs faster reading.

A client's lines are carried out in order, and don't wait for it to catch up on its reading. Each
reply follows what was already waiting for the client. A line can wait for the pace, for the
client's own waiting post, for other clients' turns, and for up to 0.1 s while the connection is
full. A `status`, `recent` or `open` also waits, until the client has read what's being written, if
its waiting replies come to 256 KB more than its waiting messages and notices. So a client that asks
for megabytes of replies should raise its alarms on another connection.

### Writing a sender

Rely on a post only once you've read its `ok post`. It then has its number and is queued for the
officer and the listeners, though nobody may have read it yet. If the connection ends before that
reply, send the post again and accept a repeat.

To leave safely, send `quit` and read up to `ok quit`. Otherwise the broker tries to deliver the
posts that reached it, but your own system may drop those that it hasn't sent. Your name also stays
taken until they're delivered, which can be longer than your next `hello` waits.

## The code

| In src/ | What it does |
|-|-|
| broker | Runs each command as one change to the shared state. Its claims use the terms in history |
| roster, reshuffle | Keep who watches what, and find chains. Their lemmas are in proofs/ |
| break_line, shortage | Keep who waits for a break, and why |
| feed, alarms, overdue | Number a channel's messages, keep its open alarms, and run its clock |
| waitlist, release | Keep the waiting posts, and let them go on |
| channels, command, name, lines | Read the channels file and clients' lines, and word the broker's |
| session, hello, goodbye, leftovers, disconnect | Start and end a connection |
| conversation | Takes turns at writing a client's output and carrying out its lines |
| outbox, writer | Hold what a client has yet to be sent, and write it |
| inbox, pace, owed_acks, silence | Read a client's lines ahead, slow them, and notice when they stop |

To check a change, run `stet prove --thorough` and `stet test --thorough --scripts`. The tests in
src/scenes/ run the broker on a simulated network, with a file for each rule, and the scripts in
test/ run the built broker. The script in slow/ takes over a minute, so run it by hand in an empty
folder, with PROGRAM set to the built broker's path and PORT to a free port.
