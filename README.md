# No Channel Left Unwatched

A mine's message broker, which keeps one qualified officer responsible for every safety channel. It
numbers each message, copies it to the channel's listeners, and marks the officer's copy. When an
officer takes a break, leaves or vanishes, it reshuffles channels along the shortest chain that
restores coverage. If there's no such chain, it tells everyone.

It has no sign-in and saves nothing, so run it on a trusted network. See [NOTES.md](NOTES.md).

## Running it

    stet build
    tmp/main --listen 127.0.0.1:9000 --channels mine.channels --silence 10m

Each line of [the channels file](mine.channels) has a channel and the qualification that it needs.
A client that sends no line for the time of `--silence` counts as gone. That's 10s unless you set
it, and the 10m above is for typing by hand. The log has every handover.

Connect with any TCP client, such as `nc 127.0.0.1 9000`. Here is ann's side of a shift change:

    > hello ann
    uncovered gas-north 1
    uncovered gas-south 1
    uncovered fire 1
    uncovered hoist 1
    ok hello
    > duty 1 fire
    covered fire 1 ann
    ok duty 1
    > post fire smoke at belt 2
    message fire 1 responsible ann smoke at belt 2
    ok post fire 1 ann
    > break
    ok break

She stays responsible until someone else sends `hello bob` and `duty 2 fire`. Then she gets:

    handover fire 2 ann bob
    relieved

## The protocol

Both sides send lines of UTF-8. Each command gets one reply, `ok …` or `error CODE`, after any other
lines that it causes.

| Command | What it does | Reply |
|-|-|-|
| `hello NAME` | Comes first. Shows each channel's coverage | `ok hello` |
| `status` | Shows each channel's coverage again | `ok status` |
| `ping` | Keeps a quiet client connected | `ok ping` |
| `listen CHANNEL` | Asks for copies of its messages, from number N | `ok listen CHANNEL N` |
| `unlisten CHANNEL` | Stops those copies | `ok unlisten CHANNEL` |
| `post CHANNEL TEXT` | Sends a message. OFFICER is `-` if nobody is responsible | `ok post CHANNEL N OFFICER` |
| `recent CHANNEL` | Shows its last 100 messages, to catch up on taking over | `ok recent CHANNEL` |
| `duty LIMIT QUALIFICATION…` | Goes on duty, or back on after a break. COUNT is how many channels the officer is qualified for | `ok duty COUNT` |
| `break` | Asks to go off duty as soon as others can cover the officer's channels | `ok break` |
| `stay` | Takes that request back | `ok stay` |
| `quit` | Leaves at once, even if that uncovers a channel | `ok quit` |

Every client is sent the first three lines below whenever a channel changes hands. Their N is the
number of the first message that they apply to.

| The broker sends | Meaning |
|-|-|
| `covered CHANNEL N OFFICER` | The officer is responsible |
| `handover CHANNEL N FROM TO` | FROM is responsible for the messages before N, and TO from there on |
| `uncovered CHANNEL N` | Nobody is responsible, and no reshuffle can change that |
| `message CHANNEL N responsible SENDER TEXT` | The officer's copy, which comes without a `listen` |
| `message CHANNEL N copy SENDER TEXT` | Any other listener's copy |
| `past CHANNEL N OFFICER SENDER TEXT` | One of the messages that `recent` shows |
| `relieved` | Your break has begun. You're off duty, and still connected |
| `bye WHY` | The connection is ending: `silent`, `too-slow`, `shutdown`, `full`, or `too-long` for a first line |

The errors are `bad-command`, `bad-message`, `too-long`, `name-taken`, `no-such-channel`,
`already-on-duty` and `not-on-duty`. Only an error on the first line closes the connection.

**If you write a sender, rely on a post only once you've read its `ok post`.** It then has its number,
and is queued for OFFICER and every listener. That doesn't say that anyone has read it, and if
OFFICER is `-`, nobody is responsible for it. If the connection ends before that reply, the post may
or may not have been delivered, so send it again and accept a repeat. The broker does deliver the
posts that had reached it, but closing with replies unread lets your own system drop what it hasn't
sent yet. To leave safely, send `quit` and read up to `ok quit`.

## How sure it is

**Proved,** for any channels and officers:
- The roster never gives anyone a channel beyond their qualifications or limit.
- It leaves a channel uncovered only if no assignment could cover it along with those that are
  covered. Only a departing officer's own channels can lose their coverage.
- Each chain moves as few channels as any way of covering one more, and the search always ends.
- Relieving an officer for a break leaves no channel uncovered that was covered.
- A channel never uses a message number twice. A message's list of recipients has the officer once,
  marked, and each other listener, unmarked. With no officer, nobody is marked.

**Only tested:**
- That the lines sent match the roster and those lists: everyone hears of each change, a handover
  falls between two messages, and each listener gets each message once. These are checked against a
  model, and with clients that race.
- That a break is given as soon as it can be, and in the order asked.
- Reading commands and the channels file, and noticing clients that are silent or slow.
- The largest sizes, on real sockets. With 500 channels and 2,000 officers, a reshuffle took about
  10 ms, and the slowest command, with 500 officers waiting for a break, took 0.7 s.

Indexes and arithmetic that aren't proved safe are checked at run time. A command that fails such a
check changes nothing, and ends only its own connection. But if disconnecting that client, or any
other, keeps failing too, the broker exits with 1. Both are tested by damaging its state.

## The code

In src/, reshuffle.stet finds chains, with its proof in proofs/. roster.stet keeps who watches what,
and feed.stet numbers a channel's messages. broker.stet runs each command as one change, and puts
its lines in outboxes, which session.stet sends.
