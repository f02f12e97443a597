# Notes

## Open questions
None.

## Rules that always hold
1. No message has two responsible officers: a handover falls between two numbered messages.
2. Nobody is given a channel that they aren't qualified for, or more channels than their limit.
3. A channel is uncovered only when no reshuffle can cover it, and then everyone is told.
4. A reshuffle follows the shortest chain, and never uncovers one channel to cover another.
5. Giving a break never uncovers a channel.
6. Every listener gets every message of its channels, once and in order, and the latest `acked` line
   of each, or else is disconnected.
7. An officer who has vanished doesn't stay responsible, even while posts wait for them or a post
   of their own waits.
8. However many clients post, and however fast, an officer who keeps reading and pinging isn't
   dropped for it.
9. A post that waited is numbered and delivered once, and marked for whoever is responsible when
   it's numbered.
10. Nothing behind a waiting post is carried out after `bye too-slow`.
11. An alarm stays open until its channel's officer acknowledges it, and that officer has always
    been sent every open alarm, or the `missed` line that covers it.
12. However many open alarms an officer takes over, one who reads and pings isn't dropped for it.
13. Being overdue never uncovers a channel.
14. Whoever takes a channel is sent all its open alarms, or the `missed` line that covers them,
    before its next message.
15. A `take` that is refused changes nothing, and doesn't reset the clock.
16. An officer who keeps reading and pinging isn't dropped because of how she or anyone else
    acknowledges the alarms that they were sent.
17. The delay to a client's own alarm doesn't grow with the length of a storm that it's listening
    to.

## Other rules
- Channels move only to restore coverage, to give a break or by a `take` of one that's overdue, and
  never to even out the work. Later reshuffles treat a channel that was taken like any other.
- When several channels need covering, the shortest chain goes first. Each chain is the shortest at
  its turn, which may not be the fewest moves in all. Only the net changes are announced.
- Channels have no rank. When officers are short, a covered channel keeps its coverage.
- Among chains of one length, the channel that's earlier in the file wins. It goes to the officer
  with the fewest channels, and then to the one who has been on duty longest.
- A break hands over all of an officer's channels or none. Until then the officer is on duty like
  any other, and may be given more. Breaks are given in the order asked, passing over those that
  can't be given yet. The relief doesn't confirm it, and may have vanished unnoticed.
- A message can be marked for an officer who never sees it, and isn't marked again. A successor is
  sent it if it's an open alarm. On a channel with no time, they catch up by `recent`.
- A channel's clock runs while it has an officer and an open alarm. It goes back to zero when the
  channel changes hands or an `ack` closes something, and a pause counts as it does for silence.
- A clock starts at the handover, however long the takeover's lines take to read.
- An officer with an overdue channel waits for a break, whatever `stay` says, until they have none.
  They have one place in line, which they keep for as long as they wait for either reason.
- An officer who is unqualified or at their limit can't `take`, and gets `not-qualified` or else
  `at-limit`. A `take` moves one channel only, even if passing on another would make room.
- An officer who is waiting for a break may `take` a channel, and keeps their place in line.
- A channel changes hands only when that's announced. So an overdue officer is relieved by a
  newcomer if they can be, even if that newcomer's reshuffle would have moved the overdue channel.
- There's no sign-in, so officers are believed about their qualifications.
- Nothing outlasts a restart, and each channel's numbers then start again at 1.
- If the broker can't take someone off duty, in five tries over about 2 s, it exits with 1.
- To change their limit or qualifications, an officer goes off duty and on again. A limit is at
  least 1, and a qualification that no channel needs is accepted.
- A name belongs to one connection. After a drop that the broker hasn't noticed, it's taken until
  `--silence` has passed. A client that connects again is off duty and listens to nothing.
- There's no limit on the hellos that wait for one name. They get it in the order in which the
  broker read them, even if their clients have gone. Each takes one of the clients' places
  meanwhile. Their 2 s stand still while a post under that name waits, and then go on from where
  they were.
- `--silence` is at least 1s, and applies to every client after its hello. A line that comes during
  a write is heard only when the write ends. So it also ends a client that stops reading for that
  long once its connection is full, even if a post of its own is waiting, and there's then no `bye`.
- An officer's line counts as heard when it arrives within 64 KB of the one being carried out, even
  if it then waits its turn. Each ack that they owe adds room for one, up to 48 MB. Anyone else is
  also heard whenever one of their lines is carried out, or its reply is written. So an officer
  sends bulk on another connection, above all in a storm, when their posts may wait.
- When waiting posts are about to go on, any new post goes after them, even on another channel. It
  doesn't wait for those that are still held up.
- An officer who closes even just their sending side, while a post of theirs waits, is off duty at
  once. They still get their replies.
- Messages and notices are sent to a client without waiting for its own unfinished or waiting lines.
  They do follow the replies to those that have been carried out.
- A pause of the broker, however long, uses up at most half of the time that a client has left. So
  a silent officer is replaced later than `--silence` if the broker was paused or overloaded.
- A name, of a client, a channel or a qualification, has 1 to 64 of `a-z 0-9 - _ .`, and starts with
  a letter or a digit.
- A line has at most 4,096 bytes. A message has 1 to 1,000, without the blanks around it, and has no
  control characters, tabs or marks that change the text's direction.
- There are at most 500 channels and 2,000 clients, or fewer clients if the system allows too few
  open files, which the log then says. No places are kept for officers.
- A bad channels file exits with 2.
- After a burst of 1,000 lines, a client is slowed to 200 a second. None are dropped for that.
- Once a client has sent `duty`, it owes one `ack` for each alarm that it's sent, in a message or an
  `open` or `missed` line. That many acks skip the pace and use none of it, in any order, and even
  if they're refused or the officer has since been relieved. One that repeats the last never does.
- If a connection breaks or falls silent with lines still waiting, the posts among the next 1 MB are
  delivered at that same pace, without replies, and other commands aren't carried out. The client
  is off duty at once, but keeps its name and its place until then. Nothing but a post that was
  already waiting is carried out after a `quit`, a `bye too-slow` or a command that fails a run-time
  check.
- A client with 5,000 messages and notices waiting is taken off duty and disconnected. That limit
  is higher by one for each `open` line that it's still being sent. Replies and `acked` lines don't
  count toward it, but do toward the 200 of a storm. Toward both, one channel's `missed` and `open`
  lines count as one, and so do a `recent`'s toward the 200.
