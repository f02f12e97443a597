# Notes

## Open questions
None.

## Rules that always hold
1. No message has two responsible officers: a handover falls between two numbered messages.
2. Nobody is given a channel that they aren't qualified for, or more channels than their limit.
3. A channel is uncovered only when no reshuffle can cover it, and then everyone is told.
4. A reshuffle follows the shortest chain, and never uncovers one channel to cover another.
5. Neither giving a break nor being overdue ever uncovers a channel.
6. Every listener gets every message of its channels, once and in order, and the latest `acked` line
   of each, or else is disconnected.
7. An officer who has vanished doesn't stay responsible, even while posts wait for them or a post
   of their own waits.
8. An officer who keeps reading and pinging isn't dropped, however many clients post and however
   fast, however many open alarms they take over, and however they or anyone else acknowledge the
   alarms that they were sent.
9. A post that waited is numbered and delivered once, and marked for whoever is responsible when
   it's numbered.
10. Nothing behind a waiting post is carried out after `bye too-slow`.
11. An alarm stays open until its channel's officer acknowledges it. However that officer got the
    channel, they have always been sent every open alarm, or the `missed` line that covers it,
    before the channel's next message.
12. A `take` that is refused changes nothing, and doesn't reset the clock.
13. The delay to a client's own alarm doesn't grow with the length of a storm that it's listening
    to.

## Other rules

### Who gets a channel
- Channels move only to restore coverage, to give a break or by a `take`, and never to even out the
  work. They have no rank, so when officers are short, a covered channel keeps its coverage.
- When several channels need covering, the shortest chain goes first. Among chains of one length,
  the channel that's earlier in the file wins. It goes to the officer with the fewest channels, and
  then to the one who has been on duty longest.
- Only a reshuffle's net changes are announced, and a channel changes hands only then. So a newcomer
  relieves an overdue officer if they can, even if their reshuffle would have moved that channel.
- A limit is at least 1, and a qualification that no channel needs is accepted. To change either, an
  officer goes off duty and on again.
- A message can be marked for an officer who never sees it, and isn't marked again.

### Breaks and clocks
- A break hands over all of an officer's channels or none, and the relief doesn't confirm it. Until
  then the officer is on duty like any other, and may be given more or `take` one.
- Breaks are given in the order in which the waits began, passing over those that can't be given
  yet. An officer has one place in line, and keeps it for as long as they have either asked or have
  an overdue channel.
- A pause of the broker, however long, uses up at most half of the time that's left, both of a
  client's `--silence` and on a channel's clock. So does an overload.

### Connections
- A name belongs to one connection. Hellos that wait for it get it in the order in which the broker
  read them, even if their clients have gone.
- A client that connects again is off duty and listens to nothing.
- `--silence` is at least 1s, and applies to every client after its hello. A line that comes during
  a write is heard only when the write ends. So a client that stops reading for that long, once its
  connection is full, is ended without a `bye`, even if a post of its own is waiting.
- An officer's line counts as heard when it arrives within 64 KB of the one being carried out, even
  if it then waits its turn. Each ack that they owe adds room for one, up to 48 MB. Anyone else is
  also heard whenever one of their lines is carried out, or its reply is written.
- Once a client has sent `duty`, it owes one `ack` for each alarm that it's sent, in a message or an
  `open` or `missed` line. That many acks skip the pace and use none of it, in any order, and even
  if they're refused or the officer has since been relieved. One that repeats the last never does.
- Messages and notices follow the replies to a client's lines that have been carried out, but don't
  wait for its unfinished or waiting lines.
- When waiting posts are about to go on, any new post goes after them, even on another channel. It
  doesn't wait for those that are still held up.
- An officer who closes even just their sending side, while a post of theirs waits, is off duty at
  once. They still get their replies.
- If a connection breaks or falls silent with lines still waiting, the posts among the next 1 MB are
  delivered at the pace, without replies, and other commands aren't carried out. The client is off
  duty at once, but keeps its name and its place until then.
- Nothing but a post that was already waiting is carried out after a `quit`, a `bye too-slow` or a
  command that fails a run-time check.
- If the broker can't take someone off duty, in five tries over about 2 s, it exits with 1.

### Limits
- A name, of a client, a channel or a qualification, has 1 to 64 of `a-z 0-9 - _ .`, and starts with
  a letter or a digit.
- A line has at most 4,096 bytes. A message has 1 to 1,000, without the blanks around it, and has no
  control characters, tabs or marks that change the text's direction.
- There are at most 500 channels and 2,000 clients, or fewer clients if the system allows too few
  open files, which the log then says. No places are kept for officers.
- A bad option or channels file exits with 2.
- No client is dropped for sending faster than the pace.
- A client with 5,000 messages and notices waiting is taken off duty and disconnected. That limit
  is higher by one for each `open` line that it's still being sent. Replies and `acked` lines don't
  count toward it, but do toward the 200 of a storm. Toward both, one channel's `missed` and `open`
  lines count as one, and so do a `recent`'s toward the 200.
- After a restart, each channel's numbers start again at 1.
