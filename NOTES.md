# Notes

## Open questions
- **Should a `hello` wait longer while the name's posts are waiting?** It waits 2 s, as asked. So if
  a stuck officer holds up the alarm of a sensor that connects for each one, that sensor's next
  alarms are refused with its hellos. A new name for each alarm avoids that, but each then keeps
  one of the 2,000 places until it's delivered.
- **What about the lines behind a waiting post, if their sender is dropped as too slow?** That post
  is delivered, but nothing else is carried out after `bye too-slow`, as before. It only affects a
  sender who also listens, and doesn't read.

## Rules that always hold
1. No message has two responsible officers: a handover falls between two numbered messages.
2. Nobody is given a channel that they aren't qualified for, or more channels than their limit.
3. A channel is uncovered only when no reshuffle can cover it, and then everyone is told.
4. A reshuffle follows the shortest chain, and never uncovers one channel to cover another.
5. Giving a break never uncovers a channel.
6. Every listener gets every message of its channels, once and in order, or else is disconnected.
7. An officer who has vanished doesn't stay responsible, even while posts wait for them or a post
   of their own waits.
8. However many clients post, and however fast, an officer who keeps reading and pinging isn't
   dropped for it.
9. A post that waited is numbered and delivered once, and marked for whoever is responsible when
   it's numbered.

## Other rules
- Channels move only to restore coverage or to give a break, and never to even out the work.
- When several channels need covering, the shortest chain goes first. Each chain is the shortest at
  its turn, which may not be the fewest moves in all. Only the net changes are announced.
- Channels have no rank. When officers are short, a covered channel keeps its coverage.
- Among chains of one length, the channel that's earlier in the file wins. It goes to the officer
  with the fewest channels, and then to the one who has been on duty longest.
- A break hands over all of an officer's channels or none. Until then the officer is on duty like
  any other, and may be given more. Breaks are given in the order asked, passing over those that
  can't be given yet. The relief doesn't confirm it, and may have vanished unnoticed.
- Messages aren't acknowledged, so one can be marked for an officer who never sees it. It isn't
  marked again: a successor catches up by `recent`.
- There's no sign-in, so officers are believed about their qualifications.
- Nothing outlasts a restart, and each channel's numbers then start again at 1.
- If the broker can't take someone off duty, in five tries over about 2 s, it exits with 1.
- To change their limit or qualifications, an officer goes off duty and on again. A limit is at
  least 1, and a qualification that no channel needs is accepted.
- A name belongs to one connection. After a drop that the broker hasn't noticed, it's taken until
  `--silence` has passed. A client that connects again is off duty and listens to nothing.
- Hellos that wait for one name get it in the order in which the broker read them, even if their
  clients have gone. Each takes one of the clients' places meanwhile.
- `--silence` is at least 1s, and applies to every client after its hello. No line is heard during
  a write, so it also ends a client that stops reading for that long once its connection is full,
  even if a post of its own is waiting.
- An officer's line counts as heard when it arrives within 64 KB of the one being carried out, even
  if it then waits its turn. Anyone else is also heard whenever one of their lines is carried out.
  So an officer sends bulk on another connection, above all in a storm, when their posts may wait.
- When waiting posts are about to go on, any new post goes after them, even on another channel. It
  doesn't wait for those that are still held up.
- An officer who closes even just their sending side, while a post of theirs waits, is off duty at
  once. They still get their replies.
- Messages and notices are sent to a client without waiting for its own unfinished or waiting lines.
- A pause of the broker, however long, uses up at most half of the time that a client has left. So
  a silent officer is replaced later than `--silence` if the broker was paused or overloaded.
- A name, of a client, a channel or a qualification, has 1 to 64 of `a-z 0-9 - _ .`, and starts with
  a letter or a digit.
- A line has at most 4,096 bytes. A message has 1 to 1,000, without the blanks around it, and has no
  control characters, tabs or marks that change the text's direction.
- There are at most 500 channels and 2,000 clients, or fewer clients if the system allows too few
  open files, which the log then says. No places are kept for officers.
- A bad channels file exits with 2.
- After a burst of 1,000 lines, a client is slowed to 200 a second. None are dropped for that.
- If a connection breaks or falls silent with lines still waiting, the posts among the next 1 MB are
  delivered at that same pace, without replies, and other commands aren't carried out. The client
  is off duty at once, but keeps its name and its place until then. Nothing but a post that was
  already waiting is carried out after a `quit`, a `bye too-slow` or a command that fails a run-time
  check.
- A client with 5,000 messages and notices waiting is taken off duty and disconnected.
