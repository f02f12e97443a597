# Notes

## Open questions
- **Should a storm of alarms drop an officer, or slow its senders?** We drop any client with 5,000
  lines waiting. In a trial, 20 senders who each posted 1,000 messages at once dropped both officers
  on 100 Mbit links within a second, and the channel was uncovered. Slowing the senders would keep
  it covered, but one slow officer would then delay the alarms of every listener.
- **Should officers acknowledge their messages?** They don't, so the broker can't tell how far
  behind one is. An officer who pings stays responsible while their connection has room or is still
  being read. In a trial, one who read nothing was still responsible after 5,000 short messages.
  With acknowledgments, the broker could replace an officer who is more than a few seconds behind.
- **Does "the shortest chain" mean the fewest moves in all?** When an officer with several channels
  leaves, we take the shortest chain for one channel at a time. That can move someone else's channel
  when no such move was needed, as it did in 11 of 4,000 small random rosters. Coverage is the same.
  The alternative is a search for the cheapest assignment, which would need new proofs.
- **Should a `hello` wait for its name?** It's refused at once, and the posts behind it are lost. A
  shell loop that connected, posted and closed 300 times under one name, without reading, lost about
  nine posts in ten. A name is also taken until its leftover posts are delivered, which can keep an
  officer out for minutes. The alternative is a short wait in line for the name.
- **May an officer also be a heavy sender?** The broker reads only 64 KB ahead, so it can't hear the
  pings of an officer who is further ahead than that, and drops them after `--silence`. Reading
  further would cost memory for each client. For now, send bulk on another connection.
- **Should places be kept for officers?** Any 2,000 clients fill the broker, and an officer who
  comes to relieve someone is then told `bye full`.
- **Who vouches for an officer?** The spec has officers bring their own qualifications, and names no
  sign-in. So the broker believes whoever can reach its port, and belongs on a trusted network.
- **May an officer take a break that would leave a channel uncovered?** We say no: the officer stays
  on duty until someone can relieve them. Anyone can still quit at once. But the relief may be an
  officer who has vanished unnoticed, and the channel is then uncovered within `--silence`. The
  alternative is to have the relief confirm each handover.
- **Who answers for a message that an officer never saw?** A message can be marked for an officer
  who has vanished, until the broker notices. Marking it again would give it two officers, so we
  don't. Whoever takes over can read it with `recent`, and also what was posted while nobody
  watched, but only among the channel's last 100 messages.
- **Are some channels more important?** The spec doesn't rank them. When officers are short, a
  covered channel keeps its coverage, whatever else goes without.
- **What if the broker can't take a vanished officer off duty,** because of a bug or a lack of
  memory? It tries five times in about 2 s, and then exits with 1. We think that closing every
  connection is safer than showing a channel as covered when it isn't. So run it under something
  that restarts it.
- **Should anything outlast a restart?** We say no. Everyone connects again, and each channel's
  numbers start again at 1.

## Rules that always hold
1. No message has two responsible officers: a handover falls between two numbered messages.
2. Nobody is given a channel that they aren't qualified for, or more channels than their limit.
3. A channel is uncovered only when no reshuffle can cover it, and then everyone is told.
4. A reshuffle follows the shortest chain, and never uncovers one channel to cover another.
5. Giving a break never uncovers a channel.
6. Every listener gets every message of its channels, once and in order, or else is disconnected.
7. An officer who has vanished doesn't stay responsible.

## Other rules
- Channels move only to restore coverage or to give a break, and never to even out the work.
- When several channels need covering, the shortest chain goes first. Only the net changes are
  announced.
- Among chains of one length, the channel that's earlier in the file wins. It goes to the officer
  with the fewest channels, and then to the one who has been on duty longest.
- A break hands over all of an officer's channels or none. Until then the officer is on duty like
  any other, and may be given more. Breaks are given in the order asked, passing over those that
  can't be given yet.
- To change their limit or qualifications, an officer goes off duty and on again. A limit is at
  least 1, and a qualification that no channel needs is accepted.
- A name belongs to one connection. After a drop that the broker hasn't noticed, it's taken until
  `--silence` has passed. A client that connects again is off duty and listens to nothing.
- `--silence` is at least 1s, and applies to every client after its hello. No line is heard during
  a write, so it also ends a client that stops reading for that long once its connection is full.
- An officer's line counts as heard when it arrives within 64 KB of the one being carried out, even
  if it then waits its turn. Anyone else is also heard whenever one of their lines is carried out.
- Messages and notices are sent to a client without waiting for its own unfinished or waiting lines.
- A pause of the broker, however long, uses up at most half of the time that a client has left. So
  a silent officer is replaced later than `--silence` if the broker was paused or overloaded.
- A name, of a client, a channel or a qualification, has 1 to 64 of `a-z 0-9 - _ .`, and starts with
  a letter or a digit.
- A line has at most 4,096 bytes. A message has 1 to 1,000, without the blanks around it, and has no
  control characters, tabs or marks that change the text's direction.
- There are at most 500 channels and 2,000 clients, or fewer clients if the system allows too few
  open files, which the log then says. A bad channels file exits with 2.
- After a burst of 1,000 lines, a client is slowed to 200 a second. None are dropped for that.
- If a connection breaks or falls silent with lines still waiting, the posts among the next 1 MB are
  delivered at that same pace, without replies, and other commands aren't carried out. The client
  is off duty at once, but its name is taken until then. Nothing is carried out after a `quit`, a
  `bye too-slow` or a command that fails a run-time check.
- A client with 5,000 messages and notices waiting is taken off duty and disconnected.
