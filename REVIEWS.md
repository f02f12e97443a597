# Reviews

Bugs 1 to 6 below have since been fixed, and the question about `take` is now a rule in NOTES.md.

## 2027-01-09, at 49d8592

All of this was seen on the built broker, over real sockets. `--silence` is the default, 10s.

### Bugs

In all three, ann reads all that she's sent, pings once a second, and answers each alarm with its
own `ack CHANNEL N` as she reads it. Nothing tells her not to, and she can't send acks on another
connection.

**1. An officer who acknowledges each alarm is dropped as silent, and her channels are uncovered.**
- Input: the file is `gas-north gas 60s`, and ann sends `duty 1 gas`. Seven senders each write
  `post gas-north CH4 high` 1,000 times, all at once.
- Right answer: she stays on duty. By rule 8 of NOTES.md, an officer who keeps reading and pinging
  isn't dropped, however many clients post and however fast.
- What it did: after 10 s she got `bye silent`, and everyone got `uncovered gas-north 7001`. About
  4,000 of her 7,000 acks were never carried out, so those alarms stayed open.
- It also happens without a burst. With 30 senders who each post 10 a second, she was dropped after
  53 s.
- It also happens in a takeover, against rule 12. With ten gas channels of `60s`, each with 1,000
  open alarms, she sent `duty 10 gas`. After 10 s she got `bye silent`, and all ten were uncovered.
- She stayed on duty with five senders, with a takeover of seven channels, or if she only pinged.
  NOTES.md does say that a line is heard only within 64 KB of the one being carried out, but rules 8
  and 12 make no such exception.

**2. If she also listens to her channels, a long takeover drops her as too slow.**
- Input: the file has 12 gas channels of `10m`, each with 1,000 open alarms of 1,000 bytes. ann
  sends `listen` for each, and then `duty 12 gas`. She reads 180 KB a second, which is above the 100
  KB that README.md asks for, and keeps her acks under 200 a second.
- Right answer: she stays on duty, by rule 12. Without the `listen`s she does, and all 12,000 acks
  succeed.
- What it did: after 49 s, everyone got `uncovered` for all 12. She went on reading `open` lines for
  21 s more before she saw `bye too-slow`. 3,524 of her acks were never carried out.

**3. An alarm that she acknowledges at once goes overdue, and she's taken off duty for it.**
- Input: the file has `gas-north gas 60s` and `hoist shaft 2s`. ann and then bob send
  `duty 2 gas shaft`. Two senders each post 1,000 alarms to gas-north. Then someone posts one to
  hoist, and ann sends `ack hoist 1` as soon as she reads it.
- Right answer: hoist isn't overdue, and she stays on duty. README.md has an `ack` wait only behind
  the officer's own waiting post or, in a takeover, another kind of command. She sent neither.
- What it did: 2 s later everyone got `overdue hoist 1 ann`, both channels went to bob, and she got
  `relieved`. This is the least certain of the three, since NOTES.md's 200 lines a second allows it.

### For the owner to decide

README.md or NOTES.md names each of these gaps. Each was tried, and could hurt someone.
- **Someone who is awake may be unable to step in.** With gas overdue, an officer who was qualified
  but full got `error at-limit`, even though a spare officer could have had his other channel. This
  is the open question in NOTES.md.
- **A break can hand channels to an officer who is overdue.** bob had let gas go overdue. ann sent
  `break`, and he was given her fire channel at once.
- **An alarm can go unanswered and never be overdue,** since each change of hands resets the clock.
  On a 2s channel whose only officer left and came back every 1.5 s, an alarm was still open after
  12 s, with no `overdue` line.
- **A stuck officer delays other officers' alarms.** ann, who had gas and listened to fire, stopped
  reading in a gas storm. A fire alarm took 9 s to be numbered, though its officer, bob, was idle.
- **A restart forgets open alarms, and doesn't say so.** Afterward `open` showed none, and the
  numbers began again at 1. The log doesn't have the alarms' texts.
- **On a channel with no time, a message can go unseen.** One that was marked for a vanished officer
  wasn't sent to her successor. No channel in mine.channels has a time.
- **Anyone who can connect can close an alarm.** A stranger sent `duty`, `take` and `ack` for an
  overdue channel, and all succeeded.
- **Listeners can shut out officers.** With 2,000 idle clients, an officer got `bye full` while a
  channel was uncovered.

### Tried, with no bug found
- Four minutes of random `duty`, `take`, `ack`, `break`, `stay`, `listen` and `quit`, while three
  senders posted, checked against a separate model. Limits, qualifications, coverage, breaks,
  numbering and each taker's `open` lines were right. `overdue` came at most 0.06 s late.
- Each refusal of `take`, a repeated `take`, the log, and a shutdown with an alarm open.
- Messages with emoji, joiners, no-break spaces and control characters, or that look like the
  broker's own lines. Messages and lines at and over their limits, a 3 MB line, and huge numbers.
- Channels files that are empty, aren't UTF-8, or have a byte-order mark.
- Half a line left for 80 s with `--silence 10m`, and 75 MB of alarms from one connection.

## 2027-01-09, second review, at 41d857a

The code is as it was above, so those bugs stand. This review looked at clients who are off duty, at
what one officer's commands do to another, and at reconnecting. All of it was seen on the built
broker, over real sockets, and each bug at least twice. `--silence` is 10s unless it says otherwise.

### Bugs

**4. In a storm, a listener's own alarm, or their `duty`, waits for minutes or is never carried
out.**
- Input: the file has `gas gas` and `fire fire`. cal sends `duty 1 fire`, and is idle. One sender
  posts 200 messages of 1,000 bytes a second to gas. bob is off duty, listens to gas, reads 190 KB a
  second, and pings once a second. After 60 s he sends one line, `post fire smoke`.
- Right answer: cal gets it within seconds. bob is only about 5 s behind in his reading, and by
  README.md a post waits only for an officer who is far behind, which cal isn't.
- What it did: cal got it after 93 s. When bob sent it 150 s into the storm, 12 s behind, she never
  got it. He went on reading and pinging for nearly four minutes, and then got `bye too-slow`.
- His `duty 1 fire`, with no cal, fared the same. fire stayed uncovered for 90 s more, or for good.
- It also happens when an officer on gas slows the storm, and she and bob both read 120 KB a second.
  Sent after 60 s, his post took 50 s and 89 s, though after 180 s it once took just 15 s. If he was
  on duty himself, it took under 1 s.

**5. An officer who only reads and pings is dropped when other officers acknowledge their alarms.**
- Input: the file has `hoist shaft`, and eight gas channels of `10m`, each with 1,000 open alarms.
  ann sends `duty 1 shaft`, listens to the eight, reads 200 KB a second, and pings once a second.
  One sender posts 2,000 messages of 1,000 bytes to hoist. Two seconds into that, eight officers
  send `duty 1 gas`, and answer each `open` line with its `ack`.
- Right answer: ann stays on duty, by rule 8. She reads twice as fast as README.md asks, and unlike
  in bugs 1 and 2, she sends nothing but pings.
- What it did: within 0.1 s, everyone got `uncovered hoist`, and she later read `bye too-slow`. That
  happened in three runs of three, and in two of three with six channels.
- So did 30 channels of 200 alarms. With no storm at all, so did 30 channels of 1,000, when she read
  100 KB a second. She stayed on duty with five channels, or if each officer sent one `ack` for all.

**6. Officers going on duty can hold up every alarm for two minutes.**
- Input, with `--silence 10m`: channels c0 to c248 need q0 to q248, d0 to d249 need r0 to r249, and
  there's `gas gas 2s`, which ann has. One officer sends `duty 1 q0`, and 249 more send
  `duty 1 q0 q1`, `duty 1 q1 q2` and so on, so the last is spare. 250 others each send `duty 1 rN`
  and `break`. Then 1,400 newcomers send `duty 1 first-aid` at once, and a sensor posts to gas.
- Right answer: the alarm is numbered within seconds. No newcomer is qualified for any channel, so
  nothing changes hands. The longest wait that README.md gives for a shift change is 6 s.
- What it did: the alarm waited 127 s. With just ten c channels, it waited 14 s. This is the least
  likely of the three, since it takes a mine near the limits.

### For the owner to decide

README.md or NOTES.md names each of these gaps, and the first review doesn't list them. Each was
tried, and could hurt someone.
- **A chattering sensor can erase an alarm that nobody has seen.** `man down` was followed by 1,000
  other alarms on an uncovered channel. Its next officer got `missed gas 1 1`, and the text wasn't
  in `open`, `recent` or the log.
- **An uncovered channel's alarm is never overdue, and nobody can take it.** ann, qualified for both
  but with a limit of 1, kept a quiet hoist while gas had an open alarm. She wasn't told of the
  alarm, and `take gas` got `error not-overdue`.
- **A break can go to someone who has vanished.** ann got `relieved`, with bob already silent. Her
  channel was uncovered 9 s later, though she was still connected.
- **An officer can be relieved for an alarm that hasn't reached her yet.** She took over a channel
  with 1 MB of open alarms, and a 2s channel behind it. At 200 KB a second, that one went overdue.
- **Or for posting to a stuck officer.** ann posted one line to his stormy channel, and then
  acknowledged her own 2s alarm at once. It went overdue, and she was relieved.
- **An officer can't get her name back after a drop that the broker hasn't noticed.** With
  `--silence 10m` she got `error name-taken`, and her silent connection stayed responsible.
- **A sensor that connects for each alarm can lose one.** It wrote 2,000 posts and closed. Its next
  connection got `error name-taken`, and that one's post was never delivered.
- **Such a sensor's alarms can also be numbered out of order,** so that an old reading looks new. At
  1 ms apart, up to 4 of 3,000 were swapped. After a pause of the broker, reading 1 came after 91.
  None were lost, and at 10 ms apart with no pause, none were swapped.

### Tried, with no bug found
- Up to 500 officers closing or falling silent together, and 300 with 499,000 open alarms. Coverage
  came back promptly, and the log had as many handovers as were announced.
- A storm and a 60 MB takeover, each read at 105 KB a second for a minute, with receive buffers of
  up to 5 MB. The officer stayed on duty.
- A client dropped partway through a line. The cut line was never ended by a `bye`.
- 600 names freed just as their hellos ran out of time, also across a pause. None stayed taken.
- Who wins a tie, and the order of breaks after `break` again or `stay`, among 300 officers.
- An officer with half a line keeps her place in a full broker. Memory stayed flat over 20,000
  connections with different names.
- HTTP as a first line and inside a message, form feeds and Unicode line ends, a CR LF split at the
  line limit, and odd limits, times and values of `--silence`.
