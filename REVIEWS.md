# Reviews

## 2027-01-09, at 49d8592

All of this was seen on the built broker, over real sockets. `--silence` is the default, 10s.

### Bugs

In all three, ann reads all that she's sent, pings once a second, and answers each alarm with its
own `ack CHANNEL N` as she reads it. Nothing tells her not to, and she can't send acks on another
connection.

**1. An officer who acknowledges each alarm is dropped as silent, and her channels are uncovered.**
- Input: the file is `gas-north gas 60s`, and ann sends `duty 1 gas`. Seven senders each write
  `post gas-north CH4 high` 1,000 times, all at once.
- Right answer: she stays on duty. By rule 8 of NOTES.md, an officer who keeps reading and pinging
  isn't dropped, however many clients post and however fast.
- What it did: after 10 s she got `bye silent`, and everyone got `uncovered gas-north 7001`. About
  4,000 of her 7,000 acks were never carried out, so those alarms stayed open.
- It also happens without a burst. With 30 senders who each post 10 a second, she was dropped after
  53 s.
- It also happens in a takeover, against rule 12. With ten gas channels of `60s`, each with 1,000
  open alarms, she sent `duty 10 gas`. After 10 s she got `bye silent`, and all ten were uncovered.
- She stayed on duty with five senders, with a takeover of seven channels, or if she only pinged.
  NOTES.md does say that a line is heard only within 64 KB of the one being carried out, but rules 8
  and 12 make no such exception.

**2. If she also listens to her channels, a long takeover drops her as too slow.**
- Input: the file has 12 gas channels of `10m`, each with 1,000 open alarms of 1,000 bytes. ann
  sends `listen` for each, and then `duty 12 gas`. She reads 180 KB a second, which is above the 100
  KB that README.md asks for, and keeps her acks under 200 a second.
- Right answer: she stays on duty, by rule 12. Without the `listen`s she does, and all 12,000 acks
  succeed.
- What it did: after 49 s, everyone got `uncovered` for all 12. She went on reading `open` lines for
  21 s more before she saw `bye too-slow`. 3,524 of her acks were never carried out.

**3. An alarm that she acknowledges at once goes overdue, and she's taken off duty for it.**
- Input: the file has `gas-north gas 60s` and `hoist shaft 2s`. ann and then bob send
  `duty 2 gas shaft`. Two senders each post 1,000 alarms to gas-north. Then someone posts one to
  hoist, and ann sends `ack hoist 1` as soon as she reads it.
- Right answer: hoist isn't overdue, and she stays on duty. README.md has an `ack` wait only behind
  the officer's own waiting post or, in a takeover, another kind of command. She sent neither.
- What it did: 2 s later everyone got `overdue hoist 1 ann`, both channels went to bob, and she got
  `relieved`. This is the least certain of the three, since NOTES.md's 200 lines a second allows it.

### For the owner to decide

README.md or NOTES.md names each of these gaps. Each was tried, and could hurt someone.
- **Someone who is awake may be unable to step in.** With gas overdue, an officer who was qualified
  but full got `error at-limit`, even though a spare officer could have had his other channel. This
  is the open question in NOTES.md.
- **A break can hand channels to an officer who is overdue.** bob had let gas go overdue. ann sent
  `break`, and he was given her fire channel at once.
- **An alarm can go unanswered and never be overdue,** since each change of hands resets the clock.
  On a 2s channel whose only officer left and came back every 1.5 s, an alarm was still open after
  12 s, with no `overdue` line.
- **A stuck officer delays other officers' alarms.** ann, who had gas and listened to fire, stopped
  reading in a gas storm. A fire alarm took 9 s to be numbered, though its officer, bob, was idle.
- **A restart forgets open alarms, and doesn't say so.** Afterward `open` showed none, and the
  numbers began again at 1. The log doesn't have the alarms' texts.
- **On a channel with no time, a message can go unseen.** One that was marked for a vanished officer
  wasn't sent to her successor. No channel in mine.channels has a time.
- **Anyone who can connect can close an alarm.** A stranger sent `duty`, `take` and `ack` for an
  overdue channel, and all succeeded.
- **Listeners can shut out officers.** With 2,000 idle clients, an officer got `bye full` while a
  channel was uncovered.

### Tried, with no bug found
- Four minutes of random `duty`, `take`, `ack`, `break`, `stay`, `listen` and `quit`, while three
  senders posted, checked against a separate model. Limits, qualifications, coverage, breaks,
  numbering and each taker's `open` lines were right. `overdue` came at most 0.06 s late.
- Each refusal of `take`, a repeated `take`, the log, and a shutdown with an alarm open.
- Messages with emoji, joiners, no-break spaces and control characters, or that look like the
  broker's own lines. Messages and lines at and over their limits, a 3 MB line, and huge numbers.
- Channels files that are empty, aren't UTF-8, or have a byte-order mark.
- Half a line left for 80 s with `--silence 10m`, and 75 MB of alarms from one connection.
