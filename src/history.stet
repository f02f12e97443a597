// What a client can tell from the lines that it has been sent, in order. Only claims use this.
import shared_state { Table }
import ./feed { Feed }
import ./lines { Meaning, Notice }
import ./name { Name }
import ./roster { Roster }

spec fn latest_notice(history: [Meaning], channel: Name) -> Notice? {
  last = history.last() else return none
  if notice_in(last, channel) is some(notice) { return notice }
  latest_notice(history[..history.size - 1], channel)
}

// The officer whom the latest notice about this channel named, if it named one.
spec fn announced(history: [Meaning], channel: Name) -> Name? {
  (try latest_notice(history, channel)).taker
}

// The least number that the channel's next message or notice may have.
spec fn least_number(history: [Meaning], channel: Name) -> Int {
  last = history.last() else return 1
  if notice_in(last, channel) is some(notice) { return notice.number }
  if last is :message(on, number, _) and on == channel { return number + 1 }
  least_number(history[..history.size - 1], channel)
}

spec fn notice_in(meaning: Meaning, channel: Name) -> Notice? {
  :news(notices) = meaning else return none
  notices[try notices.find_last_where(notice => notice.channel == channel)]
}

// Whether these lines agree with all that the reader was sent before them.
spec fn follows(next: Meaning, history: [Meaning], reader: Name) -> Bool {
  match next {
    // A handover comes after every earlier message, and is from whoever was responsible.
    :news(notices) => every notice in notices {
      notice.number >= least_number(history, notice.channel)
        and (notice.giver is none or notice.giver == announced(history, notice.channel))
    }
    // A message is new, and is marked just if the latest notice named its reader.
    :message(channel, number, is_marked) => number >= least_number(history, channel)
      and is_marked == (announced(history, channel) == reader)
    :open_alarms(_, _, _) | :other => true
  }
}

pub spec fn is_coherent(history: [Meaning], reader: Name) -> Bool {
  last = history.last() else return true
  earlier = history[..history.size - 1]
  follows(last, earlier, reader) and is_coherent(earlier, reader)
}

// Each channel has had a notice, even if it's uncovered. The latest notices name the roster's
// officers, and no number has run ahead of its feed.
pub spec fn is_up_to_date(history: [Meaning], feeds: Table<Name, Feed>, roster: Roster) -> Bool {
  every channel: Name {
    if feeds.get(channel) is some(feed) {
      latest_notice(history, channel) is some(notice)
        and notice.taker == roster.officer_at(feed.position)
        and least_number(history, channel) <= feed.next_number
    }
  }
}

// Each message is marked just if its feed has the reader down as its officer.
pub spec fn are_marks_true(history: [Meaning], reader: Name, feeds: Table<Name, Feed>) -> Bool {
  every meaning in history {
    if meaning is :message(channel, number, is_marked) {
      feeds.get(channel) is some(feed)
        and 1 <= number <= feed.officers.size
        and is_marked == (feed.officers[number - 1] == reader)
    }
  }
}

// Whether the reader was sent this alarm: as a message, as an `open` line or in a `missed` line.
pub spec fn was_shown(history: [Meaning], channel: Name, number: Int) -> Bool {
  last = history.last() else return false
  if last is :message(on, sent, _) and on == channel and sent == number { return true }
  if last is :open_alarms(on, low, high) and on == channel and low <= number <= high { return true }
  was_shown(history[..history.size - 1], channel, number)
}
