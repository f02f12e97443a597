// What a client can tell from the lines that it has been sent, in order. Only claims use this.
import ./lines { Meaning, Notice }
import ./name { Name }

// The officer whom the latest notice about this channel named, if it named one.
pub spec fn announced(history: [Meaning], channel: Name) -> Name? {
  last = history.last() else return none
  if notice_in(last, channel) is some(notice) { return notice.taker }
  announced(history[..history.size - 1], channel)
}

// The least number that the channel's next message or notice may have.
pub spec fn least_number(history: [Meaning], channel: Name) -> Int {
  last = history.last() else return 1
  if notice_in(last, channel) is some(notice) { return notice.number }
  if last is :message(on, number, _) and on == channel { return number + 1 }
  least_number(history[..history.size - 1], channel)
}

pub spec fn notice_in(meaning: Meaning, channel: Name) -> Notice? {
  :news(notices) = meaning else return none
  notices[try notices.find_last_where(notice => notice.channel == channel)]
}

// Whether these lines agree with all that the reader was sent before them.
pub spec fn follows(next: Meaning, history: [Meaning], reader: Name) -> Bool {
  match next {
    // A handover comes after every earlier message, and is from whoever was responsible.
    :news(notices) => every notice in notices {
      notice.number >= least_number(history, notice.channel)
        and (notice.giver is none or notice.giver == announced(history, notice.channel))
    }
    // A message is new, and is marked just if the latest notice named its reader.
    :message(channel, number, is_marked) => number >= least_number(history, channel)
      and is_marked == (announced(history, channel) == reader)
    :other => true
  }
}

pub spec fn is_coherent(history: [Meaning], reader: Name) -> Bool {
  last = history.last() else return true
  earlier = history[..history.size - 1]
  follows(last, earlier, reader) and is_coherent(earlier, reader)
}
