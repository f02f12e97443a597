// The open alarms of one channel that has a time.
import shared_state { Queue, Visitor }
import ./lines { Lines }
import ./name { Name }

const max_texts = 1000

// An ack closes the oldest alarms, so those that are open have consecutive numbers.
pub type Alarms {
  pub readonly first_open: Int = 1,
  pub readonly next_number: Int = 1,
  texts: Queue<Frozen<Text>> = Queue(),  // The `open` lines of the latest ones, oldest first.
}
  claim 1 <= @first_open <= @next_number

pub fn Alarms.new() -> Alarms { Alarms {} }

pub fn Alarms.visit_tables(edit self, edit visitor: Visitor) { @texts.visit(edit visitor) }

pub fn Alarms.open_count(self) -> Int { @next_number - @first_open }

pub fn Alarms.add(edit self, take line: Text) {
  if @texts.size() == max_texts { @texts.pop_front() }
  @texts.push_back(Frozen.of(line))
  @next_number += 1
}

// Returns false if none of them was still open.
pub fn Alarms.close_through(edit self, number: Int) -> Bool {
  require number < @next_number

  if number < @first_open { return false }
  @first_open = number + 1
  while @texts.size() > @open_count() { @texts.pop_front() }
  true
}

pub fn Alarms.show(self, channel: Name) -> Lines {
  var texts = List<Frozen<Text>>()
  @texts.each(text => texts.push(text))
  Lines.open_alarms(channel, @first_open, @next_number - 1, texts)
}
