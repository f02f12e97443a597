// The open alarms of one channel that has a time, and its clock.
import shared_state { Queue, Visitor }
import ./channels { AckTime }
import ./lines { Lines }
import ./name { Name }
import ./silence

const max_texts = 1000

pub type Countdown =
  | stopped
  | running(officer: Name, left: Duration, as_of: MonotonicTime)
  | overdue(officer: Name)

// An ack closes the oldest alarms, so those that are open have consecutive numbers.
pub type Alarms {
  ack_time: AckTime,
  pub readonly clock: Countdown = :stopped,
  pub readonly first_open: Int = 1,
  pub readonly next_number: Int = 1,
  texts: Queue<Frozen<Text>> = Queue(),  // The `open` lines of the latest ones, oldest first.
}
  claim 1 <= @first_open <= @next_number

pub fn Alarms.new(ack_time: AckTime) -> Alarms { Alarms { ack_time } }

pub fn Alarms.visit_tables(edit self, edit visitor: Visitor) { @texts.visit(edit visitor) }

pub fn Alarms.open_count(self) -> Int { @next_number - @first_open }

// Whether the clock is running against this officer, or has run out on them.
pub spec fn Alarms.is_timing(self, officer: Name) -> Bool {
  @clock is :running(one, _, _) | :overdue(one) and one == officer
}

// The clock is running against this officer, who has the channel's whole time left.
pub spec fn Alarms.has_whole_time(self, officer: Name) -> Bool {
  @clock is :running(one, left, _) and one == officer and left == @ack_time
}

pub fn Alarms.add(edit self, take line: Text, officer: Name?) {
  claim @first_open == old @first_open and @next_number == old @next_number + 1

  // Later alarms don't reset the clock.
  claim if old @first_open < old @next_number {
    @clock == old @clock
  } else {
    every one: Name { @is_timing(one) == (officer == one) }
  }

  if @texts.size() == max_texts { @texts.pop_front() }
  @texts.push_back(Frozen.of(line))
  @next_number += 1
  if @open_count() == 1 { @restart_clock(officer) }
}

// Returns false if none of them was still open.
pub fn Alarms.close_through(edit self, number: Int, officer: Name) -> Bool {
  require number < @next_number
  claim @first_open == max(old @first_open, number + 1) and @next_number == old @next_number

  if number < @first_open { return false }
  @first_open = number + 1
  while @texts.size() > @open_count() { @texts.pop_front() }
  @restart_clock(officer)
  true
}

// Puts the clock back to zero. It runs while there's both an officer and an open alarm.
pub fn Alarms.restart_clock(edit self, officer: Name?) {
  claim every one: Name {
    @is_timing(one) == (officer == one and @first_open < @next_number)
  }

  claim if officer is some(one) and @first_open < @next_number { @has_whole_time(one) }

  @clock = if officer is some(one) and @open_count() > 0 {
    :running(one, @ack_time, Clock.monotonic())
  } else {
    :stopped
  }
}

// Counts the time up to `now`. If that makes the channel overdue, it returns when the time ran out.
pub fn Alarms.run_clock(edit self, now: MonotonicTime) -> MonotonicTime? {
  claim every one: Name { @is_timing(one) == (old self).is_timing(one) }

  :running(officer, left, as_of) = copy @clock else return none
  still_left = left - min(now - as_of, silence.longest_nap(left))
  if still_left > 0s {
    @clock = :running(officer, still_left, now)
    return none
  }

  @clock = :overdue(officer)
  as_of + left
}

// The oldest open alarm, if the channel is overdue.
pub fn Alarms.overdue_number(self) -> Int? {
  if @clock is :overdue(_) { @first_open } else { none }
}

pub fn Alarms.show(self, channel: Name) -> Lines {
  claim result.meaning == :open_alarms(channel, @first_open, @next_number - 1)

  var texts = List<Frozen<Text>>()
  @texts.each(text => texts.push(text))
  Lines.open_alarms(channel, @first_open, @next_number - 1, texts)
}
