// An officer owes one ack for each alarm that she's sent. Those acks skip the pace.
import ./command { Command }
import ./name { Name }

// Her buffer has this much more room for each, so that her acks can't hide her pings. The limit
// allows for the largest takeover. A buffer takes up to three times its size while it grows, which
// has to fit in a connection's memory.
const ack_size = 90
const max_room = 48 << 20

pub type OwedAcks {
  pub readonly count: Int = 0,
  is_officer: Bool = false,  // It stays true on a break, since acks may still be on their way.
  last_ack: (Name, Int)? = none,
}

pub fn OwedAcks.new() -> OwedAcks { OwedAcks {} }

// Call this for the alarms that the client is sent.
pub fn OwedAcks.add(edit self, alarm_count: Int) {
  if @is_officer { @count += alarm_count }
}

pub fn OwedAcks.includes(self, request: Command) -> Bool {
  request is :ack(channel, number) and @count > 0 and @last_ack != (channel, number)
}

// Call this for each command that's carried out. Returns whether it's an ack that was owed.
pub fn OwedAcks.settle(edit self, request: Command) -> Bool {
  was_owed = @includes(request)
  if was_owed { @count -= 1 }
  if request is :ack(channel, number) { @last_ack = (channel, number) }
  if request is :duty(_, _) { @is_officer = true }
  was_owed
}

// How many more bytes to read ahead.
pub fn OwedAcks.room(self) -> Int { min(@count * ack_size, max_room) }

test "only an officer owes acks, one for each alarm, and a repeat isn't one of them" {
  var owed = OwedAcks()
  owed.add(5)
  expect not owed.settle(:duty(1, Set.of([Name("gas")])))
  owed.add(2)
  expect [1, 1, 2, 3].map(number => owed.settle(:ack("gas", number))) == [true, false, true, false]
}
