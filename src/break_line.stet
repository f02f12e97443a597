// The officers who wait for a break, in order. Each has asked for one, or has an overdue channel.
import bitset { BitSet }
import shared_state { KeyQueue, Table, Visitor }
import ./name { Name }

// An officer joins the line only once a break has been tried, so there's always a shortage that
// says why they couldn't be spared.
data Wait { shortage: BitSet, has_asked: Bool = false }

pub type BreakLine { order: KeyQueue<Name> = KeyQueue(), waits: Table<Name, Wait> = Table() }

pub fn BreakLine.new() -> BreakLine { BreakLine {} }

pub fn BreakLine.visit_tables(edit self, edit visitor: Visitor) {
  @order.visit(edit visitor)
  @waits.visit(edit visitor)
}

pub fn BreakLine.has(self, officer: Name) -> Bool { @waits.has(officer) }

// Someone who is already waiting keeps their place, and their request.
pub fn BreakLine.keep_waiting(edit self, officer: Name, take shortage: BitSet) {
  @waits.put(officer, Wait { shortage, has_asked: @has_asked(officer) })
  @order.push_back(officer)
}

pub fn BreakLine.remove(edit self, officer: Name) {
  @order.remove(officer)
  @waits.remove(officer)
}

pub fn BreakLine.has_asked(self, officer: Name) -> Bool {
  @waits.get(officer)?.has_asked else false
}

// An officer who isn't waiting has no request to keep or to take back.
pub fn BreakLine.set_asked(edit self, officer: Name, has_asked: Bool) {
  if edit @waits.get_to_edit(officer) is some(wait) { wait.has_asked = has_asked }
}

// The officers, in order, whose shortage a newcomer who is qualified for these channels might end.
pub fn BreakLine.helped_by(self, channels: BitSet) -> List<Name> {
  @order.keys().filter(officer => @waits.at(officer).shortage.has_any(channels))
}

test "an officer keeps their place and their request until they leave the line" {
  var line = BreakLine(), gas = BitSet(), fire = BitSet()
  gas.add(0)
  fire.add(1)
  line.keep_waiting("ann", fire)
  line.set_asked("ann", true)
  line.keep_waiting("bob", gas)
  expect line.helped_by(gas) == ["bob"]

  line.keep_waiting("ann", gas)
  expect line.helped_by(gas) == ["ann", "bob"] and line.has_asked("ann")

  line.remove("ann")
  line.set_asked("ann", true)
  line.keep_waiting("ann", gas)
  expect line.helped_by(gas) == ["bob", "ann"] and not line.has_asked("ann")
}
