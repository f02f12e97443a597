fn staffed(needs: [Str], duties: [(Str, Size, Str)]) -> Roster {
  var roster = Roster(needs.map(need => Name(need)))
  for (officer, limit, skills) in duties {
    qualifications = Frozen.of(Set.of(skills.words().map(word => Name(word))))
    expect roster.start_duty(Duty { officer: Name(officer), limit, qualifications })
  }

  roster
}

fn Roster.board(self) -> Text {
  List.filled_by(@needs.size, channel => "{@watcher(channel) else "-"}").join(" ")
}

test "officers take the channels that they're qualified for, up to their limits" {
  roster = staffed(["gas", "gas", "gas", "fire"], [("ann", 2, "gas first-aid")])
  expect roster.board() == "ann ann - -"
}

test "a newcomer frees an officer for a channel that only that officer can take" {
  roster = staffed(["gas", "fire"], [("ann", 1, "gas fire"), ("bob", 1, "gas")])
  expect roster.board() == "bob ann"
}

test "a newcomer takes nothing while all is covered" {
  expect staffed(["gas", "gas"], [("ann", 2, "gas"), ("bob", 2, "gas")]).board() == "ann ann"
}

test "nobody goes on duty twice" {
  var roster = staffed(["gas", "gas"], [("ann", 1, "gas")])
  expect not roster.start_duty(copy roster.duties[0])
  expect roster.board() == "ann -"
}

test "the channels of an officer who leaves are covered while they can be" {
  var roster =
    staffed(["gas", "fire"], [("ann", 1, "gas"), ("bob", 1, "gas fire"), ("cat", 1, "fire")])
  roster.end_duty("nobody")
  expect roster.board() == "ann bob"
  roster.end_duty("ann")
  expect roster.board() == "bob cat"
  roster.end_duty("bob")
  expect roster.board() == "- cat"
}

test "an officer is relieved of all their channels or of none" {
  var roster = staffed(["gas", "fire"], [("ann", 2, "gas fire"), ("bob", 1, "gas fire")])
  expect not roster.relieve("ann") and roster.board() == "ann ann"
  qualifications = Frozen.of(Set.of([Name("gas")]))
  expect roster.start_duty(Duty { officer: "cat", limit: 1, qualifications })
  expect roster.relieve("ann") and roster.board() == "cat bob"
}

test "a channel that was uncovered already doesn't hold up a break" {
  var roster = staffed(["gas", "fire"], [("ann", 1, "gas"), ("bob", 1, "gas")])
  expect roster.relieve("ann") and roster.board() == "bob -"
}

test "a channel is reassigned alone, and only within its taker's qualifications and limit" {
  var roster =
    staffed(["gas", "gas", "fire"], [("ann", 3, "gas fire"), ("bob", 1, "gas"), ("cat", 1, "fire")])
  expect roster.reassign(0, "cat") fails :not_qualified
  roster.reassign(1, "bob")
  expect roster.board() == "ann bob ann"
  expect roster.reassign(0, "bob") fails :at_limit
  expect roster.reassign(2, "bob") fails :not_qualified
  expect roster.board() == "ann bob ann"
}
