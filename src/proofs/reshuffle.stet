// Why the search finds a chain whenever there is one, and why no chain is shorter.
//
// Call an officer's `Room.moves` their level. Everyone at level k or above is at their limit, for
// any k from 1. A plan that covers another channel has to give that channel to one of them, and so
// has to take a channel away from them, which can only come from level k. That is one move for
// each level that has been searched.
part of reshuffle

spec fn is_possible(officers: [Officer], plan: [Size?], rooms: [Room], move: Move) -> Bool {
  move.channel < plan.size
    and move.taker < officers.size
    and officers[move.taker].channels.has(move.channel)
    and move.taker < rooms.size
    and rooms[move.taker].moves <= plan.size
}

// Each way to make room that has been found can be followed, one level at a time.
spec fn are_ways_sound(officers: [Officer], plan: [Size?], rooms: [Room]) -> Bool {
  rooms.size == officers.size and every at in 0..rooms.size {
    (rooms[at].moves == 0) == (load(plan, at) < officers[at].limit)
      and if rooms[at].passes_on is some(move) {
        is_possible(officers, plan, rooms, move)
          and plan[move.channel] == Size(at)
          and rooms[at].moves == rooms[move.taker].moves + 1
      } else {
        rooms[at].moves == 0 or rooms[at].moves > plan.size
      }
  }
}

// Whatever an officer below level `depth` could take is covered, by someone at most a level higher.
spec fn has_searched(officers: [Officer], plan: [Size?], rooms: [Room], depth: Int) -> Bool {
  rooms.size == officers.size and every at in 0..rooms.size {
    every channel in 0..plan.size {
      if rooms[at].moves < depth and officers[at].channels.has(channel) {
        plan[channel] is some(giver)
          and giver < rooms.size
          and rooms[giver].moves <= rooms[at].moves + 1
      }
    }
  }
}

spec fn level(rooms: [Room], watcher: Size?) -> Int {
  if watcher is some(at) and at < rooms.size { rooms[at].moves } else { -1 }
}

// How many channels the first `officer_count` officers hold, counting those at level `from` or
// above.
spec fn held(plan: [Size?], rooms: [Room], from: Int, officer_count: Int) -> Int {
  plan.count(
    watcher => watcher is some(at) and at < officer_count and level(rooms, watcher) >= from
  )
}

// How many of the first `count` channels are taken from officers at level `to` or below.
spec fn taken(other: [Size?], plan: [Size?], rooms: [Room], to: Int, count: Int) -> Int {
  claim 0 <= result

  if count <= 0 or count > plan.size or count > other.size { return 0 }
  last = count - 1
  taken(other, plan, rooms, to, last)
    + Int(other[last] != plan[last] and 0 <= level(rooms, plan[last]) <= to)
}

proof fn held_adds_a_load(plan: [Size?], rooms: [Room], from: Int, at: Int) {
  require 0 <= at < rooms.size
  claim held(plan, rooms, from, at + 1)
    == held(plan, rooms, from, at) + if rooms[at].moves >= from { load(plan, at) } else { 0 }
}

proof fn full_officers_gain_nothing(
  officers: [Officer],
  other: [Size?],
  plan: [Size?],
  rooms: [Room],
  from: Int,
  count: Int,
) {
  require is_allowed(officers, other), are_ways_sound(officers, plan, rooms)
  require from >= 1, 0 <= count <= rooms.size
  claim held(other, rooms, from, count) <= held(plan, rooms, from, count)

  if count > 0 {
    full_officers_gain_nothing(officers, other, plan, rooms, from, count - 1)
    held_adds_a_load(plan, rooms, from, count - 1)   // This officer is at their limit here,
    held_adds_a_load(other, rooms, from, count - 1)  // and can't be over it here.
  }
}

// Follows each of the first `count` channels into or out of level k and above.
proof fn channels_balance(
  other: [Size?],
  plan: [Size?],
  rooms: [Room],
  gained: Int,
  k: Int,
  count: Int,
) {
  require other.size == plan.size, 0 <= count <= plan.size, 0 <= gained < plan.size, k >= 1
  require plan[gained] is none, level(rooms, other[gained]) >= k
  require every channel in 0..plan.size {
    if level(rooms, plan[channel]) > k { level(rooms, other[channel]) >= k }
  }

  claim held(plan[..count], rooms, k, rooms.size)
      + Int(gained < count)
      + taken(other, plan, rooms, k - 1, count)
    <= held(other[..count], rooms, k, rooms.size) + taken(other, plan, rooms, k, count)

  if count > 0 { channels_balance(other, plan, rooms, gained, k, count - 1) }
}

proof fn each_level_loses_one(
  officers: [Officer],
  other: [Size?],
  plan: [Size?],
  rooms: [Room],
  gained: Int,
  k: Int,
) {
  require is_allowed(officers, other), keeps_covered(other, plan)
  require are_ways_sound(officers, plan, rooms), has_searched(officers, plan, rooms, k), k >= 0
  require 0 <= gained < plan.size, plan[gained] is none, other[gained] is not none
  claim taken(other, plan, rooms, k, plan.size) >= k

  if k > 0 {
    each_level_loses_one(officers, other, plan, rooms, gained, k - 1)
    full_officers_gain_nothing(officers, other, plan, rooms, k, rooms.size)
    channels_balance(other, plan, rooms, gained, k, plan.size)
  }
}

proof fn taken_channels_move(
  other: [Size?],
  plan: [Size?],
  rooms: [Room],
  gained: Int,
  k: Int,
  count: Int,
) {
  require other.size == plan.size, 0 <= count <= plan.size
  require 0 <= gained < plan.size, plan[gained] is none, other[gained] is not none
  claim taken(other, plan, rooms, k, count) + Int(gained < count)
    <= range_list(0, count).count(channel => other.get(channel) != plan.get(channel))

  if count > 0 {
    taken_channels_move(other, plan, rooms, gained, k, count - 1)
  }
}

proof fn moves_exceed_depth(
  officers: [Officer],
  other: [Size?],
  plan: [Size?],
  rooms: [Room],
  depth: Int,
) {
  require improves(officers, other, plan), depth >= 0
  require are_ways_sound(officers, plan, rooms), has_searched(officers, plan, rooms, depth)
  claim moves_between(other, plan) > depth

  prove every gained in 0..plan.size {
    if plan[gained] is none and other[gained] is not none { moves_between(other, plan) > depth }
  } by {
    each_level_loses_one(officers, other, plan, rooms, gained, depth)
    taken_channels_move(other, plan, rooms, gained, depth, plan.size)
  }
}

proof fn no_chain_is_shorter(officers: [Officer], plan: [Size?], rooms: [Room], depth: Int) {
  require are_ways_sound(officers, plan, rooms), has_searched(officers, plan, rooms, depth)
  require depth >= 0
  claim every other: Plan {
    if improves(officers, other, plan) { moves_between(other, plan) > depth }
  } by {
    moves_exceed_depth(officers, other, plan, rooms, depth)
  }
}

// A plan can't move more channels than there are.
proof fn search_is_over(officers: [Officer], plan: [Size?], rooms: [Room]) {
  require are_ways_sound(officers, plan, rooms), has_searched(officers, plan, rooms, plan.size)
  claim is_complete(officers, plan)

  no_chain_is_shorter(officers, plan, rooms, plan.size)
}

proof fn one_move_adds_one(after: [Size?], before: [Size?], start: [Size?], moved: Int) {
  require after.size == before.size, before.size == start.size, 0 <= moved < start.size
  require every channel in 0..start.size { channel == moved or after[channel] == before[channel] }
  claim moves_between(after, start) <= moves_between(before, start) + 1
}

spec fn uncovered_count(plan: [Size?]) -> Int { plan.count(watcher => watcher is none) }
