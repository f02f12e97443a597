// Covers channels by moving others. Here channels and officers are just positions in lists.
//
// A chain gives an uncovered channel to an officer, who makes room by passing one of theirs to
// another, and so on up to an officer who was under their limit.
import bitset { BitSet }

part proofs/reshuffle

// `channels` are those that the officer is qualified for.
pub data Officer { limit: Size, channels: Frozen<BitSet> }

// For each channel, the officer who is responsible for it.
pub type Plan = List<Size?>

pub spec fn load(plan: [Size?], officer: Int) -> Int {
  plan.count(watcher => watcher is some(at) and at == officer)
}

// Nobody is assigned beyond their qualifications or limit.
pub spec fn is_allowed(officers: [Officer], plan: [Size?]) -> Bool {
  plan.size <= Size.max_items()
    and (every channel in 0..plan.size {
      if plan[channel] is some(at) { at < officers.size and officers[at].channels.has(channel) }
    })
    and (every at in 0..officers.size { load(plan, at) <= officers[at].limit })
}

pub spec fn keeps_covered(after: [Size?], before: [Size?]) -> Bool {
  after.size == before.size and every channel in 0..before.size {
    if before[channel] is not none { after[channel] is not none }
  }
}

// Whether `after` is an allowed plan that covers all that `before` does, and more.
pub spec fn improves(officers: [Officer], after: [Size?], before: [Size?]) -> Bool {
  is_allowed(officers, after)
    and keeps_covered(after, before)
    and any channel in 0..before.size { before[channel] is none and after[channel] is not none }
}

// No reshuffle can cover any channel that this plan leaves uncovered.
pub spec fn is_complete(officers: [Officer], plan: [Size?]) -> Bool {
  every other: Plan { not improves(officers, other, plan) }
}

spec fn moves_between(after: [Size?], before: [Size?]) -> Int {
  range_list(0, before.size).count(channel => after.get(channel) != before.get(channel))
}

// `after` covers more than `before`, and no other way to cover more moves fewer channels.
spec fn is_shortest_chain(officers: [Officer], after: [Size?], before: [Size?]) -> Bool {
  improves(officers, after, before) and every other: Plan {
    if improves(officers, other, before) {
      moves_between(after, before) <= moves_between(other, before)
    }
  }
}

spec data Path { plans: List<Plan> }

spec fn leads_to(officers: [Officer], path: Path, after: [Size?], before: [Size?]) -> Bool {
  path.plans.size > 0
    and path.plans[0] == before
    and path.plans[path.plans.size - 1] == after
    and every step in 1..path.plans.size {
      is_shortest_chain(officers, path.plans[step], path.plans[step - 1])
    }
}

// `after` comes from `before` by shortest chains, one after another, and by no other moves.
pub spec fn is_reshuffle(officers: [Officer], after: [Size?], before: [Size?]) -> Bool {
  any path: Path { leads_to(officers, path, after, before) }
}

data Move { channel: Size, taker: Size }

// How an officer can make room for one more channel: in how many moves, and what they pass on. One
// who is under their limit needs no moves. Until a way is found, `moves` is more than any chain
// has.
data Room { moves: Size, passes_on: Move? = none }

// Covers all the channels that can be covered, always taking the shortest chain that's left.
pub fn cover_all(officers: [Officer], edit plan: Plan) {
  proved require is_allowed(officers, plan)
  claim is_allowed(officers, plan) and is_complete(officers, plan)
  claim keeps_covered(plan, old plan)
  claim is_reshuffle(officers, plan, old plan)
  claim terminates

  // Nothing moves unless that covers more.
  claim plan == old plan or improves(officers, plan, old plan)

  spec var path = Path { plans: [plan] }
  loop {
    invariant plan == old plan or improves(officers, plan, old plan)
    invariant leads_to(officers, path, plan, old plan)

    decreases uncovered_count(plan)

    if not cover_one(officers, edit plan) { return }
    spec path = Path { plans: path.plans + [plan] }
  }
}

// Covers one more channel by the shortest chain, or returns false if there's none. This is a
// breadth-first search that starts from the officers who are under their limits.
//
// Among chains of one length, the first channel wins, and goes to the least busy officer.
fn cover_one(officers: [Officer], edit plan: Plan) -> Bool {
  proved require is_allowed(officers, plan)
  claim if result { is_shortest_chain(officers, plan, old plan) } else { plan == old plan }
  claim if not result { is_complete(officers, plan) }

  loads = count_loads(officers.size, plan)
  var rooms = List.filled_by(officers.size, at => {
    Room { moves: if loads[at] < officers[at].limit { 0 } else { plan.size + 1 } }
  })

  for moves in 0..plan.size {
    // Nothing moves until a whole chain has been found.
    invariant plan == old plan and are_ways_sound(officers, plan, rooms)

    // Every chain of up to this many moves has been ruled out.
    invariant has_searched(officers, plan, rooms, moves)

    takers = officers_with_room(rooms, moves, loads)
    if takers.is_empty() {
      // Nobody is at this level, so nobody is at a later one either.
      prove every at in 0..rooms.size { rooms[at].moves != moves }
      proof search_is_over(officers, plan, rooms)
      return false
    }

    first_takers = first_qualified(officers, takers, plan.size)
    for channel in 0..plan.size {
      invariant every at in 0..rooms.size {
        rooms[at].moves <= moves + 1 or rooms[at].moves > plan.size
      }

      invariant every at in takers { at < rooms.size and rooms[at].moves == moves }
      invariant every at in 0..rooms.size {
        if rooms[at].moves == moves { takers.has(at) }
      }

      // So far, whoever holds a channel that a taker could have is at most one level higher.
      invariant every at in 0..rooms.size {
        every done in 0..channel {
          if rooms[at].moves == moves and officers[at].channels.has(done) {
            plan[done] is some(giver) and rooms[giver].moves <= moves + 1
          }
        }
      }

      watcher = plan[channel]
      if watcher is some(giver) and rooms[giver].moves <= moves + 1 { continue }
      taker = first_takers[channel] else continue

      if watcher is some(giver) {
        rooms[giver] = Room { moves: moves + 1, passes_on: Move { channel, taker } }
      } else {
        proof no_chain_is_shorter(officers, plan, rooms, moves)
        make_move(officers, edit plan, rooms, Move { channel, taker })
        return true
      }
    }
  }

  proof search_is_over(officers, plan, rooms)  // No chain has more moves than there are channels.
  false
}

pub fn count_loads(officer_count: Size, plan: [Size?]) -> List<Size> {
  claim result.size == officer_count
  claim every at in 0..officer_count { result[at] == load(plan, at) }

  var loads = List.filled(officer_count, Size(0))
  for watcher in plan {
    if watcher is some(at) { loads[at] += 1 }
  }

  loads
}

// Returns the officers who can make room in just this many moves, with the least busy first.
fn officers_with_room(rooms: [Room], moves: Size, loads: [Size]) -> List<Size> {
  claim every at in result { at < rooms.size and rooms[at].moves == moves }
  claim every at in 0..rooms.size {
    if rooms[at].moves == moves { result.has(at) }
  }

  var found = List<Size>()
  for at, room in rooms {
    if room.moves == moves { found.push(at) }
  }

  found.sort_by(at => loads[at])
  found
}

// For each channel, the first of these takers who is qualified for it. This avoids asking every
// taker about every channel, since a shift change searches again for each newcomer and each break.
fn first_qualified(officers: [Officer], takers: [Size], channel_count: Size) -> List<Size?> {
  proved require every at in takers { at < officers.size }
  claim result.size == channel_count
  claim every channel in 0..channel_count {
    if result[channel] is some(at) {
      takers.has(at) and officers[at].channels.has(channel)
    } else {
      every at in takers { not officers[at].channels.has(channel) }
    }
  }

  var firsts: List<Size?> = List.filled(channel_count, none)
  var left = BitSet().complement(channel_count)
  for done, at in takers {
    invariant every channel in 0..channel_count {
      if firsts[channel] is some(first) {
        takers.has(first) and officers[first].channels.has(channel)
      } else {
        left.has(channel)
          and every earlier in takers[..done] { not officers[earlier].channels.has(channel) }
      }
    }

    if not left.has_any(officers[at].channels.value) { continue }
    var taken = copy left
    taken.retain_all(officers[at].channels.value)
    left.remove_all(taken)
    for channel in taken.list() { firsts[channel] = at }
  }

  firsts
}

// Makes a move, after those that make room for it.
fn make_move(officers: [Officer], edit plan: Plan, rooms: [Room], move: Move) {
  proved require is_allowed(officers, plan) and are_ways_sound(officers, plan, rooms)
  proved require is_possible(officers, plan, rooms, move)
  proved require if plan[move.channel] is some(giver) {
    rooms[giver].moves > rooms[move.taker].moves
  }

  claim is_allowed(officers, plan) and keeps_covered(plan, old plan)
  claim plan[move.channel] == move.taker
  claim terminates
  decreases rooms[move.taker].moves
  claim moves_between(plan, old plan) <= rooms[move.taker].moves + 1

  // Of the officers who are further from having room, only the giver is affected.
  claim every channel in 0..plan.size {
    if channel != move.channel and plan[channel] != (old plan)[channel] {
      (old plan)[channel] is some(at) and rooms[at].moves <= rooms[move.taker].moves
    }
  }

  claim every at in 0..officers.size {
    if rooms[at].moves > rooms[move.taker].moves {
      load(plan, at) == load(old plan, at) - Int((old plan)[move.channel] == Size(at))
    }
  }

  // allow(deep-input): a chain has no more moves than there are channels.
  if rooms[move.taker].passes_on is some(earlier) { make_move(officers, edit plan, rooms, earlier) }
  prove load(plan, move.taker) < officers[move.taker].limit  // The taker now has room.
  spec before = plan
  plan[move.channel] = move.taker
  proof one_move_adds_one(plan, before, old plan, move.channel)
}
