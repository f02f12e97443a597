// Covers channels by moving others. Here channels and officers are just positions in lists.
//
// A chain gives an uncovered channel to an officer, who makes room by passing one of theirs to
// another, and so on up to an officer who was under their limit.

// `is_qualified` has an item for each channel.
pub data Officer { limit: Size, is_qualified: List<Bool> }

// For each channel, the officer who is responsible for it.
pub type Plan = List<Size?>

data Move { channel: Size, taker: Size }

// How an officer can make room for one more channel: in how many moves, and what they pass on. One
// who is under their limit needs no moves. Until a way is found, `moves` is more than any chain
// has.
data Room { moves: Size, passes_on: Move? = none }

// Covers all the channels that can be covered, always taking the shortest chain that's left.
pub fn cover_all(officers: [Officer], edit plan: Plan) {
  while cover_one(officers, edit plan) {}
}

// Covers one more channel by the shortest chain, or returns false if there's none. This is a
// breadth-first search that starts from the officers who are under their limits.
//
// Among chains of one length, the first channel wins, and goes to the least busy officer.
fn cover_one(officers: [Officer], edit plan: Plan) -> Bool {
  loads = count_loads(officers.size, plan)
  var rooms = List.filled_by(officers.size, at => {
    Room { moves: if loads[at] < officers[at].limit { 0 } else { plan.size + 1 } }
  })

  for moves in 0..plan.size {
    takers = officers_with_room(rooms, moves, loads)
    if takers.is_empty() { return false }

    for channel in 0..plan.size {
      watcher = plan[channel]
      if watcher is some(giver) and rooms[giver].moves <= moves + 1 { continue }
      taker = takers.first_where(at => officers[at].is_qualified[channel]) else continue

      if watcher is some(giver) {
        rooms[giver] = Room { moves: moves + 1, passes_on: Move { channel, taker } }
      } else {
        make_move(edit plan, rooms, Move { channel, taker })
        return true
      }
    }
  }

  false
}

fn count_loads(officer_count: Size, plan: [Size?]) -> List<Size> {
  var loads = List.filled(officer_count, Size(0))
  for watcher in plan {
    if watcher is some(at) { loads[at] += 1 }
  }

  loads
}

// Returns the officers who can make room in just this many moves, with the least busy first.
fn officers_with_room(rooms: [Room], moves: Size, loads: [Size]) -> List<Size> {
  var found = List<Size>()
  for at, room in rooms {
    if room.moves == moves { found.push(at) }
  }

  found.sort_by(at => loads[at])
  found
}

// Makes a move, after those that make room for it.
fn make_move(edit plan: Plan, rooms: [Room], move: Move) {
  if rooms[move.taker].passes_on is some(earlier) { make_move(edit plan, rooms, earlier) }
  plan[move.channel] = move.taker
}
