// Finds why an officer can't be spared, so that their break needn't be tried for every newcomer.
//
// A shortage is a set of channels of which fewer could be covered without that officer. Only a
// newcomer who is qualified for one of them can end it. Nobody's leaving does, and nor does moving
// channels around.
import bitset { BitSet }
import ./reshuffle { Officer, Plan }

// An officer who has room for a channel, once they've passed on this other one, if any.
data Taker { officer: Size, passes_on: Size? = none }

// Returns none if the others can take all of this officer's channels. Any chain will do here, so
// this is much quicker than a reshuffle, which has to find the shortest.
pub fn without(officers: [Officer], take plan: Plan, absent: Size) -> BitSet? {
  while plan.find(absent) is some(wanted) {
    takers = find_takers(officers, plan, absent)
    if takers[wanted] is none {
      var short = BitSet()
      for channel, taker in takers {
        if taker is none { short.add(channel) }
      }

      return short
    }

    var next: Size? = wanted
    while next is some(channel) {
      taker = takers[channel] else panic("a channel is passed on only if it has a taker")
      plan[channel] = taker.officer
      next = taker.passes_on
    }
  }

  none
}

// For each channel, someone other than `absent` who could take it by a chain.
fn find_takers(officers: [Officer], plan: [Size?], absent: Size) -> List<Taker?> {
  loads = reshuffle.count_loads(officers.size, plan)
  var untried = List<Taker>()
  for at, officer in officers {
    if loads[at] < officer.limit { untried.push(Taker { officer: at }) }
  }

  var takers: List<Taker?> = List.filled(plan.size, none)
  var left = BitSet().complement(plan.size)
  while untried.pop() is some(taker) {
    qualified = officers[taker.officer].channels.value
    if taker.officer == absent or not left.has_any(qualified) { continue }
    var taken = copy left
    taken.retain_all(qualified)
    left.remove_all(taken)
    for channel in taken.list() {
      takers[channel] = taker
      if plan[channel] is some(giver) { untried.push(Taker { officer: giver, passes_on: channel }) }
    }
  }

  takers
}
