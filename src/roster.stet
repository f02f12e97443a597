// Who is on duty, and who is responsible for each channel. A channel here is a position in the
// mine's list of channels.
import bitset { BitSet }
import ./command { Refusal }
import ./name { Name }
import ./reshuffle {
  Officer, Plan, improves, is_allowed, is_complete, is_reshuffle, keeps_covered, load,
}
import ./shortage

part proofs/roster

// A roster is copied for every change, so its large parts are shared.
pub data Duty { officer: Name, limit: Size, qualifications: Frozen<Set<Name>> }

pub type Roster {
  pub readonly needs: List<Name>,  // The qualification that each channel needs.
  pub readonly duties: List<Duty> = [],
  officers: List<Officer> = [],  // The same as `duties`, in the form that a reshuffle searches.
  pub readonly plan: Plan,
}
  claim @plan.size == @needs.size and @officers.size == @duties.size
  claim every at in 0..@duties.size { describes(@officers[at], @duties[at], @needs) }

  // Nobody is on duty twice, which would get around their limit.
  claim every at in 0..@duties.size {
    every earlier in 0..at { @duties[earlier].officer != @duties[at].officer }
  }

  // Nobody is assigned beyond their qualifications or limit.
  claim is_allowed(@officers, @plan)

  // A channel is uncovered only when no reshuffle can cover it.
  claim is_complete(@officers, @plan)

spec fn describes(officer: Officer, duty: Duty, needs: [Name]) -> Bool {
  officer.limit == duty.limit and every channel in 0..needs.size {
    officer.channels.has(channel) == duty.qualifications.value.has(needs[channel])
  }
}

fn Duty.as_officer(self, needs: [Name]) -> Officer {
  claim describes(result, self, needs)

  var channels = BitSet()
  for channel, need in needs {
    invariant every one in 0..needs.size {
      channels.has(one) == (one < channel and @qualifications.value.has(needs[one]))
    }

    if @qualifications.value.has(need) { channels.add(channel) }
  }

  Officer { limit: @limit, channels: Frozen.of(channels) }
}

pub fn Roster.new(take needs: List<Name>) -> Roster {
  claim result.needs == needs and result.duties.is_empty()

  plan: Plan = List.filled(needs.size, none)
  Roster { needs, plan }
}

fn Roster.position(self, officer: Name) -> Size? {
  @duties.find_where(duty => duty.officer == officer)
}

pub fn Roster.is_on_duty(self, officer: Name) -> Bool {
  claim result == any duty in @duties { duty.officer == officer }

  @position(officer) is not none
}

pub spec fn Roster.officer_at(self, channel: Int) -> Name? {
  (try @duties.get(try try @plan.get(channel))).officer
}

// Returns the officer who is responsible for a channel.
pub fn Roster.watcher(self, channel: Size) -> Name? {
  require channel < @needs.size
  claim result == @officer_at(channel)
  claim if @plan[channel] is some(at) { result == @duties[at].officer } else { result is none }
  claim if result is some(officer) {
    any duty in @duties {
      duty.officer == officer and duty.qualifications.value.has(@needs[channel])
    }
  }

  @duties[try @plan[channel]].officer
}

// Returns false if the officer is on duty already.
pub fn Roster.start_duty(edit self, take duty: Duty) -> Bool {
  claim result == not (old self).is_on_duty(duty.officer)
  claim @duties == if result { old @duties + [duty] } else { old @duties }
  claim @needs == old @needs and keeps_covered(@plan, old @plan)
  claim if result { is_reshuffle(@officers, @plan, old @plan) } else { identical(self, old self) }

  if @is_on_duty(duty.officer) { return false }
  @officers.push(duty.as_officer(@needs))
  @duties.push(duty)
  reshuffle.cover_all(@officers, edit @plan)
  true
}

// Takes an officer off duty at once, whatever that leaves uncovered.
pub fn Roster.end_duty(edit self, officer: Name) {
  claim every one: Name {
    @is_on_duty(one) == (one != officer and (old self).is_on_duty(one))
  }

  claim @needs == old @needs

  // Nobody else's duty changes, and their channels only move along shortest chains.
  claim if (old self).position(officer) is some(gone) {
    identical(@duties, (old @duties).without(gone))
      and is_reshuffle(@officers, @plan, without_officer(old @plan, gone))
  } else {
    identical(self, old self)
  }

  // Only their own channels can be left uncovered.
  claim every channel in 0..@needs.size {
    if (old self).watcher(channel) is some(watcher) and watcher != officer {
      @plan[channel] is not none
    }
  }

  // Nobody's leaving covers a channel, and if they had none, every channel stays where it is.
  claim keeps_covered(old @plan, @plan)
  claim if every channel in 0..@needs.size { (old self).watcher(channel) != officer } {
    every channel in 0..@needs.size { @watcher(channel) == (old self).watcher(channel) }
  }

  gone = @position(officer) else return
  @duties.remove(gone)
  @officers.remove(gone)
  @plan = without_officer(@plan, gone)
  reshuffle.cover_all(@officers, edit @plan)
  proof leaving_covers_nothing(old @officers, old @plan, gone, @plan)
}

// Takes an officer off duty if others can cover all their channels. Returns whether it did.
pub fn Roster.relieve(edit self, officer: Name) -> Bool {
  // A break never leaves a channel uncovered.
  claim @needs == old @needs and keeps_covered(@plan, old @plan)
  claim identical(self, if result { (old self).without(officer) } else { old self })
  claim if result { not @is_on_duty(officer) }

  // It's refused only if there's no way for the others to cover all that's covered now.
  claim if not result {
    @position(officer) is some(at) and every other: Plan {
      not (is_allowed(@officers.without(at), other) and keeps_covered(other, @plan))
    }
  }

  trial = @without(officer)
  for channel, watcher in @plan {
    if watcher is not none and trial.plan[channel] is none { return false }
  }

  self = trial
  true
}

// Returns why `relieve` would refuse this officer, or none if it wouldn't.
pub fn Roster.shortage_without(self, officer: Name) -> BitSet? {
  shortage.without(@officers, @plan, try @position(officer))
}

// The channels that an officer on duty is qualified for.
pub fn Roster.channels_for(self, officer: Name) -> Frozen<BitSet> {
  @officers[@position(officer) else panic("{officer} isn't on duty")].channels
}

// The officer is on duty, qualified for the channel and under their limit.
pub spec fn Roster.can_take(self, channel: Int, officer: Name) -> Bool {
  @needs.get(channel) is some(need) and any at in 0..@duties.size {
    @duties[at].officer == officer
      and @duties[at].qualifications.value.has(need)
      and load(@plan, at) < @duties[at].limit
  }
}

// Gives one channel to an officer on duty. The same officers then cover the same channels, so this
// can't let another channel be covered, or anyone be relieved.
pub fn Roster.reassign(edit self, channel: Size, officer: Name) fails Refusal {
  require channel < @needs.size
  claim @needs == old @needs and identical(@duties, old @duties)
  claim if fails { identical(self, old self) }
  claim if succeeds {
    every one: Int {
      @officer_at(one) == if one == channel { some(officer) } else { (old self).officer_at(one) }
    }
  }

  claim succeeds == (old self).can_take(channel, officer)

  taker = @position(officer) else panic("{officer} isn't on duty")
  duty = @duties[taker]
  if not duty.qualifications.value.has(@needs[channel]) { fail Refusal.not_qualified }
  if @plan.count(watcher => watcher == taker) >= duty.limit { fail Refusal.at_limit }
  @plan[channel] = taker
}

fn Roster.without(self, officer: Name) -> Roster {
  var rest = copy self
  rest.end_duty(officer)
  rest
}

// Uncovers an officer's channels, and closes the gap in the officers' positions.
fn without_officer(plan: [Size?], gone: Size) -> Plan {
  claim result.size == plan.size
  claim every channel in 0..plan.size { result[channel] == renumber(plan[channel], gone) }
  claim every at: Size {
    load(result, at) == load(plan, if at < gone { at } else { at + 1 })
  }

  plan.map(watcher => renumber(watcher, gone))
}

fn renumber(watcher: Size?, gone: Size) -> Size? {
  at = try watcher
  if at == gone { none } else if at > gone { at - 1 } else { at }
}
