fn officer_with(limit: Size, is_qualified: [Bool]) -> Officer {
  var channels = BitSet()
  for channel, is_so in is_qualified {
    if is_so { channels.add(channel) }
  }

  Officer { limit, channels: Frozen.of(channels) }
}

// `skills` has an x for each channel that the officer is qualified for.
fn officer(limit: Size, skills: Str) -> Officer {
  officer_with(limit, skills.bytes.map(byte => byte == 'x'))
}

fn covered(officers: [Officer], take plan: Plan) -> Plan {
  cover_all(officers, edit plan)
  plan
}

test "a chain frees the only officer who is qualified" {
  officers = [officer(1, "xx."), officer(1, ".xx"), officer(1, "..x")]
  expect covered(officers, [none, 0, 1]) == [0, 1, 2]
}

test "a short chain wins over a long one" {
  officers = [officer(1, "xx.."), officer(1, ".xx."), officer(1, "x..x"), officer(1, "..xx")]
  expect covered(officers, [none, 0, 1, 2]) == [2, 0, 1, 3]
}

test "a covered channel isn't given up for another" {
  expect covered([officer(1, "xx")], [none, 0]) == [none, 0]
}

test "channels are spread over officers who could each take them all" {
  expect covered([officer(9, "xxxx"), officer(9, "xxxx")], [none, none, none, none]) == [0, 1, 0, 1]
}

test "there may be no officers or no channels" {
  expect covered([], [none]) == [none]
  expect covered([officer(1, "")], []) == []
}

// The model tries every way to assign the channels, and keeps those that are allowed.
fn allowed_plans(officers: [Officer], channel_count: Size) -> List<Plan> {
  var plans: List<Plan> = [[]]
  for channel in 0..channel_count {
    var longer = List<Plan>()
    for plan in plans {
      longer.push(plan + [none])
      for at, one in officers {
        if one.channels.has(channel) and plan.count(watcher => watcher == at) < one.limit {
          longer.push(plan + [some(Size(at))])
        }
      }
    }

    plans = longer
  }

  plans
}

fn covers_more(after: Plan, before: Plan) -> Bool {
  for channel, watcher in before {
    if watcher is not none and after[channel] is none { return false }
  }

  after.count(watcher => watcher is none) < before.count(watcher => watcher is none)
}

fn difference(after: Plan, before: Plan) -> Int {
  var count = 0
  for channel, watcher in before { count += Int(after[channel] != watcher) }
  count
}

type Limit = Int where 0 <= it <= 2

test "a chain is found if any plan covers more, and no such plan moves fewer channels" (
  drawn: [(Limit, [Bool; 5]); 4],
  start: u16,
) {
  officers = drawn.map(((limit, skills)) => officer_with(limit, skills))
  plans = allowed_plans(officers, 5)
  var plan = copy plans[start % plans.size]
  loop {
    before = plan
    fewest = plans
      .filter(other => covers_more(other, before))
      .map(other => difference(other, before))
      .min()
    expect cover_one(officers, edit plan) == (fewest is not none)
    if fewest is none { break }
    expect plans.has(plan) and covers_more(plan, before) and difference(plan, before) == fewest
  }
}
