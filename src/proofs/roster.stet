// Why an officer's leaving never lets an uncovered channel be covered: if it did, giving them their
// channels back would cover more than the plan before they left, and that plan was complete.
part of roster

// Puts the officer back in their position, with the channels that they had.
spec fn restored(after: [Size?], before: [Size?], gone: Size) -> [Size?] {
  range_list(0, before.size)
    .map(channel => restored_watcher(after.get(channel) else none, before[channel], gone))
}

spec fn restored_watcher(after: Size?, before: Size?, gone: Size) -> Size? {
  if before == gone { return gone }
  at = try after
  if at < gone { at } else { Size.of(at + 1) }
}

proof fn restored_loads(
  after: [Size?],
  before: [Size?],
  whole: [Size?],
  gone: Size,
  at: Int,
  count: Int,
) {
  require after.size == before.size, whole.size == before.size, 0 <= count <= before.size
  require every channel in 0..before.size {
    whole[channel] == restored_watcher(after[channel], before[channel], gone)
  }

  claim load(whole[..count], at)
    <= if at == gone {
      load(before[..count], at)
    } else {
      load(after[..count], if at < gone { at } else { at - 1 })
    }

  if count > 0 { restored_loads(after, before, whole, gone, at, count - 1) }
}

proof fn leaving_covers_nothing(officers: [Officer], before: Plan, gone: Size, after: Plan) {
  require is_allowed(officers, before), is_complete(officers, before)
  require gone < officers.size <= 1 << 48
  require is_allowed(officers.without(gone), after), after.size == before.size
  require every channel in 0..before.size {
    if before[channel] is some(at) and at != gone { after[channel] is not none }
  }

  claim keeps_covered(before, after)

  whole = restored(after, before, gone)
  prove every at in 0..officers.size { load(whole, at) <= officers[at].limit } by {
    restored_loads(after, before, whole, gone, at, before.size)
  }

  prove is_allowed(officers, whole) and keeps_covered(whole, before)
  prove not improves(officers, whole, before)  // Since `before` was complete.
}
