// Why settling flows in rounds fills each crowded lane, and overfills none.
part of congestion

// What the settled flows deliver over one lane.
spec fn taken_gb(flows: [Flow], settled_gb: [Size?], at: Int) -> Int {
  flow = flows.last() else return 0
  gb = settled_gb.get(flows.size - 1) else return 0
  taken_gb(flows[..flows.size - 1], settled_gb, at)
    + (gb else 0) * flow.lanes.count(lane => lane == at)
}

// What the unsettled flows want of one lane.
spec fn unsettled_gb(flows: [Flow], settled_gb: [Size?], at: Int) -> Int {
  flow = flows.last() else return 0
  gb = settled_gb.get(flows.size - 1) else return 0
  unsettled_gb(flows[..flows.size - 1], settled_gb, at)
    + if gb is none { flow.wanted_gb * flow.lanes.count(lane => lane == at) } else { 0 }
}

spec fn are_flows_by_lane(crossing: [List<Size>], flows: [Flow]) -> Bool {
  (every flow in flows {
    every at in flow.lanes { at < crossing.size }
  })
    and every at in 0..crossing.size {
      every i: Size {
        crossing[at].has(i) == (i < flows.size and flows[i].lanes.has(at))
      }
    }
}

spec fn is_over(path: [Size], tied: [Size]) -> Bool {
  any at in path { tied.has(at) }
}

// The unsettled flows over the tied lanes are settled at this share, and no other flow changes.
spec fn is_round(
  flows: [Flow],
  before: [Size?],
  after: [Size?],
  tied: [Size],
  share: Share,
) -> Bool {
  flows.size <= before.size == after.size and every i in 0..flows.size {
    if before[i] is none and is_over(flows[i].lanes, tied) {
      after[i] is some(gb) and gb == exact_share_gb(share, flows[i].wanted_gb)
    } else {
      after[i] == before[i]
    }
  }
}

// The lanes' shares give a settled flow just what it was settled at, which is no more than `level`
// allows. They take nothing from an unsettled one.
spec fn are_settled_by(lanes: [Lane], flows: [Flow], settled_gb: [Size?], level: Share) -> Bool {
  flows.size <= settled_gb.size and every i in 0..flows.size {
    least_share_gb(flows[i].wanted_gb, flows[i].lanes, lanes)
        == (settled_gb[i] else flows[i].wanted_gb)
      and if settled_gb[i] is some(gb) { gb <= exact_share_gb(level, flows[i].wanted_gb) }
  }
}

// The tied lanes had no share, and are given this one.
spec fn are_newly_crowded(before: [Lane], after: [Lane], tied: [Size], share: Share) -> Bool {
  before.size == after.size and every at in 0..before.size {
    if tied.has(at) {
      before[at].share is none and after[at].share == some(share)
    } else {
      after[at].share == before[at].share
    }
  }
}

proof fn one_settled(
  flows: [Flow],
  before: [Size?],
  after: [Size?],
  position: Size,
  gb: Size,
  at: Int,
) {
  require flows.size <= before.size == after.size and position < before.size
  require before[position] is none and after[position] == some(gb)
  require every i in 0..before.size { i == position or after[i] == before[i] }
  claim taken_gb(flows, after, at) - taken_gb(flows, before, at)
    == if position < flows.size { gb * flows[position].lanes.count(lane => lane == at) } else { 0 }
  claim unsettled_gb(flows, before, at) - unsettled_gb(flows, after, at)
    == if position < flows.size {
      flows[position].wanted_gb * flows[position].lanes.count(lane => lane == at)
    } else {
      0
    }

  if flows.size > 0 {
    one_settled(flows[..flows.size - 1], before, after, position, gb, at)
  }
}

// Flows that want `wanted_gb` take this share of it, but for less than 1 GB each.
spec fn is_rounded_share(share: Share, gb: Int, wanted_gb: Int, flow_count: Int) -> Bool {
  gb >= 0
    and wanted_gb >= 0
    and flow_count >= 0
    and 0 <= wanted_gb * share.room_gb - gb * share.wanted_gb <= flow_count * (share.wanted_gb - 1)
    and (flow_count > 0 or wanted_gb == 0)
}

proof fn round_on_lane(
  flows: [Flow],
  before: [Size?],
  after: [Size?],
  tied: [Size],
  share: Share,
  at: Size,
) {
  require is_round(flows, before, after, tied, share)
  claim is_rounded_share(
    share,
    taken_gb(flows, after, at) - taken_gb(flows, before, at),
    unsettled_gb(flows, before, at) - unsettled_gb(flows, after, at),
    crossings(flows, at),
  )

  claim if tied.has(at) { unsettled_gb(flows, after, at) == 0 }

  if flows.last() is some(flow) {
    rest = flows[..flows.size - 1]
    round_on_lane(rest, before, after, tied, share, at)
    times = flow.lanes.count(lane => lane == at)
    rounding_adds_up(
      share,
      taken_gb(rest, after, at) - taken_gb(rest, before, at),
      unsettled_gb(rest, before, at) - unsettled_gb(rest, after, at),
      crossings(rest, at),
      flow.wanted_gb,
      times,
    )
  }
}

proof fn rounding_adds_up(
  share: Share,
  gb: Int,
  wanted_gb: Int,
  flow_count: Int,
  more_gb: Size,
  times: Int,
) {
  require is_rounded_share(share, gb, wanted_gb, flow_count) and times >= 0
  claim is_rounded_share(share, gb, wanted_gb, flow_count + times)
  claim is_rounded_share(
    share,
    gb + exact_share_gb(share, more_gb) * times,
    wanted_gb + more_gb * times,
    flow_count + times,
  )
}

// A round leaves no lane a smaller fraction than its share, and fills those that had just that.
proof fn room_is_left(
  share: Share,
  room_gb: Int,
  waiting_gb: Int,
  left_gb: Int,
  still_waiting_gb: Int,
  flow_count: Int,
) {
  require is_rounded_share(share, room_gb - left_gb, waiting_gb - still_waiting_gb, flow_count)
  require share.room_gb * waiting_gb <= room_gb * share.wanted_gb
  claim share.room_gb * still_waiting_gb <= left_gb * share.wanted_gb
  claim if share.room_gb * waiting_gb == room_gb * share.wanted_gb
      and waiting_gb > 0
      and still_waiting_gb == 0 {
    left_gb < flow_count
  }
}

proof fn is_no_lower(level: Share, share: Share, room_gb: Int, waiting_gb: Int) {
  require waiting_gb > 0 and share.room_gb * waiting_gb == room_gb * share.wanted_gb
  require level.room_gb * waiting_gb <= room_gb * level.wanted_gb
  claim level.room_gb * share.wanted_gb <= share.room_gb * level.wanted_gb
}

proof fn allows_no_less(level: Share, share: Share, wanted_gb: Size) {
  require level.room_gb * share.wanted_gb <= share.room_gb * level.wanted_gb
  claim exact_share_gb(level, wanted_gb) <= exact_share_gb(share, wanted_gb) <= wanted_gb

  gb = exact_share_gb(level, wanted_gb)
  prove gb * level.wanted_gb <= wanted_gb * level.room_gb
}

proof fn least_after_round(
  wanted_gb: Size,
  path: [Size],
  before: [Lane],
  after: [Lane],
  tied: [Size],
  share: Share,
) {
  require are_newly_crowded(before, after, tied, share) and every at in path { at < before.size }
  claim least_share_gb(wanted_gb, path, after)
    == if is_over(path, tied) {
      min(least_share_gb(wanted_gb, path, before), exact_share_gb(share, wanted_gb))
    } else {
      least_share_gb(wanted_gb, path, before)
    }

  if path.last() is some(at) {
    least_after_round(wanted_gb, path[..path.size - 1], before, after, tied, share)
  }
}

// Shares never fall from one round to the next, so a later one takes nothing from a settled flow.
proof fn stay_settled(
  earlier: [Lane],
  lanes: [Lane],
  flows: [Flow],
  before: [Size?],
  after: [Size?],
  tied: [Size],
  level: Share,
  share: Share,
) {
  require are_settled_by(earlier, flows, before, level)
    and is_round(flows, before, after, tied, share)
  require are_newly_crowded(earlier, lanes, tied, share)
  require every flow in flows {
    every at in flow.lanes { at < lanes.size }
  }

  require level.room_gb * share.wanted_gb <= share.room_gb * level.wanted_gb
  claim are_settled_by(lanes, flows, after, share)

  prove every i in 0..flows.size {
    least_share_gb(flows[i].wanted_gb, flows[i].lanes, lanes) == (after[i] else flows[i].wanted_gb)
      and if after[i] is some(gb) { gb <= exact_share_gb(share, flows[i].wanted_gb) }
  } by {
    allows_no_less(level, share, flows[i].wanted_gb)
    least_after_round(flows[i].wanted_gb, flows[i].lanes, earlier, lanes, tied, share)
  }
}

proof fn all_goes_through(
  lanes: [Lane],
  flows: [Flow],
  settled_gb: [Size?],
  level: Share,
  at: Int,
) {
  require are_settled_by(lanes, flows, settled_gb, level)
  claim through_gb(flows, lanes, at)
    == taken_gb(flows, settled_gb, at) + unsettled_gb(flows, settled_gb, at)

  if flows.size > 0 {
    all_goes_through(lanes, flows[..flows.size - 1], settled_gb, level, at)
  }
}
