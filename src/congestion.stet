// Sharing crowded links among the traffic that wants them.
import bytes { Bytes }

part proofs/congestion

// A fraction below 1: the room on a lane, over what its unsettled flows want.
pub data Share { room_gb: Size, wanted_gb: Size } where room_gb < wanted_gb

// One direction of a link. `offered_gb` is all the traffic whose path includes it, and `carried_gb`
// is the part of that which reached its destination. Only a crowded lane has a `share`.
pub data Lane {
  capacity_gb: Size,
  offered_gb: Size = 0,
  carried_gb: Size = 0,
  share: Share? = none,
}

pub Lane is Bytes {
  version = 2
  fn upgrade(take old: LaneV1) -> Lane { old.with_share() }
}

// A lane of a night that an older release ran. It was crowded if it was offered too much, and then
// held every flow to its capacity over what it was offered.
data LaneV1 { capacity_gb: Size, offered_gb: Size = 0, carried_gb: Size = 0 }
pub LaneV1 is Bytes

fn LaneV1.with_share(self) -> Lane {
  var lane = Lane { capacity_gb: @capacity_gb, offered_gb: @offered_gb, carried_gb: @carried_gb }
  if @offered_gb > @capacity_gb {
    lane.share = Share { room_gb: @capacity_gb, wanted_gb: @offered_gb }
  }

  lane
}

// Traffic from one network to another. `lanes` are the positions of the lanes on its path.
pub data Flow { wanted_gb: Size, lanes: List<Size> }

pub fn Lane.is_crowded(self) -> Bool { @share is not none }

fn Share.is_below(self, other: Share) -> Bool {
  @room_gb * other.wanted_gb < other.room_gb * @wanted_gb
}

// That fraction of what a flow wants, rounded down.
fn Share.allowed_gb(self, wanted_gb: Size) -> Size {
  claim result == exact_share_gb(self, wanted_gb) and result <= wanted_gb

  // Less than 1 GB is lost to rounding.
  claim result * @wanted_gb <= wanted_gb * @room_gb < (result + 1) * @wanted_gb

  wanted_gb * @room_gb / @wanted_gb
}

spec fn exact_share_gb(share: Share, wanted_gb: Int) -> Int {
  wanted_gb * share.room_gb / share.wanted_gb
}

// A flow gets the smallest share on its path, which is the one that it was settled at.
pub fn Flow.delivered_gb(self, lanes: [Lane]) -> Size {
  claim result == least_share_gb(@wanted_gb, @lanes, lanes)
  claim result <= @wanted_gb
  claim every at in @lanes {
    at < lanes.size
      and if lanes[at].share is some(share) {
        result * share.wanted_gb <= @wanted_gb * share.room_gb
      }
  }

  // Traffic is only lost to a crowded lane on its own path, whose share didn't allow 1 GB more.
  claim result == @wanted_gb or any at in @lanes {
    lanes[at].share is some(share) and (result + 1) * share.wanted_gb > @wanted_gb * share.room_gb
  }

  var delivered_gb = @wanted_gb
  for at in @lanes {
    share = lanes[at].share else continue
    delivered_gb = min(delivered_gb, share.allowed_gb(@wanted_gb))
  }

  delivered_gb
}

pub spec fn least_share_gb(wanted_gb: Int, path: [Size], lanes: [Lane]) -> Int {
  at = path.last() else return wanted_gb
  lane = lanes.get(at) else return 0
  earlier_gb = least_share_gb(wanted_gb, path[..path.size - 1], lanes)
  if lane.share is some(share) {
    min(earlier_gb, exact_share_gb(share, wanted_gb))
  } else {
    earlier_gb
  }
}

// Returns a lane for each capacity, with the load that these flows put on it.
pub fn load(capacities_gb: [Size], flows: [Flow]) -> List<Lane> {
  claim result.size == capacities_gb.size
  claim every at in 0..result.size { result[at].capacity_gb == capacities_gb[at] }
  claim every at in 0..result.size { result[at].carried_gb <= capacities_gb[at] }
  claim are_loaded_by(result, flows) and are_full_where_crowded(result, flows)

  var lanes = offer(capacities_gb, flows), sharing = Sharing(lanes, flows)

  // The last share that was given. None of the lanes has a smaller fraction left.
  spec var level = Share { room_gb: 0, wanted_gb: 1 }
  while sharing.tightest() is some((share, tied)) {
    invariant sharing.flows == flows and sharing.capacities_gb == capacities_gb
    invariant every at in 0..lanes.size {
      level.room_gb * sharing.waiting_gb[at] <= sharing.room_gb[at] * level.wanted_gb
    }

    invariant every at in 0..lanes.size {
      if lanes[at].is_crowded() {
        sharing.waiting_gb[at] == 0 and sharing.room_gb[at] < crossings(flows, at)
      }
    }

    invariant are_settled_by(lanes, flows, sharing.settled_gb, level)

    spec before = sharing
    spec earlier = lanes
    crowd(edit lanes, tied, share)
    sharing.settle(tied, share)
    prove not share.is_below(level) by {
      prove level.room_gb * before.waiting_gb[tied[0]] <= before.room_gb[tied[0]] * level.wanted_gb
      is_no_lower(level, share, before.room_gb[tied[0]], before.waiting_gb[tied[0]])
    }

    proof stay_settled(
      earlier, lanes, flows, before.settled_gb, sharing.settled_gb, tied, level, share,
    )
    prove every at in 0..lanes.size {
      share.room_gb * sharing.waiting_gb[at] <= sharing.room_gb[at] * share.wanted_gb
        and sharing.room_gb[at] <= before.room_gb[at]
        and sharing.waiting_gb[at] <= before.waiting_gb[at]
        and if tied.has(at) {
          sharing.waiting_gb[at] == 0 and sharing.room_gb[at] < crossings(flows, at)
        }
    } by {
      round_on_lane(flows, before.settled_gb, sharing.settled_gb, tied, share, at)
      room_is_left(
        share,
        before.room_gb[at],
        before.waiting_gb[at],
        sharing.room_gb[at],
        sharing.waiting_gb[at],
        crossings(flows, at),
      )
    }

    spec level = share
  }

  // The flows that are still unsettled deliver everything.
  loaded = List.filled_by(lanes.size, at => Lane {
    ..lanes[at],
    carried_gb: capacities_gb[at] - sharing.room_gb[at] + sharing.waiting_gb[at],
  })

  prove every at in 0..lanes.size { loaded[at].carried_gb == through_gb(flows, loaded, at) } by {
    all_goes_through(lanes, flows, sharing.settled_gb, level, at)
    same_through(flows, lanes, loaded, at)
  }

  loaded
}

// Flows that are partway through being settled. `settled_gb` is what each of them delivers. For
// each lane, `crossing` has the positions of the flows over it, `room_gb` is what the settled ones
// leave of it, and `waiting_gb` is what the rest want.
type Sharing {
  flows: [Flow],
  settled_gb: List<Size?>,
  crossing: List<List<Size>>,
  capacities_gb: List<Size>,
  room_gb: List<Size>,
  waiting_gb: List<Size>,
}
  claim @settled_gb.size == @flows.size and are_flows_by_lane(@crossing, @flows)
  claim @room_gb.size == @waiting_gb.size == @capacities_gb.size == @crossing.size
  claim every at in 0..@room_gb.size {
    @room_gb[at] == @capacities_gb[at] - taken_gb(@flows, @settled_gb, at)
      and @waiting_gb[at] == unsettled_gb(@flows, @settled_gb, at)
  }

fn Sharing.new(lanes: [Lane], flows: [Flow]) -> Sharing {
  from flows
  proved require every at in 0..lanes.size { lanes[at].offered_gb == demand_gb(flows, at) }
  claim result.flows == flows and result.capacities_gb == lanes.map(lane => lane.capacity_gb)
  claim every gb in result.settled_gb { gb is none }

  settled_gb: List<Size?> = List.filled_by(flows.size, _ => none)
  prove every at in 0..lanes.size {
    taken_gb(flows, settled_gb, at) == 0
      and unsettled_gb(flows, settled_gb, at) == demand_gb(flows, at)
  }

  capacities_gb = lanes.map(lane => lane.capacity_gb)
  Sharing {
    flows,
    settled_gb,
    crossing: flows_by_lane(lanes.size, flows),
    capacities_gb,
    room_gb: capacities_gb,
    waiting_gb: lanes.map(lane => lane.offered_gb),
  }
}

// The smallest fraction below 1, and every lane that has it.
fn Sharing.tightest(self) -> (Share, List<Size>)? {
  claim if result is some((share, tied)) {
    @is_tightest(share, tied, @room_gb.size)
  } else {
    every at in 0..@room_gb.size { @room_gb[at] >= @waiting_gb[at] }
  }

  var least: Share? = none, tied = List<Size>()
  for at, room_gb in @room_gb {
    invariant if least is some(leading) {
      @is_tightest(leading, tied, at)
    } else {
      tied.is_empty() and every other in 0..at { @room_gb[other] >= @waiting_gb[other] }
    }

    if room_gb >= @waiting_gb[at] { continue }
    share = Share { room_gb, wanted_gb: @waiting_gb[at] }
    if least is some(leading) and not share.is_below(leading) {
      if not leading.is_below(share) { tied.push(at) }
    } else {
      least = share
      tied = [at]
    }
  }

  (try least, tied)
}

// Of the lanes before `end`, none has a smaller fraction, and `tied` are just those that have this.
spec fn Sharing.is_tightest(self, share: Share, tied: [Size], end: Int) -> Bool {
  end <= @room_gb.size == @waiting_gb.size
    and tied.size > 0
    and (every at in tied { at < end })
    and every at in 0..end {
      share.room_gb * @waiting_gb[at] <= @room_gb[at] * share.wanted_gb
        and tied.has(at)
          == (@waiting_gb[at] > 0
            and share.room_gb * @waiting_gb[at] == @room_gb[at] * share.wanted_gb)
    }
}

fn crowd(edit lanes: List<Lane>, tied: [Size], share: Share) {
  claim lanes.size == (old lanes).size
  claim every at in 0..lanes.size {
    lanes[at] == if tied.has(at) { Lane { ..(old lanes)[at], share } } else { (old lanes)[at] }
  }

  for at in tied { lanes[at].share = share }
}

// Settles each unsettled flow over these lanes at this share.
fn Sharing.settle(edit self, tied: [Size], share: Share) {
  claim @flows == old @flows and @capacities_gb == old @capacities_gb
  claim is_round(@flows, old @settled_gb, @settled_gb, tied, share)

  positions = tied.flat_map(at => @crossing[at])
  prove every i in 0..@flows.size { positions.has(i) == is_over(@flows[i].lanes, tied) }
  for done, position in positions {
    invariant every i in 0..@flows.size {
      if (old @settled_gb)[i] is none and positions[..done].has(i) {
        @settled_gb[i] is some(gb) and gb == exact_share_gb(share, @flows[i].wanted_gb)
      } else {
        @settled_gb[i] == (old @settled_gb)[i]
      }
    }

    if @settled_gb[position] is not none { continue }
    flow = @flows[position]
    gb = share.allowed_gb(flow.wanted_gb)
    spec before = @settled_gb
    @settled_gb[position] = gb
    prove every at: Int {
      taken_gb(@flows, @settled_gb, at)
          == taken_gb(@flows, before, at) + gb * flow.lanes.count(lane => lane == at)
        and unsettled_gb(@flows, @settled_gb, at)
          == unsettled_gb(@flows, before, at)
            - flow.wanted_gb * flow.lanes.count(lane => lane == at)
    } by {
      one_settled(@flows, before, @settled_gb, position, gb, at)
    }

    add_along(edit @room_gb, flow.lanes, -gb)
    add_along(edit @waiting_gb, flow.lanes, -flow.wanted_gb)
  }
}

// The positions of the flows over each lane.
fn flows_by_lane(lane_count: Size, flows: [Flow]) -> List<List<Size>> {
  claim result.size == lane_count and are_flows_by_lane(result, flows)

  var crossing = List.filled(lane_count, List<Size>())
  for position, flow in flows {
    spec before = crossing
    for done, at in flow.lanes {
      invariant every lane in 0..lane_count {
        every i: Size {
          crossing[lane].has(i)
            == (before[lane].has(i) or (i == position and flow.lanes[..done].has(lane)))
        }
      }

      crossing[at].push(position)
    }
  }

  crossing
}

// Each lane is offered all that these flows want of it, and carries just what they deliver.
pub spec fn are_loaded_by(lanes: [Lane], flows: [Flow]) -> Bool {
  every at in 0..lanes.size {
    lanes[at].offered_gb == demand_gb(flows, at)
      and lanes[at].carried_gb == through_gb(flows, lanes, at)
  }
}

// A crowded lane is full, but for less than 1 GB for each flow over it.
pub spec fn are_full_where_crowded(lanes: [Lane], flows: [Flow]) -> Bool {
  every at, lane in lanes {
    if lane.is_crowded() { lane.capacity_gb - lane.carried_gb < crossings(flows, at) }
  }
}

// What these flows deliver through one lane.
spec fn through_gb(flows: [Flow], lanes: [Lane], at: Int) -> Int {
  flows.sum(flow => {
    least_share_gb(flow.wanted_gb, flow.lanes, lanes) * flow.lanes.count(lane => lane == at)
  })
}

spec fn are_as_crowded(lanes: [Lane], others: [Lane]) -> Bool {
  lanes.size == others.size and every at in 0..lanes.size { lanes[at].share == others[at].share }
}

proof fn same_share(wanted_gb: Int, path: [Size], lanes: [Lane], others: [Lane]) {
  require are_as_crowded(lanes, others)
  claim least_share_gb(wanted_gb, path, lanes) == least_share_gb(wanted_gb, path, others)
}

proof fn same_through(flows: [Flow], lanes: [Lane], others: [Lane], at: Int) {
  require are_as_crowded(lanes, others)
  claim through_gb(flows, lanes, at) == through_gb(flows, others, at)

  if flows.last() is some(flow) {
    same_share(flow.wanted_gb, flow.lanes, lanes, others)
    same_through(flows[..flows.size - 1], lanes, others, at)
  }
}

// What these flows want of one lane.
spec fn demand_gb(flows: [Flow], at: Int) -> Int {
  flows.sum(flow => flow.wanted_gb * flow.lanes.count(lane => lane == at))
}

// How many of these flows are over one lane.
spec fn crossings(flows: [Flow], at: Int) -> Int {
  flows.sum(flow => flow.lanes.count(lane => lane == at))
}

fn offer(capacities_gb: [Size], flows: [Flow]) -> List<Lane> {
  claim result.size == capacities_gb.size
  claim every at in 0..result.size {
    result[at].capacity_gb == capacities_gb[at]
      and result[at].share is none
      and result[at].offered_gb == demand_gb(flows, at)
  }

  var offered_gb = List.filled(capacities_gb.size, Size(0))
  for done, flow in flows {
    invariant every at in 0..offered_gb.size { offered_gb[at] == demand_gb(flows[..done], at) }

    add_along(edit offered_gb, flow.lanes, flow.wanted_gb)
  }

  List.filled_by(capacities_gb.size, at => Lane {
    capacity_gb: capacities_gb[at],
    offered_gb: offered_gb[at],
  })
}

fn add_along(edit totals_gb: List<Size>, lanes: [Size], gb: Int) {
  claim totals_gb.size == (old totals_gb).size
  claim every at in 0..totals_gb.size {
    totals_gb[at] == (old totals_gb)[at] + gb * lanes.count(lane => lane == at)
  }

  for position in lanes { totals_gb[position] += gb }
}
