// Sharing crowded links among the traffic that wants them.

// One direction of a link. `offered_gb` is all the traffic whose path includes it, and `carried_gb`
// is the part of that which reached its destination.
pub data Lane { capacity_gb: Size, offered_gb: Size = 0, carried_gb: Size = 0 }

// Traffic from one network to another. `lanes` are the positions of the lanes on its path.
pub data Flow { wanted_gb: Size, lanes: List<Size> }

pub fn Lane.is_crowded(self) -> Bool { @offered_gb > @capacity_gb }

// A crowded lane gives every flow the same fraction of what it wants, rounded down.
pub fn Lane.share_gb(self, wanted_gb: Size) -> Size {
  claim result == exact_share_gb(self, wanted_gb)
  claim result <= wanted_gb and result * @offered_gb <= wanted_gb * @capacity_gb

  // Less than 1 GB is lost to rounding.
  claim result == wanted_gb or (result + 1) * @offered_gb > wanted_gb * @capacity_gb

  if @is_crowded() { wanted_gb * @capacity_gb / @offered_gb } else { wanted_gb }
}

spec fn exact_share_gb(lane: Lane, wanted_gb: Int) -> Int {
  if lane.offered_gb <= lane.capacity_gb { return wanted_gb }
  wanted_gb * lane.capacity_gb / lane.offered_gb
}

// A flow gets as much through as its most crowded lane allows.
pub fn Flow.delivered_gb(self, lanes: [Lane]) -> Size {
  claim result == least_share_gb(@wanted_gb, @lanes, lanes)
  claim result <= @wanted_gb
  claim every at in @lanes {
    at < lanes.size and result * lanes[at].offered_gb <= @wanted_gb * lanes[at].capacity_gb
  }

  // Traffic is only lost to a crowded lane on its own path, which had no room for 1 GB more of it.
  claim result == @wanted_gb or any at in @lanes {
    lanes[at].offered_gb > lanes[at].capacity_gb
      and (result + 1) * lanes[at].offered_gb > @wanted_gb * lanes[at].capacity_gb
  }

  var delivered_gb = @wanted_gb
  for at in @lanes {
    delivered_gb = min(delivered_gb, lanes[at].share_gb(@wanted_gb))
  }

  delivered_gb
}

pub spec fn least_share_gb(wanted_gb: Int, path: [Size], lanes: [Lane]) -> Int {
  at = path.last() else return wanted_gb
  lane = lanes.get(at) else return 0
  min(least_share_gb(wanted_gb, path[..path.size - 1], lanes), exact_share_gb(lane, wanted_gb))
}

// Returns a lane for each capacity, with the load that these flows put on it.
pub fn load(capacities_gb: [Size], flows: [Flow]) -> List<Lane> {
  claim result.size == capacities_gb.size
  claim every at in 0..result.size { result[at].capacity_gb == capacities_gb[at] }
  claim every at in 0..result.size { result[at].carried_gb <= capacities_gb[at] }
  claim are_loaded_by(result, flows)

  // A crowded lane is full, but for less than 1 GB for each flow over it.
  claim every at, lane in result {
    if lane.is_crowded() { lane.capacity_gb - lane.carried_gb < crossings(flows, at) }
  }

  lanes = offer(capacities_gb, flows)
  var carried_gb = List.filled(capacities_gb.size, Size(0))
  for done, flow in flows {
    invariant every at in 0..lanes.size {
      has_its_share(carried_gb[at], lanes[at], demand_gb(flows[..done], at))
    }

    invariant every at in 0..lanes.size { carried_gb[at] == through_gb(flows[..done], lanes, at) }

    delivered_gb = flow.delivered_gb(lanes)
    spec before = carried_gb
    add_along(edit carried_gb, flow.lanes, delivered_gb)
    prove every at in 0..lanes.size {
      has_its_share(carried_gb[at], lanes[at], demand_gb(flows[..done + 1], at))
    } by {
      share_grows(
        before[at],
        lanes[at],
        demand_gb(flows[..done], at),
        delivered_gb,
        flow.wanted_gb,
        flow.lanes.count(lane => lane == at),
      )
    }
  }

  loaded = List.filled_by(lanes.size, at => Lane { ..lanes[at], carried_gb: carried_gb[at] })
  prove every at in 0..lanes.size {
    through_gb(flows, lanes, at) == through_gb(flows, loaded, at)
  } by {
    same_through(flows, lanes, loaded, at)
  }

  loaded
}

// Each lane is offered all that these flows want of it, and carries just what they deliver.
pub spec fn are_loaded_by(lanes: [Lane], flows: [Flow]) -> Bool {
  every at in 0..lanes.size {
    lanes[at].offered_gb == demand_gb(flows, at)
      and lanes[at].carried_gb == through_gb(flows, lanes, at)
  }
}

// What these flows deliver through one lane.
spec fn through_gb(flows: [Flow], lanes: [Lane], at: Int) -> Int {
  flows.sum(flow => {
    least_share_gb(flow.wanted_gb, flow.lanes, lanes) * flow.lanes.count(lane => lane == at)
  })
}

spec fn are_as_crowded(lanes: [Lane], others: [Lane]) -> Bool {
  lanes.size == others.size and every at in 0..lanes.size {
    lanes[at].offered_gb == others[at].offered_gb
      and lanes[at].capacity_gb == others[at].capacity_gb
  }
}

proof fn same_share(wanted_gb: Int, path: [Size], lanes: [Lane], others: [Lane]) {
  require are_as_crowded(lanes, others)
  claim least_share_gb(wanted_gb, path, lanes) == least_share_gb(wanted_gb, path, others)
}

proof fn same_through(flows: [Flow], lanes: [Lane], others: [Lane], at: Int) {
  require are_as_crowded(lanes, others)
  claim through_gb(flows, lanes, at) == through_gb(flows, others, at)

  if flows.last() is some(flow) {
    same_share(flow.wanted_gb, flow.lanes, lanes, others)
    same_through(flows[..flows.size - 1], lanes, others, at)
  }
}

// What these flows want of one lane.
spec fn demand_gb(flows: [Flow], at: Int) -> Int {
  flows.sum(flow => flow.wanted_gb * flow.lanes.count(lane => lane == at))
}

// How many of these flows are over one lane.
spec fn crossings(flows: [Flow], at: Int) -> Int {
  flows.sum(flow => flow.lanes.count(lane => lane == at))
}

// Flows that want `wanted_gb` of a lane carry no more than their fraction of its capacity.
spec fn has_its_share(carried_gb: Int, lane: Lane, wanted_gb: Int) -> Bool {
  carried_gb <= wanted_gb and carried_gb * lane.offered_gb <= wanted_gb * lane.capacity_gb
}

proof fn share_grows(
  carried_gb: Int,
  lane: Lane,
  wanted_gb: Int,
  more_carried_gb: Int,
  more_wanted_gb: Int,
  times: Int,
) {
  require has_its_share(carried_gb, lane, wanted_gb) and times >= 0
  require times == 0 or has_its_share(more_carried_gb, lane, more_wanted_gb)
  claim has_its_share(
    carried_gb + more_carried_gb * times,
    lane,
    wanted_gb + more_wanted_gb * times,
  )
}

fn offer(capacities_gb: [Size], flows: [Flow]) -> List<Lane> {
  claim result.size == capacities_gb.size
  claim every at in 0..result.size {
    result[at].capacity_gb == capacities_gb[at]
      and result[at].carried_gb == 0
      and result[at].offered_gb == demand_gb(flows, at)
  }

  var offered_gb = List.filled(capacities_gb.size, Size(0))
  for done, flow in flows {
    invariant every at in 0..offered_gb.size { offered_gb[at] == demand_gb(flows[..done], at) }

    add_along(edit offered_gb, flow.lanes, flow.wanted_gb)
  }

  List.filled_by(capacities_gb.size, at => Lane {
    capacity_gb: capacities_gb[at],
    offered_gb: offered_gb[at],
  })
}

fn add_along(edit totals_gb: List<Size>, lanes: [Size], gb: Size) {
  claim totals_gb.size == (old totals_gb).size
  claim every at in 0..totals_gb.size {
    totals_gb[at] == (old totals_gb)[at] + gb * lanes.count(lane => lane == at)
  }

  for position in lanes { totals_gb[position] += gb }
}
