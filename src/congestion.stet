// Sharing crowded links among the traffic that wants them.
import bytes { Bytes }

// A fraction below 1: the room on a lane, over what its unsettled flows want.
pub data Share { room_gb: Size, wanted_gb: Size } where room_gb < wanted_gb

// One direction of a link. `offered_gb` is all the traffic whose path includes it, and `carried_gb`
// is the part of that which reached its destination. Only a crowded lane has a `share`.
pub data Lane {
  capacity_gb: Size,
  offered_gb: Size = 0,
  carried_gb: Size = 0,
  share: Share? = none,
}

pub Lane is Bytes {
  version = 2
  fn upgrade(take old: LaneV1) -> Lane { old.with_share() }
}

// A lane of a night that an older release ran. It was crowded if it was offered too much, and then
// held every flow to its capacity over what it was offered.
data LaneV1 { capacity_gb: Size, offered_gb: Size = 0, carried_gb: Size = 0 }
pub LaneV1 is Bytes

fn LaneV1.with_share(self) -> Lane {
  var lane = Lane { capacity_gb: @capacity_gb, offered_gb: @offered_gb, carried_gb: @carried_gb }
  if @offered_gb > @capacity_gb {
    lane.share = Share { room_gb: @capacity_gb, wanted_gb: @offered_gb }
  }

  lane
}

// Traffic from one network to another. `lanes` are the positions of the lanes on its path.
pub data Flow { wanted_gb: Size, lanes: List<Size> }

pub fn Lane.is_crowded(self) -> Bool { @share is not none }

fn Share.is_below(self, other: Share) -> Bool {
  claim result == (@room_gb * other.wanted_gb < other.room_gb * @wanted_gb)

  @room_gb * other.wanted_gb < other.room_gb * @wanted_gb
}

// That fraction of what a flow wants, rounded down.
fn Share.allowed_gb(self, wanted_gb: Size) -> Size {
  claim result == exact_share_gb(self, wanted_gb) and result <= wanted_gb

  // Less than 1 GB is lost to rounding.
  claim result * @wanted_gb <= wanted_gb * @room_gb < (result + 1) * @wanted_gb

  wanted_gb * @room_gb / @wanted_gb
}

spec fn exact_share_gb(share: Share, wanted_gb: Int) -> Int {
  wanted_gb * share.room_gb / share.wanted_gb
}

// A flow gets the smallest share on its path, which is the one that it was settled at.
pub fn Flow.delivered_gb(self, lanes: [Lane]) -> Size {
  claim result == least_share_gb(@wanted_gb, @lanes, lanes)
  claim result <= @wanted_gb
  claim every at in @lanes {
    at < lanes.size
      and if lanes[at].share is some(share) {
        result * share.wanted_gb <= @wanted_gb * share.room_gb
      }
  }

  // Traffic is only lost to a crowded lane on its own path, whose share didn't allow 1 GB more.
  claim result == @wanted_gb or any at in @lanes {
    lanes[at].share is some(share) and (result + 1) * share.wanted_gb > @wanted_gb * share.room_gb
  }

  var delivered_gb = @wanted_gb
  for at in @lanes {
    share = lanes[at].share else continue
    delivered_gb = min(delivered_gb, share.allowed_gb(@wanted_gb))
  }

  delivered_gb
}

pub spec fn least_share_gb(wanted_gb: Int, path: [Size], lanes: [Lane]) -> Int {
  at = path.last() else return wanted_gb
  lane = lanes.get(at) else return 0
  earlier_gb = least_share_gb(wanted_gb, path[..path.size - 1], lanes)
  if lane.share is some(share) {
    min(earlier_gb, exact_share_gb(share, wanted_gb))
  } else {
    earlier_gb
  }
}

// Returns a lane for each capacity, with the load that these flows put on it.
pub fn load(capacities_gb: [Size], flows: [Flow]) -> List<Lane> {
  claim result.size == capacities_gb.size
  claim every at in 0..result.size { result[at].capacity_gb == capacities_gb[at] }
  claim every at in 0..result.size { result[at].carried_gb <= capacities_gb[at] }
  claim are_loaded_by(result, flows)

  // A crowded lane is full, but for less than 1 GB for each flow over it.
  claim every at, lane in result {
    if lane.is_crowded() { lane.capacity_gb - lane.carried_gb < crossings(flows, at) }
  }

  var lanes = offer(capacities_gb, flows), sharing = Sharing(lanes, flows)
  crossing = flows_by_lane(lanes.size, flows)
  while sharing.tightest() is some((share, tied)) {
    for at in tied { lanes[at].share = share }
    sharing.settle(tied.flat_map(at => crossing[at]), share)
  }

  // The flows that are still unsettled deliver everything.
  loaded = List.filled_by(lanes.size, at => Lane {
    ..lanes[at],
    carried_gb: capacities_gb[at] - sharing.room_gb[at] + sharing.waiting_gb[at],
  })

  prove every at in 0..lanes.size {
    through_gb(flows, lanes, at) == through_gb(flows, loaded, at)
  } by {
    same_through(flows, lanes, loaded, at)
  }

  loaded
}

// The flows, partway through being settled. For each lane, `room_gb` is what the settled ones leave
// of it, and `waiting_gb` is what the unsettled ones want.
type Sharing { flows: [Flow], settled_gb: List<Size?>, room_gb: List<Size>, waiting_gb: List<Size> }

fn Sharing.new(lanes: [Lane], flows: [Flow]) -> Sharing {
  from flows

  Sharing {
    flows,
    settled_gb: List.filled_by(flows.size, _ => none),
    room_gb: lanes.map(lane => lane.capacity_gb),
    waiting_gb: lanes.map(lane => lane.offered_gb),
  }
}

// The smallest fraction below 1, and every lane that has it.
fn Sharing.tightest(self) -> (Share, List<Size>)? {
  var least: Share? = none, tied = List<Size>()
  for at, room_gb in @room_gb {
    if room_gb >= @waiting_gb[at] { continue }
    share = Share { room_gb, wanted_gb: @waiting_gb[at] }
    if least is some(leading) and leading.is_below(share) { continue }
    if least is some(leading) and share.is_below(leading) { tied.clear() }
    least = share
    tied.push(at)
  }

  (try least, tied)
}

// Settles the flows at these positions at this share, unless they're settled already.
fn Sharing.settle(edit self, positions: [Size], share: Share) {
  for position in positions {
    if @settled_gb[position] is not none { continue }
    flow = @flows[position]
    gb = share.allowed_gb(flow.wanted_gb)
    @settled_gb[position] = gb
    add_along(edit @room_gb, flow.lanes, -gb)
    add_along(edit @waiting_gb, flow.lanes, -flow.wanted_gb)
  }
}

// The positions of the flows over each lane.
fn flows_by_lane(lane_count: Size, flows: [Flow]) -> List<List<Size>> {
  var crossing = List.filled(lane_count, List<Size>())
  for position, flow in flows {
    for at in flow.lanes { crossing[at].push(position) }
  }

  crossing
}

// Each lane is offered all that these flows want of it, and carries just what they deliver.
pub spec fn are_loaded_by(lanes: [Lane], flows: [Flow]) -> Bool {
  every at in 0..lanes.size {
    lanes[at].offered_gb == demand_gb(flows, at)
      and lanes[at].carried_gb == through_gb(flows, lanes, at)
  }
}

// What these flows deliver through one lane.
spec fn through_gb(flows: [Flow], lanes: [Lane], at: Int) -> Int {
  flows.sum(flow => {
    least_share_gb(flow.wanted_gb, flow.lanes, lanes) * flow.lanes.count(lane => lane == at)
  })
}

spec fn are_as_crowded(lanes: [Lane], others: [Lane]) -> Bool {
  lanes.size == others.size and every at in 0..lanes.size { lanes[at].share == others[at].share }
}

proof fn same_share(wanted_gb: Int, path: [Size], lanes: [Lane], others: [Lane]) {
  require are_as_crowded(lanes, others)
  claim least_share_gb(wanted_gb, path, lanes) == least_share_gb(wanted_gb, path, others)
}

proof fn same_through(flows: [Flow], lanes: [Lane], others: [Lane], at: Int) {
  require are_as_crowded(lanes, others)
  claim through_gb(flows, lanes, at) == through_gb(flows, others, at)

  if flows.last() is some(flow) {
    same_share(flow.wanted_gb, flow.lanes, lanes, others)
    same_through(flows[..flows.size - 1], lanes, others, at)
  }
}

// What these flows want of one lane.
spec fn demand_gb(flows: [Flow], at: Int) -> Int {
  flows.sum(flow => flow.wanted_gb * flow.lanes.count(lane => lane == at))
}

// How many of these flows are over one lane.
spec fn crossings(flows: [Flow], at: Int) -> Int {
  flows.sum(flow => flow.lanes.count(lane => lane == at))
}

fn offer(capacities_gb: [Size], flows: [Flow]) -> List<Lane> {
  claim result.size == capacities_gb.size
  claim every at in 0..result.size {
    result[at].capacity_gb == capacities_gb[at]
      and result[at].share is none
      and result[at].offered_gb == demand_gb(flows, at)
  }

  var offered_gb = List.filled(capacities_gb.size, Size(0))
  for done, flow in flows {
    invariant every at in 0..offered_gb.size { offered_gb[at] == demand_gb(flows[..done], at) }

    add_along(edit offered_gb, flow.lanes, flow.wanted_gb)
  }

  List.filled_by(capacities_gb.size, at => Lane {
    capacity_gb: capacities_gb[at],
    offered_gb: offered_gb[at],
  })
}

fn add_along(edit totals_gb: List<Size>, lanes: [Size], gb: Int) {
  claim totals_gb.size == (old totals_gb).size
  claim every at in 0..totals_gb.size {
    totals_gb[at] == (old totals_gb)[at] + gb * lanes.count(lane => lane == at)
  }

  for position in lanes { totals_gb[position] += gb }
}
