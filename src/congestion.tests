import ./model

test "flows share a crowded lane in proportion, and each is held to its worst lane" {
  flows = [
    Flow { wanted_gb: 300, lanes: [0] },
    Flow { wanted_gb: 100, lanes: [0, 1] },
    Flow { wanted_gb: 100, lanes: [1, 2] },
  ]

  lanes = load([200, 20, 100], flows)
  expect flows.map(flow => flow.delivered_gb(lanes)) == [190, 10, 10]
  expect lanes.map(lane => (lane.offered_gb, lane.carried_gb)) == [(400, 200), (200, 20), (100, 10)]
}

test "a lane that's exactly full loses nothing" {
  lane = load([70], [Flow { wanted_gb: 30, lanes: [0] }, Flow { wanted_gb: 40, lanes: [0] }])[0]
  expect not lane.is_crowded() and lane.carried_gb == 70
}

test "lanes that tie are both crowded, even if the same flow fills them" {
  lanes = load([10, 10], [Flow { wanted_gb: 30, lanes: [0, 1] }])
  expect lanes.all(lane => lane.is_crowded() and lane.carried_gb == 10)
}

test "fractions that are very close don't tie" {
  flows = [Flow { wanted_gb: 1_000_000_000, lanes: [0, 1] }, Flow { wanted_gb: 1, lanes: [1] }]
  lanes = load([999_999_999, 1_000_000_000], flows)
  expect lanes.map(lane => lane.is_crowded()) == [true, false]
}

test "shares are rounded down" {
  expect load([10], List.filled(3, Flow { wanted_gb: 10, lanes: [0] }))[0].carried_gb == 9
}

// Amounts are small, so that ties and exact fits are common.
type Gb = Int where 0 <= it <= 24
type Position = Int where 0 <= it < 5

fn flows_of(drawn: [(Gb, Set<Position>)]) -> List<Flow> {
  drawn.map(((wanted_gb, path)) => Flow { wanted_gb, lanes: path.map(at => Size(at)) })
}

test "a flow only loses traffic to a lane on its path that's full" (
  capacities_gb: [Gb; 5],
  drawn: List<(Gb, Set<Position>)>,
) {
  flows = flows_of(drawn)
  lanes = load(capacities_gb.map(gb => Size(gb)), flows)
  for flow in flows {
    expect flow.delivered_gb(lanes) == flow.wanted_gb or flow.lanes.any(at => {
      over = flows.filter(other => other.lanes.has(at))
      spare_gb = capacities_gb[at] - over.sum(other => other.delivered_gb(lanes))
      lanes[at].is_crowded() and 0 <= spare_gb < over.size
    })
  }
}

test "lanes are shared as the plain model shares them" (
  capacities_gb: [Gb; 5],
  drawn: List<(Gb, Set<Position>)>,
) {
  flows = flows_of(drawn)
  lanes = load(capacities_gb.map(gb => Size(gb)), flows)
  var expected = Map<Size, model.Lane>()
  for at, capacity_gb in capacities_gb { expected[at] = model.Lane { capacity_gb } }
  delivered = model.share_out(edit expected, flows.map(flow => (flow.wanted_gb, flow.lanes)))
  expect flows.map(flow => flow.delivered_gb(lanes)) == delivered
  expect lanes.map(model.lane_of) == expected.values()
}

test "an old lane is crowded, and limits a flow, just as it did when it was saved" (
  capacity_gb: Gb,
  offered_gb: Gb,
  wanted_gb: Gb,
) {
  lane = LaneV1 { capacity_gb, offered_gb }.with_share()
  expect lane.is_crowded() == (offered_gb > capacity_gb)
  expect Flow { wanted_gb, lanes: [0] }.delivered_gb([lane])
    == if offered_gb > capacity_gb { wanted_gb * capacity_gb / offered_gb } else { wanted_gb }
}
