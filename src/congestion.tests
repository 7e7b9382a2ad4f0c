test "flows share a crowded lane in proportion, and each is held to its worst lane" {
  flows = [
    Flow { wanted_gb: 300, lanes: [0] },
    Flow { wanted_gb: 100, lanes: [0, 1] },
    Flow { wanted_gb: 100, lanes: [1, 2] },
  ]

  lanes = load([200, 20, 100], flows)
  expect flows.map(flow => flow.delivered_gb(lanes)) == [150, 10, 10]
  expect lanes.map(lane => (lane.offered_gb, lane.carried_gb)) == [(400, 160), (200, 20), (100, 10)]
}

test "a lane that's exactly full loses nothing" {
  lane = load([70], [Flow { wanted_gb: 30, lanes: [0] }, Flow { wanted_gb: 40, lanes: [0] }])[0]
  expect not lane.is_crowded() and lane.carried_gb == 70
}

test "shares are rounded down" {
  expect load([10], List.filled(3, Flow { wanted_gb: 10, lanes: [0] }))[0].carried_gb == 9
}

// Amounts are small, so that ties and exact fits are common.
type Gb = Int where 0 <= it <= 24
type Position = Int where 0 <= it < 5

fn flows_of(drawn: [(Gb, Set<Position>)]) -> List<Flow> {
  drawn.map(((wanted_gb, path)) => Flow { wanted_gb, lanes: path.map(at => Size(at)) })
}

test "a flow only loses traffic to a lane on its path that's full" (
  capacities_gb: [Gb; 5],
  drawn: List<(Gb, Set<Position>)>,
) {
  flows = flows_of(drawn)
  lanes = load(capacities_gb.map(gb => Size(gb)), flows)
  for flow in flows {
    expect flow.delivered_gb(lanes) == flow.wanted_gb or flow.lanes.any(at => {
      over = flows.filter(other => other.lanes.has(at))
      spare_gb = capacities_gb[at] - over.sum(other => other.delivered_gb(lanes))
      lanes[at].is_crowded() and 0 <= spare_gb < over.size
    })
  }
}
