// One night's traffic: what each network wants to send to each other, and how much gets there.
import ./congestion { Flow, Lane, are_full_where_crowded, are_loaded_by, least_share_gb }
import ./policy { Policy }
import ./routers { Routers }
import ./routing { Routes, is_paid_for }
import ./topology { Role, Topology, is_same_pair, opposite }

// A network, as one night has it. The library's server/members is about accounts, and not these.
pub data Member { name: Text, sends_gb: Size, appetite: Size, policy: Policy<Size> = Policy {} }

// A contract, as one night has it. `first` and `second` are positions among the members, and `role`
// is what the second is to the first.
pub data Link { first: Size, second: Size, role: Role, capacity_gb: Size }

// All that decides a night's routes and traffic. It has no prices, so any player may see it. The
// oldest member is first.
pub data Layout { members: List<Member>, links: List<Link> }

// The positions of a link's lanes: from its first member to its second, and back.
pub fn lanes_of(link: Size) -> (Size, Size) { (2 * link, 2 * link + 1) }

// One direction of a link, as a link of its own whose first member sends.
spec fn Layout.lane(self, lane: Int) -> Link? {
  if lane < 0 { return none }
  link = try @links.get(lane / 2)
  if lane % 2 == 0 { return link }
  Link { ..link, first: link.second, second: link.first, role: opposite(link.role) }
}

// No two links join the same two members.
pub spec fn Layout.has_no_twins(self) -> Bool {
  every i in 0..@links.size {
    every j in 0..i {
      not is_same_pair(@links[i].first, @links[i].second, @links[j].first, @links[j].second)
    }
  }
}

// A layout, arranged for lookups.
pub type Exchange {
  pub readonly layout: read Layout,
  pub readonly members: [Member],
  pub readonly routers: Routers,
  lanes: List<List<Size?>>,  // by sender and receiver
  total_appetite: Int,
}
  claim @members == @layout.members and @total_appetite == @members.sum(member => member.appetite)
  claim @routers.follow(@members.map(member => member.policy))
  claim are_lanes_of(@layout, @routers.topology, @lanes)

// Wherever the topology has a link, the layout has it too, and `lanes` has its lane.
spec fn are_lanes_of(layout: Layout, topology: Topology, lanes: [List<Size?>]) -> Bool {
  topology.size() == layout.members.size == lanes.size
    and (every row in lanes { row.size == lanes.size })
    and every a in 0..lanes.size {
      every b in 0..lanes.size {
        if lanes[a][b] is some(lane) {
          layout.lane(lane) is some(link)
            and link.first == a
            and link.second == b
            and topology.role(a, b) == some(link.role)
        } else {
          topology.role(a, b) is none
        }
      }
    }
}

pub fn Exchange.new(layout: Layout) -> Exchange {
  claim identical(result.layout, layout)

  // No link is left out.
  claim if layout.has_no_twins() {
    every link in layout.links {
      result.routers.topology.role(link.first, link.second) == some(link.role)
    }
  }

  size = layout.members.size
  unlinked: Size? = none
  var topology = Topology(size), lanes = List.filled(size, List.filled(size, unlinked))
  for at, link in layout.links {
    invariant are_lanes_of(layout, topology, lanes)
    invariant every i in 0..at {
      layout.links[i].first < size and layout.links[i].second < size
    }

    topology.set_role(link.first, link.second, link.role)
    (forward, back) = lanes_of(at)
    lanes[link.first][link.second] = forward
    lanes[link.second][link.first] = back
  }

  total_appetite = layout.members.sum(member => member.appetite)
  routers = Routers(topology, layout.members.map(member => member.policy))
  Exchange { layout, members: layout.members, routers, lanes, total_appetite }
}

// A network splits what it sends among all the others, by their appetites.
pub fn Exchange.wanted_gb(self, origin: Size, destination: Size) -> Size {
  require origin != destination
  claim {
    others = @members.without(origin).sum(member => member.appetite)
    result * others
      <= @members[origin].sends_gb * @members[destination].appetite
      < (result + 1) * others
  }

  sender = @members[origin]
  sender.sends_gb * @members[destination].appetite / (@total_appetite - sender.appetite)
}

// This is the only way that traffic gets onto links, so none of it is carried unpaid.
pub fn Exchange.flow_along(self, path: [Size]) -> Flow {
  proved require is_paid_for(@routers.topology, path)
  claim result.wanted_gb == @wanted_gb(path[0], path[path.size - 1])
  claim result.lanes.size == path.size - 1 and every step, lane in result.lanes {
    @layout.lane(lane) is some(link) and link.first == path[step] and link.second == path[step + 1]
  }

  claim @layout.is_paid_walk(result.lanes)

  lanes = List.filled_by(path.size - 1, step => {
    @lanes[path[step]][path[step + 1]] else panic("each step of a path is over a link")
  })

  Flow { wanted_gb: @wanted_gb(path[0], path[path.size - 1]), lanes }
}

// Each lane starts at the network where the one before it ends, and that network has a customer at
// the far end of at least one of the two.
spec fn Layout.is_paid_walk(self, lanes: [Size]) -> Bool {
  (every lane in lanes { lane < 2 * @links.size }) and every i in 1..lanes.size {
    @lane(lanes[i - 1]) is some(inward)
      and @lane(lanes[i]) is some(onward)
      and inward.second == onward.first
      and (inward.role is :provider or onward.role is :customer)
  }
}

// What became of the traffic that a network's own subscribers tried to send and to receive.
pub data Usage { delivered_gb: Size = 0, lost_to_crowding_gb: Size = 0, without_route_gb: Size = 0 }

// `usage` is in the order of the members.
pub data Traffic { flows: List<Flow>, lanes: List<Lane>, usage: List<Usage> }

// The lanes are the layout's. They carry what the flows deliver, which is all paid for and fits.
pub spec fn Traffic.runs_on(self, layout: Layout) -> Bool {
  @usage.size == layout.members.size
    and @lanes.size == 2 * layout.links.size
    and (every at, lane in @lanes {
      lane.carried_gb <= lane.capacity_gb == layout.links[at / 2].capacity_gb
    })
    and are_loaded_by(@lanes, @flows)
    and are_full_where_crowded(@lanes, @flows)
    and every flow in @flows { layout.is_paid_walk(flow.lanes) }
}

// What the link at this position carried, in both directions.
pub fn Traffic.carried_gb(self, link: Size) -> Size {
  (forward, back) = lanes_of(link)
  @lanes[forward].carried_gb + @lanes[back].carried_gb
}

// What `origin` sends to `destination`, along the route that it chose. Only claims call this,
// since it spreads the routes afresh for each pair.
fn Exchange.flow_between(self, origin: Size, destination: Size) -> Flow? {
  if origin == destination { return none }
  @flow_along(try routing.spread(@routers, destination).path_from(origin))
}

// The flows to each destination before `end`.
spec fn flows_before(exchange: Exchange, end: Int) -> [Flow] {
  if end <= 0 or end > exchange.members.size { return [] }
  flows_before(exchange, end - 1) + flows_to(exchange, end - 1, exchange.members.size)
}

// The flows to this destination from each origin before `end`.
spec fn flows_to(exchange: Exchange, destination: Size, end: Int) -> [Flow] {
  if end <= 0 or end > exchange.members.size { return [] }
  earlier = flows_to(exchange, destination, end - 1)
  if exchange.flow_between(end - 1, destination) is some(flow) { earlier + [flow] } else { earlier }
}

// How many of the flow's two ends are at this member.
spec fn Layout.ends_at(self, flow: Flow, member: Int) -> Int {
  first = flow.lanes.first() else return 0
  last = flow.lanes.last() else return 0
  (if @lane(first)?.first == some(member) { 1 } else { 0 })
    + (if @lane(last)?.second == some(member) { 1 } else { 0 })
}

// The usage counts the flows that begin or end at this member, and none that only pass through it.
spec fn Usage.adds_up(self, layout: Layout, flows: [Flow], lanes: [Lane], member: Int) -> Bool {
  @delivered_gb == flows.sum(
    flow => least_share_gb(flow.wanted_gb, flow.lanes, lanes) * layout.ends_at(flow, member)
  )
    and @delivered_gb + @lost_to_crowding_gb
      == flows.sum(flow => flow.wanted_gb * layout.ends_at(flow, member))
}

spec fn are_ends_of(layout: Layout, flows: [Flow], ends: [[Size; 2]]) -> Bool {
  ends.size == flows.size and every at, flow in flows {
    flow.lanes.size > 0
      and layout.lane(flow.lanes[0])?.first == some(ends[at][0])
      and layout.lane(flow.lanes[flow.lanes.size - 1])?.second == some(ends[at][1])
  }
}

pub fn send(layout: Layout) -> Traffic {
  claim result.runs_on(layout)

  // There's a flow from each network to each other that it has a route to, and no other flow.
  claim result.flows == flows_before(Exchange(layout), layout.members.size)
  claim every member, usage in result.usage {
    usage.adds_up(layout, result.flows, result.lanes, member)
  }

  exchange = Exchange(layout)
  size = layout.members.size
  var usage = List.filled(size, Usage {}), flows = List<Flow>(), ends = List<[Size; 2]>()
  for destination in 0..size {
    invariant flows == flows_before(exchange, destination)
    invariant are_ends_of(layout, flows, ends)

    routes = routing.spread(exchange.routers, destination)
    for origin in 0..size {
      invariant flows
        == flows_before(exchange, destination) + flows_to(exchange, destination, origin)

      if origin == destination { continue }
      if routes.path_from(origin) is some(path) {
        flows.push(exchange.flow_along(path))
        ends.push([origin, destination])
      } else {
        wanted_gb = exchange.wanted_gb(origin, destination)
        for end in [origin, destination] { usage[end].without_route_gb += wanted_gb }
      }
    }
  }

  capacities_gb = List.filled_by(2 * layout.links.size, lane => layout.links[lane / 2].capacity_gb)
  lanes = congestion.load(capacities_gb, flows)
  for at, flow in flows {
    invariant every member in 0..size { usage[member].adds_up(layout, flows[..at], lanes, member) }

    delivered_gb = flow.delivered_gb(lanes)
    for end in ends[at] {
      usage[end].delivered_gb += delivered_gb
      usage[end].lost_to_crowding_gb += flow.wanted_gb - delivered_gb
    }
  }

  Traffic { flows, lanes, usage }
}
