// One night's traffic: what each network wants to send to each other, and how much gets there.
import ./congestion { Flow, Lane }
import ./routing { Routes, is_paid_for }
import ./topology { Role, Topology }

pub data Member { name: Text, sends_gb: Size, appetite: Size }

// `first` and `second` are positions among the members, and `role` is what the second is to the
// first.
pub data Link { first: Size, second: Size, role: Role, capacity_gb: Size }

// All that decides a night's routes and traffic. It has no prices, so any player may see it. The
// oldest member is first.
pub data Layout { members: List<Member>, links: List<Link> }

// The positions of a link's lanes: from its first member to its second, and back.
pub fn lanes_of(link: Size) -> (Size, Size) { (2 * link, 2 * link + 1) }

// A layout, arranged for lookups.
pub type Exchange {
  pub readonly members: [Member],
  pub readonly topology: Topology,
  lanes: List<List<Size?>>,  // by sender and receiver
  total_appetite: Int,
}

pub fn Exchange.new(layout: Layout) -> Exchange {
  size = layout.members.size
  unlinked: Size? = none
  var topology = Topology(size), lanes = List.filled(size, List.filled(size, unlinked))
  for at, link in layout.links {
    topology.set_role(link.first, link.second, link.role)
    (forward, back) = lanes_of(at)
    lanes[link.first][link.second] = forward
    lanes[link.second][link.first] = back
  }

  total_appetite = layout.members.sum(member => member.appetite)
  Exchange { members: layout.members, topology, lanes, total_appetite }
}

// A network splits what it sends among all the others, by their appetites.
pub fn Exchange.wanted_gb(self, origin: Size, destination: Size) -> Size {
  require origin != destination

  sender = @members[origin]
  sender.sends_gb * @members[destination].appetite / (@total_appetite - sender.appetite)
}

// This is the only way that traffic gets onto links, so none of it is carried unpaid.
pub fn Exchange.flow_along(self, path: [Size]) -> Flow {
  proved require is_paid_for(@topology, path)

  lanes = List.filled_by(path.size - 1, step => {
    @lanes[path[step]][path[step + 1]] else panic("each step of a path is over a link")
  })

  Flow { wanted_gb: @wanted_gb(path[0], path[path.size - 1]), lanes }
}

// What became of the traffic that a network's own subscribers tried to send and to receive.
pub data Usage { delivered_gb: Size = 0, lost_to_crowding_gb: Size = 0, without_route_gb: Size = 0 }

// `usage` is in the order of the members.
pub data Traffic { lanes: List<Lane>, usage: List<Usage> }

// What the link at this position carried, in both directions.
pub fn Traffic.carried_gb(self, link: Size) -> Size {
  (forward, back) = lanes_of(link)
  @lanes[forward].carried_gb + @lanes[back].carried_gb
}

pub fn send(layout: Layout) -> Traffic {
  exchange = Exchange(layout)
  size = layout.members.size
  var usage = List.filled(size, Usage {}), flows = List<Flow>(), ends = List<[Size; 2]>()
  for destination in 0..size {
    routes = routing.spread(exchange.topology, destination)
    for origin in 0..size {
      if origin == destination { continue }
      if routes.path_from(origin) is some(path) {
        flows.push(exchange.flow_along(path))
        ends.push([origin, destination])
      } else {
        wanted_gb = exchange.wanted_gb(origin, destination)
        for end in [origin, destination] { usage[end].without_route_gb += wanted_gb }
      }
    }
  }

  lanes = congestion.load(layout.links.flat_map(link => List.filled(2, link.capacity_gb)), flows)
  for at, flow in flows {
    delivered_gb = flow.delivered_gb(lanes)
    for end in ends[at] {
      usage[end].delivered_gb += delivered_gb
      usage[end].lost_to_crowding_gb += flow.wanted_gb - delivered_gb
    }
  }

  Traffic { lanes, usage }
}
