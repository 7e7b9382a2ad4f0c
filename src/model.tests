// A slow, plain version of a night, written from README.md. It shares no logic with the real one.
import ./congestion
import ./policy { Policy, Settings }
import ./topology { Topology }
import ./traffic { Layout, Usage }

// Routers pass whole paths to each other, as they do in BGP, until nobody changes their mind. An
// empty path is no route.
pub fn gossip(networks: Topology, policies: [Policy<Size>], destination: Size) -> List<List<Size>> {
  var paths = List.filled(networks.size(), List<Size>()), is_settled = false
  paths[destination] = [destination]
  while not is_settled {
    is_settled = true
    for me in 0..networks.size() {
      if me == destination { continue }
      best = heard_paths(networks, policies, paths, me).first()?.1 else []
      if best != paths[me] { is_settled = false }
      paths[me] = best
    }
  }

  paths
}

// A path's score at each step of the choice. The lowest wins.
pub type Scores = List<Int>

// The paths that a router is offered while the others use these, with the best first.
pub fn heard_paths(
  networks: Topology,
  policies: [Policy<Size>],
  paths: [List<Size>],
  me: Size,
) -> List<(Scores, List<Size>)> {
  var heard = List<(Scores, List<Size>)>()
  for neighbor, theirs in paths {
    role = networks.role(me, neighbor) else continue
    destination = theirs.last() else continue
    if theirs.has(me) { continue }
    if neighbor == destination and settings(policies[neighbor], me).hide { continue }
    is_for_customer = theirs.size == 1 or networks.role(neighbor, theirs[1]) == some(:customer)
    if not is_for_customer and role is not :provider { continue }

    path: List<Size> = [me] + theirs
    is_pinned = policies[me].pins.any(pin => pin.to == destination and pin.via == neighbor)
    scores: Scores = [
      match role {
        :customer => 0
        :peer => 1
        :provider => 2
      },
      if is_pinned { 0 } else { 1 },
      -settings(policies[me], neighbor).preference,
      hops(path).sum(((listener, speaker)) => 1 + settings(policies[speaker], listener).prepend),
      neighbor,
    ]

    heard.push((scores, path))
  }

  heard.sorted()
}

pub fn settings(policy: Policy<Size>, partner: Size) -> Settings<Size> {
  for link in policy.links {
    if link.partner == partner { return link }
  }

  Settings { partner, preference: 100, prepend: 0, hide: false }
}

pub data Lane {
  capacity_gb: Size,
  offered_gb: Size = 0,
  carried_gb: Size = 0,
  is_crowded: Bool = false,
}

// `lanes` are by sender and receiver, and `paths` by destination and origin.
pub data Outcome {
  paths: List<List<List<Size>>>,
  lanes: Map<(Size, Size), Lane>,
  usage: List<Usage>,
}

pub fn night(layout: Layout) -> Outcome {
  size = layout.members.size
  var networks = Topology(size), lanes = Map<(Size, Size), Lane>()
  for link in layout.links {
    networks.set_role(link.first, link.second, link.role)
    lanes[(link.first, link.second)] = Lane { capacity_gb: link.capacity_gb }
    lanes[(link.second, link.first)] = Lane { capacity_gb: link.capacity_gb }
  }

  policies = layout.members.map(member => member.policy)
  paths = List.filled_by(size, to => gossip(networks, policies, to))
  var trips = List<(Size, Size, Size)>()
  for from, sender in layout.members {
    var others = 0
    for to, receiver in layout.members {
      if to != from { others += receiver.appetite }
    }

    for to, receiver in layout.members {
      if to != from {
        trips.push((from, to, sender.sends_gb * receiver.appetite / others))
      }
    }
  }

  routed = trips.map(((from, to, wanted)) => (wanted, hops(paths[to][from])))
  delivered = share_out(edit lanes, routed)
  var usage = List.filled(size, Usage {})
  for at, (from, to, wanted) in trips {
    (path, through) = (paths[to][from], delivered[at])
    for end in [from, to] {
      if path.is_empty() {
        usage[end].without_route_gb += wanted
      } else {
        usage[end].delivered_gb += through
        usage[end].lost_to_crowding_gb += wanted - through
      }
    }
  }

  Outcome { paths, lanes, usage }
}

// Takes what each flow wants and the lanes on its path. Fills in the lanes, and returns what each
// flow delivers.
pub fn share_out<K: Key + Copy>(edit lanes: Map<K, Lane>, flows: [(Size, List<K>)]) -> List<Size> {
  var settled = Map<Int, Size>()
  loop {
    var fractions = List<(K, Size, Size)>()
    for key, lane in lanes {
      var room = lane.capacity_gb, unsettled = 0
      for at, (wanted, path) in flows {
        if not path.has(key) { continue }
        if settled.get(at) is some(gb) { room -= gb } else { unsettled += wanted }
      }

      if room < unsettled { fractions.push((key, room, unsettled)) }
    }

    taken = fractions.filter(((_, a, b)) => fractions.all(((_, c, d)) => a * d <= c * b))
    if taken.is_empty() { break }
    for (key, room, unsettled) in taken {
      lanes[key].is_crowded = true
      for at, (wanted, path) in flows {
        if path.has(key) and not settled.has(at) { settled[at] = wanted * room / unsettled }
      }
    }
  }

  delivered = List.filled_by(flows.size, at => settled.get(at) else flows[at].0)
  for at, (wanted, path) in flows {
    for key in path {
      lanes[key].offered_gb += wanted
      lanes[key].carried_gb += delivered[at]
    }
  }

  delivered
}

// A real lane, in the model's form.
pub fn lane_of(lane: congestion.Lane) -> Lane {
  Lane {
    capacity_gb: lane.capacity_gb,
    offered_gb: lane.offered_gb,
    carried_gb: lane.carried_gb,
    is_crowded: lane.is_crowded(),
  }
}

fn hops(path: [Size]) -> List<(Size, Size)> {
  List.filled_by(max(path.size - 1, 0), at => (path[at], path[at + 1]))
}
