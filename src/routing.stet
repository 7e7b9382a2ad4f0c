// Spreading one destination's route announcements, and choosing among them.
import json { Json }
import ./policy { Preference }
import ./routers { Routers }
import ./topology { Role, Topology, opposite }

// Whom a network learned a route from. A lower rank is preferred.
pub table Source | rank: Int {
  own            | 0
  customer       | 1
  peer           | 2
  provider       | 3
}

pub Source is Json

table source_of(role: Role) -> Source {
  :customer => :customer
  :peer     => :peer
  :provider => :provider
}

// `via` is the neighbor to hand traffic to. In the destination's own route, it's the destination.
// `is_pinned` and `preference` are what the policy of the route's holder says of that neighbor.
// `hops` are the real ones, and `prepends` are those that were added along the way.
pub data Route {
  source: Source,
  is_pinned: Bool = false,
  preference: Preference = 0,
  hops: Size = 0,
  prepends: Size = 0,
  via: Size,
}

pub fn Route.length(self) -> Size { @hops + @prepends }

// Whether a network tells a neighbor about a route that it has from `source`. An announcement
// invites traffic, so it's only made if the traffic is the network's own or someone pays for it.
table is_announced(source: Source, listener: Role) -> Bool {
  :own or :customer | _         => true
  _                 | :customer => true
  _                 | _         => false
}

pub fn Route.beats(self, other: Route) -> Bool {
  if @source != other.source { return @source.rank < other.source.rank }
  if @is_pinned != other.is_pinned { return @is_pinned }
  if @preference != other.preference { return @preference > other.preference }
  if @length() != other.length() { return @length() < other.length() }
  @via < other.via
}

// The route to `destination` that `listener` hears from `speaker`, who has chosen `route`.
pub fn announcement(
  routers: Routers,
  destination: Size,
  speaker: Size,
  route: Route,
  listener: Size,
) -> Route? {
  role = try routers.topology.role(speaker, listener)
  if not is_announced(route.source, role) { return none }
  channel = routers.channel(speaker, listener)
  if speaker == destination and channel.hide { return none }
  Route {
    source: source_of(opposite(role)),
    is_pinned: routers.pin(listener, destination) == some(speaker),
    preference: channel.preference,
    hops: route.hops + 1,
    prepends: route.prepends + channel.prepend,
    via: speaker,
  }
}

// The route that each network has chosen to one destination, once announcements have stopped.
pub type Routes {
  pub readonly routers: read Routers,
  pub readonly destination: Size,
  pub readonly chosen: List<Route?>,
}
  claim are_all_heard(@routers, @destination, @chosen)
  claim every speaker in 0..@chosen.size {
    every listener in 0..@chosen.size {
      has_nothing_better(@routers, @destination, @chosen, speaker, listener)
    }
  }

// The destination has its own route, and every other route was announced by its `via`.
spec fn are_all_heard(routers: Routers, destination: Size, chosen: [Route?]) -> Bool {
  chosen.size == routers.size()
    and destination < chosen.size
    and chosen[destination] == some(Route { source: :own, via: destination })
    and every network in 0..chosen.size {
      if network != destination and chosen[network] is some(route) {
        route.via < chosen.size
          and chosen[route.via] is some(onward)
          and is_heard_as(routers, destination, network, onward, route)
      }
    }
}

// `speaker` has a link to `listener`, and is paid by one side, or is the destination and doesn't
// hide.
spec fn would_hear(
  routers: Routers,
  destination: Size,
  listener: Int,
  speaker: Int,
  onward: Route,
) -> Bool {
  0 <= listener < routers.size()
    and 0 <= speaker < routers.size()
    and routers.topology.role(speaker, listener) is some(role)
    and (onward.source is :own | :customer or role is :customer)
    and not (speaker == destination and routers.channel(speaker, listener).hide)
}

// `route` is what `listener` makes of `onward`, which its `via` has chosen.
spec fn is_heard_as(
  routers: Routers,
  destination: Size,
  listener: Int,
  onward: Route,
  route: Route,
) -> Bool {
  destination < routers.size()
    and would_hear(routers, destination, listener, route.via, onward)
    and is_learned_from(route.source, routers.topology.role(listener, route.via))
    and route.is_pinned == (routers.pin(listener, destination) == some(route.via))
    and route.preference == routers.channel(route.via, listener).preference
    and route.hops == onward.hops + 1
    and route.prepends == onward.prepends + routers.channel(route.via, listener).prepend
}

spec fn is_learned_from(source: Source, role: Role?) -> Bool {
  (source, role) is (:customer, some(:customer))
    | (:peer, some(:peer))
    | (:provider, some(:provider))
}

// If `listener` hears from `speaker`, it has a route that's at least as good: customers come before
// peers and peers before providers, then the pinned partner, the higher preference, the fewer hops
// and prepends, and the older neighbor.
spec fn has_nothing_better(
  routers: Routers,
  destination: Size,
  chosen: [Route?],
  speaker: Int,
  listener: Int,
) -> Bool {
  destination < chosen.size == routers.size()
    and 0 <= listener < chosen.size
    and 0 <= speaker < chosen.size
    and if chosen[speaker] is some(onward)
        and would_hear(routers, destination, listener, speaker, onward) {
          chosen[listener] is some(route) and {
            is_pinned = routers.pin(listener, destination) == some(speaker)
            preference = routers.channel(speaker, listener).preference
            length = onward.hops + onward.prepends + 1 + routers.channel(speaker, listener).prepend
            is_shorter = route.hops + route.prepends < length
              or (route.hops + route.prepends == length and route.via <= speaker)
            is_preferred =
              route.preference > preference or (route.preference == preference and is_shorter)
            match (route.source, routers.topology.role(listener, speaker)) {
              (:own, _) => true
              (:customer, some(:customer))
                | (:peer, some(:peer))
                | (:provider, some(:provider)) => if route.is_pinned == is_pinned {
                  is_preferred
                } else {
                  route.is_pinned
                }
              (:customer, _) | (:peer, some(:provider)) => true
              _ => false
            }
          }
        }
}

// A route climbs from customers to their providers, crosses at most one peering link, and then only
// descends. So if networks speak in that order, each has heard all that it could choose by its
// turn, and speaks only once.
pub fn spread(routers: Routers, destination: Size) -> Routes {
  require destination < routers.size()
  claim identical(result.routers, routers) and result.destination == destination

  var chosen: List<Route?> = List.filled_by(routers.size(), _ => none)
  chosen[destination] = Route { source: :own, via: destination }
  spec var has_spoken = List.filled(routers.size(), false)
  order = routers.bottom_up
  for at, speaker in order {
    invariant is_settled_for(routers, destination, chosen, has_spoken)
    invariant every network in 0..chosen.size {
      has_spoken[network] == (climbs(chosen[network]) and order[..at].has(network))
    }

    if climbs(chosen[speaker]) {
      announce(routers, destination, edit chosen, speaker)
      spec has_spoken = has_spoken.with_item_at(speaker, true)
    }
  }

  for at, speaker in reverse order {
    invariant is_settled_for(routers, destination, chosen, has_spoken)
    invariant every network in 0..chosen.size {
      has_spoken[network]
        == (climbs(chosen[network]) or (chosen[network] is not none and order[at..].has(network)))
    }

    if chosen[speaker] is not none and not climbs(chosen[speaker]) {
      announce(routers, destination, edit chosen, speaker)
      spec has_spoken = has_spoken.with_item_at(speaker, true)
    }
  }

  Routes { routers, destination, chosen }
}

// Only such a route is announced to providers and peers.
fn climbs(route: Route?) -> Bool { route?.source is some(:own | :customer) }

// Every route comes from a network that has spoken, and nobody has passed over what those said.
spec fn is_settled_for(
  routers: Routers,
  destination: Size,
  chosen: [Route?],
  has_spoken: [Bool],
) -> Bool {
  has_spoken.size == chosen.size
    and are_all_heard(routers, destination, chosen)
    and (every network in 0..chosen.size {
      if network != destination and chosen[network] is some(route) { has_spoken[route.via] }
    })
    and every speaker in 0..chosen.size {
      every listener in 0..chosen.size {
        if has_spoken[speaker] {
          has_nothing_better(routers, destination, chosen, speaker, listener)
        }
      }
    }
}

// Each neighbor that hears `speaker` takes its route, unless it has one that's as good.
fn announce(routers: Routers, destination: Size, edit chosen: List<Route?>, speaker: Size) {
  require destination < chosen.size == routers.size()
  require speaker < chosen.size and chosen[speaker] is not none
  claim chosen.size == (old chosen).size
  claim every listener in 0..chosen.size {
    has_listened(routers, destination, old chosen, chosen, speaker, listener)
  }

  route = chosen[speaker] else panic("a speaker has a route")
  for listener in 0..chosen.size {
    heard = announcement(routers, destination, speaker, route, listener) else continue
    if chosen[listener] is some(current) and not heard.beats(current) { continue }
    chosen[listener] = heard
  }
}

spec fn has_listened(
  routers: Routers,
  destination: Size,
  before: [Route?],
  after: [Route?],
  speaker: Int,
  listener: Int,
) -> Bool {
  before.size == after.size == routers.size()
    and 0 <= speaker < before.size
    and 0 <= listener < before.size
    and before[speaker] is some(onward)
    and if would_hear(routers, destination, listener, speaker, onward) {
      after[listener] is some(route)
        and has_nothing_better(
          routers,
          destination,
          before.with_item_at(listener, route),
          speaker,
          listener,
        )
        and if after[listener] != before[listener] {
          route.via == speaker
            and is_heard_as(routers, destination, listener, onward, route)
            and if before[listener] is some(earlier) { route.beats(earlier) }
        }
    } else {
      after[listener] == before[listener]
    }
}

// Pins, preferences and prepends never decide who has a route to a network, or from what kind of
// neighbor. Only the links do, and where that network hides.
pub proof fn steering_keeps_reach(one: Routes, other: Routes, network: Size) {
  require are_alike(one, other) and network < one.chosen.size
  claim one.chosen[network]?.source == other.chosen[network]?.source

  is_as_good(one, other, network)
  is_as_good(other, one, network)
}

// They have the same links and destination, and that hides from the same neighbors.
spec fn are_alike(one: Routes, other: Routes) -> Bool {
  one.destination == other.destination
    and one.chosen.size == other.chosen.size
    and every a in 0..one.chosen.size {
      one.routers.channel(one.destination, a).hide == other.routers.channel(one.destination, a).hide
        and every b in 0..one.chosen.size {
          one.routers.topology.role(a, b) == other.routers.topology.role(a, b)
        }
    }
}

proof fn is_as_good(one: Routes, other: Routes, network: Size) {
  require are_alike(one, other) and network < one.chosen.size
  decreases one.chosen[network]?.hops else 0
  claim if one.chosen[network] is some(route) {
    other.chosen[network] is some(rival) and rival.source.rank <= route.source.rank
  }

  if network != one.destination and one.chosen[network] is some(route) {
    is_as_good(one, other, route.via)
  }
}

// The networks that traffic from `origin` passes through, including both ends.
pub fn Routes.path_from(self, origin: Size) -> List<Size>? {
  require origin < @chosen.size
  claim (result is none) == (@chosen[origin] is none)
  claim if result is some(path) {
    path.size > 0
      and path[0] == origin
      and path[path.size - 1] == @destination
      and is_paid_for(@routers.topology, path)
      and every i in 1..path.size { @chosen[path[i - 1]]?.via == some(path[i]) }
  }

  // It names each network once.
  claim if result is some(path) {
    every i in 0..path.size {
      every j in 0..i { path[j] != path[i] }
    }
  }

  if @chosen[origin] is none { return none }
  var path: List<Size> = [origin], at = origin
  while at != @destination {
    // `at` has told the network before it of its route, so one of its two sides is a customer.
    invariant is_paid_for(@routers.topology, path)
    invariant path.size > 0 and path[0] == origin and path[path.size - 1] == at
    invariant every i in 1..path.size {
      path[i - 1] != @destination and @chosen[path[i - 1]]?.via == some(path[i])
    }

    // Each step leaves one hop fewer, so no network comes twice.
    invariant every i in 0..path.size {
      @chosen[path[i]] is some(route)
        and @chosen[origin] is some(first)
        and route.hops + i == first.hops
    }

    at = @chosen[at]?.via else panic("a route leads to a network that has one")
    path.push(at)
  }

  path
}

// Each step of the path is over a link, and each network in its middle has a customer on at least
// one side.
pub spec fn is_paid_for(topology: Topology, path: [Size]) -> Bool {
  (every i in 0..path.size { path[i] < topology.size() })
    and (every i in 1..path.size { topology.role(path[i - 1], path[i]) is not none })
    and every i in 1..path.size - 1 {
      topology.role(path[i], path[i - 1]) == some(:customer)
        or topology.role(path[i], path[i + 1]) == some(:customer)
    }
}
