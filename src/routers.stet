// All that decides a night's routes, arranged for spreading them.
import ./policy { Policy, Preference, Prepend }
import ./topology { Topology }

// A network announces one destination to all of its neighbors in turn, so each table has their
// entries side by side.
pub type Routers {
  pub readonly topology: Topology,
  pub readonly bottom_up: List<Size>,
  channels: List<List<Channel>>,  // by speaker and listener
  pins: List<List<Size?>>,        // by destination and network
}
  claim is_bottom_up(@topology, @bottom_up)
  claim @channels.size == @topology.size() and every row in @channels { row.size == @channels.size }
  claim @pins.size == @topology.size() and every row in @pins { row.size == @pins.size }

// The settings for what a speaker announces to one listener. The preference is the listener's, and
// the rest are the speaker's.
pub data Channel { preference: Preference, prepend: Prepend, hide: Bool }

// `policies` has one for each network.
pub fn Routers.new(take topology: Topology, policies: [Policy<Size>]) -> Routers {
  require policies.size == topology.size()
  claim identical(result.topology, old topology) and result.follow(policies)

  size = topology.size()
  Routers {
    bottom_up: customers_first(topology),
    topology,
    channels: List.filled_by(size, speaker => List.filled_by(size, listener => {
      outward = policies[speaker].settings(listener)
      preference = policies[listener].settings(speaker).preference
      Channel { preference, prepend: outward.prepend, hide: outward.hide }
    })),
    pins: List.filled_by(size, destination => policies.map(policy => policy.pin(destination))),
  }
}

pub fn Routers.size(self) -> Size { @topology.size() }

pub fn Routers.channel(self, speaker: Size, listener: Size) -> Channel {
  require speaker < @size() and listener < @size()

  @channels[speaker][listener]
}

pub fn Routers.pin(self, network: Size, destination: Size) -> Size? {
  require network < @size() and destination < @size()

  @pins[destination][network]
}

pub spec fn Routers.follow(self, policies: [Policy<Size>]) -> Bool {
  policies.size == @size() and every a in 0..@size() {
    every b in 0..@size() {
      @channel(b, a).preference == policies[a].settings(b).preference
        and @channel(a, b).prepend == policies[a].settings(b).prepend
        and @channel(a, b).hide == policies[a].settings(b).hide
        and @pin(a, b) == policies[a].pin(b)
    }
  }
}

// `order` has every network, and none of them comes before one of its customers.
spec fn is_bottom_up(topology: Topology, order: [Size]) -> Bool {
  (every network in order { network < topology.size() })
    and (every network in 0..topology.size() { order.has(network) })
    and every late in 0..order.size {
      every early in 0..late { topology.role(order[early], order[late]) != some(:customer) }
    }
}

fn customers_first(topology: Topology) -> List<Size> {
  claim is_bottom_up(topology, result)

  var order = List<Size>(), is_placed = List.filled(topology.size(), false)
  while is_placed.has(false) {
    invariant is_begun(topology, order, is_placed)

    size_before = order.size
    for network in 0..topology.size() {
      if is_placed[network] or has_customer_left(topology, is_placed, network) { continue }
      order.push(network)
      is_placed[network] = true
    }

    if order.size == size_before { panic("no network is its own provider") }
  }

  order
}

// `order` has just the networks that are placed, each after all of its customers.
spec fn is_begun(topology: Topology, order: [Size], is_placed: [Bool]) -> Bool {
  is_placed.size == topology.size()
    and (every network in order { network < topology.size() })
    and (every network in 0..topology.size() { order.has(network) == is_placed[network] })
    and (every network in order {
      every other in 0..topology.size() {
        is_placed[other] or topology.role(network, other) != some(:customer)
      }
    })
    and every late in 0..order.size {
      every early in 0..late { topology.role(order[early], order[late]) != some(:customer) }
    }
}

fn has_customer_left(topology: Topology, is_placed: [Bool], network: Size) -> Bool {
  for other, is_done in is_placed {
    if not is_done and topology.role(network, other) == some(:customer) { return true }
  }

  false
}
