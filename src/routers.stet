// All that decides a night's routes, arranged for spreading them.
import ./policy { Policy, Settings }
import ./topology { Topology }

pub type Routers {
  pub readonly topology: Topology,
  pub readonly bottom_up: List<Size>,
  links: List<List<Settings<Size>>>,  // by network and partner
  pins: List<List<Size?>>,            // by network and destination
}
  claim is_bottom_up(@topology, @bottom_up)
  claim @links.size == @topology.size() and every row in @links { row.size == @links.size }
  claim @pins.size == @topology.size() and every row in @pins { row.size == @pins.size }

// `policies` has one for each network.
pub fn Routers.new(take topology: Topology, policies: [Policy<Size>]) -> Routers {
  require policies.size == topology.size()
  claim identical(result.topology, old topology) and result.follow(policies)

  size = topology.size()
  Routers {
    bottom_up: customers_first(topology),
    topology,
    links: policies.map(policy => List.filled_by(size, partner => policy.settings(partner))),
    pins: policies.map(policy => List.filled_by(size, destination => policy.pin(destination))),
  }
}

pub fn Routers.size(self) -> Size { @topology.size() }

pub fn Routers.settings(self, network: Size, partner: Size) -> Settings<Size> {
  require network < @size() and partner < @size()

  @links[network][partner]
}

pub fn Routers.pin(self, network: Size, destination: Size) -> Size? {
  require network < @size() and destination < @size()

  @pins[network][destination]
}

pub spec fn Routers.follow(self, policies: [Policy<Size>]) -> Bool {
  policies.size == @size() and every a in 0..@size() {
    every b in 0..@size() {
      @settings(a, b) == policies[a].settings(b) and @pin(a, b) == policies[a].pin(b)
    }
  }
}

// `order` has every network, and none of them comes before one of its customers.
spec fn is_bottom_up(topology: Topology, order: [Size]) -> Bool {
  (every network in order { network < topology.size() })
    and (every network in 0..topology.size() { order.has(network) })
    and every late in 0..order.size {
      every early in 0..late { topology.role(order[early], order[late]) != some(:customer) }
    }
}

fn customers_first(topology: Topology) -> List<Size> {
  claim is_bottom_up(topology, result)

  var order = List<Size>(), is_placed = List.filled(topology.size(), false)
  while is_placed.has(false) {
    size_before = order.size
    for network in 0..topology.size() {
      if is_placed[network] or has_customer_left(topology, is_placed, network) { continue }
      order.push(network)
      is_placed[network] = true
    }

    if order.size == size_before { panic("no network is its own provider") }
  }

  order
}

fn has_customer_left(topology: Topology, is_placed: [Bool], network: Size) -> Bool {
  for other, is_done in is_placed {
    if not is_done and topology.role(network, other) == some(:customer) { return true }
  }

  false
}
