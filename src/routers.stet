// All that decides a night's routes, arranged for spreading them.
import ./topology { Topology }

pub type Routers { pub readonly topology: Topology, pub readonly bottom_up: List<Size> }
  claim is_bottom_up(@topology, @bottom_up)

pub fn Routers.new(take topology: Topology) -> Routers {
  claim identical(result.topology, old topology)

  bottom_up = customers_first(topology)
  Routers { topology, bottom_up }
}

pub fn Routers.size(self) -> Size { @topology.size() }

// `order` has every network, and none of them comes before one of its customers.
spec fn is_bottom_up(topology: Topology, order: [Size]) -> Bool {
  (every network in order { network < topology.size() })
    and (every network in 0..topology.size() { order.has(network) })
    and every late in 0..order.size {
      every early in 0..late { topology.role(order[early], order[late]) != some(:customer) }
    }
}

fn customers_first(topology: Topology) -> List<Size> {
  claim is_bottom_up(topology, result)

  var order = List<Size>(), is_placed = List.filled(topology.size(), false)
  while is_placed.has(false) {
    size_before = order.size
    for network in 0..topology.size() {
      if is_placed[network] or has_customer_left(topology, is_placed, network) { continue }
      order.push(network)
      is_placed[network] = true
    }

    if order.size == size_before { panic("no network is its own provider") }
  }

  order
}

fn has_customer_left(topology: Topology, is_placed: [Bool], network: Size) -> Bool {
  for other, is_done in is_placed {
    if not is_done and topology.role(network, other) == some(:customer) { return true }
  }

  false
}
