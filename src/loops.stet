// Refusing a contract that would make a network its own provider.
import ./topology { Role, Topology, is_same_pair }

// Each network in `chain` buys transit from the next.
spec fn is_chain(topology: Topology, chain: [Size]) -> Bool {
  chain.size > 0
    and (every i in 0..chain.size { chain[i] < topology.size() })
    and (every i in 1..chain.size { topology.role(chain[i - 1], chain[i]) == some(:provider) })
}

spec fn is_chain_between(topology: Topology, chain: [Size], bottom: Size, top: Size) -> Bool {
  is_chain(topology, chain) and chain[0] == bottom and chain[chain.size - 1] == top
}

// The chain makes a network its own provider.
pub spec fn is_loop(topology: Topology, chain: [Size]) -> Bool {
  is_chain(topology, chain) and chain.size > 1 and chain[0] == chain[chain.size - 1]
}

pub spec fn has_no_loop(topology: Topology) -> Bool {
  every chain: List<Size> { not is_loop(topology, chain) }
}

// Makes `neighbor` the customer, peer or provider of `network`, in place of any link that they had.
// If that would close a loop, it changes nothing, and returns the chain of providers that already
// leads from the would-be provider up to the would-be customer.
pub fn link(edit topology: Topology, network: Size, neighbor: Size, role: Role) -> List<Size>? {
  require network < topology.size() and neighbor < topology.size() and network != neighbor
  claim if has_no_loop(old topology) { has_no_loop(topology) }
  claim if result is none { topology.role(network, neighbor) == some(role) }
  claim topology.size() == (old topology).size() and every a in 0..topology.size() {
    every b in 0..topology.size() {
      is_same_pair(a, b, network, neighbor) or topology.role(a, b) == (old topology).role(a, b)
    }
  }

  // A refusal always has a real chain behind it, with a third network in it.
  claim if result is some(chain) {
    identical(topology, old topology) and chain.size > 2 and match role {
      :customer => is_chain_between(topology, chain, network, neighbor)
      :provider => is_chain_between(topology, chain, neighbor, network)
      :peer => false
    }
  }

  // That chain doesn't depend on the link that would be replaced.
  claim if result is some(chain) {
    every i in 1..chain.size { not is_same_pair(chain[i - 1], chain[i], network, neighbor) }
  }

  var changed = copy topology
  changed.set_role(network, neighbor, role)
  if role is not :peer {
    (customer, provider) = if role is :provider { (network, neighbor) } else { (neighbor, network) }
    chains = chains_up_from(changed, provider, customer)
    if chains[customer] is some(chain) { return chain }
    prove every chain: List<Size> {
      if is_loop(changed, chain) { is_loop(topology, chain) }
    } by {
      loop_avoids_link(changed, chains, chain, customer, provider)
    }
  }

  topology = changed
  none
}

// Every provider of a network that has a chain has one too.
spec fn is_closed_upward(topology: Topology, chains: [List<Size>?]) -> Bool {
  chains.size == topology.size() and every a in 0..chains.size {
    every b in 0..chains.size {
      if chains[a] is not none and topology.role(a, b) == some(:provider) { chains[b] is not none }
    }
  }
}

// Returns a shortest chain from `bottom` to each network that's above it. The search ends early if
// it reaches `goal`.
fn chains_up_from(topology: Topology, bottom: Size, goal: Size) -> List<List<Size>?> {
  require bottom < topology.size() and goal < topology.size()
  claim result.size == topology.size() and result[bottom] is not none
  claim result[goal] is not none or is_closed_upward(topology, result)
  claim if result[goal] is some(chain) {
    is_chain_between(topology, chain, bottom, goal)
      and every i in 1..chain.size { chain[i - 1] != goal }
  }

  var chains: List<List<Size>?> = List.filled_by(topology.size(), _ => none)
  chains[bottom] = [bottom]
  var found: List<Size> = [bottom], searched: Size = 0
  while searched < found.size and chains[goal] is none {
    network = found[searched]
    below = copy (chains[network] else panic("a network that was found has a chain"))
    for other in 0..topology.size() {
      invariant are_chains_from(topology, chains, bottom, goal)
      invariant are_searched(topology, chains, found, searched)

      if topology.role(network, other) == some(:provider) and chains[other] is none {
        chains[other] = below + [other]
        found.push(other)
      }
    }

    searched += 1
  }

  chains
}

spec fn are_chains_from(
  topology: Topology,
  chains: [List<Size>?],
  bottom: Size,
  goal: Size,
) -> Bool {
  every top in 0..chains.size {
    if chains[top] is some(chain) {
      top < topology.size()
        and is_chain_between(topology, chain, bottom, top)
        and every i in 1..chain.size { chain[i - 1] != goal }
    }
  }
}

// Each network that has a chain is still waiting in `found`, or else its providers have chains.
spec fn are_searched(
  topology: Topology,
  chains: [List<Size>?],
  found: [Size],
  searched: Int,
) -> Bool {
  chains.size == topology.size() and 0 <= searched <= found.size and every a in 0..chains.size {
    if chains[a] is not none {
      (any i in searched..found.size { found[i] == a }) or every b in 0..chains.size {
        if topology.role(a, b) == some(:provider) { chains[b] is not none }
      }
    }
  }
}

// A loop that went from `customer` to `provider` would have to come back to `customer`.
proof fn loop_avoids_link(
  topology: Topology,
  chains: [List<Size>?],
  chain: [Size],
  customer: Size,
  provider: Size,
) {
  require is_closed_upward(topology, chains) and is_loop(topology, chain)
  require customer < chains.size and provider < chains.size
  require chains[provider] is not none and chains[customer] is none
  claim every i in 1..chain.size { not (chain[i - 1] == customer and chain[i] == provider) }

  prove every i in 1..chain.size {
    if chain[i] == provider { chain[i - 1] != customer }
  } by {
    stays_above(topology, chains, chain, i, chain.size - 1)
    stays_above(topology, chains, chain, 0, i - 1)
  }
}

proof fn stays_above(
  topology: Topology,
  chains: [List<Size>?],
  chain: [Size],
  start: Int,
  end: Int,
) {
  require is_closed_upward(topology, chains) and is_chain(topology, chain)
  require 0 <= start <= end < chain.size and chains[chain[start]] is not none
  claim chains[chain[end]] is not none

  if start < end { stays_above(topology, chains, chain, start, end - 1) }
}
