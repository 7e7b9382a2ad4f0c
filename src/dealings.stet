// What the signed contracts add up to, in the words that claims use. None of this runs.
import ./loops
import ./state { Contract, Contracts, Pair }
import ./terms { Terms }
import ./topology { Role, Topology, opposite }

// What `neighbor` is to `network`, by their contract.
pub spec fn signed_role(contracts: Contracts, network: Text, neighbor: Text) -> Role? {
  if contracts.row((network, neighbor)) is some(contract) { return recipient_role(contract.terms) }
  opposite(recipient_role((try contracts.row((neighbor, network))).terms))
}

// The same, once `pair` has signed these terms.
pub spec fn role_after(
  contracts: Contracts,
  pair: Pair,
  terms: Terms,
  network: Text,
  neighbor: Text,
) -> Role? {
  if network == pair.0 and neighbor == pair.1 { return recipient_role(terms) }
  if network == pair.1 and neighbor == pair.0 { return opposite(recipient_role(terms)) }
  signed_role(contracts, network, neighbor)
}

pub spec fn recipient_role(terms: Terms) -> Role {
  match terms.deal {
    :buy_transit => :provider
    :sell_transit => :customer
    :peer => :peer
  }
}

// No two networks have two contracts, and none has one with itself.
pub spec fn are_single(contracts: Contracts) -> Bool {
  every pair: Pair {
    contracts.row(pair) is none or contracts.row((pair.1, pair.0)) is none
  }
}

// Each network in `chain` buys transit from the next.
pub spec fn is_chain(role: fn(Text, Text) -> Role?, chain: [Text]) -> Bool {
  every i in 1..chain.size { role(chain[i - 1], chain[i]) == some(:provider) }
}

spec fn is_loop(role: fn(Text, Text) -> Role?, chain: [Text]) -> Bool {
  chain.size > 1 and chain[0] == chain[chain.size - 1] and is_chain(role, chain)
}

pub spec fn has_no_loop(role: fn(Text, Text) -> Role?) -> Bool {
  every chain: List<Text> { not is_loop(role, chain) }
}

// The topology has just these links, between the networks as the roster numbers them.
pub spec fn is_drawn(role: fn(Text, Text) -> Role?, names: [Text], topology: Topology) -> Bool {
  topology.size() == names.size
    and (every a in 0..names.size {
      every b in 0..names.size { topology.role(a, b) == role(names[a], names[b]) }
    })
    and every a: Text {
      every b: Text { role(a, b) is none or (names.has(a) and names.has(b)) }
    }
}

pub proof fn same_loops(role: fn(Text, Text) -> Role?, names: [Text], topology: Topology) {
  require is_drawn(role, names, topology)
  claim has_no_loop(role) == loops.has_no_loop(topology)

  prove every chain: List<Size> {
    if loops.is_loop(topology, chain) { not has_no_loop(role) }
  } by {
    prove is_loop(role, chain.map(number => names[number]))
  }

  prove every chain: List<Text> {
    if is_loop(role, chain) { not loops.has_no_loop(topology) }
  } by {
    prove every i in 0..chain.size { names.has(chain[i]) }

    prove loops.is_loop(topology, chain.map(name => names.find(name) else 0))
  }
}

// Taking links away closes no loop.
pub proof fn no_new_loop(before: fn(Text, Text) -> Role?, after: fn(Text, Text) -> Role?) {
  claim if has_no_loop(before) and every a: Text {
    every b: Text {
      after(a, b) != some(:provider) or before(a, b) == some(:provider)
    }
  } {
    has_no_loop(after)
  }
}

pub spec fn is_party(name: Str, pair: Pair) -> Bool { pair.0 == name or pair.1 == name }

// The ports that a network's contracts take up.
pub spec fn used_gb(contracts: Contracts, name: Str) -> Int {
  claim result >= 0

  contracts.entries().sum(row => taken_gb(row, name))
}

pub spec fn taken_gb(row: (Pair, Contract), name: Str) -> Int {
  if is_party(name, row.0) { row.1.terms.capacity_gb } else { 0 }
}

// Adding up just a network's own rows, in any order, gives its ports in use.
pub proof fn own_rows_add_up(own: [(Pair, Contract)], all: [(Pair, Contract)], name: Str) {
  require own.all_distinct(row => row.0) and all.all_distinct(row => row.0)
  require every row in own { is_party(name, row.0) and all.has(row) }
  require every row in all { not is_party(name, row.0) or own.has(row) }
  claim own.sum(row => row.1.terms.capacity_gb) == all.sum(row => taken_gb(row, name))

  if own.last() is some(last) and all.find(last) is some(at) {
    own_rows_add_up(own.without(own.size - 1), all.without(at), name)
  }
}
