// Whether two networks can have a contract, and turning an offer into one.
import error
import ./loops
import ./state { Contract, Pair, State }
import ./terms { Terms }
import ./topology { Topology }

// Fails if these terms can't replace whatever contract the two networks have now.
pub fn check_possible(state: State, pair: Pair, terms: Terms) {
  if pair.0 == pair.1 {
    fail error.bad_request("a network can't have a contract with itself")
  }

  if terms.deal is not :peer { check_no_loop(state, pair, terms) }
  check_ports(state, pair.0, pair.1, terms)
  check_ports(state, pair.1, pair.0, terms)
}

fn check_no_loop(state: State, pair: Pair, terms: Terms) {
  roster = state.roster()
  var topology = Topology(roster.names.size)
  for row in state.contracts.all() {
    (from, to) = row.key()
    topology.set_role(roster.number(from), roster.number(to), row.value().terms.deal.partner_role)
  }

  chain = loops.link(
    edit topology,
    roster.number(pair.0),
    roster.number(pair.1),
    terms.deal.partner_role,
  ) else return
  names = chain.map(number => roster.names[number])
  fail error.with_sentence(
    error.conflict(code: "provider_loop"),
    `{bottom} would be its own provider, since it already buys from {providers}`,
    [("bottom", names[0]), ("providers", names[1..].join(", which buys from "))],
  )
}

fn check_ports(state: State, name: Str, partner: Str, terms: Terms) {
  freed_gb = state.contract_between(name, partner)?.1.terms.capacity_gb else 0
  room_gb = state.free_ports_gb(name) + freed_gb
  if terms.capacity_gb <= room_gb { return }
  fail error.with_sentence(
    error.conflict(code: "no_ports"),
    `{name} only has ports for {room} GB on this link`,
    [("name", name), ("room", "{room_gb}")],
  )
}

// Contracts may have changed since the offer was made, so it's checked again.
pub fn sign(edit state: State, pair: Pair, terms: Terms, now: Moment) -> Contract {
  check_possible(state, pair, terms)
  contract = Contract { terms, signed_at: now }
  state.offers.remove(pair)
  state.contracts.remove((pair.1, pair.0))
  state.contracts.put(pair, contract)
  contract
}
