// Whether two networks can have a contract, and turning an offer into one.
import error
import ./dealings { are_single, has_no_loop, is_drawn, role_after, signed_role, used_gb }
import ./loops
import ./numbering { Roster }
import ./state { Contract, Pair, State }
import ./terms { Terms }
import ./topology { Topology }

// Fails if these terms can't replace whatever contract the two networks have now.
pub fn check_possible(state: State, pair: Pair, terms: Terms) {
  claim if succeeds { pair.0 != pair.1 }
  claim if succeeds and state.is_valid() {
    stays_loop_free(state, pair, terms) and both_have_room(state, pair, terms)
  }

  // Nothing else is refused.
  claim if fails and state.is_valid() {
    pair.0 == pair.1
      or not both_have_room(state, pair, terms)
      or any chain: List<Text> { is_closed_by(state, pair, terms, chain) }
  }

  if pair.0 == pair.1 {
    fail error.bad_request("a network can't have a contract with itself")
  }

  if terms.deal is not :peer { check_no_loop(state, pair, terms) }
  proof dealings.no_new_loop(
    (a, b) => signed_role(state.contracts, a, b),
    (a, b) => role_after(state.contracts, pair, terms, a, b),
  )
  check_ports(state, pair.0, pair.1, terms)
  check_ports(state, pair.1, pair.0, terms)
}

spec fn stays_loop_free(state: State, pair: Pair, terms: Terms) -> Bool {
  has_no_loop((a, b) => role_after(state.contracts, pair, terms, a, b))
}

// With these terms signed, each network in the chain would buy from the next, and the last from the
// first.
spec fn is_closed_by(state: State, pair: Pair, terms: Terms, chain: [Text]) -> Bool {
  chain.size > 2
    and dealings.is_chain((a, b) => role_after(state.contracts, pair, terms, a, b), chain)
    and role_after(state.contracts, pair, terms, chain[chain.size - 1], chain[0]) == some(:provider)
}

fn signed_topology(state: State, roster: Roster) -> Topology {
  claim if are_single(state.contracts) {
    is_drawn((a, b) => signed_role(state.contracts, a, b), roster.names, result)
  }

  spec names = roster.names
  var topology = Topology(roster.names.size)
  contracts = state.contracts.all().to_list()
  for done, ((from, to), contract) in contracts {
    invariant every i in 0..done { names.has(contracts[i].0.0) and names.has(contracts[i].0.1) }
    invariant if are_single(state.contracts) {
      every a in 0..names.size {
        every b in 0..names.size {
          topology.role(a, b) == signed_role(state.contracts, names[a], names[b])
            or (topology.role(a, b) is none and any i in done..contracts.size {
              contracts[i].0 == (names[a], names[b]) or contracts[i].0 == (names[b], names[a])
            })
        }
      }
    }

    topology.set_role(roster.number(from), roster.number(to), contract.terms.deal.partner_role)
  }

  topology
}

fn check_no_loop(state: State, pair: Pair, terms: Terms) {
  claim if succeeds and state.is_valid() { stays_loop_free(state, pair, terms) }
  claim if fails and state.is_valid() {
    any chain: List<Text> { is_closed_by(state, pair, terms, chain) }
  }

  roster = Roster(state)
  var topology = signed_topology(state, roster)
  proof if state.is_valid() {
    dealings.same_loops((a, b) => signed_role(state.contracts, a, b), roster.names, topology)
  }

  refusal =
    loops.link(edit topology, roster.number(pair.0), roster.number(pair.1), terms.deal.partner_role)

  proof if state.is_valid() and refusal is none {
    dealings.same_loops(
      (a, b) => role_after(state.contracts, pair, terms, a, b),
      roster.names,
      topology,
    )
  }

  chain = refusal else return
  names = chain.map(number => roster.names[number])
  prove if state.is_valid() { is_closed_by(state, pair, terms, names) }
  fail error.with_sentence(
    error.conflict(code: "provider_loop"),
    `{bottom} would be its own provider, since it already buys from {providers}`,
    [("bottom", names[0]), ("providers", names[1..].join(", which buys from "))],
  )
}

spec fn both_have_room(state: State, pair: Pair, terms: Terms) -> Bool {
  has_room(state, pair.0, pair.1, terms) and has_room(state, pair.1, pair.0, terms)
}

// The new link may reuse the ports of the one that it replaces.
spec fn has_room(state: State, name: Str, partner: Str, terms: Terms) -> Bool {
  replaced_gb = (state.contracts.row((name, partner))?.terms.capacity_gb else 0)
    + (state.contracts.row((partner, name))?.terms.capacity_gb else 0)
  used_gb(state.contracts, name) - replaced_gb + terms.capacity_gb <= state.ports_gb(name)
}

fn check_ports(state: State, name: Str, partner: Str, terms: Terms) {
  claim if state.is_valid() { succeeds == has_room(state, name, partner, terms) }

  freed_gb = state.contract_between(name, partner)?.1.terms.capacity_gb else 0
  room_gb = state.free_ports_gb(name) + freed_gb
  if terms.capacity_gb <= room_gb { return }
  fail error.with_sentence(
    error.conflict(code: "no_ports"),
    `{name} only has ports for {room} GB on this link`,
    [("name", name), ("room", "{room_gb}")],
  )
}

// Contracts may have changed since the offer was made, so it's checked again.
pub fn sign(edit state: State, pair: Pair, terms: Terms, now: Moment) -> Contract {
  claim if succeeds and (old state).is_valid() { state.is_valid() }

  check_possible(state, pair, terms)
  spec before = state.contracts
  var contract = Contract { terms, signed_at: now, first_night: state.last_night + 1 }
  if state.contract_between(pair.0, pair.1) is some((_, renewed))
      and state.role(pair.0, pair.1) == some(terms.deal.partner_role) {
    contract.first_night = renewed.first_night
  } else {
    state.reset_link(pair)
  }

  state.offers.remove(pair)
  state.contracts.remove((pair.1, pair.0))
  state.contracts.put(pair, contract)
  proof dealings.no_new_loop(
    (a, b) => role_after(before, pair, terms, a, b),
    (a, b) => signed_role(state.contracts, a, b),
  )
  contract
}
