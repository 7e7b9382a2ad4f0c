// Who is asking, and which rows are theirs. Handlers reach what's private only through here.
import error
import server/store
import ./dealings { is_party, recipient_role, signed_role }
import ./policy { Policy }
import ./state { Contract, Name, Offer, Pair, State, Statement }
import ./terms { Terms }
import ./used_policies

// The network that the caller runs.
pub check Player { pub readonly name: Text, seniority: Int }

pub fn player(state: State, user_id: Str) -> Player {
  claim if succeeds {
    state.networks.get(result.name) is some(own)
      and own.owner == user_id
      and own.seniority == result.seniority
  }

  (name, network) = state.networks.find(it => it.owner, user_id)
    else fail error.conflict("found a network first, with POST /networks", code: "no_network")
  Player { name, seniority: network.seniority }
}

fn Player.is_in(self, pair: Pair) -> Bool { pair.0 == @name or pair.1 == @name }

// The terms of one of the player's offers or contracts, worded from the player's side.
pub fn Player.side_of(self, pair: Pair, terms: Terms) -> Terms {
  claim result.cents_per_gb == terms.cents_per_gb and result.capacity_gb == terms.capacity_gb

  // Only the party that would be charged is told that it's buying, and only the other that it's
  // selling.
  claim if is_party(@name, pair) and pair.0 != pair.1 {
    match recipient_role(terms) {
      :provider => result.deal == if @name == pair.0 { :buy_transit } else { :sell_transit }
      :customer => result.deal == if @name == pair.1 { :buy_transit } else { :sell_transit }
      :peer => result.deal is :peer
    }
  }

  if pair.0 == @name { terms } else { terms.mirrored() }
}

pub fn offers(state: State, player: Player) -> List<(Pair, Offer)> {
  claim every row: (Pair, Offer) {
    result.has(row) == (is_party(player.name, row.0) and state.offers.row(row.0) == some(row.1))
  }

  state.offers.all_with_key(it => it.party, player.name).to_list()
}

// An offer between two other networks gets 404, as if it didn't exist.
pub fn offer(state: State, player: Player, id: Str) -> (Pair, Offer) {
  claim if succeeds {
    is_party(player.name, result.0)
      and state.offers.row(result.0) == some(result.1)
      and result.1.id == id
  }

  if state.offers.find(it => it.id, id) is some(found) and player.is_in(found.0) { return found }
  fail error.not_found("there's no such offer, or it has been withdrawn or replaced")
}

pub fn received_offer(state: State, player: Player, id: Str) -> (Pair, Offer) {
  claim if succeeds {
    result.0.1 == player.name and state.offers.row(result.0) == some(result.1) and result.1.id == id
  }

  found = offer(state, player, id)
  if found.0.1 != player.name {
    fail error.forbidden("only the other network can accept your offer", code: "own_offer")
  }

  found
}

pub fn contracts(state: State, player: Player) -> List<(Pair, Contract)> {
  claim every row: (Pair, Contract) {
    result.has(row) == (is_party(player.name, row.0) and state.contracts.row(row.0) == some(row.1))
  }

  state.contracts.all_with_key(it => it.party, player.name).to_list()
}

pub fn contract(state: State, player: Player, partner: Str) -> (Pair, Contract) {
  claim if succeeds {
    (result.0 == (player.name, partner) or result.0 == (partner, player.name))
      and state.contracts.row(result.0) == some(result.1)
  }

  claim fails == (signed_role(state.contracts, player.name, partner) is none)

  state.contract_between(player.name, partner)
    else fail error.not_found("you have no contract with that network")
}

pub fn policy(state: State, player: Player) -> Policy<Name> {
  claim result == (state.policies.row(player.name) else Policy {})

  state.policies.get(player.name) else Policy {}
}

// The player's own policy as it stands, and the others' as the last night used them, by name.
pub fn known_policies(state: State, player: Player) -> Map<Text, Policy<Name>> {
  claim result.get(player.name) == some(state.policies.row(player.name) else Policy {})
  claim every name, shown in result {
    name == player.name or used_policies.is_left_over(state, name, shown)
  }

  var known = used_policies.still_in_force(state)
  known[player.name] = policy(state, player)
  known
}

// The player's bills, up to and including this night's.
pub fn statements(
  state: State,
  player: Player,
  night: Int,
) -> store.Iter<(Int, Int), Statement, store.OnDisk> {
  claim every key: (Int, Int) {
    result.plan.rows.get(key)
      == if key.0 == player.seniority and key.1 <= night { state.statements.row(key) } else { none }
  }

  state.statements.all().under(player.seniority).through((player.seniority, night))
}

pub fn has_bill(state: State, player: Player, night: Int) -> Bool {
  state.statements.has((player.seniority, night))
}
