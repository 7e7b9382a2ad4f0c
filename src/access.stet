// Who is asking, and which rows are theirs. Handlers reach what's private only through here.
import error
import server/store
import ./state { Contract, Offer, Pair, State, Statement }
import ./terms { Terms }

// The network that the caller runs.
pub check Player { pub readonly name: Text, seniority: Int }

pub fn player(state: State, user_id: Str) -> Player {
  claim if succeeds {
    state.networks.get(result.name) is some(own)
      and own.owner == user_id
      and own.seniority == result.seniority
  }

  (name, network) = state.networks.find(it => it.owner, user_id)
    else fail error.conflict("found a network first, with POST /networks", code: "no_network")
  Player { name, seniority: network.seniority }
}

fn Player.is_in(self, pair: Pair) -> Bool { pair.0 == @name or pair.1 == @name }

// The terms of one of the player's offers or contracts, worded from the player's side.
pub fn Player.side_of(self, pair: Pair, terms: Terms) -> Terms {
  if pair.0 == @name { terms } else { terms.mirrored() }
}

pub fn offers(state: State, player: Player) -> List<(Pair, Offer)> {
  claim every (pair, _) in result { player.is_in(pair) }

  state.offers.all_with_key(it => it.party, player.name).to_list()
}

// An offer between two other networks gets 404, as if it didn't exist.
pub fn offer(state: State, player: Player, id: Str) -> (Pair, Offer) {
  claim if succeeds { player.is_in(result.0) }

  if state.offers.find(it => it.id, id) is some(found) and player.is_in(found.0) { return found }
  fail error.not_found("there's no such offer, or it has been withdrawn or replaced")
}

pub fn received_offer(state: State, player: Player, id: Str) -> (Pair, Offer) {
  claim if succeeds { result.0.1 == player.name }

  found = offer(state, player, id)
  if found.0.1 != player.name {
    fail error.forbidden("only the other network can accept your offer", code: "own_offer")
  }

  found
}

pub fn contracts(state: State, player: Player) -> List<(Pair, Contract)> {
  claim every (pair, _) in result { player.is_in(pair) }

  state.contracts.all_with_key(it => it.party, player.name).to_list()
}

pub fn contract(state: State, player: Player, partner: Str) -> (Pair, Contract) {
  claim if succeeds { player.is_in(result.0) }

  state.contract_between(player.name, partner)
    else fail error.not_found("you have no contract with that network")
}

pub fn statements(state: State, player: Player) -> store.Iter<(Int, Int), Statement, store.OnDisk> {
  claim every key: (Int, Int) {
    result.plan.rows.get(key) is none or key.0 == player.seniority
  }

  state.statements.all().under(player.seniority)
}
