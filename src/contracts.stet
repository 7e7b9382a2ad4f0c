// Accepting an offer, and listing and ending contracts.
import json { Json }
import server/http { Created, Reply, Request, Response, SignedIn }
import server/verbs { Verbs }
import ./access { Player }
import ./signing
import ./state { database, Contract, Name, Pair }
import ./terms { Terms }

pub fn add_routes(edit router: http.Router<Text>) {
  router.write("POST /offers/:id/accept", accept)
  router.read("GET /contracts", list)
  router.write("DELETE /contracts/:partner", end)
}

data ContractView is Json { partner: Text, your_terms: Terms, signed_at: Moment }

fn view(player: Player, pair: Pair, contract: Contract) -> ContractView {
  ContractView {
    partner: if pair.0 == player.name { pair.1 } else { pair.0 },
    your_terms: player.side_of(pair, contract.terms),
    signed_at: contract.signed_at,
  }
}

fn accept(caller: SignedIn<Text>, request: Request, id: Str) -> Response {
  database.write(request, caller, (state, tx) => {
    player = access.player(state, tx.user_id)
    (pair, offer) = access.received_offer(state, player, id)
    contract = signing.sign(edit state, pair, offer.terms, tx.now)
    Created(view(player, pair, contract)).respond()
  })
}

data ContractList is Json { contracts: List<ContractView> }

fn list(caller: SignedIn<Text>, request: Request) -> ContractList {
  database.read(request, state => {
    player = access.player(state, caller.id)
    views = access.contracts(state, player).map(((pair, contract)) => view(player, pair, contract))
    ContractList { contracts: views.sorted_by(contract => contract.partner[..]) }
  })
}

fn end(caller: SignedIn<Text>, request: Request, partner: Name) -> Response {
  database.write(request, caller, (state, tx) => {
    (pair, _) = access.contract(state, access.player(state, tx.user_id), partner)
    state.contracts.remove(pair)
    state.reset_link(pair)
    http.empty(204)
  })
}
