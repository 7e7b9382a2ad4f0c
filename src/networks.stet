// Founding a network.
import error
import json { Json }
import server/http { Created, Reply, Request, Response, SignedIn }
import server/verbs { Verbs }
import ./kinds { Kind }
import ./state { database, max_networks, Name, Network }

pub fn add_routes(edit router: http.Router<Text>) { router.write("POST /networks", found) }

data NewNetwork is Json { name: Name, kind: Kind }

fn found(caller: SignedIn<Text>, request: Request, new: NewNetwork) -> Response {
  database.write(request, caller, (state, tx) => {
    if state.networks.find(it => it.owner, tx.user_id) is not none {
      fail error.conflict("you already run a network", code: "has_network")
    }

    if state.networks.has(new.name) {
      fail error.conflict("another network has that name", code: "name_taken")
    }

    if state.networks.size() >= max_networks {
      fail error.conflict(
        "the exchange has room for {max_networks} networks",
        code: "exchange_full",
      )
    }

    state.networks_founded += 1
    network = Network { owner: tx.user_id, kind: new.kind, seniority: state.networks_founded }
    state.networks.insert(new.name, network)
    Created(new).respond()
  })
}
