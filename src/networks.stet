// Founding a network, and looking at the others.
import error
import json { Json }
import settings
import server/http { Created, Reply, Request, Response, SignedIn }
import server/verbs { Verbs }
import ./access
import ./invitations { Invitations }
import ./kinds { Kind }
import ./schedule
import ./state { database, max_networks, Name, Network, State }
import ./topology { Role }

pub fn add_routes(edit router: http.Router<Text>) {
  router.write("POST /networks", found)
  router.read("GET /networks", standings)
  router.read("GET /networks/:name", show)
  router.read("GET /me", show_own)
}

// Any player may see this of any network.
data NetworkView is Json {
  name: Text,
  kind: Kind,
  balance_cents: Int,
  free_ports_gb: Int,
  providers: List<Text>,
  peers: List<Text>,
  customers: List<Text>,
}

fn view(state: State, name: Str) -> NetworkView {
  network = error.found(state.networks.get(name))
  neighbors = state.neighbors(name)
  NetworkView {
    name,
    kind: network.kind,
    balance_cents: network.balance_cents,
    free_ports_gb: state.free_ports_gb(name),
    providers: names_of(neighbors, :provider),
    peers: names_of(neighbors, :peer),
    customers: names_of(neighbors, :customer),
  }
}

fn names_of(neighbors: [(Text, Role)], wanted: Role) -> List<Text> {
  neighbors.filter(((_, role)) => role == wanted).map(((name, _)) => name).sorted()
}

data Standings is Json { networks: List<NetworkView> }

// The richest network is first, and a tie goes to the older one.
fn standings(_: SignedIn<Text>, request: Request) -> Standings {
  database.read(request, state => {
    views = state.networks.all_by(it => it.seniority).keys().map(name => view(state, name))
    Standings { networks: views.sorted_by(network => -network.balance_cents) }
  })
}

fn show(_: SignedIn<Text>, request: Request, name: Name) -> NetworkView {
  database.read(request, state => view(state, name))
}

fn show_own(caller: SignedIn<Text>, request: Request) -> NetworkView {
  database.read(request, state => view(state, access.player(state, caller.id).name))
}

// `invitation` may be any JSON, so that an open exchange ignores it whatever it is.
data NewNetwork is Json { name: Name, kind: Kind, invitation: json.RawJson? }

fn found(caller: SignedIn<Text>, request: Request, new: NewNetwork) -> Response {
  code = if new.invitation is some(sent) { json.try_decode<Text>(sent.text()) } else { none }
  database.write(request, caller, (state, tx) => {
    if state.networks.find(it => it.owner, tx.user_id) is not none {
      fail error.conflict("you already run a network", code: "has_network")
    }

    if state.networks.has(new.name) {
      fail error.conflict("another network has that name", code: "name_taken")
    }

    if state.networks.size() >= max_networks {
      fail error.conflict(
        "the exchange has room for {max_networks} networks",
        code: "exchange_full",
      )
    }

    if state.networks.size() == 0 { schedule.begin_day_for_first_network(edit state, tx.now) }
    state.networks_founded += 1
    settings.Given<Invitations>.get().use_up(edit state, code)
    network = Network { owner: tx.user_id, kind: new.kind, seniority: state.networks_founded }
    state.networks.insert(new.name, network)
    Created(view(state, new.name)).respond()
  })
}
