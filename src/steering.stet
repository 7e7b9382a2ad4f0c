// Setting and showing a player's policy.
import error
import server/http { Request, Response, SignedIn }
import server/verbs { Verbs }
import ./access { Player }
import ./policy { Policy, Settings }
import ./state { database, Name, State }

pub fn add_routes(edit router: http.Router<Text>) {
  router.read("GET /policy", show)

  // allow(mass-assignment): a player sets every field of their own policy.
  router.write("PUT /policy", replace_policy)
}

// Every partner is listed, even if its settings are the defaults.
fn view(state: State, player: Player) -> Policy<Name> {
  own = access.policy(state, player)
  partners = state.neighbors(player.name).map(((name, _)) => name).sorted()
  Policy {
    links: partners.map(name => own.settings(name)),
    pins: own.pins.sorted_by(pin => pin.to[..]),
  }
}

fn show(caller: SignedIn<Text>, request: Request) -> Policy<Name> {
  database.read(request, state => view(state, access.player(state, caller.id)))
}

fn replace_policy(caller: SignedIn<Text>, request: Request, new: Policy<Name>) -> Response {
  if Set.of(new.links.map(link => link.partner)).size < new.links.size {
    fail error.bad_request("a partner is listed twice")
  }

  if Set.of(new.pins.map(pin => pin.to)).size < new.pins.size {
    fail error.bad_request("a network is pinned twice")
  }

  database.write(request, caller, (state, tx) => {
    player = access.player(state, tx.user_id)
    check_allowed(state, player.name, new)

    // Every night keeps a copy, so the defaults are left out.
    links = new.links.filter(link => link != Settings { partner: link.partner })
    state.policies.put(player.name, Policy { links, pins: new.pins })
    http.json_of(200, view(state, player))
  })
}

// Every 400 comes before any 404, and every 404 before a 409.
fn check_allowed(state: State, name: Str, policy: Policy<Name>) {
  claim succeeds == state.allows(name, policy)

  if policy.pins.any(pin => pin.to == name) {
    fail error.bad_request("a network needs no route to itself")
  }

  for link in policy.links { check_partner(state, name, link.partner) }
  for pin in policy.pins {
    check_partner(state, name, pin.via)
    if not state.networks.has(pin.to) {
      fail error.with_sentence(error.not_found(), `no network is named {to}`, [("to", pin.to)])
    }
  }

  for link in policy.links {
    if link.hide and state.role(name, link.partner) == some(:customer) {
      fail error.with_sentence(
        error.conflict(code: "paying_customer"),
        `you can't hide from {partner}, who pays you to reach everyone`,
        [("partner", link.partner)],
      )
    }
  }
}

fn check_partner(state: State, name: Str, partner: Str) {
  if state.role(name, partner) is not none { return }
  fail error.with_sentence(error.not_found(), `you have no contract with {partner}`, [
    ("partner", partner),
  ])
}
