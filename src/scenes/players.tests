// Steps that players take.
import json
import server/scenarios { Reply, TestClient, anonymous, as_user }
import ./server { pass_night }

pub fn sign_up(name: Str) -> TestClient {
  as_user(name).with_login(anonymous().post("/join", "name={name}&password={name}+password", :form))
}

pub fn log_in(name: Str) -> TestClient {
  as_user(name)
    .with_login(anonymous().post("/login", "name={name}&password={name}+password", :form))
}

pub fn found(client: TestClient, name: Str, kind: Str = "access", code: Str? = none) -> Reply {
  var body = json.object().put("name", name).put("kind", kind)
  if code is some(invitation) { body = body.put("invitation", invitation) }
  client.post("/networks", body.finish())
}

// Signs up a player, whose network has the same name.
pub fn player(name: Str, kind: Str = "access") -> TestClient {
  client = sign_up(name)
  expect found(client, name, kind).status() == 201
  client
}

// Ann leaves if she's playing, and otherwise joins.
pub fn join_or_leave(edit ann: TestClient?) {
  if ann.take() is some(leaver) { close(leaver, "ann") } else { ann = player("ann") }
}

// Signs up a player, who founds a network with a name that has been given up.
pub fn heir_to(name: Str, kind: Str) -> TestClient {
  heir = sign_up("heir")
  expect found(heir, name, kind).status() == 201
  heir
}

// Asks to delete the account, with its right password.
pub fn leave(client: TestClient, account: Str) -> Reply {
  client.call("DELETE", "/me", json.object().put("password", "{account} password").finish())
}

pub fn close(client: TestClient, account: Str) { expect leave(client, account).status() == 204 }

pub fn offer(
  client: TestClient,
  to: Str,
  deal: Str,
  price: Int = 0,
  capacity: Int = 50_000,
  message: Str? = none,
) -> Reply {
  terms = json.object().put("deal", deal).put("cents_per_gb", price).put("capacity_gb", capacity)
  var body = json.object().put("to", to).object("terms", terms)
  if message is some(text) { body = body.put("message", text) }
  client.post("/offers", body.finish())
}

pub fn accept(client: TestClient, offered: Reply) -> Reply {
  client.post("/offers/{offered.text_at("id")}/accept", "")
}

// `proposer` offers these terms, and `partner` accepts them.
pub fn agree(
  proposer: TestClient,
  partner: TestClient,
  deal: Str,
  price: Int = 0,
  capacity: Int = 50_000,
) {
  name = partner.get("/me").text_at("name")
  expect accept(partner, offer(proposer, name, deal, price, capacity)).status() == 201
}

pub fn steer(client: TestClient, policy: Str) {
  expect client.put("/policy", policy).status() == 200
}

pub fn settings_json(
  partner: Str,
  preference: Int = 100,
  prepend: Int = 0,
  hide: Bool = false,
) -> Text {
  json.object()
    .put("partner", partner)
    .put("preference", preference)
    .put("prepend", prepend)
    .put("hide", hide)
    .finish()
}

pub fn policy_json(links: [Text], pins: Str = "") -> Text {
  `{"links":[` + links.join(",") + `],"pins":[` + pins + `]}`
}

// Sets the player's policy, runs a night, and returns their profit.
pub fn profit_with(client: TestClient, policy: Str) -> Int {
  steer(client, policy)
  pass_night()
  client.get("/bills").int_at("bills.0.profit_cents")
}
