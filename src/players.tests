// Steps that the scenario tests share.
import json
import server/scenarios { Reply, TestClient, anonymous, as_user }

pub fn sign_up(name: Str) -> TestClient {
  as_user(name).with_login(anonymous().post("/join", "name={name}&password={name}+password", :form))
}

pub fn log_in(name: Str) -> TestClient {
  as_user(name)
    .with_login(anonymous().post("/login", "name={name}&password={name}+password", :form))
}

pub fn found(client: TestClient, name: Str, kind: Str) -> Reply {
  client.post("/networks", json.object().put("name", name).put("kind", kind).finish())
}

// Signs up a player, whose network has the same name.
pub fn player(name: Str, kind: Str = "access") -> TestClient {
  client = sign_up(name)
  expect found(client, name, kind).status() == 201
  client
}

pub fn offer(
  client: TestClient,
  to: Str,
  deal: Str,
  price: Int = 0,
  capacity: Int = 50_000,
) -> Reply {
  terms = json.object().put("deal", deal).put("cents_per_gb", price).put("capacity_gb", capacity)
  client.post("/offers", json.object().put("to", to).object("terms", terms).finish())
}

pub fn accept(client: TestClient, offered: Reply) -> Reply {
  client.post("/offers/{offered.text_at("id")}/accept", "")
}

// `proposer` offers these terms, and `partner` accepts them.
pub fn agree(
  proposer: TestClient,
  partner: TestClient,
  deal: Str,
  price: Int = 0,
  capacity: Int = 50_000,
) {
  name = partner.get("/me").text_at("name")
  expect accept(partner, offer(proposer, name, deal, price, capacity)).status() == 201
}

pub fn steer(client: TestClient, policy: Str) {
  expect client.put("/policy", policy).status() == 200
}

pub fn is_refused(reply: Reply, status: Int, code: Str) -> Bool {
  reply.status() == status and reply.text_at("error") == code
}
