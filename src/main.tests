// Tests of every route at once, which find a new route by themselves. Each subject's own are in
// scenes/.
import json
import server/access_test { Customer }
import server/request_search
import server/scenarios { anonymous }
import ./scenes/exchanges { top_mid_and_home }
import ./scenes/players {
  agree, close, found, log_in, offer, player, policy_json, settings_json, sign_up, steer,
}
import ./scenes/replies { bills_shown }
import ./scenes/server { pass_night, with_server }

fn set_up_customer(name: Str) -> Customer {
  (owner, spare, partner) = (sign_up(name), log_in(name), player("{name}-partner", "carrier"))
  expect found(owner, name, code: "{name}-invitation").status() == 201
  close(player("{name}-quitter", "content"), "{name}-quitter")
  agree(partner, spare, "peer")
  agree(partner, spare, "sell_transit", 2)
  link = settings_json("{name}-partner", 50, 1)
  pin = json.object().put("to", "{name}-partner").put("via", "{name}-partner").finish()
  steer(spare, policy_json([link], pin))
  for _ in 0..2 { pass_night() }
  expect bills_shown(owner, "from={owner.get("/bills?limit=1").text_at("next")}").bills.size == 1
  expect offer(spare, "{name}-partner", "buy_transit", 3, message: "from {name}").status() == 201
  Customer {
    people: [owner, partner, sign_up("{name}-newcomer")],
    leavers: [(spare, spare.new_request("POST", "/logout", ""))],
  }
}

test "each route keeps players apart" with scenarios {
  set_time_limit(5m)
  access_test.run(with_server, set_up_customer, [
    :shared_reply("GET /networks"),
    :shared("GET /networks/:name"),
    :shared("/nights/*"),
    :shared("GET /exchange"),
    :shared_input("POST /networks", "name"),  // Anyone may take a name that's free.
    // A network sends traffic to all the others, so its takings depend on them. The tests under
    // Privacy cover these three, and the nights.
    :shared_reply("GET /me"),
    :shared_reply("GET /bills"),
    :shared_reply("GET /forecast"),
    :shared_input("POST /offers", "to"),  // Anyone may make an offer to anyone.
    :shared_input("PUT /policy", "to"),   // Anyone may pin any other network.
  ])
}

test "every route's refusals have a code and a message" with scenarios {
  with_server(() => {
    (_, mid, _) = top_mid_and_home()
    clients = [anonymous(), sign_up("watcher"), mid]
    pass_night()
    bodies = [
      "",
      "x".repeat(65_537)[..],
      `{"name":"top","kind":"access"}`,
      `{"to":"home","terms":{"deal":"peer","capacity_gb":500000}}`,
      `{"pins":[{"to":"nobody","via":"top"}]}`,
    ]

    // Each route gets a new server, since some sign their caller out.
    (method, pattern) = each(scenarios.served_routes())
    for path in scenarios.fill_in_path(pattern, ["last", "mid", "No"]) {
      for client in clients {
        for body in bodies {
          reply = client.call(method, path, body)
          if reply.status() < 400 { continue }
          expect reply.text_at("error") != "" and reply.text_at("message") != ""
        }
      }
    }
  })
}

// This sends thousands of generated requests, and fails if one breaks a rule in state.stet, causes
// a panic or gets a 500.
test "no sequence of requests breaks a rule" (seed: request_search.Seed) with scenarios {
  set_time_limit(5m)
  request_search.run(with_server, seed, set_up_customer)
}
