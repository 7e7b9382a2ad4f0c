// Making, countering and dropping offers.
import server/scenarios { anonymous }
import server/two_worlds
import ./players { offer, player, sign_up }
import ./replies { is_refused }
import ./server { with_server }

test "each party sees an offer from its own side, and a counter-offer replaces it" with scenarios {
  with_server(() => {
    (ann, bo) = (player("ann"), player("bo"))
    first = offer(ann, "bo", "buy_transit", 2).text_at("id")
    expect ann.get("/offers").text_at("sent.0.your_terms.deal") == "buy_transit"
    expect bo.get("/offers").text_at("received.0.your_terms.deal") == "sell_transit"

    expect offer(bo, "ann", "sell_transit", 3).status() == 201
    seen = ann.get("/offers")
    expect seen.int_at("sent.size") == 0 and seen.int_at("received.0.your_terms.cents_per_gb") == 3
    expect ann.delete("/offers/{first}").status() == 404
  })
}

test "either party can drop an offer, and nobody else can" with scenarios {
  with_server(() => {
    (ann, bo, cy) = (player("ann"), player("bo"), player("cy"))
    for party in [ann, bo] {
      id = offer(ann, "bo", "peer").text_at("id")
      expect cy.delete("/offers/{id}").status() == 404
      expect party.delete("/offers/{id}").status() == 204
      expect bo.get("/offers").int_at("received.size") == 0
    }
  })
}

test "an offer has to make sense" with scenarios {
  with_server(() => {
    (ann, _) = (player("ann"), player("bo"))
    expect offer(ann, "ann", "peer").status() == 400
    expect offer(ann, "nobody", "peer").status() == 404
    expect offer(ann, "bo", "peer", 1).contains("peering is free")
    for price in [-1, 0, 10_001] {
      expect offer(ann, "bo", "sell_transit", price).status() == 400
    }

    expect offer(ann, "bo", "peer", capacity: 0).status() == 400
    expect is_refused(offer(sign_up("cy"), "bo", "peer"), 409, "no_network")
  })
}

test "a message may be 500 bytes, and a longer one replaces nothing" with scenarios {
  with_server(() => {
    (ann, bo) = (player("ann"), player("bo"))
    longest = "é".repeat(250)
    expect offer(ann, "bo", "peer", message: longest).status() == 201
    expect offer(ann, "bo", "peer", message: "{longest}!").status() == 400
    seen = bo.get("/offers")
    expect seen.int_at("received.size") == 1 and seen.text_at("received.0.message") == longest
  })
}

test "nobody else can tell that an offer was made" with scenarios {
  set_time_limit(5m)
  two_worlds.run(with_server, worlds => {
    (ann, _, cy) = (player("ann"), player("bo"), player("cy"))
    _ = worlds.secretly(
      owner: ann,
      outsiders: [cy, anonymous()],
      () => offer(ann, "bo", "buy_transit", 7),
    )
  })
}
