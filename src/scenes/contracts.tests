// Signing, replacing and ending contracts.
import tasks
import server/scenarios
import ./players { accept, agree, offer, player, sign_up }
import ./replies { is_refused }
import ./server { with_server }

test "only its recipient can accept an offer, once, and either party can end the contract"
    with scenarios {
  with_server(() => {
    (ann, bo, cy) = (player("ann"), player("bo"), player("cy"))
    for (party, partner) in [(ann, "bo"), (bo, "ann")] {
      offered = offer(ann, "bo", "buy_transit", 2)
      expect is_refused(accept(ann, offered), 403, "own_offer")
      expect accept(cy, offered).status() == 404
      expect accept(bo, offered).text_at("your_terms.deal") == "sell_transit"
      expect accept(bo, offered).status() == 404
      expect ann.get("/contracts").text_at("contracts.0.your_terms.deal") == "buy_transit"
      expect cy.get("/contracts").int_at("contracts.size") == 0
      expect cy.delete("/contracts/{partner}").status() == 404
      expect party.delete("/contracts/{partner}").status() == 204
      expect ann.get("/contracts").int_at("contracts.size") == 0
    }
  })
}

test "a new contract replaces the old one, and may reverse it and reuse its ports" with scenarios {
  with_server(() => {
    (ann, bo, cy) = (player("ann"), player("bo"), player("cy", "carrier"))
    agree(ann, bo, "buy_transit", 2, 100_000)
    agree(bo, ann, "buy_transit", 5, 110_000)
    seen = ann.get("/contracts")
    expect seen.int_at("contracts.size") == 1
    expect seen.text_at("contracts.0.your_terms.deal") == "sell_transit"

    refused = offer(cy, "ann", "peer", capacity: 10_001)
    expect is_refused(refused, 409, "no_ports")
    expect refused.text_at("message") == "ann only has ports for 10000 GB on this link"
    expect is_refused(offer(ann, "cy", "peer", capacity: 10_001), 409, "no_ports")
    agree(cy, ann, "peer", capacity: 10_000)
  })
}

test "an offer that no longer fits the ports stays open, and can be accepted once it does"
    with scenarios {
  with_server(() => {
    (ann, bo, cy) = (player("ann"), player("bo"), player("cy"))
    offered = offer(ann, "bo", "peer", capacity: 70_000)
    agree(ann, cy, "peer", capacity: 60_000)
    refused = accept(bo, offered)
    expect is_refused(refused, 409, "no_ports")
    expect refused.text_at("message") == "ann only has ports for 60000 GB on this link"

    expect cy.delete("/contracts/ann").status() == 204
    expect accept(bo, offered).status() == 201
    expect ann.get("/me").int_at("free_ports_gb") == 50_000
  })
}

test "anyone can see a network's neighbors and free ports, but not its prices" with scenarios {
  with_server(() => {
    (ann, bo, cy, di) = (player("ann"), player("bo"), player("cy"), player("di"))
    agree(bo, ann, "sell_transit", 7777, 30_000)
    agree(ann, cy, "sell_transit", 7777, 20_000)
    agree(di, ann, "peer", 0, 10_000)
    seen = sign_up("eve").get("/networks/ann")
    expect seen.json_at("providers") == `["bo"]` and seen.json_at("customers") == `["cy"]`
    expect seen.json_at("peers") == `["di"]` and seen.int_at("free_ports_gb") == 60_000
    expect not seen.body.contains("7777")
  })
}

test "a provider loop is refused when it's offered, and again when it's accepted" with scenarios {
  with_server(() => {
    (ann, bo, cy) = (player("ann"), player("bo"), player("cy"))
    early = offer(cy, "ann", "buy_transit", 1)
    agree(ann, bo, "buy_transit", 1)
    agree(cy, bo, "sell_transit", 1)
    for refused in [accept(ann, early), offer(ann, "cy", "sell_transit", 1)] {
      expect is_refused(refused, 409, "provider_loop")
      expect refused.text_at("message")
        == "ann would be its own provider, since it already buys from bo, which buys from cy"
    }

    expect bo.delete("/contracts/cy").status() == 204
    expect accept(ann, early).status() == 201
  })
}

test "of three acceptances at once that would make a loop, one is refused" with scenarios {
  with_server(() => {
    names = ["ann", "bo", "cy"]
    clients = names.map(name => player(name))
    offers = List.filled_by(3, i => offer(clients[(i + 1) % 3], names[i], "buy_transit", 1))
    statuses =
      simulate(only: [], () => tasks.map_index(3, i => accept(clients[i], offers[i]).status()))
    expect statuses.sorted() == [201, 201, 409]
  })
}

test "of three acceptances at once, only those that fit the ports are signed" with scenarios {
  with_server(() => {
    hub = player("hub")
    clients = ["ann", "bo", "cy"].map(name => player(name))
    offers = ["ann", "bo", "cy"].map(name => offer(hub, name, "peer", capacity: 60_000))
    statuses =
      simulate(only: [], () => tasks.map_index(3, i => accept(clients[i], offers[i]).status()))
    expect statuses.sorted() == [201, 201, 409]
    expect hub.get("/me").int_at("free_ports_gb") == 0
  })
}

test "an acceptance that races with new terms never signs the new ones" with scenarios {
  with_server(() => {
    (ann, bo) = (player("ann"), player("bo"))
    cheap = offer(ann, "bo", "sell_transit", 1)
    replies = simulate(only: [], () => tasks.map_index(2, i => {
      if i == 0 { accept(bo, cheap) } else { offer(ann, "bo", "sell_transit", 99) }
    }))

    signed = bo.get("/contracts")
    if replies[0].status() == 201 {
      expect signed.int_at("contracts.0.your_terms.cents_per_gb") == 1
    } else {
      expect replies[0].status() == 404 and signed.int_at("contracts.size") == 0
    }
  })
}

test "an offer can't be accepted once its sender has left" with scenarios {
  with_server(() => {
    (ann, bo) = (player("ann"), player("bo"))
    offered = offer(ann, "bo", "sell_transit", 5)
    simulate(only: [], () => {
      expect ann.delete("/me").status() == 204
      expect accept(bo, offered).status() == 404
    })
  })
}
