// Founding a network, and looking at the others.
import tasks
import server/scenarios { anonymous }
import ./players { found, player, sign_up }
import ./replies { is_refused }
import ./server { restart, with_server }

test "anyone can see the kinds of network, even on an empty exchange" with scenarios {
  with_server(() => {
    shown = anonymous().get("/exchange")
    expect shown.int_at("networks") == 0 and shown.int_at("max_networks") == 200
    expect shown.int_at("subscriber_cents_per_gb") == 10
    expect shown.json_at("kinds")
      == `[{"kind":"access","sends_gb":20000,"appetite":8,"ports_gb":120000},`
        + `{"kind":"content","sends_gb":80000,"appetite":2,"ports_gb":120000},`
        + `{"kind":"carrier","sends_gb":10000,"appetite":1,"ports_gb":600000}]`
  })
}

test "a player runs one network, whose name is theirs even after a crash" with scenarios {
  with_server(() => {
    (ann, bo) = (player("ann"), sign_up("bo"))
    restart()
    expect is_refused(found(ann, "second", "access"), 409, "has_network")
    expect is_refused(found(bo, "ann", "access"), 409, "name_taken")
    for name in ["", "Bo", "b o", "b/o", "b".repeat(33)[..]] {
      expect found(bo, name, "access").status() == 400
    }

    expect found(bo, "bo", "railway").status() == 400
    expect found(anonymous(), "bo", "access").status() == 401
    expect found(bo, "b".repeat(32), "content").status() == 201
  })
}

test "any player can look at the networks, even before founding one" with scenarios {
  with_server(() => {
    (zed, _, cy) = (player("zed", "carrier"), player("bo"), sign_up("cy"))
    expect zed.get("/me").text_at("kind") == "carrier"
    expect is_refused(cy.get("/me"), 409, "no_network")
    expect cy.get("/networks").text_at("networks.0.name") == "zed"
    expect cy.get("/networks/bo").int_at("balance_cents") == 0
    expect cy.get("/networks/cy").status() == 404
    expect anonymous().get("/networks").status() == 401
  })
}

test "when two players want the same name, one gets it" with scenarios {
  with_server(() => {
    clients = [sign_up("ann"), sign_up("bo")]
    statuses =
      simulate(only: [], () => tasks.map_index(2, i => found(clients[i], "net", "access").status()))
    expect statuses.sorted() == [201, 409]
  })
}
