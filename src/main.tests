// These tests run the real server on a simulated network, disk and clock.
import tasks
import server/access_test { Customer }
import server/request_search
import server/scenarios { anonymous, day, kill, start, wait }
import ./players { found, is_refused, log_in, player, sign_up }

fn with_server(scenario: fn()) { scenarios.run(main, scenario) }

// ## Networks

test "a player runs one network, whose name is theirs even after a crash" with scenarios {
  with_server(() => {
    (ann, bo) = (player("ann"), sign_up("bo"))
    kill()
    start([])
    expect is_refused(found(ann, "second", "access"), 409, "has_network")
    expect is_refused(found(bo, "ann", "access"), 409, "name_taken")
    for name in ["", "Bo", "b o", "b/o", "b".repeat(33)[..]] {
      expect found(bo, name, "access").status() == 400
    }

    expect found(bo, "bo", "railway").status() == 400
    expect found(anonymous(), "bo", "access").status() == 401
    expect found(bo, "b".repeat(32), "content").status() == 201
  })
}

test "any player can look at the networks, even before founding one" with scenarios {
  with_server(() => {
    (zed, _, cy) = (player("zed", "carrier"), player("bo"), sign_up("cy"))
    expect zed.get("/me").text_at("kind") == "carrier"
    expect is_refused(cy.get("/me"), 409, "no_network")
    expect cy.get("/networks").text_at("networks.0.name") == "zed"
    expect cy.get("/networks/bo").int_at("balance_cents") == 0
    expect cy.get("/networks/cy").status() == 404
    expect anonymous().get("/networks").status() == 401
  })
}

test "when two players want the same name, one gets it" with scenarios {
  with_server(() => {
    clients = [sign_up("ann"), sign_up("bo")]
    statuses =
      simulate(only: [], () => tasks.map_index(2, i => found(clients[i], "net", "access").status()))
    expect statuses.sorted() == [201, 409]
  })
}

test "an old session needs the password to delete the account" with scenarios {
  with_server(() => {
    ann = player("ann")
    wait(day)
    expect ann.delete("/me").status() == 403
    expect ann.call("DELETE", "/me", `{"password":"ann password"}`).status() == 204
  })
}

// ## Every route

fn set_up_customer(name: Str) -> Customer { Customer { people: [player(name), log_in(name)] } }

test "each route keeps players apart" with scenarios {
  set_time_limit(5m)
  access_test.run(with_server, set_up_customer, [
    :shared_reply("GET /networks"),
    :shared("GET /networks/:name"),
  ])
}

// This sends thousands of generated requests, and fails if one breaks a rule in state.stet, causes
// a panic or gets a 500.
test "no sequence of requests breaks a rule" (seed: request_search.Seed) with scenarios {
  request_search.run(with_server, seed, set_up_customer)
}
