// Forecasts of a player's next bill.
import tasks
import server/scenarios { TestClient, anonymous }
import ./exchanges { dear_cheap_home_and_flix, east_and_west, hiding_from_dear, south_via_west }
import ./players {
  agree, close, heir_to, leave, log_in, offer, player, policy_json, settings_json, sign_up, steer,
}
import ./replies { check_forecasts, is_refused, path_of, read_everything, route, sold_to, verdicts }
import ./server { pass_night, restart, with_server }

fn forecast_at(client: TestClient, field: Str) -> Int { client.get("/forecast").int_at(field) }

test "a forecast takes a network, but no contract and no night" with scenarios {
  with_server(() => {
    (_, _) = (player("dear", "carrier"), player("cheap", "carrier"))
    (home, _) = (player("home"), player("flix", "content"))
    reply = home.get("/forecast")
    expect reply.status() == 200
    expect reply.body
      == `{"night":1,"delivered_gb":0,"lost_to_crowding_gb":0,"without_route_gb":98544,`
        + `"subscriber_cents":0,"transit_sold":[],"transit_bought":[],"profit_cents":0,`
        + `"balance_cents":0}`
    expect is_refused(sign_up("watcher").get("/forecast"), 409, "no_network")
    expect anonymous().get("/forecast").status() == 401
  })
}

test "a forecast counts signed contracts and no offers, and changes nothing" with scenarios {
  with_server(() => {
    (dear, _, home, flix) = dear_cheap_home_and_flix()
    (seen, homes, dears) = (read_everything(home), home.get("/forecast"), dear.get("/forecast"))
    expect homes.int_at("delivered_gb") == 47_271 and homes.int_at("lost_to_crowding_gb") == 51_273
    expect homes.json_at("transit_bought")
      == `[{"partner":"cheap","gb":12272,"cents_per_gb":1,"cents":12272},`
        + `{"partner":"dear","gb":34999,"cents_per_gb":9,"cents":314991}]`
    expect homes.int_at("profit_cents") == 145_447 and dears.int_at("profit_cents") == 596_941
    expect read_everything(home) == seen

    expect offer(flix, "cheap", "peer", capacity: 20_000).status() == 201
    expect home.get("/forecast").body == homes.body and dear.get("/forecast").body == dears.body
    expect home.get("/bills").int_at("bills.size") == 0
    expect home.get("/me").int_at("balance_cents") == 0
  })
}

test "a forecast follows the player's own policy at once, and nobody else's does" with scenarios {
  with_server(() => {
    (dear, _, home, _) = dear_cheap_home_and_flix()
    steer(home, hiding_from_dear)
    expect forecast_at(home, "delivered_gb") == 98_544
    expect forecast_at(home, "profit_cents") == 886_896
    expect forecast_at(dear, "profit_cents") == 596_941
    check_forecasts([home])
  })
}

test "forecasts follow the last night's steering, through a reset, a rush and a closing"
    with scenarios {
  with_server(() => {
    (dear, _, home, flix) = dear_cheap_home_and_flix()
    steer(home, hiding_from_dear)
    check_forecasts([home])
    expect forecast_at(home, "night") == 2 and forecast_at(home, "profit_cents") == 886_896
    expect forecast_at(home, "balance_cents") == 1_773_792
    expect forecast_at(flix, "profit_cents") == 749_088
    expect sold_to(dear, "home") == 0 and forecast_at(dear, "profit_cents") == 426_352
    before = [home, flix, dear].map(client => client.get("/forecast").body)
    restart()
    expect [home, flix, dear].map(client => client.get("/forecast").body) == before

    expect dear.delete("/contracts/home").status() == 204
    agree(home, dear, "buy_transit", 9, 20_000)
    expect sold_to(dear, "home") == 19_999 and forecast_at(dear, "profit_cents") == 461_941
    expect forecast_at(home, "profit_cents") == 265_447
    for _ in 2..=6 { check_forecasts([dear, home]) }

    rush = home.get("/forecast")
    expect rush.int_at("night") == 7 and rush.int_at("delivered_gb") == 74_544
    expect rush.int_at("lost_to_crowding_gb") == 122_546
    expect rush.int_at("profit_cents") == 510_904 and rush.int_at("balance_cents") == 2_725_035
    check_forecasts([home])

    close(flix, "flix")
    expect forecast_at(home, "night") == 8 and forecast_at(home, "delivered_gb") == 37_776
    expect forecast_at(home, "profit_cents") == 268_880
    fresh = heir_to("flix", "content").get("/forecast")
    expect fresh.int_at("without_route_gb") == 93_636
    expect fresh.int_at("profit_cents") == 0 and fresh.int_at("balance_cents") == 0
  })
}

type Upset = renewal | signed_again | roles_and_back | pinned_refounded | steerer_refounded

test "forecasts keep the others' settings and pins just when the next night does" with scenarios {
  upset = each(Upset.all)
  with_server(() => {
    var (west, flix, south) = east_and_west()
    (east, north) = (log_in("east"), log_in("north"))
    steer(flix, policy_json([settings_json("west", hide: true)], south_via_west))
    steer(north, policy_json([settings_json("west", 200)]))
    pass_night()
    match upset {
      :renewal => agree(west, flix, "sell_transit", 4, 45_000)
      :signed_again => {
        expect west.delete("/contracts/flix").status() == 204
        for _ in 0..2 { agree(flix, west, "buy_transit", 3, 45_000) }
      }
      :roles_and_back => for deal in ["buy_transit", "sell_transit"] {
        agree(west, flix, deal, 3, 45_000)
      }
      :pinned_refounded => {
        close(south, "south")
        south = heir_to("south", "access")
        for provider in [east, west] { agree(south, provider, "buy_transit", 3, 45_000) }
      }
      :steerer_refounded => {
        close(flix, "flix")
        flix = heir_to("flix", "content")
        for provider in [east, west] { agree(flix, provider, "buy_transit", 3, 45_000) }
      }
    }

    check_forecasts([east, west, flix, north, south])
    expect (path_of(route(east, "flix", "south")) == "flix west south") == (upset is :renewal)
    expect verdicts(route(east, "west", "flix")).has("flix hidden")
      == (upset is :renewal | :pinned_refounded)
    expect path_of(route(east, "north", "south")) == "north west south"
  })
}

test "after a night, nobody else can tell that a used policy was changed or cleared"
    with scenarios {
  policy =
    each(`{}`, `{"links":[{"partner":"cheap","hide":true}],"pins":[{"to":"flix","via":"dear"}]}`)
  with_server(() => {
    (dear, cheap, home, flix) = dear_cheap_home_and_flix()
    steer(home, hiding_from_dear)
    pass_night()
    agree(dear, home, "sell_transit", 8, 20_000)
    (own, others) = (home.get("/forecast").body, [dear, cheap, flix])
    seen = others.map(client => read_everything(client))
    steer(home, policy)
    expect others.map(client => read_everything(client)) == seen
    expect home.get("/forecast").body != own
  })
}

test "a forecast that races with a closing is of one moment" with scenarios {
  with_server(() => {
    (dear, _, home, _) = dear_cheap_home_and_flix()
    steer(home, hiding_from_dear)
    pass_night()
    before = dear.get("/forecast").body
    replies = simulate(only: [], () => tasks.map_index(3, i => {
      if i == 0 { leave(home, "home") } else { dear.get("/forecast") }
    }))

    after = dear.get("/forecast").body
    expect replies[0].status() == 204 and after != before
    for reply in replies[1..] { expect reply.body == before or reply.body == after }
  })
}
