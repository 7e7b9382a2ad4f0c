// What a night bills each player.
import server/scenarios { anonymous, becomes_true, wait }
import ./exchanges { small_exchange }
import ./players { player }
import ./server { pass_night, with_server }

test "each night brings one bill, and a charge is the provider's income" with scenarios {
  with_server(() => {
    (ann, bo, hub) = small_exchange()
    wait(14h)
    expect ann.get("/bills").int_at("bills.size") == 0
    wait(2h)

    // Ann sends 13,333 + 6,666. She gets half of Bo's 71,111, and 8,000 from the hub.
    (paid, earned) = (ann.get("/bills"), hub.get("/bills"))
    expect paid.int_at("bills.size") == 1 and paid.int_at("bills.0.delivered_gb") == 63_554
    expect paid.json_at("bills.0.transit_bought")
      == `[{"partner":"hub","gb":63554,"cents_per_gb":2,"cents":127108}]`
    expect earned.json_at("bills.0.transit_sold.0")
      == `{"partner":"ann","gb":63554,"cents_per_gb":2,"cents":127108}`
    expect paid.int_at("bills.0.lost_to_crowding_gb") == 35_556
    expect ann.get("/me").int_at("balance_cents") == 635_540 - 127_108

    expect not bo.get("/bills").body.contains("ann")

    expect bo.delete("/contracts/hub").status() == 204
    pass_night()
    latest = bo.get("/bills?limit=1")
    expect latest.int_at("bills.0.night") == 2 and latest.int_at("bills.0.profit_cents") == 0
    expect latest.int_at("bills.0.without_route_gb") == 79_999 + 13_333 + 2_000
    expect bo.get("/bills?from={latest.text_at("next")}").int_at("bills.0.night") == 1
    expect bo.get("/networks").text_at("networks.0.name") == "hub"
  })
}

test "whatever fails at midnight, everyone is billed exactly once" with scenarios {
  set_time_limit(120s)
  with_server(() => {
    (ann, bo, hub) = small_exchange()
    simulate(pass_night)
    expect becomes_true(5m, () => ann.get("/me").int_at("balance_cents") == 508_432)
    for client in [ann, bo, hub] {
      seen = client.get("/bills")
      expect seen.int_at("bills.size") == 1
      expect seen.int_at("bills.0.profit_cents") == client.get("/me").int_at("balance_cents")
    }
  })
}

test "the seventh night is a rush, and players are told so beforehand" with scenarios {
  with_server(() => {
    (ann, _) = (player("ann"), player("bo"))
    expect anonymous().get("/exchange").text_at("next_night.at") == "2027-03-02T00:00:00.000Z"
    for night in 1..=8 {
      next = anonymous().get("/exchange")
      expect next.int_at("next_night.night") == night
      expect next.json_at("next_night.is_rush") == "{night == 7}"
      pass_night()
      expect ann.get("/bills").int_at("bills.0.without_route_gb")
        == if night == 7 { 80_000 } else { 40_000 }
    }
  })
}
