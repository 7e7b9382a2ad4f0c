// What anyone is shown of a past night's links and paths.
import json
import server/scenarios
import ./exchanges { small_exchange }
import ./players { agree, player }
import ./server { pass_night, with_server }

test "a night's report shows its crowded links, even after they've gone" with scenarios {
  with_server(() => {
    (ann, bo, _) = small_exchange()
    expect ann.get("/nights/last").status() == 404
    pass_night()
    expect bo.delete("/contracts/hub").status() == 204
    _ = player("cy")
    pass_night()
    expect ann.get("/nights/last").int_at("crowded.size") == 0
    expect ann.get("/nights/1").json_at("crowded")
      == `[{"from":"bo","to":"hub","to_is":"provider","capacity_gb":40000,"offered_gb":79999,`
        + `"carried_gb":39999,"is_crowded":true}]`

    own = ann.get("/nights/1/links/ann")
    expect own.int_at("links.size") == 2 and own.text_at("links.0.to_is") == "customer"
    expect own.int_at("links.0.offered_gb") == 79_111 and own.int_at("links.0.carried_gb") == 43_555
    for path in ["0", "3", "soon", "1/links/cy"] {
      expect ann.get("/nights/{path}").status() == 404
    }
  })
}

test "each path is explained hop by hop, as it was on that night" with scenarios {
  with_server(() => {
    (ann, bo, _) = small_exchange()
    pass_night()
    agree(ann, bo, "peer", capacity: 20_000)
    _ = player("cy")
    pass_night()

    bought = ann.get("/nights/1/routes/bo/ann")
    expect bought.json_at("route.path") == `["bo","hub","ann"]`
    expect bought.int_at("route.wanted_gb") == 71_111
      and bought.int_at("route.delivered_gb") == 35_555
    expect bought.json_at("steps.0.link.is_crowded") == "true"
    expect bought.json_at("steps.1.paid_by") == `["bo","ann"]`
    expect bought.text_at("steps.1.options.1.verdict") == "leads_back"

    peered = ann.get("/nights/last/routes/bo")
    expect peered.int_at("routes.size") == 3 and peered.json_at("routes.0.path") == `["bo","ann"]`
    expect peered.text_at("routes.0.why")
      == "bo chose its peer ann over hub: hub is a provider, and a peer comes first."

    stranded = ann.get("/nights/2/routes/bo/cy")
    expect stranded.int_at("route.path.size") == 0 and stranded.int_at("steps.0.options.size") == 2
    expect ann.get("/nights/1/routes/bo/cy").status() == 404
    expect ann.get("/nights/1/routes/bo/bo").status() == 400
  })
}

test "the explained paths add up to every link's load and every bill" with scenarios {
  with_server(() => {
    (ann, bo, hub) = small_exchange()
    (cy, di) = (player("cy", "content"), player("di"))
    agree(cy, ann, "buy_transit", 4, 15_000)
    agree(di, hub, "peer", capacity: 9_000)
    agree(di, cy, "sell_transit", 1, 30_000)
    pass_night()

    names = ["ann", "bo", "hub", "cy", "di"]
    var carried = Map<(Text, Text), Int>(), delivered = Map<Text, Int>()
    for name in names {
      for route in json.parse(ann.get("/nights/1/routes/{name}").body).at("routes").items() {
        (path, gb) = (route.at("path").decode<List<Text>>(), route.at("delivered_gb").int())
        for step in 1..path.size { carried.get_or_insert((path[step - 1], path[step]), 0) += gb }
        delivered.get_or_insert(name, 0) += gb
        delivered.get_or_insert(route.at("to").text(), 0) += gb
      }
    }

    for at, client in [ann, bo, hub, cy, di] {
      expect delivered.get(names[at]) == client.get("/bills").int_at("bills.0.delivered_gb")
      for lane in json.parse(ann.get("/nights/1/links/{names[at]}").body).at("links").items() {
        ends: (Text, Text) = (lane.at("from").text(), lane.at("to").text())
        expect carried.get(ends) == lane.at("carried_gb").int()
      }
    }
  })
}
