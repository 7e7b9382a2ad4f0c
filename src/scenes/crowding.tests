// How crowded links are shared.
import json
import server/scenarios { TestClient }
import ./exchanges { hub_home_and_tiny }
import ./players { agree, player }
import ./replies { Load, crowded, deliveries, profits }
import ./server { pass_night, with_server }

fn load_of(client: TestClient, night: Int, from: Str, to: Str) -> Load {
  loads = json.decode<List<Load>>(client.get("/nights/{night}/links/{from}").json_at("links"))
  loads.first_where(load => load.from == from and load.to == to) else panic("they have a link")
}

test "traffic that one link loses takes no room on the others" with scenarios {
  with_server(() => {
    clients = hub_home_and_tiny(1)
    pass_night()
    expect deliveries(clients[0], 1) == [[8_000, 0], [6_666, 0], [0, 0]]
    expect crowded(clients[0], 1) == ["tiny to hub: 0", "hub to tiny: 0"]
    expect load_of(clients[0], 1, "hub", "home")
      == Load { from: "hub", to: "home", offered_gb: 79_111, carried_gb: 8_000, is_crowded: false }
    expect profits(clients) == [190_658, 102_662, 0]
  })
}

test "the tightest link is shared first, and the others share what that leaves" with scenarios {
  with_server(() => {
    clients = hub_home_and_tiny(9_000)
    pass_night()
    expect deliveries(clients[0], 1) == [[2_000, 2_000], [3_333, 6_666], [999, 8_000]]
    expect crowded(clients[0], 1)
      == ["tiny to hub: 8999", "hub to home: 10000", "home to hub: 9999"]
    expect load_of(clients[0], 1, "hub", "tiny")
      == Load { from: "hub", to: "tiny", offered_gb: 15_333, carried_gb: 8_666, is_crowded: false }
    expect profits(clients) == [196_312, 139_993, 123_655]
  })
}

test "links that tie are all crowded" with scenarios {
  with_server(() => {
    hub = player("hub", "carrier")
    for name in ["east", "west"] { agree(player(name, "carrier"), hub, "buy_transit", 3, 3_333) }
    pass_night()
    expect deliveries(hub, 1) == List.filled(3, List.filled(2, 1_666))
    expect crowded(hub, 1)
      == ["east to hub: 3332", "hub to east: 3332", "west to hub: 3332", "hub to west: 3332"]
  })
}
