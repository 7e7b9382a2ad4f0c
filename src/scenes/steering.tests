// How policies move a night's traffic.
import server/scenarios
import ./exchanges {
  dear_and_cheap, east_and_west, hiding_from_dear, south_via_west, top_mid_and_home,
}
import ./players { agree, policy_json, profit_with, settings_json }
import ./replies { crowded, path_of, route, verdicts }
import ./server { with_server }

test "a preference steers traffic out, but prepending doesn't move a provider off its customer"
    with scenarios {
  with_server(() => {
    home = dear_and_cheap()
    expect profit_with(home, `{}`) == 145_447
    expect home.get("/bills").int_at("bills.0.lost_to_crowding_gb") == 51_273
    expect profit_with(home, policy_json([settings_json("cheap", 200)])) == 265_447
    outward = route(home, "home", "flix")
    expect path_of(outward) == "home cheap dear flix"
    expect verdicts(outward) == ["cheap chosen", "dear lower_preference"]

    expect profit_with(home, policy_json([
      settings_json("cheap", 200),
      settings_json("dear", prepend: 5),
    ])) == 265_447
    names = ["dear", "cheap", "home", "flix"]
    for from in names {
      for to in names {
        if from != to {
          expect path_of(route(home, from, to)) == path_of(route(home, from, to, "2"))
        }
      }
    }
  })
}

test "hiding steers traffic in, and a network that hides from everyone can only send"
    with scenarios {
  with_server(() => {
    home = dear_and_cheap()
    expect profit_with(home, hiding_from_dear) == 886_896 and crowded(home, 1).is_empty()
    inward = route(home, "flix", "home")
    expect path_of(inward) == "flix dear cheap home"
    expect verdicts(inward, 1) == ["cheap chosen", "home hidden", "flix leads_back"]

    expect profit_with(
      home,
      policy_json(["cheap", "dear"].map(name => settings_json(name, hide: true))),
    ) == 60_000
    for from in ["dear", "cheap", "flix"] { expect path_of(route(home, from, "home")) == "" }
    bills = home.get("/bills")
    expect bills.int_at("bills.0.without_route_gb") == 78_544
    expect bills.int_at("bills.0.delivered_gb") == 20_000
  })
}

test "a pin moves one destination, whatever the preferences" with scenarios {
  with_server(() => {
    (_, flix, _) = east_and_west()
    expect profit_with(flix, `{}`) == 407_484
    expect profit_with(flix, policy_json([], south_via_west)) == 583_415
    pinned = route(flix, "flix", "south")
    expect path_of(pinned) == "flix west south"
    expect pinned.int_at("route.wanted_gb") == 35_555
      and pinned.int_at("route.delivered_gb") == 35_555
    expect path_of(route(flix, "flix", "north")) == "flix east north"

    _ = profit_with(flix, policy_json([settings_json("east", 200)], south_via_west))
    expect verdicts(route(flix, "flix", "south")) == ["west chosen", "east not_pinned"]
  })
}

test "prepends add up along a path" with scenarios {
  with_server(() => {
    (west, flix, _) = east_and_west()
    _ = profit_with(flix, policy_json([settings_json("east", prepend: 1)]))
    for from in ["north", "south"] {
      expect verdicts(route(flix, from, "flix")) == ["west chosen", "east longer"]
    }

    expect path_of(route(flix, "east", "flix")) == "east flix"

    _ = profit_with(west, policy_json([settings_json("north", prepend: 1)]))
    expect verdicts(route(flix, "north", "flix")) == ["east chosen", "west younger"]
    expect path_of(route(flix, "south", "flix")) == "south west flix"
  })
}

test "no pin or preference puts a provider before a peer" with scenarios {
  with_server(() => {
    (_, flix, south) = east_and_west()
    agree(flix, south, "peer", 0, 30_000)
    expect profit_with(flix, policy_json([settings_json("west", 1_000)], south_via_west)) == 682_490
    direct = route(flix, "flix", "south")
    expect path_of(direct) == "flix south"
    expect verdicts(direct) == ["south chosen", "west less_preferred", "east less_preferred"]
    expect direct.text_at("route.why")
      .ends_with("flix's pin via west wasn't followed: west is a provider, and a peer comes first.")
  })
}

test "a network that hides from its provider still sends to it, and carries its traffic"
    with scenarios {
  with_server(() => {
    (top, mid, _) = top_mid_and_home()
    _ = profit_with(mid, policy_json([settings_json("top", hide: true)]))
    expect path_of(route(top, "top", "mid")) == ""
      and verdicts(route(top, "top", "mid")) == ["mid hidden"]
    expect path_of(route(top, "top", "home")) == "top mid home"
    expect route(top, "top", "home").int_at("route.delivered_gb") == 8_888
    expect route(top, "mid", "top").int_at("route.delivered_gb") == 1_111
  })
}
