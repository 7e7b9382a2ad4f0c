// Setting a policy, and what resets one.
import json
import tasks
import server/scenarios { Reply, TestClient }
import ./exchanges { top_mid_and_home }
import ./players {
  accept, agree, heir_to, offer, player, policy_json, settings_json, sign_up, steer,
}
import ./replies { is_refused }
import ./server { restart, with_server }

test "a policy is replaced whole, and is shown in order with every default" with scenarios {
  with_server(() => {
    (top, mid, _) = top_mid_and_home()
    defaults = policy_json([settings_json("home"), settings_json("top")])
    expect mid.get("/policy").body == defaults

    (to_top, to_home) = (`{"to":"top","via":"home"}`, `{"to":"home","via":"home"}`)
    links: List<Text> = [
      `{"partner":"top","preference":1000,"hide":true}`,
      settings_json("home", 0, 5),
    ]
    set = mid.put("/policy", policy_json(links, "{to_top},{to_home}"))
    expect set.status() == 200 and set.body == mid.get("/policy").body
    expect set.body == policy_json(
      [settings_json("home", 0, 5), settings_json("top", 1_000, hide: true)],
      "{to_home},{to_top}",
    )
    expect top.get("/policy").body == policy_json([settings_json("mid")])

    expect mid.put("/policy", `{"links":[{"partner":"top","prepend":1}]}`).body
      == policy_json([settings_json("home"), settings_json("top", prepend: 1)])
    expect mid.put("/policy", `{}`).body == defaults
  })
}

test "a policy's refusals come in order, and change nothing" with scenarios {
  with_server(() => {
    (_, mid, _) = top_mid_and_home()
    (_, watcher) = (player("far"), sign_up("watcher"))
    steer(mid, `{"links":[{"partner":"top","hide":true}]}`)
    kept = policy_json([settings_json("home"), settings_json("top", hide: true)])

    // Each body also has a reason for a later refusal.
    hiding = settings_json("home", hide: true)
    malformed = [
      policy_json([hiding, settings_json("top", prepend: 6)]),
      policy_json([hiding, settings_json("top", prepend: -1)]),
      policy_json([hiding, settings_json("far", 1_001)]),
      policy_json([hiding, settings_json("far", -1)]),
      policy_json([hiding, settings_json("Top")]),
      policy_json([hiding, `{"partner":"top","hide":null}`]),
      policy_json([hiding, `{"partner":"top","weight":1}`]),
      policy_json([hiding, settings_json("far"), settings_json("far")]),
      policy_json([hiding], `{"to":"far","via":"top"},{"to":"far","via":"far"}`),
      policy_json([hiding], `{"to":"far"}`),
      `{"links":null}`,
    ]

    for body in malformed { expect watcher.put("/policy", body).status() == 400 }
    expect is_refused(watcher.put("/policy", policy_json([hiding])), 409, "no_network")
    expect is_refused(watcher.get("/policy"), 409, "no_network")

    for (status, body) in malformed.map(body => (400, body)) + [
      (400, policy_json([hiding, settings_json("far")], `{"to":"mid","via":"top"}`)),
      (404, policy_json([hiding, settings_json("far")])),
      (404, policy_json([hiding, settings_json("mid")])),
      (404, policy_json([hiding], `{"to":"nobody","via":"top"}`)),
      (404, policy_json([hiding], `{"to":"far","via":"far"}`)),
    ] {
      expect mid.put("/policy", body).status() == status and mid.get("/policy").body == kept
    }

    expect is_refused(mid.put("/policy", policy_json([hiding])), 409, "paying_customer")
    expect mid.get("/policy").body == kept
    restart()
    expect mid.get("/policy").body == kept
  })
}

fn expect_refusal(reply: Reply, status: Int, code: Str, message: Str) {
  expect reply.status() == status
  expect reply.body == json.object().put("error", code).put("message", message).finish()
}

test "a policy that names a stranger is refused as not_found, and is told which" with scenarios {
  with_server(() => {
    (top, mid, _) = top_mid_and_home()
    _ = player("far", "content")
    old_policy = `{"links":[{"partner":"top","hide":true}]}`
    steer(mid, old_policy)
    kept = policy_json([settings_json("home"), settings_json("top", hide: true)])

    for (body, message) in [
      (`{"links":[{"partner":"far"}]}`, "you have no contract with far"),
      (`{"links":[{"partner":"tpo"}]}`, "you have no contract with tpo"),
      (`{"links":[{"partner":"mid"}]}`, "you have no contract with mid"),
      (`{"pins":[{"to":"home","via":"far"}]}`, "you have no contract with far"),
      (`{"pins":[{"to":"nobody","via":"top"}]}`, "no network is named nobody"),
      (
        `{"links":[{"partner":"home","hide":true},{"partner":"far"}]}`,
        "you have no contract with far",
      ),
    ] {
      expect_refusal(mid.put("/policy", body), 404, "not_found", message)
      expect mid.get("/policy").body == kept
    }

    expect_refusal(
      mid.put("/policy", `{"links":[{"partner":"home","hide":true}]}`),
      409,
      "paying_customer",
      "you can't hide from home, who pays you to reach everyone",
    )
    expect mid.get("/policy").body == kept

    expect top.delete("/contracts/mid").status() == 204
    expect_refusal(
      mid.put("/policy", old_policy),
      404,
      "not_found",
      "you have no contract with top",
    )
    expect mid.get("/policy").body == policy_json([settings_json("home")])
  })
}

const mids_pin = `{"to":"home","via":"top"}`

// mid hides from top and pins home via it, and top gives mid a preference of 7.
fn steered_chain() -> (TestClient, TestClient, TestClient) {
  (top, mid, home) = top_mid_and_home()
  steer(mid, policy_json([settings_json("top", hide: true)], mids_pin))
  steer(top, policy_json([settings_json("mid", 7)]))
  (top, mid, home)
}

test "a policy outlasts a new contract with the same roles, but not new roles or a closing"
    with scenarios {
  with_server(() => {
    (top, mid, home) = steered_chain()
    steer(home, policy_json([settings_json("mid", 9)], `{"to":"top","via":"mid"}`))
    agree(mid, top, "buy_transit", 3, 60_000)
    agree(top, mid, "sell_transit", 4, 60_000)
    expect mid.get("/policy").body
      == policy_json([settings_json("home"), settings_json("top", hide: true)], mids_pin)
    expect top.get("/policy").body == policy_json([settings_json("mid", 7)])

    expect home.delete("/me").status() == 204
    heir = heir_to("home", "access")
    expect mid.get("/policy").body == policy_json([settings_json("top", hide: true)])
    agree(heir, mid, "buy_transit", 3)
    expect heir.get("/policy").body == policy_json([settings_json("mid")])

    agree(mid, top, "peer")
    expect mid.get("/policy").body == policy_json([settings_json("home"), settings_json("top")])
    expect top.get("/policy").body == policy_json([settings_json("mid")])
  })
}

test "ending or reversing a contract resets that link for both, and no other" with scenarios {
  with_server(() => {
    (top, mid, _) = steered_chain()
    (other_link, other_pin) = (settings_json("home", 5), `{"to":"top","via":"home"}`)
    steer(
      mid,
      policy_json([settings_json("top", hide: true), other_link], "{mids_pin},{other_pin}"),
    )
    if each(true, false) { expect top.delete("/contracts/mid").status() == 204 }
    agree(top, mid, "buy_transit", 3)
    expect mid.get("/policy").body == policy_json([other_link, settings_json("top")], other_pin)
    expect top.get("/policy").body == policy_json([settings_json("mid")])
  })
}

test "a policy that races with a reversal and a closing keeps nothing that they take away"
    with scenarios {
  with_server(() => {
    (top, mid, home) = top_mid_and_home()
    reversal = offer(mid, "top", "sell_transit", 3)
    hiding = policy_json([settings_json("top", hide: true)], mids_pin)
    statuses = simulate(only: [], () => tasks.map_index(3, i => match i {
      0 => mid.put("/policy", hiding).status()
      1 => accept(top, reversal).status()
      else => home.delete("/me").status()
    }))

    expect statuses is [200 | 404 | 409, 201, 204]
    expect mid.get("/policy").body == policy_json([settings_json("top")])
  })
}
