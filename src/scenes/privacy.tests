// What others can't learn of a player's prices, bills and policy, and what they can.
import server/scenarios { anonymous }
import server/two_worlds
import ./exchanges { small_exchange }
import ./players { accept, agree, offer, player, policy_json, settings_json, sign_up }
import ./replies { readable_paths }
import ./server { pass_night, with_server }

test "before a night, no reply to anyone else depends on a policy, even to a partner"
    with scenarios {
  set_time_limit(5m)
  two_worlds.run(with_server, worlds => {
    (ann, bo) = (player("ann"), player("bo"))
    agree(ann, bo, "peer")
    secret = policy_json([settings_json("bo", 7, 2, true)], `{"to":"bo","via":"bo"}`)
    _ = worlds.secretly(owner: ann, outsiders: [bo], () => ann.put("/policy", secret))
  })
}

test "before a night, no reply to anyone else depends on a signed price" with scenarios {
  set_time_limit(5m)
  two_worlds.run(with_server, worlds => {
    (ann, bo, cy) = (player("ann"), player("bo"), player("cy"))

    // Each number in Ann's replies is tried in all three inputs of an explanation, and too many
    // overflow the test. So these terms repeat numbers that her forecast and the rules already
    // have.
    agree(cy, bo, "buy_transit", 8, 40_000)
    _ = worlds.secretly_either(
      owner: ann,
      outsiders: [cy, anonymous()],
      () => accept(bo, offer(ann, "bo", "buy_transit", 10, 40_000)),
      () => accept(bo, offer(ann, "bo", "buy_transit", 9_000, 40_000)),
    )
  })
}

// Ann buys from Bo and the hub, and Bo buys from the hub. Those three links carry the same, so
// whatever `shift` is, a night leaves the same balances. Returns Ann's bills, and all that those
// outside the three contracts are sent.
fn bill_triangle(shift: Int) -> (Text, List<Text>) {
  var bills = "", sent = List<Text>()
  with_server(() => {
    names = ["ann", "bo", "hub", "cy"]
    [ann, bo, hub, cy] = names.map(name => player(name)) else panic("there are four")
    for provider in [ann, bo, hub] { agree(cy, provider, "buy_transit", 5, 9_000) }
    agree(ann, hub, "buy_transit", 50 + shift, 5_000)
    agree(ann, bo, "buy_transit", 30 - shift, 5_000)
    agree(hub, bo, "sell_transit", 20 - shift, 5_000)
    for _ in 0..2 { pass_night() }
    bills = ann.get("/bills").body

    anns_cursor = ann.get("/bills?limit=1").text_at("next")
    var paths: List<Text> = ["/bills?from={anns_cursor}"]
    paths += readable_paths(["ann", "bo", "hub", "cy", "1", "last"])
    expect paths.has("/nights/last/routes/ann/bo")

    for outsider in [cy, sign_up("newcomer"), anonymous()] {
      for path in paths { sent.push("{path}: {outsider.get(path).body}") }
      for name in names {
        sent.push(offer(outsider, name, "sell_transit", 1).body)
        sent.push(offer(outsider, name, "peer", capacity: 1_000_000).body)
      }
    }
  })

  (bills, sent.map(reply => without_chance(reply)))
}

// Blanks the random ids, and the times that the simulated network's delays decide.
fn without_chance(reply: Str) -> Text {
  var kept = "", skips = 0
  for part in reply.split('"') {
    kept.add(if skips == 1 { `"` } else { "{part}\"" })
    skips = if part is "id" | "signed_at" | "ran_at" { 2 } else { max(skips - 1, 0) }
  }

  kept
}

expect without_chance(`{"id":"7","to":"bo"}`).starts_with(`{"id":"","to":"bo"}`)

// `two_worlds` can't do this one. Once there's a night, it has too many words to try in the three
// inputs of an explanation.
test "after a night, others learn no more of prices and bills than the balances show"
    with scenarios {
  (one, other) = (bill_triangle(0), bill_triangle(11))
  expect one.0 != other.0
  for at, reply in one.1 { expect reply == other.1[at] }
}

// This is where README.md says that privacy stops.
test "the balances and loads give away the price of a network's only link" with scenarios {
  with_server(() => {
    _ = small_exchange()
    pass_night()
    eve = sign_up("eve")
    links = eve.get("/nights/1/links/bo")
    gb = links.int_at("links.0.carried_gb") + links.int_at("links.1.carried_gb")
    expect 10 * gb - eve.get("/networks/bo").int_at("balance_cents") == 3 * gb and gb > 0
  })
}
