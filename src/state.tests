// These tests break each rule in `State.rules` on purpose. The routes never do, so nothing else
// would notice if a rule were weakened or removed.

import ./policy { Pin, Settings }
import ./terms { Capacity }
import ./traffic { Link, Member, Usage }

// Each network's owner has the same name as it does.
fn add_network(edit state: State, name: Str) {
  state.networks_founded += 1
  state.networks.put(name, Network {
    owner: name,
    kind: :access,
    seniority: state.networks_founded,
  })
}

fn sample() -> State {
  var state = State {}
  for name in ["ann", "bo", "cy"] { add_network(edit state, name) }
  state
}

// Returns the name of the rule that `user_id` would break by this edit, or "" if it's allowed.
fn broken_rule(before: State, user_id: Str, make_edit: fn(edit State)) -> Text {
  var after = copy before, tx = saved_state.fake_tx(user_id, Moment.epoch())
  make_edit(edit after)
  saved_state.run_rules(before, after, edit tx)
  if tx.broken_rule is some(broken) { "{broken.text()}" } else { "" }
}

test "only its owner founds or closes a network" {
  expect broken_rule(sample(), "di", state => add_network(edit state, "di")) == ""
  expect broken_rule(sample(), "bo", state => add_network(edit state, "di")).contains("its owner")
  expect broken_rule(sample(), "ann", state => state.networks.remove("ann")) == ""
  expect broken_rule(sample(), "bo", state => state.networks.remove("ann")).contains("its owner")
  expect broken_rule(sample(), "ann", state => add_network(edit state, "ann")).contains("identity")
}

test "a seniority is never reused, even after its network has closed" {
  var state = sample()
  state.networks.remove("cy")
  heir = Network { owner: "di", kind: :access, seniority: 3 }
  expect broken_rule(state, "di", it => it.networks.put("di", heir)).contains("never reused")
  expect broken_rule(state, "di", it => it.networks.put("di", Network { ..heir, seniority: 4 }))
    .contains("never reused")
  expect broken_rule(state, "", it => { it.networks_founded -= 1 }).contains("never reused")
}

test "only a founding uses up an invitation, and it stays used" {
  var state = sample()
  hash: CodeHash = [7; 32]
  expect broken_rule(state, "di", it => {
    add_network(edit it, "di")
    it.used_codes.put(hash, 4)
  }) == ""

  for seniority in [3, 4] {
    expect broken_rule(state, "di", it => it.used_codes.put(hash, seniority)).contains("invitation")
  }

  state.used_codes.put(hash, 3)
  expect broken_rule(state, "cy", it => it.used_codes.remove(hash)).contains("invitation")
  expect broken_rule(state, "di", it => {
    add_network(edit it, "di")
    it.used_codes.put(hash, 4)
  }).contains("invitation")
}

test "the exchange holds 200 networks" {
  var state = State {}
  for number in 0..199 { add_network(edit state, "n{number}") }
  expect broken_rule(state, "ann", it => add_network(edit it, "ann")) == ""
  add_network(edit state, "ann")
  expect broken_rule(state, "bo", it => add_network(edit it, "bo")).contains("overfilled")
}

const cheap_transit = Terms { deal: :buy_transit, cents_per_gb: 1, capacity_gb: 100 }

fn add_offer(edit state: State, from: Str, to: Str) {
  state.offers.put((from, to), Offer { id: "{from} {to}", terms: cheap_transit, message: "" })
}

test "only its sender makes an offer, and only a party drops it" {
  var state = sample()
  expect broken_rule(state, "ann", it => add_offer(edit it, "ann", "bo")) == ""
  expect broken_rule(state, "bo", it => add_offer(edit it, "ann", "bo")).contains("its sender")
  add_offer(edit state, "ann", "bo")
  expect broken_rule(state, "bo", it => it.offers.remove(("ann", "bo"))) == ""
  expect broken_rule(state, "cy", it => it.offers.remove(("ann", "bo"))).contains("a party")
}

fn add_contract(
  edit state: State,
  from: Str,
  to: Str,
  terms: Terms = cheap_transit,
  first_night: Int = 1,
) {
  state.offers.remove((from, to))
  state.contracts.put((from, to), Contract { terms, signed_at: Moment.epoch(), first_night })
}

test "a contract is an accepted offer, and only a party ends it" {
  var state = sample()
  expect broken_rule(state, "bo", it => add_contract(edit it, "ann", "bo")).contains("accepted")
  add_offer(edit state, "ann", "bo")
  expect broken_rule(state, "bo", it => add_contract(edit it, "ann", "bo")) == ""
  expect broken_rule(state, "ann", it => add_contract(edit it, "ann", "bo")).contains("accepted")
  dearer = Terms { ..cheap_transit, cents_per_gb: 2 }
  expect broken_rule(state, "bo", it => add_contract(edit it, "ann", "bo", dearer))
    .contains("accepted")
  add_contract(edit state, "ann", "bo")
  expect broken_rule(state, "cy", it => it.contracts.remove(("ann", "bo"))).contains("a party")
}

test "an offer doesn't outlast its acceptance or a counter-offer, and its id fixes its terms" {
  var state = sample()
  add_offer(edit state, "ann", "bo")
  expect broken_rule(state, "bo", it => add_offer(edit it, "bo", "ann")).contains("one offer")

  signed = Contract { terms: cheap_transit, signed_at: Moment.epoch() }
  expect broken_rule(state, "bo", it => it.contracts.put(("ann", "bo"), signed)).contains("used up")

  reversed = Offer { id: "ann bo", terms: cheap_transit.mirrored(), message: "" }
  expect broken_rule(state, "ann", it => it.offers.put(("ann", "bo"), reversed)).contains("same id")
  expect broken_rule(state, "ann", it => it.offers.put(("ann", "bo"), Offer {
    ..reversed,
    id: "new",
  })) == ""
}

test "two networks have at most one contract, and no network is its own provider" {
  var state = sample()
  add_contract(edit state, "ann", "bo")
  add_contract(edit state, "cy", "bo", cheap_transit.mirrored())
  for from in ["bo", "cy"] { add_offer(edit state, from, "ann") }
  expect broken_rule(state, "ann", it => add_contract(edit it, "bo", "ann"))
    .contains("one contract")
  expect broken_rule(state, "ann", it => add_contract(edit it, "cy", "ann"))
    .contains("own provider")
}

test "an offer or a contract is between two networks, and doesn't outlast either" {
  for to in ["ann", "nobody"] {
    expect broken_rule(sample(), "ann", it => add_offer(edit it, "ann", to)).contains("between two")
  }

  var offered = sample()
  add_offer(edit offered, "ann", "bo")
  for state in [copy offered, trading()] {
    for name in ["ann", "bo"] {
      expect broken_rule(state, name, it => it.networks.remove(name)).contains("leaves no")
    }
  }

  offered.networks.remove("ann")
  expect broken_rule(offered, "bo", it => add_contract(edit it, "ann", "bo"))
    .contains("between two")
}

// Has Bo sign a peering contract of this size, which Ann has offered.
fn broken_by_peering(state: State, capacity_gb: Capacity) -> Text {
  terms = Terms { deal: :peer, capacity_gb }
  var offered = copy state
  offered.offers.put(("ann", "bo"), Offer { id: "peering", terms, message: "" })
  broken_rule(offered, "bo", it => add_contract(edit it, "ann", "bo", terms))
}

test "a network's contracts fit its ports, whichever side of them it's on" {
  for (from, to) in [("ann", "cy"), ("cy", "ann"), ("bo", "cy"), ("cy", "bo")] {
    var state = sample()
    add_contract(edit state, from, to)
    expect broken_by_peering(state, 119_900) == ""
    expect broken_by_peering(state, 119_901).contains("its ports")
  }
}

// Ann buys transit from Bo, at 1 cent for each GB.
fn trading() -> State {
  var state = sample()
  add_contract(edit state, "ann", "bo")
  state
}

fn set_policy(edit state: State, name: Str, links: [Settings<Name>] = [], pins: [Pin<Name>] = []) {
  state.policies.put(name, Policy { links, pins })
}

test "only its owner sets a policy" {
  pins: List<Pin<Name>> = [Pin { to: "cy", via: "bo" }]
  expect broken_rule(trading(), "ann", it => set_policy(edit it, "ann", pins: pins)) == ""
  expect broken_rule(trading(), "bo", it => set_policy(edit it, "ann", pins: pins))
    .contains("sets a policy")
}

test "a policy only names partners and other networks, and hides from no customer" {
  for (name, partner, is_allowed) in [
    ("ann", "bo", true),
    ("bo", "ann", false),
    ("ann", "cy", false),
  ] {
    broken = broken_rule(trading(), name, it => set_policy(edit it, name, [
      Settings { partner, hide: true },
    ]))
    expect if is_allowed { broken == "" } else { broken.contains("only names") }
  }

  for (to, via) in [("ann", "bo"), ("nobody", "bo"), ("bo", "cy")] {
    expect broken_rule(trading(), "ann", it => set_policy(edit it, "ann", pins: [Pin { to, via }]))
      .contains("only names")
  }
}

// Ann and Bo each steer their link, and pin Cy via it.
fn steering() -> State {
  var state = trading()
  for (name, partner) in [("ann", "bo"), ("bo", "ann")] {
    set_policy(
      edit state,
      name,
      [Settings { partner, prepend: 1 }],
      [Pin { to: "cy", via: partner }],
    )
  }

  state
}

test "a link is reset when it ends or its roles change, and a partner can't reset it otherwise" {
  pair: Pair = ("ann", "bo")
  expect broken_rule(steering(), "ann", it => it.reset_link(pair)).contains("sets a policy")
  for name in ["ann", "bo"] {
    expect broken_rule(steering(), "ann", it => {
      it.contracts.remove(pair)
      set_policy(edit it, name)
    }).contains("is reset")
  }

  var offered = steering()
  peering = Terms { deal: :peer, capacity_gb: 100 }
  offered.offers.put(pair, Offer { id: "peering", terms: peering, message: "" })
  expect broken_rule(offered, "bo", it => add_contract(edit it, "ann", "bo", peering))
    .contains("is reset")
  expect broken_rule(offered, "bo", it => {
    add_contract(edit it, "ann", "bo", peering)
    it.reset_link(pair)
  }) == ""
}

test "only a renewal keeps a link's first night, and it always does" {
  peering = Terms { deal: :peer, capacity_gb: 100 }
  (partner, terms, right) = each(("bo", cheap_transit, 1), ("bo", peering, 4), ("cy", peering, 4))
  var state = trading()
  state.last_night = 3
  state.offers.put(("ann", partner), Offer { id: "new", terms, message: "" })
  for night in [1, 3, 4] {
    broken = broken_rule(state, partner, it => add_contract(edit it, "ann", partner, terms, night))
    expect if night == right { broken == "" } else { broken.contains("first night") }
  }
}

test "a closed network leaves no policy, and takes just the pins to it" {
  expect broken_rule(steering(), "cy", it => it.networks.remove("cy")).contains("no pin to it")
  var alone = sample()
  set_policy(edit alone, "cy")
  expect broken_rule(alone, "cy", it => it.networks.remove("cy")).contains("no policy")

  expect broken_rule(steering(), "cy", it => {
    it.remove_from_policies("cy")
    it.networks.remove("cy")
  }) == ""

  expect broken_rule(steering(), "cy", it => {
    it.reset_link(("ann", "bo"))
    it.networks.remove("cy")
  }).contains("sets a policy")
}

const due = Charge { customer: "ann", provider: "bo", gb: 5, cents_per_gb: 1, cents: 5 }

// Runs a night on which that link carries 5 GB. Each charge goes on the bill of the network that it
// names.
fn add_night(edit state: State, bought: [Charge] = [due], sold: [Charge] = [due]) {
  state.last_night += 1
  state.nights.put(state.last_night, Night {
    ran_at: Moment.epoch(),
    layout: Layout {
      members: ["ann", "bo", "cy"].map(name => Member { name, sends_gb: 1, appetite: 1 }),
      links: [Link { first: 0, second: 1, role: :provider, capacity_gb: 100 }],
    },
    lanes: [2, 3].map(gb => Lane { capacity_gb: 100, offered_gb: 9, carried_gb: gb }),
  })

  for (name, network) in state.networks.all().to_list() {
    bill = Bill {
      usage: Usage {},
      subscriber_cents: 0,
      transit_bought: bought.filter(charge => charge.customer == name),
      transit_sold: sold.filter(charge => charge.provider == name),
    }

    give(edit state, name, bill.profit_cents())
    state.statements.put((network.seniority, state.last_night), Statement {
      bill,
      balance_cents: 0,
    })
  }
}

fn give(edit state: State, name: Str, cents: Int) {
  expect state.networks.update(name, network => { network.balance_cents += cents })
}

test "money only moves by a night's bills, whose transit adds up" {
  var state = trading()
  expect broken_rule(state, "", it => add_night(edit it)) == ""
  expect broken_rule(state, "", it => add_night(edit it, sold: [Charge { ..due, cents: 6 }]))
    .contains("add up")
  expect broken_rule(state, "ann", it => give(edit it, "ann", 1)).contains("one bill")
  expect broken_rule(state, "", it => {
    add_night(edit it)
    give(edit it, "cy", 1)
  }).contains("one bill")

  expect broken_rule(state, "", it => { it.last_night += 1 }).contains("one bill")

  add_night(edit state)
  expect broken_rule(state, "", it => it.statements.remove((3, 1))).contains("history")
  expect broken_rule(state, "", it => { it.last_night = 0 }).contains("history")
}

test "a night charges just what the contracts say" {
  wrong: List<List<Charge>> = [
    [],
    [due, due],
    [Charge { ..due, customer: "bo", provider: "ann" }],
    [Charge { ..due, provider: "cy" }],
    [Charge { ..due, cents_per_gb: 2, cents: 10 }],
    [Charge { ..due, gb: 3, cents: 3 }],
    [Charge { ..due, cents: 6 }],
  ]

  for charges in wrong {
    expect broken_rule(trading(), "", it => add_night(edit it, charges, charges))
      .contains("contract's price")
  }
}

test "a night has a link for each contract, and no others" {
  expect broken_rule(sample(), "", it => add_night(edit it, [], [])).contains("contract's price")
  var state = trading()
  add_contract(edit state, "bo", "cy", Terms { deal: :peer, capacity_gb: 100 })
  expect broken_rule(state, "", it => add_night(edit it)).contains("contract's price")
}

test "a deleted account's network is closed, and nobody else's is" {
  var state = sample()
  for (from, to) in [("ann", "bo"), ("bo", "cy"), ("cy", "ann")] {
    add_contract(edit state, from, to)
    add_offer(edit state, from, to)
  }

  state.close_network_of("ann")
  expect state.offers.all().keys() == [("bo", "cy")]
  expect state.contracts.all().keys() == [("bo", "cy")]
  expect state.networks.all().keys() == ["bo", "cy"]
}
