import ./traffic { Link, Member }

test "customers pay for both directions, whoever proposed the contract, and peers pay nothing" {
  layout = Layout {
    members: ["hub", "ann", "bo", "cy"].map(name => Member { name, sends_gb: 300, appetite: 1 }),
    links: [
      Link { first: 0, second: 1, role: :customer, capacity_gb: 1_000 },
      Link { first: 2, second: 0, role: :provider, capacity_gb: 150 },
      Link { first: 0, second: 3, role: :peer, capacity_gb: 1_000 },
    ],
  }

  [hub, ann, bo, cy] = bills(layout, [2, 3, 0], traffic.send(layout)) else panic("there are four")

  // Half of Bo's traffic is lost, and nobody pays for that.
  from_ann = Charge { customer: "ann", provider: "hub", gb: 500, cents_per_gb: 2, cents: 1_000 }
  from_bo = Charge { customer: "bo", provider: "hub", gb: 300, cents_per_gb: 3, cents: 900 }
  expect ann.transit_bought == [from_ann] and bo.transit_bought == [from_bo]
  expect hub.transit_sold == [from_ann, from_bo]
  expect [hub, ann, bo, cy].map(bill => bill.profit_cents()) == [6_900, 4_000, 2_100, 5_000]
}
