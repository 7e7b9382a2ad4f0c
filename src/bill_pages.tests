import ./billing { Bill, Charge }
import ./state { Network }
import ./traffic { Usage }

test "a page of very large bills ends early, and the next goes on from there" {
  charge = Charge { customer: "c".repeat(32), provider: "hub", gb: 1, cents_per_gb: 1, cents: 1 }
  bill = Bill { usage: Usage {}, subscriber_cents: 0, transit_sold: List.filled(199, charge) }
  var state = State {}
  state.networks.put("hub", Network { owner: "hub", kind: :carrier, seniority: 1 })
  for night in 1..=100 {
    state.statements.put((1, night), Statement { bill, balance_cents: 0 })
  }

  state.last_night = 100

  hub = access.player(state, "hub")
  var nights = List<Int>(), next: Text? = ""
  while next.take() is some(from) {
    shown = page(state, hub, from, 100, (night, statement) => (night, statement))
    expect 0 < shown.items.size < 100
    nights += shown.items.map(item => item.0)
    next = shown.next
  }

  expect nights == List.filled_by(100, at => 100 - at)
}
