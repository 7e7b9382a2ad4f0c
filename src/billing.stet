// Turning a night's traffic into bills.
import ./terms { Price }
import ./traffic { Layout, Traffic, Usage }

// What a network's own subscribers pay it for each GB that they send or receive.
pub const subscriber_cents_per_gb = 10

// What a customer owes its provider for one night's traffic on their link, in both directions.
pub data Charge { customer: Text, provider: Text, gb: Size, cents_per_gb: Price, cents: Int }

pub data Bill {
  usage: Usage,
  subscriber_cents: Int,
  transit_bought: List<Charge> = [],
  transit_sold: List<Charge> = [],
}

pub fn total_cents(charges: [Charge]) -> Int { charges.sum(charge => charge.cents) }

pub fn Bill.profit_cents(self) -> Int {
  claim result == exact_profit_cents(self)

  @subscriber_cents + total_cents(@transit_sold) - total_cents(@transit_bought)
}

// Returns each member's bill. `prices` are in the order of the layout's links.
pub fn bills(layout: Layout, prices: [Price], traffic: Traffic) -> List<Bill> {
  claim result.size == traffic.usage.size

  // Transit makes and loses no money, so between them the players gain just what subscribers pay.
  claim result.sum(bill => exact_profit_cents(bill))
    == subscriber_cents_per_gb * traffic.usage.sum(usage => usage.delivered_gb)
  claim are_matched(layout, result)

  var made = traffic.usage.map(usage => Bill {
    usage,
    subscriber_cents: subscriber_cents_per_gb * usage.delivered_gb,
  })

  for at, link in layout.links {
    invariant made.sum(bill => exact_profit_cents(bill))
      == subscriber_cents_per_gb * traffic.usage.sum(usage => usage.delivered_gb)

    (customer, provider) = match link.role {
      :provider => (link.first, link.second)
      :customer => (link.second, link.first)
      :peer => continue
    }

    gb = traffic.carried_gb(at)
    charge = Charge {
      customer: layout.members[customer].name,
      provider: layout.members[provider].name,
      gb,
      cents_per_gb: prices[at],
      cents: gb * prices[at],
    }

    made[customer].transit_bought.push(charge)
    made[provider].transit_sold.push(charge)
  }

  made
}

spec fn exact_profit_cents(bill: Bill) -> Int {
  bill.subscriber_cents
    + bill.transit_sold.sum(charge => charge.cents)
    - bill.transit_bought.sum(charge => charge.cents)
}

// Each charge is on the bill of the network that it names, and is among the costs as many times as
// it's among the incomes.
spec fn are_matched(layout: Layout, bills: [Bill]) -> Bool {
  (every charge: Charge {
    bills.sum(bill => bill.transit_bought.count_of(charge))
      == bills.sum(bill => bill.transit_sold.count_of(charge))
  })
    and every at in 0..bills.size {
      (every charge in bills[at].transit_bought {
        layout.members.get(at)?.name == some(charge.customer)
          and charge.cents == charge.gb * charge.cents_per_gb
      })
        and every charge in bills[at].transit_sold {
          layout.members.get(at)?.name == some(charge.provider)
        }
    }
}
