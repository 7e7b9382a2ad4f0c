// Turning a night's traffic into bills.
import ./congestion { Lane }
import ./terms { Price }
import ./traffic { Layout, Link, Traffic, Usage }

// What a network's own subscribers pay it for each GB that they send or receive.
pub const subscriber_cents_per_gb = 10

// What a customer owes its provider for one night's traffic on their link, in both directions.
pub data Charge { customer: Text, provider: Text, gb: Size, cents_per_gb: Price, cents: Int }

pub data Bill {
  usage: Usage,
  subscriber_cents: Int,
  transit_bought: List<Charge> = [],
  transit_sold: List<Charge> = [],
}

pub fn total_cents(charges: [Charge]) -> Int { charges.sum(charge => charge.cents) }

pub fn Bill.profit_cents(self) -> Int {
  claim result == exact_profit_cents(self)

  @subscriber_cents + total_cents(@transit_sold) - total_cents(@transit_bought)
}

// Returns each member's bill. `prices` are in the order of the layout's links.
pub fn bills(layout: Layout, prices: [Price], traffic: Traffic) -> List<Bill> {
  claim result.size == traffic.usage.size
  claim every member, bill in result {
    bill.usage == traffic.usage[member] and bill.is_due(layout, prices, traffic.lanes, member)
  }

  // Transit makes and loses no money, so between them the players gain just what subscribers pay.
  claim result.sum(bill => exact_profit_cents(bill))
    == subscriber_cents_per_gb * traffic.usage.sum(usage => usage.delivered_gb)
  claim are_matched(layout, result)

  var made = traffic.usage.map(usage => Bill {
    usage,
    subscriber_cents: subscriber_cents_per_gb * usage.delivered_gb,
  })

  for at, link in layout.links {
    invariant made.sum(bill => exact_profit_cents(bill))
      == subscriber_cents_per_gb * traffic.usage.sum(usage => usage.delivered_gb)
    invariant every member, bill in made {
      are_charges_for(
        bill.transit_bought,
        links_bought(layout, member, at),
        layout,
        prices,
        traffic.lanes,
      )
    }

    invariant every member, bill in made {
      are_charges_for(
        bill.transit_sold,
        links_sold(layout, member, at),
        layout,
        prices,
        traffic.lanes,
      )
    }

    (customer, provider) = match link.role {
      :provider => (link.first, link.second)
      :customer => (link.second, link.first)
      :peer => continue
    }

    gb = traffic.carried_gb(at)
    charge = Charge {
      customer: layout.members[customer].name,
      provider: layout.members[provider].name,
      gb,
      cents_per_gb: prices[at],
      cents: gb * prices[at],
    }

    made[customer].transit_bought.push(charge)
    made[provider].transit_sold.push(charge)
  }

  made
}

// The bill has one charge for each link on which this member buys or sells transit, and no others.
pub spec fn Bill.is_due(self, layout: Layout, prices: [Price], lanes: [Lane], member: Int) -> Bool {
  bought = links_bought(layout, member, layout.links.size)
  sold = links_sold(layout, member, layout.links.size)
  @subscriber_cents == subscriber_cents_per_gb * @usage.delivered_gb
    and are_charges_for(@transit_bought, bought, layout, prices, lanes)
    and are_charges_for(@transit_sold, sold, layout, prices, lanes)
}

// The positions before `end` of the links on which this member is the customer.
spec fn links_bought(layout: Layout, member: Int, end: Int) -> [Int] {
  range_list(0, end).filter(at => layout.links.get(at) is some(link) and is_customer(link, member))
}

spec fn links_sold(layout: Layout, member: Int, end: Int) -> [Int] {
  range_list(0, end).filter(at => layout.links.get(at) is some(link) and is_provider(link, member))
}

spec fn is_customer(link: Link, member: Int) -> Bool {
  (link.first == member and link.role is :provider)
    or (link.second == member and link.role is :customer)
}

spec fn is_provider(link: Link, member: Int) -> Bool {
  (link.first == member and link.role is :customer)
    or (link.second == member and link.role is :provider)
}

// Each charge names its link's customer and provider, and is that link's price for what it carried
// in both directions.
spec fn are_charges_for(
  charges: [Charge],
  positions: [Int],
  layout: Layout,
  prices: [Price],
  lanes: [Lane],
) -> Bool {
  charges.size == positions.size
    and every i, charge in charges { is_charge_for(charge, positions[i], layout, prices, lanes) }
}

spec fn is_charge_for(
  charge: Charge,
  at: Int,
  layout: Layout,
  prices: [Price],
  lanes: [Lane],
) -> Bool {
  link = layout.links.get(at) else return false
  first = layout.members.get(link.first) else return false
  second = layout.members.get(link.second) else return false
  forward = lanes.get(2 * at) else return false
  back = lanes.get(2 * at + 1) else return false
  charge.customer == (if is_customer(link, link.first) { first.name } else { second.name })
    and charge.provider == (if is_provider(link, link.first) { first.name } else { second.name })
    and charge.gb == forward.carried_gb + back.carried_gb
    and prices.get(at) == some(charge.cents_per_gb)
    and charge.cents == charge.gb * charge.cents_per_gb
}

pub spec fn exact_profit_cents(bill: Bill) -> Int {
  bill.subscriber_cents
    + bill.transit_sold.sum(charge => charge.cents)
    - bill.transit_bought.sum(charge => charge.cents)
}

// Each charge is on the bill of the network that it names, and is among the costs as many times as
// it's among the incomes.
spec fn are_matched(layout: Layout, bills: [Bill]) -> Bool {
  (every charge: Charge {
    bills.sum(bill => bill.transit_bought.count_of(charge))
      == bills.sum(bill => bill.transit_sold.count_of(charge))
  })
    and every at in 0..bills.size {
      (every charge in bills[at].transit_bought {
        layout.members.get(at)?.name == some(charge.customer)
          and charge.cents == charge.gb * charge.cents_per_gb
      })
        and every charge in bills[at].transit_sold {
          layout.members.get(at)?.name == some(charge.provider)
        }
    }
}
