// The rules on nights, bills and balances.
part of state

inline fn keep_money_rules(before: State, after: State, edit tx: Tx) {
  State { networks, last_night, nights, statements, .. } = after

  is_night = last_night == before.last_night + 1
  history_grows = (is_night or last_night == before.last_night)
    and nights.all_changes(
      before.nights,
      (night, was, _) => is_night and night == last_night and was is none,
    )
    and statements.all_changes(
      before.statements,
      ((_, night), was, _) => is_night and night == last_night and was is none,
    )
  kept_history_grows =
    tx.keeps_rule("only a new night adds to the history, and nothing rewrites it", history_grows)
  proved require kept_history_grows

  // The rest are only guarded. The claims on `nights.run` and `billing.bills` already prove a
  // night's sums, and these work them out again from the stored rows, as a second opinion. They
  // also stop any other change from moving money.
  moved_by_bills = if is_night {
    networks.all().keys().all(name => after.has_settled_bill(before, name))
  } else {
    networks.all_changes(before.networks, (_, was, now) => {
      now is none or now?.balance_cents == some(was?.balance_cents else 0)
    })
  }

  tx.guard_rule("a balance moves by one bill each night, and by nothing else", moved_by_bills)

  transit_cents = statements.total_change(before.statements, statement => {
    total_cents(statement.bill.transit_sold) - total_cents(statement.bill.transit_bought)
  })

  tx.guard_rule("transit charges add up to transit income", transit_cents == 0)

  tx.guard_rule(
    "a night charges each contract's price for what its link carried, and nothing else",
    not is_night or after.has_charged_contracts(before),
  )
}

fn State.has_settled_bill(self, before: State, name: Str) -> Bool {
  @networks.get(name) is some(network)
    and before.networks.get(name) is some(earlier)
    and @statements.get((network.seniority, @last_night)) is some(statement)
    and network.balance_cents == earlier.balance_cents + statement.bill.profit_cents()
}

// This works the last night's charges out again from the contracts, and not through billing.stet.
fn State.has_charged_contracts(self, before: State) -> Bool {
  carried_gb = (@nights.get(@last_night) else return false).carried_gb()
  var bought = Map<Text, List<Charge>>(), sold = Map<Text, List<Charge>>()
  for row in before.contracts.all() {
    (pair, terms) = (row.key(), row.value().terms)
    gb = carried_gb.get(pair) else return false
    (customer, provider) = purchase(pair, terms) else continue
    cents_per_gb = terms.cents_per_gb
    charge = Charge { customer, provider, gb, cents_per_gb, cents: gb * cents_per_gb }
    bought.get_or_insert(customer, []).push(charge)
    sold.get_or_insert(provider, []).push(charge)
  }

  carried_gb.size == before.contracts.size()
    and @networks.all().to_list().all(((name, network)) => {
      @statements.get((network.seniority, @last_night)) is some(statement)
        and statement.bill.transit_bought == (bought.get(name) else [])
        and statement.bill.transit_sold == (sold.get(name) else [])
    })
}

// What each of the night's links carried, by the names at its ends.
fn Night.carried_gb(self) -> Map<Pair, Size> {
  var carried_gb = Map<Pair, Size>()
  for at, link in @layout.links {
    (forward, back) = lanes_of(at)
    pair: Pair = (@layout.members[link.first].name, @layout.members[link.second].name)
    carried_gb[pair] = @lanes[forward].carried_gb + @lanes[back].carried_gb
  }

  carried_gb
}
