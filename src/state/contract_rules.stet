// The rules on contracts.
part of state

inline fn keep_contract_rules(before: State, after: State, edit tx: Tx) {
  State { contracts, last_night, .. } = after

  both_agreed = contracts.all_changes(before.contracts, ((from, to), _, now) => match now {
    some(contract) => before.offers.get((from, to))?.terms == some(contract.terms)
      and before.is_run_by(to, tx.user_id)
    none => before.is_run_by(from, tx.user_id) or before.is_run_by(to, tx.user_id)
  })

  kept_both_agreed =
    tx.keeps_rule("a contract is an accepted offer, and only a party ends it", both_agreed)
  proved require kept_both_agreed

  one_per_pair = contracts.all_changes(before.contracts, ((from, to), _, now) => {
    now is none or not contracts.has((to, from))
  })

  kept_one_per_pair = tx.keeps_rule("two networks have at most one contract", one_per_pair)
  proved require kept_one_per_pair

  // Forecasts go by this to tell which links have been reset since the last night.
  links_are_dated = contracts.all_changes(before.contracts, ((from, to), _, now) => {
    contract = now else return true
    if after.role(from, to) == before.role(from, to) {
      before.contract_between(from, to)?.1.first_night == some(contract.first_night)
    } else {
      contract.first_night > last_night
    }
  })

  kept_links_are_dated =
    tx.keeps_rule("only a renewal keeps a link's first night, and it always does", links_are_dated)
  proved require kept_links_are_dated

  // These two are proved through `State.is_valid`, since they depend on contracts that a change
  // doesn't touch. Nothing checks that as the server runs, so they're guarded here too.
  ports_suffice = contracts.all_changes(before.contracts, ((from, to), _, now) => {
    now is none or (after.is_within_ports(from) and after.is_within_ports(to))
  })

  tx.guard_rule("a network's contracts fit its ports", ports_suffice)

  adds_no_transit = contracts.all_changes(before.contracts, (_, _, now) => {
    now?.terms.deal is none | some(:peer)
  })

  tx.guard_rule("no network is its own provider", adds_no_transit or not after.has_provider_loop())
}

fn State.is_within_ports(self, name: Str) -> Bool {
  @networks.has(name) and @free_ports_gb(name) >= 0
}

// This uses the library's search, so that it doesn't share a mistake with the routes' own.
fn State.has_provider_loop(self) -> Bool {
  purchases =
    @contracts.all().to_list().filter_map(((pair, contract)) => purchase(pair, contract.terms))
  graph.dependency_order(@networks.all().keys(), purchases) is :cycle(_)
}

// The customer and the provider in a contract, unless it's for peering.
fn purchase(pair: Pair, terms: Terms) -> (Text, Text)? {
  match terms.deal {
    :buy_transit => (pair.0, pair.1)
    :sell_transit => (pair.1, pair.0)
    :peer => none
  }
}
