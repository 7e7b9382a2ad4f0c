// The rules on founding and closing networks.
part of state

inline fn keep_network_rules(before: State, after: State, edit tx: Tx) {
  State { networks, networks_founded, used_codes, offers, contracts, .. } = after

  only_by_owner = networks.all_changes(before.networks, (_, was, now) => match (was, now) {
    (some(earlier), some(later)) => later
      == Network { ..earlier, balance_cents: later.balance_cents }
    (some(network), none) | (none, some(network)) => network.owner == tx.user_id
    (none, none) => true
  })

  kept_only_by_owner = tx.keeps_rule(
    "only its owner founds or closes a network, and it keeps its identity",
    only_by_owner,
  )
  proved require kept_only_by_owner

  // Bills are kept by seniority, so a network that reused one would see another's.
  seniority_is_new = networks_founded >= before.networks_founded
    and networks.all_changes(before.networks, (_, was, now) => match (was, now) {
      (none, some(network)) => before.networks_founded < network.seniority <= networks_founded
      _ => true
    })

  kept_seniority_is_new = tx.keeps_rule("a seniority is never reused", seniority_is_new)
  proved require kept_seniority_is_new

  stay_used = used_codes.all_changes(before.used_codes, (_, was, now) => {
    was is none
      and now is some(seniority)
      and before.networks_founded < seniority <= networks_founded
  })

  kept_stay_used =
    tx.keeps_rule("only a founding uses up an invitation, and that's for good", stay_used)
  proved require kept_stay_used

  has_room = networks.size() <= max(before.networks.size(), max_networks)
  kept_has_room = tx.keeps_rule("the exchange isn't overfilled", has_room)
  proved require kept_has_room

  // Otherwise a name's next owner would be bound by the last one's terms.
  leaves_nothing = networks.all_changes(
    before.networks,
    (name, _, now) => now is not none or not after.has_dealings(name),
  )

  kept_leaves_nothing =
    tx.keeps_rule("a closed network leaves no offer or contract", leaves_nothing)
  proved require kept_leaves_nothing

  parties_exist = offers.all_changes(
    before.offers,
    (pair, _, now) => now is none or after.are_networks(pair),
  )
    and contracts.all_changes(
      before.contracts,
      (pair, _, now) => now is none or after.are_networks(pair),
    )
  kept_parties_exist =
    tx.keeps_rule("an offer or a contract is between two networks", parties_exist)
  proved require kept_parties_exist
}

fn State.has_dealings(self, name: Str) -> Bool {
  claim result == any pair: Pair {
    is_party(name, pair) and (@offers.row(pair) is not none or @contracts.row(pair) is not none)
  }

  @offers.all_with_key(it => it.party, name).keys().size > 0
    or @contracts.all_with_key(it => it.party, name).keys().size > 0
}

fn State.are_networks(self, pair: Pair) -> Bool {
  pair.0 != pair.1 and @networks.has(pair.0) and @networks.has(pair.1)
}
