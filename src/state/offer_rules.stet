// The rules on offers.
part of state

inline fn keep_offer_rules(before: State, after: State, edit tx: Tx) {
  State { offers, contracts, .. } = after

  offers_are_genuine = offers.all_changes(before.offers, ((from, to), _, now) => {
    before.is_run_by(from, tx.user_id) or (now is none and before.is_run_by(to, tx.user_id))
  })

  kept_offers_are_genuine =
    tx.keeps_rule("only its sender makes an offer, and only a party drops it", offers_are_genuine)
  proved require kept_offers_are_genuine

  // Otherwise a player could be bound by terms that they'd moved on from.
  one_offer = offers.all_changes(before.offers, ((from, to), _, now) => {
    now is none or not offers.has((to, from))
  })

  kept_one_offer = tx.keeps_rule("two networks have at most one offer open", one_offer)
  proved require kept_one_offer

  is_used_up =
    contracts.all_changes(before.contracts, (pair, _, now) => now is none or not offers.has(pair))
  kept_is_used_up = tx.keeps_rule("an offer is used up when it's accepted", is_used_up)
  proved require kept_is_used_up

  // An offer is accepted by its id, so the id has to stand for the terms that were seen. This is
  // only guarded, since a proof doesn't know that a new id was never used before.
  ids_fix_terms = offers.all_changes(before.offers, (pair, _, now) => {
    offer = now else return true
    (earlier_pair, earlier) = before.offers.find(it => it.id, offer.id) else return true
    earlier_pair == pair and earlier.terms == offer.terms
  })

  tx.guard_rule("an offer's terms never change under the same id", ids_fix_terms)
}
