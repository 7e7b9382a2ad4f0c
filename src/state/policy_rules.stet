// The rules on policies.
part of state

// These are only guarded. A proof starts from any stored rows, and `State.is_valid` says nothing of
// policies, so it can't rule out one that already names a stranger. Nor does any claim say how
// signing or closing edits them.
inline fn keep_policy_rules(before: State, after: State, edit tx: Tx) {
  State { networks, contracts, policies, .. } = after

  set_by_owner = policies.all_changes(before.policies, (name, _, _) => {
    (actor, _) = before.networks.find(it => it.owner, tx.user_id) else return false
    actor == name or after.has_only_lost(before, name, actor)
  })

  tx.guard_rule("only its owner sets a policy", set_by_owner)

  are_allowed = policies.all_changes(before.policies, (name, _, now) => {
    not before.is_run_by(name, tx.user_id) or after.allows(name, now else return true)
  })

  tx.guard_rule(
    "a policy only names partners and other networks, and hides from no customer",
    are_allowed,
  )

  links_are_reset = contracts.all_changes(before.contracts, ((from, to), _, _) => {
    after.role(from, to) == before.role(from, to)
      or not (after.steers_link(from, to) or after.steers_link(to, from))
  })

  tx.guard_rule("a link is reset when it ends or its roles change", links_are_reset)

  is_forgotten = networks.all_changes(before.networks, (name, _, now) => {
    now is not none or not (policies.has(name) or after.is_pinned_to(name))
  })

  tx.guard_rule("a closed network leaves no policy, and no pin to it", is_forgotten)
}

// The policy has lost just what `other` took away, by changing their roles or by closing.
fn State.has_only_lost(self, before: State, name: Str, other: Str) -> Bool {
  earlier = before.policies.get(name) else return false
  (is_reset, has_closed) =
    (@role(name, other) != before.role(name, other), not @networks.has(other))
  @policies.get(name) == some(Policy {
    links: earlier.links.filter(link => not (is_reset and link.partner == other)),
    pins: earlier.pins.filter(
      pin => not (is_reset and pin.via == other) and not (has_closed and pin.to == other)
    ),
  })
}

fn State.steers_link(self, name: Str, partner: Str) -> Bool {
  @policies.get(name) is some(policy)
    and (policy.links.any(link => link.partner == partner)
      or policy.pins.any(pin => pin.via == partner))
}

fn State.is_pinned_to(self, name: Str) -> Bool {
  @policies.all().values().any(policy => policy.pins.any(pin => pin.to == name))
}
