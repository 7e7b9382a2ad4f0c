// What goes when a link is reset, or a network closes.
part of state

// Resets both parties' settings for their link, and drops their pins via each other.
pub fn State.reset_link(edit self, pair: Pair) {
  _ = @policies.update(pair.0, policy => policy.forget_link(pair.1))
  _ = @policies.update(pair.1, policy => policy.forget_link(pair.0))
}

// Removes a network's policy, and all that the others say of it.
fn State.remove_from_policies(edit self, name: Str) {
  @policies.remove(name)
  for other in @policies.all().keys() {
    _ = @policies.update(other, policy => {
      policy.forget_link(name)
      policy.pins.retain(pin => pin.to != name)
    })
  }
}

// Closes this account's network, if it has one, and leaves past nights as they were.
pub fn State.close_network_of(edit self, owner: Str) {
  // A new table won't compile until it's listed here.
  State {
    networks: _,
    networks_founded: _,
    used_codes: _,
    offers: _,
    contracts: _,
    policies: _,
    last_night: _,
    day_began: _,
    night_moved_to: _,
    nights: _,
    statements: _,
  } = self

  (name, _) = @networks.find(it => it.owner, owner) else return
  @remove_from_policies(name)
  spec before = self
  offers = @offers.all_with_key(it => it.party, name).keys()
  for done, pair in offers {
    invariant every i in 0..done { @offers.row(offers[i]) is none }
    invariant every other: Pair {
      @offers.row(other) is none or before.offers.row(other) is not none
    }

    @offers.remove(pair)
  }

  contracts = @contracts.all_with_key(it => it.party, name).keys()
  for done, pair in contracts {
    invariant every i in 0..done { @contracts.row(contracts[i]) is none }
    invariant every other: Pair {
      @contracts.row(other) is none or before.contracts.row(other) is not none
    }

    invariant every other: Text {
      used_gb(@contracts, other) <= used_gb(before.contracts, other)
    }

    @contracts.remove(pair)
  }

  prove every pair: Pair {
    if is_party(name, pair) { @offers.row(pair) is none }
  }

  prove every pair: Pair {
    if is_party(name, pair) { @contracts.row(pair) is none }
  }

  prove used_gb(@contracts, name) == 0
  @networks.remove(name)
}
