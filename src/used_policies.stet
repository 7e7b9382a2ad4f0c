// How the networks steer, as far as anyone may know. This goes by the last night's copies of their
// policies, and never reads the ones that stand, which are private until a night has used them.
import ./numbering { named }
import ./policy { Policy }
import ./state { Name, State }
import ./traffic { Layout, Link }

// The policies that the last night used, by name, less what has been reset or has closed since.
pub fn still_in_force(state: State) -> Map<Text, Policy<Name>> {
  claim every name, kept in result { is_left_over(state, name, kept) }

  var policies = Map<Text, Policy<Name>>()
  night = state.nights.get(state.last_night) else return policies
  members = night.layout.members
  has_stayed = members.map(member => was_there(state, member.name))
  lasting = lasting_links(state, night.layout, has_stayed)
  for at, member in members {
    invariant every name, kept in policies { is_left_over(state, name, kept) }

    if not has_stayed[at] { continue }
    links = member.policy.links.filter(link => lasting.has((at, link.partner)))
    pins = member.policy.pins.filter(pin => lasting.has((at, pin.via)) and has_stayed[pin.to])
    left = named(Policy { links, pins }, night.layout)
    prove was_there_spec(state, member.name)
    prove every link in left.links { has_stood(state, member.name, link.partner) }
    prove every pin in left.pins { has_stood(state, member.name, pin.via) }
    prove every pin in left.pins { was_there_spec(state, pin.to) }
    prove is_part_of(left, member.policy, night.layout)
    prove is_left_over(state, member.name, left)
    policies[member.name] = left
  }

  policies
}

// The last night used all of this for the same network. None of it is for a link that has been
// reset since, or a pin to a network that has closed, even if its name has a new owner.
pub spec fn is_left_over(state: State, name: Str, kept: Policy<Name>) -> Bool {
  state.nights.row(state.last_night) is some(night)
    and was_there_spec(state, name)
    and (every link in kept.links { has_stood(state, name, link.partner) })
    and (every pin in kept.pins {
      has_stood(state, name, pin.via) and was_there_spec(state, pin.to)
    })
    and any member in night.layout.members {
      member.name == name and is_part_of(kept, member.policy, night.layout)
    }
}

spec fn is_part_of(kept: Policy<Name>, used: Policy<Size>, layout: Layout) -> Bool {
  (every link in kept.links {
    any was in used.links {
      layout.members.get(was.partner)?.name == some(link.partner)
        and link.preference == was.preference
        and link.prepend == was.prepend
        and link.hide == was.hide
    }
  })
    and every pin in kept.pins {
      any was in used.pins {
        layout.members.get(was.to)?.name == some(pin.to)
          and layout.members.get(was.via)?.name == some(pin.via)
      }
    }
}

spec fn has_stood(state: State, name: Str, partner: Str) -> Bool {
  (state.contracts.row((name, partner)) is some(ours) and ours.first_night <= state.last_night)
    or (state.contracts.row((partner, name)) is some(theirs)
      and theirs.first_night <= state.last_night)
}

// Whether the network that has this name now was there on the last night. A night keeps only names,
// which pass to new owners, but it bills each network by its seniority.
fn was_there(state: State, name: Str) -> Bool {
  claim result == was_there_spec(state, name)

  state.networks.get(name) is some(network)
    and state.statements.has((network.seniority, state.last_night))
}

// `was_there` for claims, which can only read a table on disk by `row`.
spec fn was_there_spec(state: State, name: Str) -> Bool {
  state.networks.row(name) is some(network)
    and state.statements.row((network.seniority, state.last_night)) is not none
}

// The ends of each link that has lasted between networks that have stayed, both ways around.
fn lasting_links(state: State, layout: Layout, has_stayed: [Bool]) -> Set<(Size, Size)> {
  claim every ends in result {
    layout.members.get(ends.0) is some(one)
      and layout.members.get(ends.1) is some(other)
      and has_stood(state, one.name, other.name)
  }

  var lasting = Set<(Size, Size)>()
  for link in layout.links {
    if has_stayed[link.first] and has_stayed[link.second] and has_lasted(state, layout, link) {
      lasting.add((link.first, link.second))
      lasting.add((link.second, link.first))
    }
  }

  lasting
}

// Whether one of the last night's links has stood ever since, in the same roles. A link that an
// older release made has no first night, so the roles are compared too.
fn has_lasted(state: State, layout: Layout, link: Link) -> Bool {
  (first, second) = (layout.members[link.first].name[..], layout.members[link.second].name[..])
  state.contract_between(first, second) is some((_, contract))
    and contract.first_night <= state.last_night
    and state.role(first, second) == some(link.role)
}
