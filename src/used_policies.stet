// How the networks steer, as far as anyone may know. This goes by the last night's copies of their
// policies, and never reads the ones that stand, which are private until a night has used them.
import ./policy { Pin, Policy, Settings }
import ./state { Name, State }
import ./traffic { Layout, Link }

// The policies that the last night used, by name, less what has been reset or has closed since.
pub fn still_in_force(state: State) -> Map<Text, Policy<Name>> {
  var policies = Map<Text, Policy<Name>>()
  night = state.nights.get(state.last_night) else return policies
  members = night.layout.members
  has_stayed = members.map(member => was_there(state, member.name))

  var lasting = Set<(Size, Size)>()
  for link in night.layout.links {
    if has_stayed[link.first]
        and has_stayed[link.second]
        and has_lasted(state, night.layout, link) {
      lasting.add((link.first, link.second))
      lasting.add((link.second, link.first))
    }
  }

  for at, member in members {
    if not has_stayed[at] { continue }
    links = member.policy.links.filter(link => lasting.has((at, link.partner)))
    pins = member.policy.pins.filter(pin => lasting.has((at, pin.via)) and has_stayed[pin.to])
    policies[member.name] = named(Policy { links, pins }, night.layout)
  }

  policies
}

// Whether the network that has this name now was there on the last night. A night keeps only names,
// which pass to new owners, but it bills each network by its seniority.
fn was_there(state: State, name: Str) -> Bool {
  state.networks.get(name) is some(network)
    and state.statements.has((network.seniority, state.last_night))
}

// Whether one of the last night's links has stood ever since, in the same roles. A link that an
// older release made has no first night, so the roles are compared too.
fn has_lasted(state: State, layout: Layout, link: Link) -> Bool {
  (first, second) = (layout.members[link.first].name[..], layout.members[link.second].name[..])
  state.contract_between(first, second) is some((_, contract))
    and contract.first_night <= state.last_night
    and state.role(first, second) == some(link.role)
}

fn named(policy: Policy<Size>, layout: Layout) -> Policy<Name> {
  Policy {
    links: policy.links.map(link => Settings<Name> {
      partner: layout.members[link.partner].name,
      preference: link.preference,
      prepend: link.prepend,
      hide: link.hide,
    }),
    pins: policy.pins.map(pin => Pin<Name> {
      to: layout.members[pin.to].name,
      via: layout.members[pin.via].name,
    }),
  }
}
