// Topologies and policies for tests.
import ./loops
import ./policy { Pin, Policy, Settings }
import ./topology { Role, Topology }

pub const layout_size = 6
pub type Number = Int where 0 <= it < layout_size

// Two networks, and what the second is to the first.
pub type Relation = (Number, Number, Role)

// A link that would close a provider loop is left out, as it is in the game.
pub fn layout(links: [Relation]) -> Topology {
  var topology = Topology(layout_size)
  for (a, b, role) in links {
    if a != b { _ = loops.link(edit topology, a, b, role) }
  }

  topology
}

// Every two networks are usually linked, so that there are several routes to choose from.
pub fn mesh(roles: [Role?]) -> List<Relation> {
  var links = List<Relation>()
  for a in 0..layout_size {
    for b in 0..a {
      if roles[a * (a - 1) / 2 + b] is some(role) { links.push((a, b, role)) }
    }
  }

  links
}

// One network's settings for a partner, or its pin to a destination via a partner.
pub type Steer =
  | prefer(Number, Number, policy.Preference)
  | prepend(Number, Number, policy.Prepend)
  | hide(Number, Number)
  | pin(Number, Number, Number)

// Each network's policy after these steps. What the game would refuse is left out.
pub fn policies(networks: Topology, steps: [Steer]) -> List<Policy<Size>> {
  var made = List.filled(networks.size(), Policy<Size> {})
  for step in steps {
    match step {
      :prefer(me, partner, value) =>
        adjust(networks, edit made, me, partner, link => link.preference = value)
      :prepend(me, partner, value) =>
        adjust(networks, edit made, me, partner, link => link.prepend = value)
      :hide(me, partner) => if networks.role(me, partner) != some(:customer) {
        adjust(networks, edit made, me, partner, link => link.hide = true)
      }
      :pin(me, to, via) => if to != me and networks.role(me, via) is not none {
        made[me].pins.retain(pin => pin.to != to)
        made[me].pins.push(Pin { to, via })
      }
    }
  }

  made
}

fn adjust(
  networks: Topology,
  edit made: List<Policy<Size>>,
  me: Size,
  partner: Size,
  change: fn(edit Settings<Size>),
) {
  if networks.role(me, partner) is none { return }
  var link = made[me].settings(partner)
  change(edit link)
  made[me].links.retain(other => other.partner != partner)
  made[me].links.push(link)
}
