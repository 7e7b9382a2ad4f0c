// The store and the players know networks by name, while a topology and a night know them by
// number. This converts between the two.
import ./policy { Pin, Policy, Settings }
import ./state { Name, State }
import ./traffic { Layout }

// The networks, numbered from 0 as a Topology has them, with the oldest first.
pub type Roster { pub readonly names: List<Text>, numbers: Map<Text, Size> }
  claim every name, number in @numbers { @names.get(number) == some(name) }
  claim every number, name in @names { @numbers.get(name) == some(number) }

pub fn Roster.new(state: State) -> Roster {
  claim every name: Text {
    result.names.has(name) == (state.networks.row(name) is not none)
  }

  claim every i in 1..result.names.size {
    state.networks.row(result.names[i - 1]) is some(older)
      and state.networks.row(result.names[i]) is some(younger)
      and older.seniority <= younger.seniority
  }

  rows = state.networks.all().to_list()
  prove every i in 0..rows.size {
    every j in 0..i { rows[i].0 != rows[j].0 }
  }

  oldest_first = rows.sorted_by(((_, network)) => network.seniority)
  proof permutation_distinct(oldest_first, state.networks.entries(), row => row.0)
  names = oldest_first.map(((name, _)) => name)

  var numbers = Map<Text, Size>()
  for number, name in names { numbers[name] = number }
  Roster { names, numbers }
}

pub fn Roster.number(self, name: Str) -> Size {
  claim result < @names.size and @names[result] == name

  @numbers.get(name) else panic("offers, contracts and policies only name networks")
}

// A stored policy, as a night keeps it.
pub fn numbered(policy: Policy<Name>, roster: Roster) -> Policy<Size> {
  claim is_same_policy(policy, result, roster.names)

  Policy {
    links: policy.links.map(link => Settings {
      partner: roster.number(link.partner),
      preference: link.preference,
      prepend: link.prepend,
      hide: link.hide,
    }),
    pins: policy.pins.map(pin => Pin { to: roster.number(pin.to), via: roster.number(pin.via) }),
  }
}

// Undoes `numbered`, for a policy that this layout has.
pub fn named(policy: Policy<Size>, layout: Layout) -> Policy<Name> {
  claim is_same_policy(result, policy, layout.members.map(member => member.name))

  Policy {
    links: policy.links.map(link => Settings<Name> {
      partner: layout.members[link.partner].name,
      preference: link.preference,
      prepend: link.prepend,
      hide: link.hide,
    }),
    pins: policy.pins.map(pin => Pin<Name> {
      to: layout.members[pin.to].name,
      via: layout.members[pin.via].name,
    }),
  }
}

// `kept` says just what `set` does, with each name replaced by its position.
pub spec fn is_same_policy(set: Policy<Name>, kept: Policy<Size>, names: [Text]) -> Bool {
  kept.links.size == set.links.size
    and kept.pins.size == set.pins.size
    and (every at, link in kept.links {
      names.get(link.partner) == some(set.links[at].partner)
        and link.preference == set.links[at].preference
        and link.prepend == set.links[at].prepend
        and link.hide == set.links[at].hide
    })
    and every at, pin in kept.pins {
      names.get(pin.to) == some(set.pins[at].to) and names.get(pin.via) == some(set.pins[at].via)
    }
}
