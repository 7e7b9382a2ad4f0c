// Turning the stored networks and contracts into the layout that a night, or a forecast, runs on.
import ./numbering { Roster, is_same_policy, numbered }
import ./policy { Policy }
import ./state { Name, Pair, State }
import ./terms { Price, Terms }
import ./traffic { Layout, Link, Member }

// Everyone sends twice as much on every seventh night, so spare capacity is worth something.
pub fn rush_factor(night: Int) -> Size {
  if night % 7 == 0 { 2 } else { 1 }
}

// Returns the exchange as it stands, with these policies, and the price of each of its links.
pub fn survey(
  state: State,
  night: Int,
  policy_of: fn(Str) -> Policy<Name>,
) -> (Layout, List<Price>) {
  claim is_survey_of(state, night, policy_of, result.0) and result.1 == agreed_prices(state)
  claim if state.is_valid() { result.0.has_no_twins() }

  roster = Roster(state)
  members = roster.names.map(name => {
    kind = state.networks.get(name)?.kind else panic("a roster only has networks")
    policy = numbered(policy_of(name), roster)
    Member { name, sends_gb: kind.sends_gb * rush_factor(night), appetite: kind.appetite, policy }
  })

  contracts = state.contracts.all().to_list()
  links = contracts.map((((from, to), contract)) => Link {
    first: roster.number(from),
    second: roster.number(to),
    role: contract.terms.deal.partner_role,
    capacity_gb: contract.terms.capacity_gb,
  })

  (Layout { members, links }, contracts.map(((_, contract)) => contract.terms.cents_per_gb))
}

pub spec fn agreed_prices(state: State) -> [Price] {
  state.contracts.entries().map(((_, contract)) => contract.terms.cents_per_gb)
}

// The layout has a member for each network, with its policy, and a link for each contract, and no
// others.
pub spec fn is_survey_of(
  state: State,
  night: Int,
  policy_of: fn(Str) -> Policy<Name>,
  layout: Layout,
) -> Bool {
  are_members_of(state, night, layout.members)
    and (every member in layout.members {
      is_same_policy(policy_of(member.name), member.policy, layout.members.map(it => it.name))
    })
    and layout.links.size == state.contracts.entries().size
    and every at, (pair, contract) in state.contracts.entries() {
      is_link_for(pair, contract.terms, layout.members, layout.links[at])
    }
}

// Each network is listed once, with the oldest first.
spec fn are_members_of(state: State, night: Int, members: [Member]) -> Bool {
  (every name: Text {
    state.networks.row(name) is none or any member in members { member.name == name }
  })
    and (every i in 0..members.size {
      every j in 0..i { members[i].name != members[j].name }
    })
    and every at, member in members {
      state.networks.row(member.name) is some(network)
        and member.appetite == network.kind.appetite
        and member.sends_gb == network.kind.sends_gb * (if night % 7 == 0 { 2 } else { 1 })
        and (at == 0
          or (state.networks.row(members[at - 1].name) is some(older)
            and older.seniority <= network.seniority))
    }
}

spec fn is_link_for(pair: Pair, terms: Terms, members: [Member], link: Link) -> Bool {
  members.get(link.first)?.name == some(pair.0)
    and members.get(link.second)?.name == some(pair.1)
    and link.capacity_gb == terms.capacity_gb
    and (terms.deal, link.role) is (:buy_transit, :provider)
      | (:sell_transit, :customer)
      | (:peer, :peer)
}
