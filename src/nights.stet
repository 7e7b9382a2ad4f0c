// Running each night on a schedule, and telling players what the next one holds.
import json { Json }
import tasks
import server/http { Anyone }
import server/rules
import server/saved_state { Tx }
import server/verbs { Verbs }
import ./access { Player }
import ./billing
import ./kinds { Kind }
import ./numbering { Roster, is_same_policy, numbered }
import ./policy { Policy }
import ./schedule { Plan }
import ./state { database, max_networks, Name, Night, Pair, State, Statement }
import ./terms { Price, Terms }
import ./traffic { Layout, Link, Member, Traffic }

// Everyone sends twice as much on every seventh night, so spare capacity is worth something.
fn rush_factor(night: Int) -> Size {
  if night % 7 == 0 { 2 } else { 1 }
}

pub fn add_routes(edit router: http.Router<Text>) {
  router.read("GET /exchange", describe)
  router.background(keep_time)
}

// An empty exchange's night is put off, so it's never overdue.
pub fn is_overdue() -> Bool { schedule.next_night(database.state()).at + 5m < Clock.now() }

// If a change fails, the router logs that and starts this again, within a minute.
fn keep_time() {
  // The first releases didn't record when the day began.
  if database.state().day_began is none and database.state().networks.size() > 0 {
    database.change(rules.no_caller(), (state, tx) => {
      state.day_began = state.nights.get(state.last_night)?.ran_at else tx.now
    })
  }

  loop {
    plan = schedule.next_night(database.state())
    time_left = plan.at - Clock.now()
    if time_left <= 0s or plan.moved_to != database.state().night_moved_to {
      database.change(rules.no_caller(), (state, tx) => follow(edit state, edit tx, plan))
    } else if tasks.sleep(min(time_left, schedule.check_every)) is not :woke {
      return
    }
  }
}

// The plan may be out of date by the time that this change has its turn.
fn follow(edit state: State, edit tx: Tx, plan: Plan) {
  claim if state.last_night != old state.last_night {
    state.last_night == plan.night and plan.at <= old tx.now
  }

  if plan.night != state.last_night + 1 { return }
  if plan.at <= tx.now { run(edit state, edit tx) } else { state.night_moved_to = plan.moved_to }
}

// The whole night is one change, so a crash can't leave some networks billed and others not.
fn run(edit state: State, edit tx: Tx) {
  claim if (old state).networks.size() > 0 {
    state.last_night == old state.last_night + 1
      and state.nights.row(state.last_night) is some(saved)
      and is_survey_of(
        old state,
        state.last_night,
        name => set_policy(old state, name),
        saved.layout,
      )
      and {
        sent = traffic.send(saved.layout)
        sent.runs_on(saved.layout)
          and saved.lanes == sent.lanes
          and every at in 0..saved.layout.members.size {
            is_billed(old state, state, saved.layout, sent, at)
          }
      }
  }

  if state.networks.size() == 0 { return }
  state.day_began = tx.now
  state.night_moved_to = none
  spec before = state
  night = state.last_night + 1
  (layout, prices) = survey(state, night, name => state.policies.get(name) else Policy {})
  sent = traffic.send(layout)

  state.last_night = night
  for at, bill in billing.bills(layout, prices, sent) {
    invariant every i in 0..at { is_billed(before, state, layout, sent, i) }
    invariant every i in at..layout.members.size {
      state.networks.row(layout.members[i].name) == before.networks.row(layout.members[i].name)
    }

    name = layout.members[at].name
    var network = state.networks.get(name) else panic("each member is a network")
    network.balance_cents += bill.profit_cents()
    state.statements.insert((network.seniority, night), Statement {
      bill,
      balance_cents: network.balance_cents,
    })

    state.networks.put(name, network)
  }

  state.nights.insert(night, Night { ran_at: tx.now, layout, lanes: sent.lanes })
  tx.log_after_commit(
    "ran night {night}, with {layout.members.size} networks and {layout.links.size} links"
  )
}

// This member has a bill for the night, at its contracts' prices, and its balance has moved by
// that.
spec fn is_billed(before: State, after: State, layout: Layout, sent: Traffic, at: Int) -> Bool {
  layout.members.get(at) is some(member)
    and before.networks.row(member.name) is some(earlier)
    and after.networks.row(member.name) is some(later)
    and after.statements.row((earlier.seniority, after.last_night)) is some(statement)
    and statement.bill.is_due(layout, agreed_prices(before), sent.lanes, at)
    and sent.usage.get(at) == some(statement.bill.usage)
    and later.balance_cents == statement.balance_cents
    and later.balance_cents == earlier.balance_cents + billing.exact_profit_cents(statement.bill)
}

spec fn set_policy(state: State, name: Str) -> Policy<Name> {
  state.policies.row(name) else Policy {}
}

// The next night's number, and the player's bill if it were run now with these policies.
pub fn forecast(
  state: State,
  player: Player,
  policies: Map<Text, Policy<Name>>,
) -> (Int, Statement) {
  claim result.0 == state.last_night + 1
  claim state.networks.row(player.name) is some(own)
    and result.1.balance_cents == own.balance_cents + billing.exact_profit_cents(result.1.bill)

  // It's the player's own bill, by the same rules as in `run`.
  claim any surveyed: Layout {
    is_survey_of(state, result.0, name => policies.get(name) else Policy {}, surveyed) and {
      sent = traffic.send(surveyed)
      any own in 0..surveyed.members.size {
        surveyed.members[own].name == player.name
          and result.1.bill.is_due(surveyed, agreed_prices(state), sent.lanes, own)
          and sent.usage.get(own) == some(result.1.bill.usage)
      }
    }
  }

  night = state.last_night + 1
  (layout, prices) = survey(state, night, name => policies.get(name) else Policy {})
  at = layout.members.find_where(member => member.name == player.name)
    else panic("each network is a member")
  bill = billing.bills(layout, prices, traffic.send(layout))[at]
  network = state.networks.get(player.name) else panic("a player has a network")
  (night, Statement { bill, balance_cents: network.balance_cents + bill.profit_cents() })
}

// Returns the exchange as it stands, with these policies, and the price of each of its links.
fn survey(state: State, night: Int, policy_of: fn(Str) -> Policy<Name>) -> (Layout, List<Price>) {
  claim is_survey_of(state, night, policy_of, result.0) and result.1 == agreed_prices(state)
  claim if state.is_valid() { result.0.has_no_twins() }

  roster = Roster(state)
  members = roster.names.map(name => {
    kind = state.networks.get(name)?.kind else panic("a roster only has networks")
    policy = numbered(policy_of(name), roster)
    Member { name, sends_gb: kind.sends_gb * rush_factor(night), appetite: kind.appetite, policy }
  })

  contracts = state.contracts.all().to_list()
  links = contracts.map((((from, to), contract)) => Link {
    first: roster.number(from),
    second: roster.number(to),
    role: contract.terms.deal.partner_role,
    capacity_gb: contract.terms.capacity_gb,
  })

  (Layout { members, links }, contracts.map(((_, contract)) => contract.terms.cents_per_gb))
}

spec fn agreed_prices(state: State) -> [Price] {
  state.contracts.entries().map(((_, contract)) => contract.terms.cents_per_gb)
}

// The layout has a member for each network, with its policy, and a link for each contract, and no
// others.
spec fn is_survey_of(
  state: State,
  night: Int,
  policy_of: fn(Str) -> Policy<Name>,
  layout: Layout,
) -> Bool {
  are_members_of(state, night, layout.members)
    and (every member in layout.members {
      is_same_policy(policy_of(member.name), member.policy, layout.members.map(it => it.name))
    })
    and layout.links.size == state.contracts.entries().size
    and every at, (pair, contract) in state.contracts.entries() {
      is_link_for(pair, contract.terms, layout.members, layout.links[at])
    }
}

// Each network is listed once, with the oldest first.
spec fn are_members_of(state: State, night: Int, members: [Member]) -> Bool {
  (every name: Text {
    state.networks.row(name) is none or any member in members { member.name == name }
  })
    and (every i in 0..members.size {
      every j in 0..i { members[i].name != members[j].name }
    })
    and every at, member in members {
      state.networks.row(member.name) is some(network)
        and member.appetite == network.kind.appetite
        and member.sends_gb == network.kind.sends_gb * (if night % 7 == 0 { 2 } else { 1 })
        and (at == 0
          or (state.networks.row(members[at - 1].name) is some(older)
            and older.seniority <= network.seniority))
    }
}

spec fn is_link_for(pair: Pair, terms: Terms, members: [Member], link: Link) -> Bool {
  members.get(link.first)?.name == some(pair.0)
    and members.get(link.second)?.name == some(pair.1)
    and link.capacity_gb == terms.capacity_gb
    and (terms.deal, link.role) is (:buy_transit, :provider)
      | (:sell_transit, :customer)
      | (:peer, :peer)
}

data KindView is Json { kind: Kind, sends_gb: Int, appetite: Int, ports_gb: Int }
data NextNight is Json { night: Int, at: Moment, is_rush: Bool }

data ExchangeView is Json {
  networks: Int,
  max_networks: Int,
  next_night: NextNight,
  subscriber_cents_per_gb: Int,
  kinds: List<KindView>,
}

fn describe(_: Anyone) -> ExchangeView {
  state = database.state()
  Plan { night, at, .. } = schedule.next_night(state)
  ExchangeView {
    networks: state.networks.size(),
    max_networks,
    next_night: NextNight { night, at, is_rush: rush_factor(night) > 1 },
    subscriber_cents_per_gb: billing.subscriber_cents_per_gb,
    kinds: Kind.all.map(kind => KindView {
      kind,
      sends_gb: kind.sends_gb,
      appetite: kind.appetite,
      ports_gb: kind.ports_gb,
    }),
  }
}
