// Running a night: sending its traffic, billing every network, and saving what happened.
import server/saved_state { Tx }
import ./billing
import ./policy { Policy }
import ./state { Name, Night, State, Statement }
import ./survey { agreed_prices, is_survey_of, survey }
import ./traffic { Layout, Traffic }

// The whole night is one change, so a crash can't leave some networks billed and others not.
pub fn run(edit state: State, edit tx: Tx) {
  claim state.last_night == old state.last_night + 1
    and state.nights.row(state.last_night) is some(saved)
    and is_survey_of(old state, state.last_night, name => set_policy(old state, name), saved.layout)
    and {
      sent = traffic.send(saved.layout)
      sent.runs_on(saved.layout)
        and saved.lanes == sent.lanes
        and every at in 0..saved.layout.members.size {
          is_billed(old state, state, saved.layout, sent, at)
        }
    }

  spec before = state
  night = state.last_night + 1
  (layout, prices) = survey(state, night, name => state.policies.get(name) else Policy {})
  sent = traffic.send(layout)

  state.last_night = night
  for at, bill in billing.bills(layout, prices, sent) {
    invariant every i in 0..at { is_billed(before, state, layout, sent, i) }
    invariant every i in at..layout.members.size {
      state.networks.row(layout.members[i].name) == before.networks.row(layout.members[i].name)
    }

    name = layout.members[at].name
    var network = state.networks.get(name) else panic("each member is a network")
    network.balance_cents += bill.profit_cents()
    state.statements.insert((network.seniority, night), Statement {
      bill,
      balance_cents: network.balance_cents,
    })

    state.networks.put(name, network)
  }

  state.nights.insert(night, Night { ran_at: tx.now, layout, lanes: sent.lanes })
  tx.log_after_commit(
    "ran night {night}, with {layout.members.size} networks and {layout.links.size} links"
  )
}

// This member has a bill for the night, at its contracts' prices, and its balance has moved by
// that.
spec fn is_billed(before: State, after: State, layout: Layout, sent: Traffic, at: Int) -> Bool {
  layout.members.get(at) is some(member)
    and before.networks.row(member.name) is some(earlier)
    and after.networks.row(member.name) is some(later)
    and after.statements.row((earlier.seniority, after.last_night)) is some(statement)
    and statement.bill.is_due(layout, agreed_prices(before), sent.lanes, at)
    and sent.usage.get(at) == some(statement.bill.usage)
    and later.balance_cents == statement.balance_cents
    and later.balance_cents == earlier.balance_cents + billing.exact_profit_cents(statement.bill)
}

spec fn set_policy(state: State, name: Str) -> Policy<Name> {
  state.policies.row(name) else Policy {}
}
