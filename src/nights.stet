// Running each night when it's due, and telling whether one is overdue.
import tasks
import server/http
import server/rules
import server/saved_state { Tx }
import ./billing
import ./policy { Policy }
import ./schedule { Plan }
import ./state { database, Name, Night, State, Statement }
import ./survey { agreed_prices, is_survey_of, survey }
import ./traffic { Layout, Traffic }

pub fn add_routes(edit router: http.Router<Text>) { router.background(keep_time) }

// An empty exchange's night is put off, so it's never overdue.
pub fn is_overdue() -> Bool { schedule.next_night(database.state()).at + 5m < Clock.now() }

// If a change fails, the router logs that and starts this again, within a minute.
fn keep_time() {
  // The first releases didn't record when the day began.
  if database.state().day_began is none and database.state().networks.size() > 0 {
    database.change(rules.no_caller(), (state, tx) => {
      state.day_began = state.nights.get(state.last_night)?.ran_at else tx.now
    })
  }

  loop {
    plan = schedule.next_night(database.state())
    time_left = plan.at - Clock.now()
    if time_left <= 0s or plan.moved_to != database.state().night_moved_to {
      database.change(rules.no_caller(), (state, tx) => follow(edit state, edit tx, plan))
    } else if tasks.sleep(min(time_left, schedule.check_every)) is not :woke {
      return
    }
  }
}

// The plan may be out of date by the time that this change has its turn.
fn follow(edit state: State, edit tx: Tx, plan: Plan) {
  claim if state.last_night != old state.last_night {
    state.last_night == plan.night and plan.at <= old tx.now
  }

  if plan.night != state.last_night + 1 { return }
  if plan.at <= tx.now { run(edit state, edit tx) } else { state.night_moved_to = plan.moved_to }
}

// The whole night is one change, so a crash can't leave some networks billed and others not.
fn run(edit state: State, edit tx: Tx) {
  claim if (old state).networks.size() > 0 {
    state.last_night == old state.last_night + 1
      and state.nights.row(state.last_night) is some(saved)
      and is_survey_of(
        old state,
        state.last_night,
        name => set_policy(old state, name),
        saved.layout,
      )
      and {
        sent = traffic.send(saved.layout)
        sent.runs_on(saved.layout)
          and saved.lanes == sent.lanes
          and every at in 0..saved.layout.members.size {
            is_billed(old state, state, saved.layout, sent, at)
          }
      }
  }

  if state.networks.size() == 0 { return }
  state.day_began = tx.now
  state.night_moved_to = none
  spec before = state
  night = state.last_night + 1
  (layout, prices) = survey(state, night, name => state.policies.get(name) else Policy {})
  sent = traffic.send(layout)

  state.last_night = night
  for at, bill in billing.bills(layout, prices, sent) {
    invariant every i in 0..at { is_billed(before, state, layout, sent, i) }
    invariant every i in at..layout.members.size {
      state.networks.row(layout.members[i].name) == before.networks.row(layout.members[i].name)
    }

    name = layout.members[at].name
    var network = state.networks.get(name) else panic("each member is a network")
    network.balance_cents += bill.profit_cents()
    state.statements.insert((network.seniority, night), Statement {
      bill,
      balance_cents: network.balance_cents,
    })

    state.networks.put(name, network)
  }

  state.nights.insert(night, Night { ran_at: tx.now, layout, lanes: sent.lanes })
  tx.log_after_commit(
    "ran night {night}, with {layout.members.size} networks and {layout.links.size} links"
  )
}

// This member has a bill for the night, at its contracts' prices, and its balance has moved by
// that.
spec fn is_billed(before: State, after: State, layout: Layout, sent: Traffic, at: Int) -> Bool {
  layout.members.get(at) is some(member)
    and before.networks.row(member.name) is some(earlier)
    and after.networks.row(member.name) is some(later)
    and after.statements.row((earlier.seniority, after.last_night)) is some(statement)
    and statement.bill.is_due(layout, agreed_prices(before), sent.lanes, at)
    and sent.usage.get(at) == some(statement.bill.usage)
    and later.balance_cents == statement.balance_cents
    and later.balance_cents == earlier.balance_cents + billing.exact_profit_cents(statement.bill)
}

spec fn set_policy(state: State, name: Str) -> Policy<Name> {
  state.policies.row(name) else Policy {}
}
