// Running each night on a schedule, and telling players what the next one holds.
import json { Json }
import settings
import server/http { Anyone, Request }
import server/jobs
import server/saved_state { Tx }
import server/verbs { Verbs }
import ./billing
import ./kinds { Kind }
import ./state { database, max_networks, Night, State, Statement }
import ./terms { Price }
import ./traffic { Layout, Link, Member }

// A night is run at each multiple of `period` since 1970, so 24h is midnight UTC.
pub data Schedule { period: Duration }

pub fn Schedule.from_settings() -> Schedule {
  period = settings.duration("NIGHT_EVERY") else 24h
  if not 1s <= period <= 24h {
    fail settings.invalid("NIGHT_EVERY", "it has to be from 1s to 24h")
  }

  Schedule { period }
}

fn Schedule.next_after(self, now: Moment) -> Moment {
  Moment.from_ms((now.ms().floor_div(@period.ms()) + 1) * @period.ms())
}

// Everyone sends twice as much on every seventh night, so spare capacity is worth something.
fn rush_factor(night: Int) -> Size {
  if night % 7 == 0 { 2 } else { 1 }
}

pub fn add_routes(edit router: http.Router<Text>) {
  router.read("GET /exchange", describe)
  router.background(() => jobs.every(database, "night", settings.Given<Schedule>.get().period, run))
}

// The whole night is one change, so a crash can't leave some networks billed and others not.
fn run(edit state: State, edit tx: Tx) {
  if state.networks.size() == 0 { return }
  state.last_night += 1
  night = state.last_night

  (layout, prices) = survey(state, night)
  sent = traffic.send(layout)
  for at, bill in billing.bills(layout, prices, sent) {
    name = layout.members[at].name
    var network = state.networks.get(name) else panic("each member is a network")
    network.balance_cents += bill.profit_cents()
    state.statements.insert((network.seniority, night), Statement {
      bill,
      balance_cents: network.balance_cents,
    })

    state.networks.put(name, network)
  }

  state.nights.insert(night, Night { ran_at: tx.now, layout, lanes: sent.lanes })
  tx.log_after_commit(
    "ran night {night}, with {layout.members.size} networks and {layout.links.size} links"
  )
}

// Returns the exchange as it stands, and the price of each of its links.
fn survey(state: State, night: Int) -> (Layout, List<Price>) {
  roster = state.roster()
  members = roster.names.map(name => {
    kind = state.networks.get(name)?.kind else panic("a roster only has networks")
    Member { name, sends_gb: kind.sends_gb * rush_factor(night), appetite: kind.appetite }
  })

  contracts = state.contracts.all().to_list()
  links = contracts.map((((from, to), contract)) => Link {
    first: roster.number(from),
    second: roster.number(to),
    role: contract.terms.deal.partner_role,
    capacity_gb: contract.terms.capacity_gb,
  })

  (Layout { members, links }, contracts.map(((_, contract)) => contract.terms.cents_per_gb))
}

data KindView is Json { kind: Kind, sends_gb: Int, appetite: Int, ports_gb: Int }
data NextNight is Json { night: Int, at: Moment, is_rush: Bool }

data ExchangeView is Json {
  networks: Int,
  max_networks: Int,
  next_night: NextNight,
  subscriber_cents_per_gb: Int,
  kinds: List<KindView>,
}

fn describe(_: Anyone, request: Request) -> ExchangeView {
  at = settings.Given<Schedule>.get().next_after(Clock.now())
  database.read(request, state => {
    night = state.last_night + 1
    ExchangeView {
      networks: state.networks.size(),
      max_networks,
      next_night: NextNight { night, at, is_rush: rush_factor(night) > 1 },
      subscriber_cents_per_gb: billing.subscriber_cents_per_gb,
      kinds: Kind.all.map(kind => KindView {
        kind,
        sends_gb: kind.sends_gb,
        appetite: kind.appetite,
        ports_gb: kind.ports_gb,
      }),
    }
  })
}
