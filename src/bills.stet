// A player's bills, and the forecast of their next one.
import error
import json { Json }
import server/http { Request, SignedIn }
import server/verbs { Verbs }
import ./access { Player }
import ./billing { Charge }
import ./forecasts
import ./state { database, State, Statement }

pub fn add_routes(edit router: http.Router<Text>) {
  router.read("GET /bills", list)
  router.read("GET /forecast", forecast)
}

data ChargeView is Json { partner: Text, gb: Int, cents_per_gb: Int, cents: Int }

fn charge_view(partner: Str, charge: Charge) -> ChargeView {
  ChargeView { partner, gb: charge.gb, cents_per_gb: charge.cents_per_gb, cents: charge.cents }
}

data BillView is Json {
  night: Int,
  delivered_gb: Int,
  lost_to_crowding_gb: Int,
  without_route_gb: Int,
  subscriber_cents: Int,
  transit_sold: List<ChargeView>,
  transit_bought: List<ChargeView>,
  profit_cents: Int,
  balance_cents: Int,
}

fn view(night: Int, statement: Statement) -> BillView {
  bill = statement.bill
  BillView {
    night,
    delivered_gb: bill.usage.delivered_gb,
    lost_to_crowding_gb: bill.usage.lost_to_crowding_gb,
    without_route_gb: bill.usage.without_route_gb,
    subscriber_cents: bill.subscriber_cents,
    transit_sold: bill.transit_sold.map(charge => charge_view(charge.customer, charge)),
    transit_bought: bill.transit_bought.map(charge => charge_view(charge.provider, charge)),
    profit_cents: bill.profit_cents(),
    balance_cents: statement.balance_cents,
  }
}

type PageSize = Int where 1 <= it <= 100
data Wanted is http.Query { from: Text = "", limit: PageSize = 7 }

data BillPage { bills: List<BillView>, next: Text? }
BillPage is Json { writes_null = true }

fn list(caller: SignedIn<Text>, request: Request, wanted: Wanted) -> BillPage {
  database.read(request, state => {
    player = access.player(state, caller.id)
    rows = access.statements(state, player, page_start(state, player, wanted.from)).reversed()
    page = rows.page("", wanted.limit, ((_, night), statement) => view(night, statement))

    // A network is billed on every night since its founding.
    next = if page.next is none { none } else { page.items.last().map(bill => "{bill.night - 1}") }
    BillPage { bills: page.items, next }
  })
}

// A cursor is the night that its page starts with, and never the newest. The store's own cursors
// won't do, since it takes one that's mistyped for the first page's.
fn page_start(state: State, player: Player, from: Str) -> Int {
  if from == "" { return state.last_night }
  if from.to_int() is some(night)
      and from == "{night}"
      and night < state.last_night
      and access.has_bill(state, player, night) {
    return night
  }

  fail error.bad_request("from has to be the next that a page of your bills gave")
}

fn forecast(caller: SignedIn<Text>, request: Request) -> BillView {
  database.read(request, state => {
    player = access.player(state, caller.id)
    (night, statement) = forecasts.forecast(state, player, access.known_policies(state, player))
    view(night, statement)
  })
}
