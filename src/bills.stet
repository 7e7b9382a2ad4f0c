// A player's bills, and the forecast of their next one.
import json { Json }
import server/http { Request, SignedIn }
import server/verbs { Verbs }
import ./access
import ./bill_pages
import ./billing { Charge }
import ./forecasts
import ./state { database, Statement }

pub fn add_routes(edit router: http.Router<Text>) {
  router.read("GET /bills", list)
  router.read("GET /forecast", forecast)
}

data ChargeView is Json { partner: Text, gb: Int, cents_per_gb: Int, cents: Int }

fn charge_view(partner: Str, charge: Charge) -> ChargeView {
  ChargeView { partner, gb: charge.gb, cents_per_gb: charge.cents_per_gb, cents: charge.cents }
}

data BillView is Json {
  night: Int,
  delivered_gb: Int,
  lost_to_crowding_gb: Int,
  without_route_gb: Int,
  subscriber_cents: Int,
  transit_sold: List<ChargeView>,
  transit_bought: List<ChargeView>,
  profit_cents: Int,
  balance_cents: Int,
}

fn view(night: Int, statement: Statement) -> BillView {
  bill = statement.bill
  BillView {
    night,
    delivered_gb: bill.usage.delivered_gb,
    lost_to_crowding_gb: bill.usage.lost_to_crowding_gb,
    without_route_gb: bill.usage.without_route_gb,
    subscriber_cents: bill.subscriber_cents,
    transit_sold: bill.transit_sold.map(charge => charge_view(charge.customer, charge)),
    transit_bought: bill.transit_bought.map(charge => charge_view(charge.provider, charge)),
    profit_cents: bill.profit_cents(),
    balance_cents: statement.balance_cents,
  }
}

type PageSize = Int where 1 <= it <= 100
data Wanted is http.Query { from: Text = "", limit: PageSize = 7 }

data BillPage { bills: List<BillView>, next: Text? }
BillPage is Json { writes_null = true }

fn list(caller: SignedIn<Text>, request: Request, wanted: Wanted) -> BillPage {
  database.read(request, state => {
    player = access.player(state, caller.id)
    page = bill_pages.page(state, player, wanted.from, wanted.limit, view)
    BillPage { bills: page.items, next: page.next }
  })
}

fn forecast(caller: SignedIn<Text>, request: Request) -> BillView {
  database.read(request, state => {
    player = access.player(state, caller.id)
    (night, statement) = forecasts.forecast(state, player, access.known_policies(state, player))
    view(night, statement)
  })
}
