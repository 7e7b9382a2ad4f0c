// Steps that read what the server shows, and check it.
import json { Json }
import server/scenarios { Reply, TestClient, anonymous }
import ../reasons
import ./server { pass_night }

pub fn is_refused(reply: Reply, status: Int, code: Str) -> Bool {
  reply.status() == status and reply.text_at("error") == code
}

// ## The next night

pub data Announced is Json { night: Int, at: Moment }
pub data ExchangeShown is Json { networks: Int, next_night: Announced }

pub fn exchange_shown(client: TestClient) -> ExchangeShown {
  json.decode<ExchangeShown>(client.get("/exchange").body)
}

pub fn announced() -> Announced { exchange_shown(anonymous()).next_night }

// ## Bills and forecasts

pub data Billed is Json { night: Int, balance_cents: Int }

pub data BillsShown is Json { bills: List<Billed>, next: Text? }

pub fn bills_shown(client: TestClient, query: Str) -> BillsShown {
  json.decode<BillsShown>(client.get("/bills?{query}").body)
}

pub fn profits(clients: [TestClient]) -> List<Int> {
  clients.map(client => client.get("/bills").int_at("bills.0.profit_cents"))
}

pub data Line is Json { partner: Text, gb: Int, cents_per_gb: Int, cents: Int }

pub fn lines_at(bill: json.Node, field: Str) -> List<Line> {
  bill.at(field).decode<List<Line>>().sorted_by(line => line.partner[..])
}

// The GB that the player is forecast to sell to this customer.
pub fn sold_to(client: TestClient, customer: Str) -> Int? {
  lines_at(json.parse(client.get("/forecast").body).root(), "transit_sold")
    .first_where(line => line.partner == customer)?.gb
}

// Runs a night, after which each of these players' bills has to be just what they were forecast.
pub fn check_forecasts(clients: [TestClient]) {
  forecasts = clients.map(client => client.get("/forecast").body)
  pass_night()
  for at, client in clients {
    expect client.get("/bills?limit=1").body.starts_with(`{"bills":[` + forecasts[at] + "]")
  }
}

// ## Reports

// What each network delivered to each of the others, in the order that they were founded.
pub fn deliveries(client: TestClient, night: Int) -> List<List<Int>> {
  names = json.decode<List<Text>>(client.get("/nights/{night}").json_at("networks"))
  names.map(name => {
    reply = client.get("/nights/{night}/routes/{name}")
    List.filled_by(names.size - 1, at => reply.int_at("routes.{at}.delivered_gb"))
  })
}

pub data Load is Json { from: Text, to: Text, offered_gb: Int, carried_gb: Int, is_crowded: Bool }

// Each crowded link, with what it carried.
pub fn crowded(client: TestClient, night: Int) -> List<Text> {
  json.decode<List<Load>>(client.get("/nights/{night}").json_at("crowded"))
    .map(load => "{load.from} to {load.to}: {load.carried_gb}")
}

pub fn route(client: TestClient, from: Str, to: Str, night: Str = "last") -> Reply {
  client.get("/nights/{night}/routes/{from}/{to}")
}

pub fn path_of(explained: Reply) -> Text {
  json.decode<List<Text>>(explained.json_at("route.path")).join(" ")
}

// Each neighbor of the network at this step of the path, and its verdict.
pub fn verdicts(explained: Reply, step: Int = 0) -> List<Text> {
  json.decode<List<reasons.Option>>(explained.json_at("steps.{step}.options"))
    .map(option => "{option.neighbor} {option.verdict}")
}

// ## Every route

// The path of every GET route, with these values for its inputs in every way that they fit.
pub fn readable_paths(values: [Text]) -> List<Text> {
  scenarios.served_routes()
    .filter(((method, _)) => method == "GET")
    .flat_map(((_, pattern)) => scenarios.fill_in_path(pattern, values))
}

// What every GET route says of `dear_cheap_home_and_flix`, and of night 1 and the last night.
pub fn read_everything(client: TestClient) -> List<Text> {
  readable_paths(["dear", "cheap", "home", "flix", "1", "last"]).map(path => client.get(path).body)
}
