// Runs the built server with a full exchange: first as one chain of providers, which has the
// longest paths, and then with a contract between every two networks, which has the most crowded
// links, and then with everyone steering all that they can. It prints how long each part takes.
import exec
import json { Json }
import settings
import system
import tasks
import web

const size = 200

data Joined is Json { token: Text }
data Offered is Json { id: Text }
data Charge is Json { cents: Int }

data Bill is Json {
  night: Int,
  transit_bought: List<Charge>,
  transit_sold: List<Charge>,
  without_route_gb: Int,
  profit_cents: Int,
}

data Bills is Json { bills: List<Bill> }
data Route is Json { path: List<Text> }
data Explanation is Json { route: Route }
data Load is Json { capacity_gb: Int, carried_gb: Int }
data Summary is Json { crowded: List<Load> }
data Settings is Json { partner: Text, preference: Int, prepend: Int, hide: Bool }
data Pin is Json { to: Text, via: Text }
data Policy is Json { links: List<Settings>, pins: List<Pin> }
data NextNight is Json { night: Int }
data Exchange is Json { next_night: NextNight }

fn code(number: Int) -> Text { number.zero_pad(64) }

// Starts the server, and waits until it says that it's ready.
fn start(is_fast: Bool) -> exec.Child {
  program = settings.program("PROGRAM") else panic("PROGRAM isn't set")
  options = exec.Start {
    output: :pipe,
    overrides: exec.any_environment(),
    settings: [
      exec.EnvVar { name: "NIGHT_EVERY", value: if is_fast { "3s" } else { "24h" } },
      exec.EnvVar {
        name: "INVITATIONS",
        value: system.any_setting(List.filled_by(size, code).join(",")),
      },
    ],
  }

  :started(server) = exec.start(program, options) else panic("the server didn't start")
  if Exec.stream(server, :output)?.next() is none { panic("the server didn't start") }
  server
}

fn sign_up(number: Int) -> web.Client {
  url = settings.url("URL") else panic("URL isn't set")
  var api = web.Client { site: web.site(url) }
  login = json.object().put("name", "player{number}").put("password", "a long password")
  api.auth = web.bearer_from_secret(api.post_json<Joined>("/join", login.finish()).token, url)
  api
}

// Returns the reply's status.
fn found(api: web.Client, number: Int) -> Int {
  body =
    json.object().put("name", "n{number}").put("kind", "carrier").put("invitation", code(number))
  api.send("/networks", web.Request { method: "POST", body: :json(body.finish()) }).status()
    else panic("the server didn't answer")
}

fn agree(
  players: [web.Client],
  proposer: Int,
  partner: Int,
  deal: Str,
  price: Int,
  gb: Int = 3_000,
) {
  terms = json.object().put("deal", deal).put("cents_per_gb", price).put("capacity_gb", gb)
  body = json.object().put("to", "n{partner}").object("terms", terms)
  id = players[proposer].post_json<Offered>("/offers", body.finish()).id
  _ = players[partner].post("/offers/{id}/accept", :json("\{}"))
}

// Sets every link, hides from every peer, and pins every other network.
fn steer(api: web.Client, number: Int) {
  var policy = Policy { links: [], pins: [] }
  for other in 0..size {
    if other == number { continue }
    policy.links.push(Settings {
      partner: "n{other}",
      preference: (number * other) % 1_001,
      prepend: (number + other) % 6,
      hide: (number - other).abs() > 1,
    })

    policy.pins.push(Pin {
      to: "n{other}",
      via: "n{(number + 1 + (7 * other) % (size - 1)) % size}",
    })
  }

  _ = api.request("/policy", web.Request { method: "PUT", body: :json(json.encode(policy)) })
}

// A reply gets three tries to come within its limit, since other tests share the machine.
fn time_within<E>(limit: Duration, what: Str, fetch: fn() fails E) {
  for _ in 0..3 {
    started = Clock.monotonic()
    timed(what, fetch)
    if Clock.monotonic() - started < limit { return }
  }

  panic("a reply takes too long")
}

fn time_report<E>(what: Str, fetch: fn() fails E) { time_within(1s, what, fetch) }

fn timed<E>(what: Str, work: fn() fails E) {
  started = Clock.monotonic()
  work()
  Console.print("{what}: {(Clock.monotonic() - started).ms()} ms")
}

// Kills the server, so that a night has to be run from what's on the disk.
fn pass_night(edit server: exec.Child, api: web.Client) {
  night = api.get_json<Exchange>("/exchange").next_night.night
  _ = exec.stop(server, :kill, 0s)
  server = start(true)
  deadline = Clock.monotonic() + 60s
  while api.get_json<Exchange>("/exchange").next_night.night == night {
    if Clock.monotonic() > deadline { panic("no night was run") }
    _ = tasks.sleep(100ms)
  }

  if exec.stop(server, :term, 30s) is not :exited(0) { panic("the server didn't stop cleanly") }
  server = start(false)
}

fn check_night(players: [web.Client], longest_path: Int) {
  var net_cents = 0
  for api in players {
    bill = copy api.get_json<Bills>("/bills?limit=1").bills[0]
    if bill.without_route_gb != 0 { panic("a network is out of reach") }
    net_cents += bill.transit_sold.sum(it => it.cents) - bill.transit_bought.sum(it => it.cents)
  }

  if net_cents != 0 { panic("transit charges don't match incomes") }
  api = players[0]
  time_within(2s, "a forecast", () => { _ = api.get("/forecast") })
  timed("standings", () => { _ = api.get("/networks") })
  time_report("crowded links", () => {
    crowded = api.get_json<Summary>("/nights/last").crowded
    if crowded.is_empty() { panic("no link is crowded") }
    if crowded.any(load => load.carried_gb > load.capacity_gb) {
      panic("a link carries more than its capacity")
    }
  })

  time_report("one network's links", () => { _ = api.get("/nights/last/links/n0") })
  time_report("one network's routes", () => { _ = api.get("/nights/last/routes/n0") })
  time_report("one explanation", () => {
    route = api.get_json<Explanation>("/nights/last/routes/n0/n{size - 1}").route
    if route.path.size != longest_path { panic("the path is wrong") }
  })
}

// Runs a night on which nobody has moved, so a forecast has to be the bill.
fn check_forecast(edit server: exec.Child, api: web.Client) {
  forecast = api.get_json<Bill>("/forecast")
  pass_night(edit server, api)
  if not api.get_json<Bills>("/bills").bills.has(forecast) { panic("a forecast isn't the bill") }
}

fn main() {
  var server = start(false)
  players = tasks.map_index(size + 1, 2, sign_up)
  for number, api in players {
    expected = if number < size { 201 } else { 409 }
    if found(api, number) != expected { panic("the exchange doesn't hold exactly {size} networks") }
  }

  for number in 1..size { agree(players, number - 1, number, "buy_transit", 10_000) }
  pass_night(edit server, players[0])
  check_night(players[..size], size)

  timed("peering everyone else", () => {
    _ = tasks.map_index(size, 32, one => {
      // Each network wants to send 50 GB to each other.
      for other in one + 2..size {
        agree(players, one, other, "peer", 0, 1 + (one + other) % 60)
      }
    })
  })

  timed("a transit contract", () => agree(players, 0, 1, "buy_transit", 1))
  pass_night(edit server, players[0])
  check_night(players[..size], 2)

  // Only its customer hears of the top network, so the way there is the whole chain again.
  timed("everyone's policy", () => {
    for number in 0..size { steer(players[number], number) }
  })

  pass_night(edit server, players[0])
  check_night(players[..size], size)
  check_forecast(edit server, players[size / 2])
  timed("closing a network", () => {
    password = json.object().put("password", "a long password").finish()
    _ = players[1].request("/me", web.Request { method: "DELETE", body: :json(password) })
  })

  if players[0].get_json<Policy>("/policy").pins.any(pin => pin.to == "n1" or pin.via == "n1") {
    panic("a pin outlasted its network")
  }

  _ = exec.stop(server, :kill, 0s)
}
