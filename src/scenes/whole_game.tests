// Whole games, played on both the server and a plain model.
import graph
import json
import server/scenarios { TestClient }
import ../kinds { Kind }
import ../model
import ../policy { Pin, Policy, Preference, Prepend, Settings }
import ../terms { Capacity, Deal }
import ../topology { Role, opposite }
import ../traffic { Layout, Link, Member }
import ./players { accept, offer, player, policy_json, settings_json }
import ./replies { Line, is_refused, lines_at }
import ./server { pass_night, restart, with_server }

type Seat = Int where 0 <= it < 4

// Three of the largest links would overfill a network that isn't a carrier.
table Width | gb: Capacity {
  narrow    | 4_000
  wide      | 30_000
  widest    | 60_000
}

// New settings for one of a player's links, and perhaps a pin via it.
data Tweak {
  partner: Seat,
  preference: Preference = 100,
  prepend: Prepend = 0,
  hide: Bool = false,
  pin: Seat? = none,
}

type Move = sign(Seat, Seat, Deal, Width) | end(Seat, Seat) | tweak(Seat, Tweak) | night | restart
type Moves = List<Move> where it.size <= 16

// In the model, a contract is its link and its price.
type Signed = List<(Link, Int)>

const seat_kinds: [Kind; 4] = [:access, :content, :carrier, :access]

fn without_link(signed: Signed, a: Seat, b: Seat) -> Signed {
  signed.filter(((link, _)) => [link.first, link.second].sorted() != [a, b].sorted())
}

// Returns the code of the refusal that these contracts call for, if any.
fn refusal_of(signed: Signed) -> Text? {
  purchases = signed.filter_map(((link, _)) => purchase(link))
  if graph.dependency_order([0, 1, 2, 3], purchases) is :cycle(_) { return "provider_loop" }
  for seat, kind in seat_kinds {
    own = signed.filter(((link, _)) => link.first == seat or link.second == seat)
    if own.sum(((link, _)) => link.capacity_gb) > kind.ports_gb { return "no_ports" }
  }

  none
}

// The customer and the provider.
fn purchase(link: Link) -> (Int, Int)? {
  match link.role {
    :provider => (link.first, link.second)
    :customer => (link.second, link.first)
    :peer => none
  }
}

// What `partner` is to `seat`.
fn role_in(signed: Signed, seat: Size, partner: Size) -> Role? {
  for (link, _) in signed {
    if link.first == seat and link.second == partner { return link.role }
    if link.first == partner and link.second == seat { return opposite(link.role) }
  }

  none
}

// The policy as it's shown, with these contracts.
fn shown_policy(signed: Signed, seat: Seat, own: Policy<Size>) -> Text {
  partners = [0, 1, 2, 3].filter(partner => role_in(signed, seat, partner) is not none)
  seat_policy_json(Policy {
    links: partners.map(partner => model.settings(own, partner)),
    pins: own.pins.sorted_by(pin => pin.to),
  })
}

fn seat_policy_json(own: Policy<Size>) -> Text {
  links = own.links.map(
    link => settings_json("n{link.partner}", link.preference, link.prepend, link.hide)
  )
  pins = own.pins.map(pin => json.object().put("to", "n{pin.to}").put("via", "n{pin.via}").finish())
  policy_json(links, pins.join(","))
}

// Sends the policy with this tweak, and keeps it unless it should be refused.
fn try_tweak(client: TestClient, signed: Signed, seat: Seat, edit own: Policy<Size>, tweak: Tweak) {
  Tweak { partner, preference, prepend, hide, pin } = tweak
  var wanted = Policy<Size> {
    links: own.links.filter(link => link.partner != partner),
    pins: own.pins.filter(earlier => pin != earlier.to),
  }

  wanted.links.push(Settings { partner, preference, prepend, hide })
  if pin is some(to) { wanted.pins.push(Pin { to, via: partner }) }
  status = match role_in(signed, seat, partner) {
    _ if pin == seat => 400
    none => 404
    some(:customer) if hide => 409
    some(_) => 200
  }

  expect client.put("/policy", seat_policy_json(wanted)).status() == status
  if status == 200 { own = wanted }
}

fn model_night(signed: Signed, policies: [Policy<Size>], night: Int) -> model.Outcome {
  members = List.filled_by(4, seat => Member {
    name: "n{seat}",
    sends_gb: seat_kinds[seat].sends_gb * if night % 7 == 0 { 2 } else { 1 },
    appetite: seat_kinds[seat].appetite,
    policy: policies[seat],
  })

  model.night(Layout { members, links: signed.map(((link, _)) => link) })
}

// Compares a bill or a forecast with the model's, and returns the profit.
fn check_bill(
  bill: json.Node,
  signed: Signed,
  expected: model.Outcome,
  seat: Size,
  night: Int,
) -> Int {
  var bought = List<Line>(), sold = List<Line>()
  for (link, cents_per_gb) in signed {
    (customer, provider) = purchase(link) else continue
    gb = expected.lanes[(link.first, link.second)].carried_gb
      + expected.lanes[(link.second, link.first)].carried_gb
    line = Line { partner: "n{provider}", gb, cents_per_gb, cents: gb * cents_per_gb }
    if seat == customer { bought.push(line) }
    if seat == provider { sold.push(Line { ..line, partner: "n{customer}" }) }
  }

  usage = expected.usage[seat]
  expect bill.at("night").int() == night and bill.at("delivered_gb").int() == usage.delivered_gb
  expect bill.at("lost_to_crowding_gb").int() == usage.lost_to_crowding_gb
  expect bill.at("without_route_gb").int() == usage.without_route_gb
  expect lines_at(bill, "transit_bought") == bought.sorted_by(line => line.partner[..])
  expect lines_at(bill, "transit_sold") == sold.sorted_by(line => line.partner[..])
  10 * usage.delivered_gb + sold.sum(line => line.cents) - bought.sum(line => line.cents)
}

// Compares everyone's last bill and paths with the model's, and returns their profits.
fn check_night(
  clients: [TestClient],
  signed: Signed,
  policies: [Policy<Size>],
  night: Int,
) -> List<Int> {
  expected = model_night(signed, policies, night)
  List.filled_by(4, seat => {
    for to in 0..4 {
      if to == seat { continue }
      shown = clients[seat].get("/nights/last/routes/n{seat}/n{to}").json_at("route.path")
      expect shown == json.encode(expected.paths[to][seat].map(at => "n{at}"))
    }

    page = json.parse(clients[seat].get("/bills?limit=1").body)
    check_bill(page.at("bills").item(0), signed, expected, seat, night)
  })
}

// Drops what the policies say of each link whose roles aren't what they were `earlier`.
fn reset_changed(edit policies: List<Policy<Size>>, earlier: Signed, signed: Signed) {
  for seat, edit own in policies {
    own.links.retain(
      link => role_in(signed, seat, link.partner) == role_in(earlier, seat, link.partner)
    )
    own.pins.retain(pin => role_in(signed, seat, pin.via) == role_in(earlier, seat, pin.via))
  }
}

fn play(moves: [Move]) {
  clients = List.filled_by(4, seat => player("n{seat}", seat_kinds[seat].name))
  var signed = Signed(), balances = List.filled(4, 0), night = 0
  var policies = List.filled(4, Policy<Size> {}), used = copy policies
  for turn, move in moves + [:night] {
    earlier = signed
    match move {
      :sign(a, b, deal, width) => {
        if a == b { continue }
        price = if deal is :peer { 0 } else { turn + 1 }
        link = Link { first: a, second: b, role: deal.partner_role, capacity_gb: width.gb }
        wanted = without_link(signed, a, b) + [(link, price)]
        offered = offer(clients[a], "n{b}", deal.name, price, width.gb)
        if refusal_of(wanted) is some(code) {
          expect is_refused(offered, 409, code)
        } else {
          expect accept(clients[b], offered).status() == 201
          signed = wanted
        }
      }
      :end(a, b) => {
        left = without_link(signed, a, b)
        expect clients[a].delete("/contracts/n{b}").status()
          == if left == signed { 404 } else { 204 }
        signed = left
      }
      :tweak(seat, tweak) => try_tweak(clients[seat], signed, seat, edit policies[seat], tweak)
      :night => {
        pass_night()
        night += 1
        used = copy policies
        for seat, profit in check_night(clients, signed, policies, night) {
          balances[seat] += profit
        }
      }
      :restart => restart()
    }

    expect clients.map(client => client.get("/me").int_at("balance_cents")) == balances
    reset_changed(edit policies, earlier, signed)
    reset_changed(edit used, earlier, signed)
    for seat, own in policies {
      expect clients[seat].get("/policy").body == shown_policy(signed, seat, own)

      known = List.filled_by(4, other => if other == seat { own } else { used[other] })
      forecast = json.parse(clients[seat].get("/forecast").body)
      profit =
        check_bill(forecast.root(), signed, model_night(signed, known, night + 1), seat, night + 1)
      expect forecast.at("profit_cents").int() == profit
      expect forecast.at("balance_cents").int() == balances[seat] + profit
    }
  }
}

test "contracts, policies, paths, forecasts, bills and balances are those of a plain model" (
  moves: Moves,
) with scenarios {
  set_time_limit(120s)
  with_server(() => play(moves))
}

test "a game with refusals, a reversal and a rush agrees with the plain model" with scenarios {
  opening: List<Move> = [
    :sign(0, 2, :buy_transit, :widest),
    :sign(0, 1, :sell_transit, :widest),
    :sign(3, 0, :peer, :narrow),
    :sign(2, 1, :buy_transit, :wide),
    :sign(3, 2, :buy_transit, :wide),
    :night,
    :sign(0, 1, :buy_transit, :narrow),
    :sign(1, 2, :peer, :wide),
    :restart,
    :end(2, 0),
    :sign(1, 3, :sell_transit, :wide),
  ]

  with_server(() => play(opening + List.filled(6, Move.night)))
}

test "a game in which everyone is linked and steers agrees with the plain model" (
  tweaks: [(Seat, Tweak); 12],
  later: [Move; 4],
) with scenarios {
  set_time_limit(120s)
  opening: List<Move> = [
    :sign(0, 1, :buy_transit, :wide),
    :sign(0, 2, :buy_transit, :narrow),
    :sign(0, 3, :buy_transit, :wide),
    :sign(1, 2, :buy_transit, :wide),
    :sign(3, 1, :sell_transit, :narrow),
    :sign(2, 3, :peer, :wide),
  ]

  steering = tweaks.map(((seat, tweak)) => Move.tweak(seat, tweak))
  with_server(() => play(opening + steering + [:night] + later[..]))
}
