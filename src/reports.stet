// What happened on a past night. Like a real exchange's looking glass, this is open to every
// player.
import error
import json { Json }
import server/http { Request, SignedIn }
import server/verbs { Verbs }
import ./congestion { Lane }
import ./reasons { Option }
import ./routing { Routes }
import ./state { database, Name, Night, State }
import ./topology { Role, opposite }
import ./traffic { Exchange, Layout }

pub fn add_routes(edit router: http.Router<Text>) {
  router.read("GET /nights/:night", summary)
  router.read("GET /nights/:night/links/:network", links)
  router.read("GET /nights/:night/routes/:from", list_routes)
  router.read("GET /nights/:night/routes/:from/:to", explain_route)
}

// `wanted` is a night's number, or "last".
fn find_night(state: State, wanted: Str) -> (Int, Night) {
  number = if wanted == "last" { state.last_night } else { error.found(wanted.to_int()) }
  (number, state.nights.get(number) else fail error.not_found("that night hasn't been run"))
}

fn find_member(layout: Layout, name: Str) -> Size {
  layout.members.find_where(member => member.name == name)
    else fail error.not_found("that network wasn't at the exchange on that night")
}

// One direction of a link. `to_is` says what `to` is to `from`.
data LaneView is Json {
  from: Text,
  to: Text,
  to_is: Role,
  capacity_gb: Int,
  offered_gb: Int,
  carried_gb: Int,
  is_crowded: Bool,
}

fn lane_view(layout: Layout, from: Size, to: Size, to_is: Role, lane: Lane) -> LaneView {
  LaneView {
    from: layout.members[from].name,
    to: layout.members[to].name,
    to_is,
    capacity_gb: lane.capacity_gb,
    offered_gb: lane.offered_gb,
    carried_gb: lane.carried_gb,
    is_crowded: lane.is_crowded(),
  }
}

// The lane that was offered the most for its capacity is first.
fn lane_views(night: Night) -> List<LaneView> {
  var views = List<LaneView>()
  for at, link in night.layout.links {
    (forward, back) = traffic.lanes_of(at)
    views.push(lane_view(night.layout, link.first, link.second, link.role, night.lanes[forward]))
    views.push(
      lane_view(night.layout, link.second, link.first, opposite(link.role), night.lanes[back])
    )
  }

  views.sort_by(view => -F64(view.offered_gb) / F64(view.capacity_gb))
  views
}

data Summary is Json { night: Int, ran_at: Moment, networks: List<Text>, crowded: List<LaneView> }

fn summary(_: SignedIn<Text>, request: Request, night: Str) -> Summary {
  database.read(request, state => {
    (number, found) = find_night(state, night)
    Summary {
      night: number,
      ran_at: found.ran_at,
      networks: found.layout.members.map(member => member.name),
      crowded: lane_views(found).filter(view => view.is_crowded),
    }
  })
}

data Links is Json { night: Int, links: List<LaneView> }

fn links(_: SignedIn<Text>, request: Request, night: Str, network: Name) -> Links {
  database.read(request, state => {
    (number, found) = find_night(state, night)
    _ = find_member(found.layout, network)
    Links {
      night: number,
      links: lane_views(found).filter(view => view.from == network or view.to == network),
    }
  })
}

// `path` is empty if there was no route. `why` explains the first choice on it.
data RouteView is Json { to: Text, path: List<Text>, wanted_gb: Int, delivered_gb: Int, why: Text }

fn route_view(night: Night, exchange: Exchange, routes: Routes, origin: Size) -> RouteView {
  proved require identical(routes.routers, exchange.routers)

  var view = RouteView {
    to: exchange.members[routes.destination].name,
    path: [],
    wanted_gb: exchange.wanted_gb(origin, routes.destination),
    delivered_gb: 0,
    why: reasons.choice(exchange.members, routes, origin).why,
  }

  if routes.path_from(origin) is some(path) {
    view.path = path.map(network => exchange.members[network].name)
    view.delivered_gb = exchange.flow_along(path).delivered_gb(night.lanes)
  }

  view
}

data RouteList is Json { night: Int, routes: List<RouteView> }

fn list_routes(_: SignedIn<Text>, request: Request, night: Str, from: Name) -> RouteList {
  database.read(request, state => {
    (number, found) = find_night(state, night)
    (exchange, origin) = (Exchange(found.layout), find_member(found.layout, from))
    var views = List<RouteView>()
    for destination in 0..exchange.members.size {
      if destination == origin { continue }
      views.push(route_view(found, exchange, routing.spread(exchange.routers, destination), origin))
    }

    RouteList { night: number, routes: views }
  })
}

// One network's part in a route. `paid_by` has its customers on either side of it, and is empty at
// the origin, whose traffic is its own. `link` is none if it had no route.
data Step is Json {
  network: Text,
  why: Text,
  paid_by: List<Text>,
  link: LaneView?,
  options: List<Option>,
}

fn steps(night: Night, exchange: Exchange, routes: Routes, origin: Size) -> List<Step> {
  proved require identical(routes.routers, exchange.routers)

  path = routes.path_from(origin) else return [bare_step(exchange, routes, origin)]
  flow = exchange.flow_along(path)
  List.filled_by(flow.lanes.size, at => {
    (network, next) = (path[at], path[at + 1])
    sides: List<Size> = if at == 0 { [] } else { [path[at - 1], next] }
    payers = sides.filter(side => exchange.routers.topology.role(network, side) == some(:customer))
    role =
      exchange.routers.topology.role(network, next) else panic("each step of a path is over a link")
    Step {
      ..bare_step(exchange, routes, network),
      paid_by: payers.map(payer => exchange.members[payer].name),
      link: lane_view(night.layout, network, next, role, night.lanes[flow.lanes[at]]),
    }
  })
}

fn bare_step(exchange: Exchange, routes: Routes, network: Size) -> Step {
  choice = reasons.choice(exchange.members, routes, network)
  Step {
    network: exchange.members[network].name,
    why: choice.why,
    paid_by: [],
    link: none,
    options: choice.options,
  }
}

data Explanation is Json { night: Int, route: RouteView, steps: List<Step> }

fn explain_route(
  _: SignedIn<Text>,
  request: Request,
  night: Str,
  from: Name,
  to: Name,
) -> Explanation {
  if from == to { fail error.bad_request("a network needs no route to itself") }
  database.read(request, state => {
    (number, found) = find_night(state, night)
    (exchange, origin) = (Exchange(found.layout), find_member(found.layout, from))
    routes = routing.spread(exchange.routers, find_member(found.layout, to))
    Explanation {
      night: number,
      route: route_view(found, exchange, routes, origin),
      steps: steps(found, exchange, routes, origin),
    }
  })
}
