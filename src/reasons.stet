// Why a network chose the route that it did, and not one through each of its other neighbors.
import json { Json }
import ./routing { Route, Routes }
import ./topology { Role }
import ./traffic { Member }

// What became of the way through one neighbor, from the best outcome to the worst.
pub type Verdict =
  | chosen
  | younger
  | longer
  | less_preferred
  | not_announced
  | leads_back
  | no_route

pub Verdict is Json

pub data Option is Json { neighbor: Text, role: Role, verdict: Verdict, reason: Text }

// `why` compares the chosen route with the next best.
pub data Choice { why: Text, options: List<Option> }

pub fn choice(members: [Member], routes: Routes, network: Size) -> Choice {
  require network != routes.destination

  name = members[network].name
  var judged = List<(Option, Route?)>()
  for neighbor, member in members {
    role = routes.routers.topology.role(network, neighbor) else continue
    (verdict, reason) = judge(routes, network, neighbor, name, member.name)
    option = Option { neighbor: member.name, role, verdict, reason }
    judged.push((option, heard_from(routes, network, neighbor)))
  }

  judged.sort_by(((option, heard)) => place(option.verdict, heard))
  options = judged.map(((option, _)) => option)
  Choice { why: summarize(name, members[routes.destination].name, options), options }
}

fn heard_from(routes: Routes, network: Size, neighbor: Size) -> Route? {
  routing.announcement(
    routes.routers,
    routes.destination,
    neighbor,
    try routes.chosen[neighbor],
    network,
  )
}

// Of two routes that lost for the same reason, the better one comes first.
fn place(verdict: Verdict, heard: Route?) -> (Int, Int, Int) {
  route = heard else return (Int(verdict), 0, 0)
  (Int(verdict), route.source.rank, route.hops)
}

fn judge(routes: Routes, network: Size, neighbor: Size, name: Str, other: Str) -> (Verdict, Text) {
  theirs = routes.chosen[neighbor] else return (:no_route, "{other} has no route")
  if routes.path_from(neighbor) is some(path) and path.has(network) {
    return (:leads_back, "{other}'s own path goes through {name}")
  }

  heard = heard_from(routes, network, neighbor)
    else return (
      :not_announced,
      "{other} has a route from a {theirs.source}, but only shares that with its customers, since nobody would pay it to carry {name}'s traffic",
    )

  chosen = routes.chosen[network] else panic("a network that hears a route has one")
  if heard == chosen {
    return (:chosen, "{other} announced a route of {hops(heard)}")
  }

  if heard.source != chosen.source {
    return (:less_preferred, "{other} is a {heard.source}, and a {chosen.source} comes first")
  }

  if heard.hops != chosen.hops {
    return (:longer, "the way through {other} takes {hops(heard)} instead of {chosen.hops}")
  }

  (:younger, "the way through {other} is just as good, but a tie goes to the older network")
}

fn hops(route: Route) -> Text { route.hops.with_noun("hop", "hops") }

// The best option is first.
fn summarize(name: Str, destination: Str, options: [Option]) -> Text {
  best = options.first() else return "{name} has no contracts, so it can't reach anyone."
  if best.verdict is not :chosen {
    return "No neighbor told {name} of a route to {destination}: {best.reason}."
  }

  chose = "{name} chose its {best.role} {best.neighbor}"
  if options.get(1) is some(second) and second.verdict is :younger | :longer | :less_preferred {
    return "{chose} over {second.neighbor}: {second.reason}."
  }

  "{chose}, the only neighbor that offered a way to {destination}."
}
