// Why a network chose the route that it did, and not one through each of its other neighbors.
import json { Json }
import ./routing { Route, Routes }
import ./topology { Role }
import ./traffic { Member }

// What became of the way through one neighbor, from the best outcome to the worst.
pub type Verdict =
  | chosen
  | younger
  | longer
  | lower_preference
  | not_pinned
  | less_preferred
  | hidden
  | not_announced
  | leads_back
  | no_route

pub Verdict is Json

// The neighbor offered a route that the network could have taken.
fn Verdict.was_offered(self) -> Bool {
  self is :chosen | :younger | :longer | :lower_preference | :not_pinned | :less_preferred
}

pub data Option is Json { neighbor: Text, role: Role, verdict: Verdict, reason: Text }

// `why` compares the chosen route with the next best, and says if a pin wasn't followed.
pub data Choice { why: Text, options: List<Option> }

pub fn choice(members: [Member], routes: Routes, network: Size) -> Choice {
  require network != routes.destination

  name = members[network].name
  var judged = List<(Option, Route?)>()
  for neighbor, member in members {
    role = routes.routers.topology.role(network, neighbor) else continue
    (verdict, reason) = judge(members, routes, network, neighbor)
    option = Option { neighbor: member.name, role, verdict, reason }
    judged.push((option, heard_from(routes, network, neighbor)))
  }

  judged.sort_by(((option, heard)) => place(option.verdict, heard))
  options = judged.map(((option, _)) => option)
  var why = summarize(name, members[routes.destination].name, options)
  if routes.routers.pin(network, routes.destination) is some(via) {
    pinned = options.first_where(option => option.neighbor == members[via].name)
      else panic("a pin is via a neighbor")
    if pinned.verdict is not :chosen {
      why.add(" {name}'s pin via {pinned.neighbor} wasn't followed: {pinned.reason}.")
    }
  }

  Choice { why, options }
}

fn heard_from(routes: Routes, network: Size, neighbor: Size) -> Route? {
  routing.announcement(
    routes.routers,
    routes.destination,
    neighbor,
    try routes.chosen[neighbor],
    network,
  )
}

// Of two routes that lost for the same reason, the better one comes first. One that leads back was
// never a choice, so no policy ranks it.
fn place(verdict: Verdict, heard: Route?) -> (Int, Int, Bool, Int, Int) {
  route = heard else return (Int(verdict), 0, false, 0, 0)
  if not verdict.was_offered() {
    return (Int(verdict), route.source.rank, false, 0, route.hops)
  }

  (Int(verdict), route.source.rank, not route.is_pinned, -route.preference, route.length())
}

fn judge(members: [Member], routes: Routes, network: Size, neighbor: Size) -> (Verdict, Text) {
  name = members[network].name
  other = members[neighbor].name
  theirs = routes.chosen[neighbor] else return (:no_route, "{other} has no route")
  if routes.path_from(neighbor) is some(path) and path.has(network) {
    return (:leads_back, "{other}'s own path goes through {name}")
  }

  if neighbor == routes.destination and routes.routers.channel(neighbor, network).hide {
    return (:hidden, "{other} hides from {name}, so it doesn't announce itself on their link")
  }

  heard = heard_from(routes, network, neighbor)
    else return (
      :not_announced,
      "{other} has a route from a {theirs.source}, but only shares that with its customers, since nobody would pay it to carry {name}'s traffic",
    )

  chosen = routes.chosen[network] else panic("a network that hears a route has one")
  if heard == chosen {
    return (:chosen, "{other} announced a route of {hops(heard)}")
  }

  if heard.source != chosen.source {
    return (:less_preferred, "{other} is a {heard.source}, and a {chosen.source} comes first")
  }

  winner = members[chosen.via].name
  if heard.is_pinned != chosen.is_pinned {
    return (
      :not_pinned,
      "{name} pins {members[routes.destination].name} via {winner}, and a pin comes before preference and length",
    )
  }

  if heard.preference != chosen.preference {
    return (
      :lower_preference,
      "{name} gives {other} a preference of {heard.preference}, and {winner} one of {chosen.preference}",
    )
  }

  if heard.length() != chosen.length() {
    return (
      :longer,
      "the way through {other} takes {hops(heard)} instead of {chosen.length()}{breakdown(chosen)}",
    )
  }

  lengths = if heard.prepends + chosen.prepends == 0 {
    ""
  } else {
    ", at {hops(heard)} against {chosen.length()}{breakdown(chosen)}"
  }

  (
    :younger,
    "the way through {other} is just as good{lengths}, but a tie goes to the older network",
  )
}

fn hops(route: Route) -> Text { route.length().with_noun("hop", "hops") + breakdown(route) }

fn breakdown(route: Route) -> Text {
  if route.prepends == 0 { "" } else { " ({route.hops} real and {route.prepends} prepended)" }
}

// The best option is first.
fn summarize(name: Str, destination: Str, options: [Option]) -> Text {
  best = options.first() else return "{name} has no contracts, so it can't reach anyone."
  if best.verdict is not :chosen {
    return "No neighbor told {name} of a route to {destination}: {best.reason}."
  }

  chose = "{name} chose its {best.role} {best.neighbor}"
  if options.get(1) is some(second) and second.verdict.was_offered() {
    return "{chose} over {second.neighbor}: {second.reason}."
  }

  "{chose}, the only neighbor that offered a way to {destination}."
}
