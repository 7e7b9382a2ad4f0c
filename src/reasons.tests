import ./layouts { Link, Number, layout, layout_size, mesh, policies }
import ./model
import ./routers { Routers }

fn explain(links: [Link], network: Size, destination: Size) -> Choice {
  members = ["a", "b", "c", "d", "e", "f"].map(name => Member { name, sends_gb: 1, appetite: 1 })
  networks = layout(links)
  routers = Routers(networks, policies(networks, []))
  choice(members, routing.spread(routers, destination), network)
}

test "a choice is explained against the next best" {
  expect explain([(0, 1, :provider)], 0, 1).why
    == "a chose its provider b, the only neighbor that offered a way to b."
  expect explain([(0, 1, :peer), (0, 2, :customer), (2, 1, :customer)], 0, 1).why
    == "a chose its customer c over b: b is a peer, and a customer comes first."
  expect explain([(0, 2, :provider), (0, 1, :provider), (1, 2, :peer)], 0, 2).why
    == "a chose its provider c over b: the way through b takes 2 hops instead of 1."

  diamond: List<Link> = [(0, 2, :provider), (0, 1, :provider), (3, 2, :provider), (3, 1, :provider)]
  expect explain(diamond, 0, 3).why
    == "a chose its provider b over c: the way through c is just as good, but a tie goes to the older network."
}

test "the next best is the best route that lost, even if an older neighbor lost too" {
  sellers: List<Link> = [(4, 1, :provider), (4, 2, :provider), (4, 3, :provider)]
  expect explain(sellers + [(0, 1, :provider), (0, 2, :peer), (0, 3, :customer)], 0, 4).why
    == "a chose its customer d over c: c is a peer, and a customer comes first."
}

test "the lack of a route is explained" {
  expect explain([], 0, 1).why == "a has no contracts, so it can't reach anyone."
  expect explain([(0, 2, :provider)], 0, 1).why
    == "No neighbor told a of a route to b: c has no route."
  expect explain([(0, 2, :peer), (2, 1, :provider)], 0, 1).why
    == "No neighbor told a of a route to b: c has a route from a provider, but only shares that "
      + "with its customers, since nobody would pay it to carry a's traffic."
}

test "a customer that depends on the network is no way out of it" {
  options = explain([(0, 2, :customer), (0, 1, :provider)], 0, 1).options
  expect options.map(option => option.verdict) == [:chosen, :leads_back]
}

test "every neighbor is judged, and the chosen one is next on the path" (
  links: List<Link>,
  destination: Number,
) {
  networks = layout(links)
  routers = Routers(networks, policies(networks, []))
  for network in 0..layout_size {
    if network == destination { continue }
    options = explain(links, network, destination).options
    roles = List.filled_by(layout_size, other => networks.role(network, other))
    expect options.size == roles.count(role => role is not none)

    next = routing.spread(routers, destination).path_from(network).map(path => path[1])
    chosen = options.filter(option => option.verdict is :chosen)
    expect chosen.map(option => "abcdef".find_bytes(option.neighbor))
      == if next is none { [] } else { [next] }
  }
}

test "the options are in the order that gossiping routers prefer, and each verdict is true" (
  roles: [Role?; 15],
  destination: Number,
) {
  links = mesh(roles)
  networks = layout(links)
  paths = model.gossip(networks, policies(networks, []), destination)
  for me, own in paths {
    if me == destination { continue }
    heard = model.heard_paths(networks, policies(networks, []), paths, me)
    explained = explain(links, me, destination)
    for at, option in explained.options {
      neighbor = "abcdef".find_bytes(option.neighbor) else panic("a neighbor is a member")
      expect option.role == networks.role(me, neighbor)
      if heard.get(at) is some((_, path)) { expect neighbor == path[1] }

      theirs = paths[neighbor]
      is_heard = at < heard.size
      is_like_chosen = is_heard and option.role == networks.role(me, own[1])
      expect match option.verdict {
        :chosen => is_heard and at == 0
        :younger => is_like_chosen and theirs.size + 1 == own.size and neighbor > own[1]
        :longer => is_like_chosen and theirs.size + 1 > own.size
        :less_preferred => is_heard and not is_like_chosen
        :not_announced => not is_heard and not theirs.is_empty() and not theirs.has(me)
        :leads_back => theirs.has(me)
        :no_route => theirs.is_empty()
      }
    }

    expect explained.why.contains("the only neighbor") == (heard.size == 1)
    if heard.size > 1 {
      expect explained.why.contains(" over {explained.options[1].neighbor}:")
    }
  }
}
