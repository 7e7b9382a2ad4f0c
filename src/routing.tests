import ./layouts { Link, Number, layout, layout_size }

fn path(links: [Link], origin: Size, destination: Size) -> List<Size> {
  networks = layout(links)
  spread(networks, destination).path_from(origin) else []
}

test "a long way through customers beats a peer, and a long way through a peer beats a provider" {
  by_provider: List<Link> = [(0, 5, :provider), (5, 4, :customer)]
  by_peer: List<Link> = [(0, 3, :peer), (3, 2, :customer), (2, 4, :customer)]
  by_customer: List<Link> = [(0, 1, :customer), (1, 3, :customer)]
  expect path(by_provider, 0, 4) == [0, 5, 4]
  expect path(by_provider + by_peer, 0, 4) == [0, 3, 2, 4]
  expect path(by_provider + by_peer + by_customer, 0, 4) == [0, 1, 3, 2, 4]
}

test "nobody gets a free ride" {
  expect path([(1, 0, :peer), (1, 2, :peer)], 0, 2) == []
  expect path([(1, 0, :provider), (1, 2, :provider)], 0, 2) == []
  expect path([(1, 0, :peer), (1, 2, :provider)], 0, 2) == []
  expect path([(1, 0, :provider), (1, 2, :peer)], 0, 2) == []
  expect path([(1, 0, :customer), (1, 2, :peer)], 0, 2) == [0, 1, 2]
}

test "a tie goes to the older neighbor" {
  links: List<Link> = [(0, 2, :provider), (0, 1, :provider), (3, 2, :provider), (3, 1, :provider)]
  expect path(links, 0, 3) == [0, 1, 3]
}

// Routers pass whole paths to each other, as they do in BGP, until nobody changes their mind. An
// empty path is no route.
fn gossip(networks: Topology, destination: Size) -> List<List<Size>> {
  var paths = List.filled(layout_size, List<Size>()), is_settled = false
  paths[destination] = [destination]
  while not is_settled {
    is_settled = true
    for me in 0..layout_size {
      if me == destination { continue }
      var heard = List<(Int, Int, List<Size>)>()
      for neighbor, theirs in paths {
        role = networks.role(me, neighbor) else continue
        if theirs.is_empty() or theirs.has(me) { continue }
        is_for_customer = theirs.size == 1 or networks.role(neighbor, theirs[1]) == some(:customer)
        preference = match role {
          :customer => 0
          :peer => 1
          :provider => 2
        }

        if is_for_customer or role is :provider {
          heard.push((preference, theirs.size, [me] + theirs))
        }
      }

      best = heard.sorted().first()?.2 else []
      if best != paths[me] { is_settled = false }
      paths[me] = best
    }
  }

  paths
}

test "the paths are those that gossiping routers settle on" (
  links: List<Link>,
  destination: Number,
) {
  for origin, expected in gossip(layout(links), destination) {
    expect path(links, origin, destination) == expected
  }
}
