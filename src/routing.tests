import ./layouts { Relation, Number, Steer, layout, layout_size, mesh, policies }
import ./model { gossip }

fn path(links: [Relation], origin: Size, destination: Size, steps: [Steer] = []) -> List<Size> {
  networks = layout(links)
  routers = Routers(networks, policies(networks, steps))
  spread(routers, destination).path_from(origin) else []
}

test "a long way through customers beats a peer, and a long way through a peer beats a provider" {
  by_provider: List<Relation> = [(0, 5, :provider), (5, 4, :customer)]
  by_peer: List<Relation> = [(0, 3, :peer), (3, 2, :customer), (2, 4, :customer)]
  by_customer: List<Relation> = [(0, 1, :customer), (1, 3, :customer)]
  expect path(by_provider, 0, 4) == [0, 5, 4]
  expect path(by_provider + by_peer, 0, 4) == [0, 3, 2, 4]
  expect path(by_provider + by_peer + by_customer, 0, 4) == [0, 1, 3, 2, 4]
}

test "nobody gets a free ride" {
  expect path([(1, 0, :peer), (1, 2, :peer)], 0, 2) == []
  expect path([(1, 0, :provider), (1, 2, :provider)], 0, 2) == []
  expect path([(1, 0, :peer), (1, 2, :provider)], 0, 2) == []
  expect path([(1, 0, :provider), (1, 2, :peer)], 0, 2) == []
  expect path([(1, 0, :customer), (1, 2, :peer)], 0, 2) == [0, 1, 2]
}

test "a tie goes to the older neighbor" {
  links: List<Relation> = [
    (0, 2, :provider),
    (0, 1, :provider),
    (3, 2, :provider),
    (3, 1, :provider),
  ]
  expect path(links, 0, 3) == [0, 1, 3]
}

test "a pin beats a preference, which beats the length, and none of them beats a peer" {
  links: List<Relation> = [
    (0, 1, :provider),
    (0, 2, :provider),
    (4, 1, :provider),
    (4, 2, :provider),
  ]
  longer: List<Steer> = [:prepend(4, 1, 1)]
  preferred = longer + [:prefer(0, 1, 101)]
  pinned = preferred + [:pin(0, 4, 2)]
  expect path(links, 0, 4, longer) == [0, 2, 4]
  expect path(links, 0, 4, preferred) == [0, 1, 4]
  expect path(links, 0, 4, pinned) == [0, 2, 4]
  expect path(links + [(0, 4, :peer)], 0, 4, pinned + [:prefer(0, 4, 0), :prepend(4, 0, 5)])
    == [0, 4]
}

test "a network passes on the long route that it prefers, and pins what it carries" {
  links: List<Relation> = [
    (0, 1, :provider),
    (1, 4, :customer),
    (1, 2, :customer),
    (2, 3, :customer),
    (3, 4, :customer),
  ]
  expect path(links, 0, 4) == [0, 1, 4]
  expect path(links, 0, 4, [:prefer(1, 2, 200)]) == [0, 1, 2, 3, 4]
  expect path(links, 0, 4, [:pin(1, 4, 2)]) == [0, 1, 2, 3, 4]
}

test "a network that hides still sends, and still announces its customers" {
  links: List<Relation> = [(1, 0, :provider), (2, 1, :provider)]
  expect path(links, 0, 1, [:hide(1, 0)]) == []
  expect path(links, 1, 0, [:hide(1, 0)]) == [1, 0]
  expect path(links, 0, 2, [:hide(1, 0)]) == [0, 1, 2]
}

test "the paths are those that gossiping routers settle on" (
  links: List<Relation>,
  destination: Number,
) {
  networks = layout(links)
  for origin, expected in gossip(networks, policies(networks, []), destination) {
    expect path(links, origin, destination) == expected
  }
}

test "steered paths are those of gossiping routers, and only hiding changes who has one" (
  roles: [Role?; 15],
  steps: [Steer; 40],
) {
  links = mesh(roles)
  networks = layout(links)
  hides = steps.filter(step => step is :hide(_, _))
  for destination in 0..layout_size {
    for origin, expected in gossip(networks, policies(networks, steps), destination) {
      expect path(links, origin, destination, steps) == expected
      expect path(links, origin, destination, hides).is_empty() == expected.is_empty()
    }
  }
}
