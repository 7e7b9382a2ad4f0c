import ./layouts { Link, Number, layout }
import ./model { gossip }

fn path(links: [Link], origin: Size, destination: Size) -> List<Size> {
  routers = Routers(layout(links))
  spread(routers, destination).path_from(origin) else []
}

test "a long way through customers beats a peer, and a long way through a peer beats a provider" {
  by_provider: List<Link> = [(0, 5, :provider), (5, 4, :customer)]
  by_peer: List<Link> = [(0, 3, :peer), (3, 2, :customer), (2, 4, :customer)]
  by_customer: List<Link> = [(0, 1, :customer), (1, 3, :customer)]
  expect path(by_provider, 0, 4) == [0, 5, 4]
  expect path(by_provider + by_peer, 0, 4) == [0, 3, 2, 4]
  expect path(by_provider + by_peer + by_customer, 0, 4) == [0, 1, 3, 2, 4]
}

test "nobody gets a free ride" {
  expect path([(1, 0, :peer), (1, 2, :peer)], 0, 2) == []
  expect path([(1, 0, :provider), (1, 2, :provider)], 0, 2) == []
  expect path([(1, 0, :peer), (1, 2, :provider)], 0, 2) == []
  expect path([(1, 0, :provider), (1, 2, :peer)], 0, 2) == []
  expect path([(1, 0, :customer), (1, 2, :peer)], 0, 2) == [0, 1, 2]
}

test "a tie goes to the older neighbor" {
  links: List<Link> = [(0, 2, :provider), (0, 1, :provider), (3, 2, :provider), (3, 1, :provider)]
  expect path(links, 0, 3) == [0, 1, 3]
}

test "the paths are those that gossiping routers settle on" (
  links: List<Link>,
  destination: Number,
) {
  for origin, expected in gossip(layout(links), destination) {
    expect path(links, origin, destination) == expected
  }
}
