import ./layouts { Relation, Number, Steer, layout, layout_size, mesh, policies }
import ./model
import ./routers { Routers }

fn explain(links: [Relation], network: Size, destination: Size, steps: [Steer] = []) -> Choice {
  members = ["a", "b", "c", "d", "e", "f"].map(name => Member { name, sends_gb: 1, appetite: 1 })
  networks = layout(links)
  routers = Routers(networks, policies(networks, steps))
  choice(members, routing.spread(routers, destination), network)
}

test "a choice is explained against the next best" {
  expect explain([(0, 1, :provider)], 0, 1).why
    == "a chose its provider b, the only neighbor that offered a way to b."
  expect explain([(0, 1, :peer), (0, 2, :customer), (2, 1, :customer)], 0, 1).why
    == "a chose its customer c over b: b is a peer, and a customer comes first."
  expect explain([(0, 2, :provider), (0, 1, :provider), (1, 2, :peer)], 0, 2).why
    == "a chose its provider c over b: the way through b takes 2 hops instead of 1."

  diamond: List<Relation> = [
    (0, 2, :provider),
    (0, 1, :provider),
    (3, 2, :provider),
    (3, 1, :provider),
  ]
  expect explain(diamond, 0, 3).why
    == "a chose its provider b over c: the way through c is just as good, but a tie goes to the older network."
}

test "the next best is the best route that lost, even if an older neighbor lost too" {
  sellers: List<Relation> = [(4, 1, :provider), (4, 2, :provider), (4, 3, :provider)]
  expect explain(sellers + [(0, 1, :provider), (0, 2, :peer), (0, 3, :customer)], 0, 4).why
    == "a chose its customer d over c: c is a peer, and a customer comes first."
}

test "the lack of a route is explained" {
  expect explain([], 0, 1).why == "a has no contracts, so it can't reach anyone."
  expect explain([(0, 2, :provider)], 0, 1).why
    == "No neighbor told a of a route to b: c has no route."
  expect explain([(0, 2, :peer), (2, 1, :provider)], 0, 1).why
    == "No neighbor told a of a route to b: c has a route from a provider, but only shares that "
      + "with its customers, since nobody would pay it to carry a's traffic."
}

test "a customer that depends on the network is no way out of it" {
  options = explain([(0, 2, :customer), (0, 1, :provider)], 0, 1).options
  expect options.map(option => option.verdict) == [:chosen, :leads_back]
}

// a and d each buy from b and from c.
const two_ways: List<Relation> = [
  (0, 1, :provider),
  (0, 2, :provider),
  (3, 1, :provider),
  (3, 2, :provider),
]

test "a reason names the pin or the preferences, and tells real hops from prepended ones" {
  expect explain(two_ways, 0, 3, [:pin(0, 3, 2)]).why
    == "a chose its provider c over b: a pins d via c, and a pin comes before preference and length."
  expect explain(two_ways, 0, 3, [:prefer(0, 1, 99)]).why
    == "a chose its provider c over b: a gives b a preference of 99, and c one of 100."

  prepended = explain(two_ways, 0, 3, [:prepend(3, 1, 2), :prepend(1, 0, 1), :prepend(3, 2, 1)])
  expect prepended.options.map(option => option.reason) == [
    "c announced a route of 3 hops (2 real and 1 prepended)",
    "the way through b takes 5 hops (2 real and 3 prepended) instead of 3 (2 real and 1 prepended)",
  ]

  expect explain(two_ways + [(0, 3, :provider)], 0, 3, [:prepend(3, 0, 1)]).options[2].reason
    == "the way through d is just as good, at 2 hops (1 real and 1 prepended) against 2, but a tie goes to the older network"
}

test "a pin that isn't followed is explained, even if there's no route" {
  expect explain(two_ways, 0, 3, [:pin(0, 3, 2), :hide(3, 2)]).why
    == "a chose its provider b, the only neighbor that offered a way to d. "
      + "a's pin via c wasn't followed: c has no route."

  hidden = "b hides from a, so it doesn't announce itself on their link."
  expect explain([(0, 1, :peer)], 0, 1, [:pin(0, 1, 1), :hide(1, 0)]).why
    == "No neighbor told a of a route to b: {hidden} a's pin via b wasn't followed: {hidden}"
}

test "every neighbor is judged, and the chosen one is next on the path" (
  links: List<Relation>,
  destination: Number,
) {
  networks = layout(links)
  routers = Routers(networks, policies(networks, []))
  for network in 0..layout_size {
    if network == destination { continue }
    options = explain(links, network, destination).options
    roles = List.filled_by(layout_size, other => networks.role(network, other))
    expect options.size == roles.count(role => role is not none)

    next = routing.spread(routers, destination).path_from(network).map(path => path[1])
    chosen = options.filter(option => option.verdict is :chosen)
    expect chosen.map(option => "abcdef".find_bytes(option.neighbor))
      == if next is none { [] } else { [next] }
  }
}

// Compares each network's explanation with what gossiping routers would say.
fn check_verdicts(links: [Relation], steps: [Steer], destination: Size) {
  networks = layout(links)
  steered = policies(networks, steps)
  paths = model.gossip(networks, steered, destination)
  lost_at: List<Verdict> = [:less_preferred, :not_pinned, :lower_preference, :longer, :younger]
  for me, own in paths {
    if me == destination { continue }
    heard = model.heard_paths(networks, steered, paths, me)
    explained = explain(links, me, destination, steps)
    for at, option in explained.options {
      neighbor = "abcdef".find_bytes(option.neighbor) else panic("a neighbor is a member")
      expect option.role == networks.role(me, neighbor)
      theirs = paths[neighbor]
      if heard.get(at) is some((scores, path)) {
        expect neighbor == path[1]
        step = [0, 1, 2, 3, 4].first_where(step => scores[step] != heard[0].0[step])
        expect option.verdict == if step is some(lost) { lost_at[lost] } else { :chosen }
      } else if neighbor == destination {
        expect option.verdict is :hidden and at == heard.size
      } else {
        expect option.verdict
          == if theirs.is_empty() {
            :no_route
          } else if theirs.has(me) {
            :leads_back
          } else {
            :not_announced
          }
      }
    }

    expect explained.why.contains("the only neighbor") == (heard.size == 1)
    if heard.size > 1 {
      expect explained.why.contains(" over {explained.options[1].neighbor}:")
    }

    is_passed_over = steered[me].pins.any(pin => pin.to == destination and own.get(1) != pin.via)
    expect explained.why.contains("wasn't followed") == is_passed_over
  }
}

test "the options are in the order that gossiping routers prefer, and each verdict is true" (
  roles: [Role?; 15],
  destination: Number,
) {
  check_verdicts(mesh(roles), [], destination)
}

test "with steering, the options are in gossiping routers' order, and each verdict is true" (
  roles: [Role?; 15],
  steps: [Steer; 40],
) {
  for destination in 0..layout_size { check_verdicts(mesh(roles), steps, destination) }
}
