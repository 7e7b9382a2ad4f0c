import graph

// 0 buys from 1, which buys from 2, which buys from 3.
fn ladder() -> Topology {
  var ladder = Topology(4)
  for rung in 0..3 { expect link(edit ladder, rung, rung + 1, :provider) is none }
  ladder
}

test "the top of a chain can't buy from its bottom, whoever proposes it" {
  var networks = ladder()
  expect link(edit networks, 3, 0, :provider) == some([0, 1, 2, 3])
  expect link(edit networks, 0, 2, :customer) == some([0, 1, 2])
  expect networks.role(0, 3) is none and networks.role(0, 2) is none
}

test "a network may peer with its provider's provider, or buy from it" {
  var networks = ladder()
  expect link(edit networks, 3, 0, :peer) is none
  expect link(edit networks, 0, 2, :provider) is none
  expect networks.role(2, 0) == some(:customer)
}

test "a customer and its provider may swap places, unless another chain joins them" {
  var networks = ladder()
  expect link(edit networks, 2, 3, :customer) is none
  expect link(edit networks, 0, 2, :provider) is none
  expect link(edit networks, 0, 2, :customer) == some([0, 1, 2])
}

type Number = Int where 0 <= it < 5

test "a link is refused just when the graph library finds a cycle" (
  steps: List<(Number, Number, Role)>,
) {
  var networks = Topology(5), purchases = List<(Int, Int)>()
  for (a, b, role) in steps {
    if a == b { continue }
    var wanted = purchases.filter(pair => pair != (a, b) and pair != (b, a))
    if role is :provider { wanted.push((a, b)) }
    if role is :customer { wanted.push((b, a)) }
    is_cycle = graph.dependency_order([0, 1, 2, 3, 4], wanted) is :cycle(_)
    expect (link(edit networks, a, b, role) is not none) == is_cycle
    if not is_cycle { purchases = wanted }
  }
}
