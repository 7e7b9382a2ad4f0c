import ./layouts { layout_size }
import ./model

const home = Member { name: "home", sends_gb: 200, appetite: 3 }
const video = Member { name: "video", sends_gb: 800, appetite: 1 }
const hub = Member { name: "hub", sends_gb: 40, appetite: 1 }

// Home and video each have a link to the hub.
fn through_hub(role: Role, capacity_gb: Size) -> Traffic {
  links = List.filled_by(2, first => Link { first, second: 2, role, capacity_gb })
  send(Layout { members: [home, video, hub], links })
}

test "a provider carries its customers' traffic" {
  traffic = through_hub(:provider, 1_000)
  expect traffic.lanes.map(lane => lane.carried_gb) == [200, 600 + 30, 800, 100 + 10]
  expect traffic.usage[0] == Usage { delivered_gb: 830 }
}

test "a peer only takes its own traffic" {
  traffic = through_hub(:peer, 1_000)
  expect traffic.lanes.map(lane => lane.carried_gb) == [100, 30, 200, 10]
  expect traffic.usage[0] == Usage { delivered_gb: 130, without_route_gb: 700 }
}

test "what a crowded link loses is lost to both ends" {
  traffic = through_hub(:provider, 400)
  expect model.lane_of(traffic.lanes[2])
    == model.Lane { capacity_gb: 400, offered_gb: 800, carried_gb: 400, is_crowded: true }
  expect traffic.usage[1] == Usage { delivered_gb: 510, lost_to_crowding_gb: 400 }
  expect traffic.usage[0] == Usage { delivered_gb: 530, lost_to_crowding_gb: 300 }
}

test "a network on its own has nobody to send to" {
  expect send(Layout { members: [home], links: [] }).usage == [Usage {}]
}

type Room = Int where 1 <= it <= 900

fn six_members(wanted: [layouts.Relation], room: Room) -> Layout {
  networks = layouts.layout(wanted)
  var links = List<Link>()
  for first in 0..layout_size {
    for second in 0..first {
      role = networks.role(first, second) else continue
      links.push(Link { first, second, role, capacity_gb: room + 50 * first })
    }
  }

  Layout { members: [home, video, hub, home, video, hub], links }
}

test "a night's traffic is that of the plain model" (wanted: List<layouts.Relation>, room: Room) {
  layout = six_members(wanted, room)
  (traffic, expected) = (send(layout), model.night(layout))
  expect traffic.usage == expected.usage
  for at, link in layout.links {
    expect model.lane_of(traffic.lanes[2 * at]) == expected.lanes[(link.first, link.second)]
    expect model.lane_of(traffic.lanes[2 * at + 1]) == expected.lanes[(link.second, link.first)]
  }
}

test "what a network carries for others fits on its customers' links" (
  wanted: List<layouts.Relation>,
  room: Room,
) {
  (networks, layout) = (layouts.layout(wanted), six_members(wanted, room))
  (links, traffic) = (layout.links, send(layout))
  for me, usage in traffic.usage {
    var total_gb = 0, paid_gb = 0
    for at, link in links {
      if me != link.first and me != link.second { continue }
      gb = traffic.lanes[2 * at].carried_gb + traffic.lanes[2 * at + 1].carried_gb
      expect gb <= 2 * link.capacity_gb
      total_gb += gb
      if networks.role(me, link.first + link.second - me) == some(:customer) { paid_gb += gb }
    }

    // Other networks' traffic is counted twice, as it comes in and as it goes out.
    passing_gb = total_gb - usage.delivered_gb
    expect passing_gb >= 0 and passing_gb % 2 == 0 and passing_gb / 2 <= paid_gb
  }
}
