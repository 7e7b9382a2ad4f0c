// Topologies for tests.
import ./loops
import ./topology { Role, Topology }

pub const layout_size = 6
pub type Number = Int where 0 <= it < layout_size

// In each link, the second network has that role for the first.
pub type Link = (Number, Number, Role)

// A link that would close a provider loop is left out, as it is in the game.
pub fn layout(links: [Link]) -> Topology {
  var topology = Topology(layout_size)
  for (a, b, role) in links {
    if a != b { _ = loops.link(edit topology, a, b, role) }
  }

  topology
}
