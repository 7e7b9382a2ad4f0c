// Who is connected to whom, and on what footing. Networks are numbered from 0, oldest first.
import json { Json }

// What a neighbor is to a network.
pub type Role = customer | peer | provider
pub Role is Json

// What the network is to that neighbor in return.
pub table opposite(role: Role) -> Role {
  :customer => :provider
  :peer     => :peer
  :provider => :customer
}

pub type Topology { roles: List<List<Role?>> }
  claim every row in @roles { row.size == @roles.size }
  // The two ends of a link agree on who pays whom.
  claim every a in 0..@roles.size {
    every b in 0..@roles.size { are_opposite(@roles[a][b], @roles[b][a]) }
  }

spec fn are_opposite(one: Role?, other: Role?) -> Bool {
  match one {
    some(:customer) => other == some(:provider)
    some(:peer) => other == some(:peer)
    some(:provider) => other == some(:customer)
    none => other is none
  }
}

// That many networks, with no links between them.
pub fn Topology.new(size: Size) -> Topology {
  claim result.size() == size
  claim every a in 0..size {
    every b in 0..size { result.role(a, b) is none }
  }

  unlinked: Role? = none
  Topology { roles: List.filled(size, List.filled(size, unlinked)) }
}

pub fn Topology.size(self) -> Size { @roles.size }

// What `neighbor` is to `network`, or none if they have no link.
pub fn Topology.role(self, network: Size, neighbor: Size) -> Role? {
  require network < @size() and neighbor < @size()

  @roles[network][neighbor]
}

// Makes, replaces or removes the link between two networks.
pub fn Topology.set_role(edit self, network: Size, neighbor: Size, role: Role?) {
  require network < @size() and neighbor < @size() and network != neighbor
  claim @size() == (old self).size() and @role(network, neighbor) == role
  claim every a in 0..@size() {
    every b in 0..@size() {
      is_same_pair(a, b, network, neighbor) or @role(a, b) == (old self).role(a, b)
    }
  }

  @roles[network][neighbor] = role
  @roles[neighbor][network] = role.map(opposite)
}

pub spec fn is_same_pair(a: Int, b: Int, c: Int, d: Int) -> Bool {
  (a == c and b == d) or (a == d and b == c)
}
