// The kinds of network that a player can run.
import json { Json }

// - `sends_gb`: how much its subscribers try to send on an ordinary night.
// - `appetite`: its share of what each other network sends, relative to the rest.
// - `ports_gb`: the most that the capacities of its contracts can add up to.
pub table Kind | sends_gb: Size | appetite: Size | ports_gb: Size {
  access       | 20_000         | 8              | 120_000
  content      | 80_000         | 2              | 120_000
  carrier      | 10_000         | 1              | 600_000
}

pub Kind is Json
