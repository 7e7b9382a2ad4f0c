// The stored data, and the rules that every change to it has to pass.
import server/saved_state { Tx }
import server/store
import ./kinds { Kind }

// A night's work grows with the cube of this, and has to fit in one change.
pub const max_networks = 200

const name_characters = ascii_set_where(c => c is 'a'..='z' | '0'..='9' | '-')

pub type Name = Text
  where 1 <= it.size <= 32 and it.bytes.all(c => name_characters.has(c)),
    "has to be 1 to 32 lower-case letters, digits or hyphens"

// `seniority` is lower for a network that was founded earlier.
pub data Network { owner: Text, kind: Kind, seniority: Int, balance_cents: Int = 0 }

pub data NetworkIndexes { owner: store.Index<Text>, seniority: store.Index<Int> }

pub NetworkIndexes is store.Indexes<Text, Network> {
  fn add_keys(edit self, _name: Text, network: Network) {
    @owner.add_unique(network.owner)
    @seniority.add_unique(network.seniority)
  }
}

pub type State {
  // by name
  pub networks: store.Table<Text, Network, store.InMemory, NetworkIndexes> = store.Table(),
  pub networks_founded: Int = 0,
}

pub State is store.Tables

pub const database = saved_state.Database<State>.new()

pub fn State.is_run_by(self, name: Str, user_id: Str) -> Bool {
  @networks.get(name) is some(network) and network.owner == user_id
}

// Closes a removed member's network. The library calls it as that member.
pub fn State.remove_member(edit self, edit tx: Tx, _member_id: Str) {
  // A new table won't compile until it's listed here.
  State { networks: _, networks_founded: _ } = self
  (name, _) = @networks.find(it => it.owner, tx.user_id) else return
  @networks.remove(name)
}

pub State is saved_state.Stored {
  keeps_members = true

  // This runs after every change, whichever route or job made it. If a rule is broken, nothing is
  // saved.
  fn rules(before: State, after: State, edit tx: Tx) {
    // A new table won't compile until it's listed here.
    State { networks, networks_founded: _ } = after

    only_by_owner = networks.all_changes(before.networks, (_, was, now) => match (was, now) {
      (some(earlier), some(later)) => later
        == Network { ..earlier, balance_cents: later.balance_cents }
      (some(network), none) | (none, some(network)) => network.owner == tx.user_id
      (none, none) => true
    })

    tx.guard_rule(
      "only its owner founds or closes a network, and it keeps its identity",
      only_by_owner,
    )
  }
}
