// The stored data, and how to look things up in it. The rules that every change has to pass are in
// state/, by subject.
part state/network_rules, state/offer_rules, state/contract_rules, state/policy_rules
part state/money_rules, state/removals

import graph
import server/saved_state { Tx }
import server/store
import ./billing { Bill, Charge, total_cents }
import ./congestion { Lane }
import ./dealings { are_single, has_no_loop, is_party, signed_role, used_gb }
import ./kinds { Kind }
import ./policy { Policy }
import ./terms { Terms }
import ./topology { Role, opposite }
import ./traffic { Layout, lanes_of }

// A night's work grows with the cube of this, and has to fit in one change.
pub const max_networks = 200

const name_characters = ascii_set_where(c => c is 'a'..='z' | '0'..='9' | '-')

pub type Name = Text
  where 1 <= it.size <= 32 and it.bytes.all(c => name_characters.has(c)),
    "has to be 1 to 32 lower-case letters, digits or hyphens"

// `seniority` is lower for a network that was founded earlier. Unlike a name, it's never reused.
pub data Network { owner: Text, kind: Kind, seniority: Int, balance_cents: Int = 0 }

pub data NetworkIndexes { owner: store.Index<Text>, seniority: store.Index<Int> }

pub NetworkIndexes is store.Indexes<Text, Network> {
  fn add_keys(edit self, _name: Text, network: Network) {
    @owner.add_unique(network.owner)
    @seniority.add_unique(network.seniority)
  }
}

// The names of the network that proposed some terms, and of the one that it proposed them to. The
// terms are worded from the proposer's side.
pub type Pair = (Text, Text)

pub type Message = Text where it.size <= 500
pub data Offer { id: Text, terms: Terms, message: Message }
pub data OfferIndexes { id: store.Index<Text>, party: store.Index<Text> }

pub OfferIndexes is store.Indexes<Pair, Offer> {
  fn add_keys(edit self, pair: Pair, offer: Offer) {
    @id.add_unique(offer.id)
    @party.add(pair.0)
    @party.add(pair.1)
  }
}

// `first_night` is the first night for the link in these roles, so a renewal keeps it. It's 0 for a
// link that an older release made.
pub data Contract { terms: Terms, signed_at: Moment, first_night: Int = 0 }
pub data ContractIndexes { party: store.Index<Text> }

pub ContractIndexes is store.Indexes<Pair, Contract> {
  fn add_keys(edit self, pair: Pair, _contract: Contract) {
    @party.add(pair.0)
    @party.add(pair.1)
  }
}

pub type Contracts = store.Table<Pair, Contract, store.InMemory, ContractIndexes>

// A night's routes aren't stored, since they follow from its layout.
pub data Night { ran_at: Moment, layout: Layout, lanes: List<Lane> }

// A bill, and the balance that it left.
pub data Statement { bill: Bill, balance_cents: Int }

// The SHA-256 of an invitation's code.
pub type CodeHash = [u8; 32]

pub type State {
  // by name
  pub networks: store.Table<Text, Network, store.InMemory, NetworkIndexes> = store.Table(),
  pub networks_founded: Int = 0,
  // the seniority of the network that each invitation founded
  pub used_codes: store.Table<CodeHash, Int> = store.Table(),
  pub offers: store.Table<Pair, Offer, store.InMemory, OfferIndexes> = store.Table(),
  pub contracts: Contracts = store.Table(),
  // by the network's name
  pub policies: store.Table<Text, Policy<Name>> = store.Table(),
  pub last_night: Int = 0,
  // schedule.stet keeps these two, and works out the next night's time from them.
  pub day_began: Moment? = none,
  pub night_moved_to: Moment? = none,
  pub nights: store.Table<Int, Night, store.OnDisk> = store.Table(),
  // by the network's seniority, and the night
  pub statements: store.Table<(Int, Int), Statement, store.OnDisk> = store.Table(),
}

pub State is store.Tables

pub const database = saved_state.Database<State>.new()

// A new server starts out like this, and every change is proved to keep it so.
pub spec fn State.is_valid(self) -> Bool {
  are_single(@contracts)
    and has_no_loop((a, b) => signed_role(@contracts, a, b))
    and every name: Text { used_gb(@contracts, name) <= @ports_gb(name) }
}

pub proof fn new_state_is_valid() { claim State {}.is_valid() }

pub fn State.is_run_by(self, name: Str, user_id: Str) -> Bool {
  @networks.get(name) is some(network) and network.owner == user_id
}

// Two networks have at most one contract, which either of them may have proposed.
pub fn State.contract_between(self, one: Str, other: Str) -> (Pair, Contract)? {
  if @contracts.get((one, other)) is some(contract) { return ((one, other), contract) }
  ((other, one), try @contracts.get((other, one)))
}

// What `neighbor` is to `network`, or none if they have no contract.
pub fn State.role(self, network: Str, neighbor: Str) -> Role? {
  claim result == signed_role(@contracts, network, neighbor)

  ((from, _), contract) = try @contract_between(network, neighbor)
  role = contract.terms.deal.partner_role
  if from == network { role } else { opposite(role) }
}

// Each network that this one has a contract with, and what it is to this one.
pub fn State.neighbors(self, name: Str) -> List<(Text, Role)> {
  @contracts.all_with_key(it => it.party, name).to_list().map((((from, to), contract)) => {
    role = contract.terms.deal.partner_role
    if from == name { (to, role) } else { (from, opposite(role)) }
  })
}

pub fn State.free_ports_gb(self, name: Str) -> Int {
  claim result == @ports_gb(name) - used_gb(@contracts, name)

  network = @networks.get(name) else panic("only a network has ports")
  own = @contracts.all_with_key(it => it.party, name).to_list()
  proof dealings.own_rows_add_up(own, @contracts.entries(), name)
  network.kind.ports_gb - own.sum(((_, contract)) => contract.terms.capacity_gb)
}

pub spec fn State.ports_gb(self, name: Str) -> Int { @networks.row(name)?.kind.ports_gb else 0 }

pub fn State.allows(self, name: Str, policy: Policy<Name>) -> Bool {
  policy.links.all(
    link => @role(name, link.partner) is some(role) and not (link.hide and role is :customer)
  )
    and policy.pins.all(
      pin => pin.to != name and @networks.has(pin.to) and @role(name, pin.via) is not none
    )
}

pub State is saved_state.Stored {
  keeps_members = true
  keeps_jobs = true  // Older releases' data has a job, and won't open without this.

  // This runs after every change, whichever route or job made it. If a rule is broken, nothing is
  // saved. That's all that `guard_rule` does. With `keeps_rule` and `proved require`, it's also
  // proved that no route or job breaks the rule. Use those if the proof goes through, and otherwise
  // say why it doesn't.
  fn rules(before: State, after: State, edit tx: Tx) {
    // A new table won't compile until it's listed here.
    State {
      networks: _,
      networks_founded: _,
      used_codes: _,
      offers: _,
      contracts: _,
      policies: _,
      last_night: _,
      day_began: _,
      night_moved_to: _,
      nights: _,
      statements: _,
    } = after

    keep_network_rules(before, after, edit tx)
    keep_offer_rules(before, after, edit tx)
    keep_contract_rules(before, after, edit tx)
    keep_policy_rules(before, after, edit tx)
    keep_money_rules(before, after, edit tx)
    if not tx.skips_proof {
      proved require if before.is_valid() { after.is_valid() }
    }
  }
}
