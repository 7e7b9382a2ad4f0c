// The stored data, and the rules that every change to it has to pass.
part state/removals

import graph
import server/saved_state { Tx }
import server/store
import ./billing { Bill, Charge, total_cents }
import ./congestion { Lane }
import ./dealings { are_single, has_no_loop, is_party, signed_role, used_gb }
import ./kinds { Kind }
import ./policy { Policy }
import ./terms { Terms }
import ./topology { Role, opposite }
import ./traffic { Layout, lanes_of }

// A night's work grows with the cube of this, and has to fit in one change.
pub const max_networks = 200

const name_characters = ascii_set_where(c => c is 'a'..='z' | '0'..='9' | '-')

pub type Name = Text
  where 1 <= it.size <= 32 and it.bytes.all(c => name_characters.has(c)),
    "has to be 1 to 32 lower-case letters, digits or hyphens"

// `seniority` is lower for a network that was founded earlier. Unlike a name, it's never reused.
pub data Network { owner: Text, kind: Kind, seniority: Int, balance_cents: Int = 0 }

pub data NetworkIndexes { owner: store.Index<Text>, seniority: store.Index<Int> }

pub NetworkIndexes is store.Indexes<Text, Network> {
  fn add_keys(edit self, _name: Text, network: Network) {
    @owner.add_unique(network.owner)
    @seniority.add_unique(network.seniority)
  }
}

// The names of the network that proposed some terms, and of the one that it proposed them to. The
// terms are worded from the proposer's side.
pub type Pair = (Text, Text)

pub type Message = Text where it.size <= 500
pub data Offer { id: Text, terms: Terms, message: Message }
pub data OfferIndexes { id: store.Index<Text>, party: store.Index<Text> }

pub OfferIndexes is store.Indexes<Pair, Offer> {
  fn add_keys(edit self, pair: Pair, offer: Offer) {
    @id.add_unique(offer.id)
    @party.add(pair.0)
    @party.add(pair.1)
  }
}

// `first_night` is the first night for the link in these roles, so a renewal keeps it. It's 0 for a
// link that an older release made.
pub data Contract { terms: Terms, signed_at: Moment, first_night: Int = 0 }
pub data ContractIndexes { party: store.Index<Text> }

pub ContractIndexes is store.Indexes<Pair, Contract> {
  fn add_keys(edit self, pair: Pair, _contract: Contract) {
    @party.add(pair.0)
    @party.add(pair.1)
  }
}

pub type Contracts = store.Table<Pair, Contract, store.InMemory, ContractIndexes>

// A night's routes aren't stored, since they follow from its layout.
pub data Night { ran_at: Moment, layout: Layout, lanes: List<Lane> }

// A bill, and the balance that it left.
pub data Statement { bill: Bill, balance_cents: Int }

// The SHA-256 of an invitation's code.
pub type CodeHash = [u8; 32]

pub type State {
  // by name
  pub networks: store.Table<Text, Network, store.InMemory, NetworkIndexes> = store.Table(),
  pub networks_founded: Int = 0,
  // the seniority of the network that each invitation founded
  pub used_codes: store.Table<CodeHash, Int> = store.Table(),
  pub offers: store.Table<Pair, Offer, store.InMemory, OfferIndexes> = store.Table(),
  pub contracts: Contracts = store.Table(),
  // by the network's name
  pub policies: store.Table<Text, Policy<Name>> = store.Table(),
  pub last_night: Int = 0,
  // when a night was last run, or when an empty exchange got a network if that's later
  pub day_began: Moment? = none,
  // the next night's time, if setting the clock back has brought it forward
  pub night_moved_to: Moment? = none,
  pub nights: store.Table<Int, Night, store.OnDisk> = store.Table(),
  // by the network's seniority, and the night
  pub statements: store.Table<(Int, Int), Statement, store.OnDisk> = store.Table(),
}

pub State is store.Tables

pub const database = saved_state.Database<State>.new()

// A new server starts out like this, and every change is proved to keep it so.
pub spec fn State.is_valid(self) -> Bool {
  are_single(@contracts)
    and has_no_loop((a, b) => signed_role(@contracts, a, b))
    and every name: Text { used_gb(@contracts, name) <= @ports_gb(name) }
}

pub proof fn new_state_is_valid() { claim State {}.is_valid() }

pub fn State.is_run_by(self, name: Str, user_id: Str) -> Bool {
  @networks.get(name) is some(network) and network.owner == user_id
}

// Two networks have at most one contract, which either of them may have proposed.
pub fn State.contract_between(self, one: Str, other: Str) -> (Pair, Contract)? {
  if @contracts.get((one, other)) is some(contract) { return ((one, other), contract) }
  ((other, one), try @contracts.get((other, one)))
}

// What `neighbor` is to `network`, or none if they have no contract.
pub fn State.role(self, network: Str, neighbor: Str) -> Role? {
  claim result == signed_role(@contracts, network, neighbor)

  ((from, _), contract) = try @contract_between(network, neighbor)
  role = contract.terms.deal.partner_role
  if from == network { role } else { opposite(role) }
}

// Each network that this one has a contract with, and what it is to this one.
pub fn State.neighbors(self, name: Str) -> List<(Text, Role)> {
  @contracts.all_with_key(it => it.party, name).to_list().map((((from, to), contract)) => {
    role = contract.terms.deal.partner_role
    if from == name { (to, role) } else { (from, opposite(role)) }
  })
}

pub fn State.free_ports_gb(self, name: Str) -> Int {
  claim result == @ports_gb(name) - used_gb(@contracts, name)

  network = @networks.get(name) else panic("only a network has ports")
  own = @contracts.all_with_key(it => it.party, name).to_list()
  proof dealings.own_rows_add_up(own, @contracts.entries(), name)
  network.kind.ports_gb - own.sum(((_, contract)) => contract.terms.capacity_gb)
}

pub spec fn State.ports_gb(self, name: Str) -> Int { @networks.row(name)?.kind.ports_gb else 0 }

fn State.has_dealings(self, name: Str) -> Bool {
  claim result == any pair: Pair {
    is_party(name, pair) and (@offers.row(pair) is not none or @contracts.row(pair) is not none)
  }

  @offers.all_with_key(it => it.party, name).keys().size > 0
    or @contracts.all_with_key(it => it.party, name).keys().size > 0
}

fn State.is_within_ports(self, name: Str) -> Bool {
  @networks.has(name) and @free_ports_gb(name) >= 0
}

fn State.are_networks(self, pair: Pair) -> Bool {
  pair.0 != pair.1 and @networks.has(pair.0) and @networks.has(pair.1)
}

pub fn State.allows(self, name: Str, policy: Policy<Name>) -> Bool {
  policy.links.all(
    link => @role(name, link.partner) is some(role) and not (link.hide and role is :customer)
  )
    and policy.pins.all(
      pin => pin.to != name and @networks.has(pin.to) and @role(name, pin.via) is not none
    )
}

fn State.steers_link(self, name: Str, partner: Str) -> Bool {
  @policies.get(name) is some(policy)
    and (policy.links.any(link => link.partner == partner)
      or policy.pins.any(pin => pin.via == partner))
}

fn State.is_pinned_to(self, name: Str) -> Bool {
  @policies.all().values().any(policy => policy.pins.any(pin => pin.to == name))
}

// The policy has lost just what `other` took away, by changing their roles or by closing.
fn State.has_only_lost(self, before: State, name: Str, other: Str) -> Bool {
  earlier = before.policies.get(name) else return false
  (is_reset, has_closed) =
    (@role(name, other) != before.role(name, other), not @networks.has(other))
  @policies.get(name) == some(Policy {
    links: earlier.links.filter(link => not (is_reset and link.partner == other)),
    pins: earlier.pins.filter(
      pin => not (is_reset and pin.via == other) and not (has_closed and pin.to == other)
    ),
  })
}

// The customer and the provider in a contract, unless it's for peering.
fn purchase(pair: Pair, terms: Terms) -> (Text, Text)? {
  match terms.deal {
    :buy_transit => (pair.0, pair.1)
    :sell_transit => (pair.1, pair.0)
    :peer => none
  }
}

// This uses the library's search, so that it doesn't share a mistake with the routes' own.
fn State.has_provider_loop(self) -> Bool {
  purchases =
    @contracts.all().to_list().filter_map(((pair, contract)) => purchase(pair, contract.terms))
  graph.dependency_order(@networks.all().keys(), purchases) is :cycle(_)
}

fn State.has_settled_bill(self, before: State, name: Str) -> Bool {
  @networks.get(name) is some(network)
    and before.networks.get(name) is some(earlier)
    and @statements.get((network.seniority, @last_night)) is some(statement)
    and network.balance_cents == earlier.balance_cents + statement.bill.profit_cents()
}

// What each of the night's links carried, by the names at its ends.
fn Night.carried_gb(self) -> Map<Pair, Size> {
  var carried_gb = Map<Pair, Size>()
  for at, link in @layout.links {
    (forward, back) = lanes_of(at)
    pair: Pair = (@layout.members[link.first].name, @layout.members[link.second].name)
    carried_gb[pair] = @lanes[forward].carried_gb + @lanes[back].carried_gb
  }

  carried_gb
}

// This works the last night's charges out again from the contracts, and not through billing.stet.
fn State.has_charged_contracts(self, before: State) -> Bool {
  carried_gb = (@nights.get(@last_night) else return false).carried_gb()
  var bought = Map<Text, List<Charge>>(), sold = Map<Text, List<Charge>>()
  for row in before.contracts.all() {
    (pair, terms) = (row.key(), row.value().terms)
    gb = carried_gb.get(pair) else return false
    (customer, provider) = purchase(pair, terms) else continue
    cents_per_gb = terms.cents_per_gb
    charge = Charge { customer, provider, gb, cents_per_gb, cents: gb * cents_per_gb }
    bought.get_or_insert(customer, []).push(charge)
    sold.get_or_insert(provider, []).push(charge)
  }

  carried_gb.size == before.contracts.size()
    and @networks.all().to_list().all(((name, network)) => {
      @statements.get((network.seniority, @last_night)) is some(statement)
        and statement.bill.transit_bought == (bought.get(name) else [])
        and statement.bill.transit_sold == (sold.get(name) else [])
    })
}

pub State is saved_state.Stored {
  keeps_members = true
  keeps_jobs = true  // Older releases' data has a job, and won't open without this.

  // This runs after every change, whichever route or job made it. If a rule is broken, nothing is
  // saved.
  fn rules(before: State, after: State, edit tx: Tx) {
    // A new table won't compile until it's listed here.
    State {
      networks,
      networks_founded,
      used_codes,
      offers,
      contracts,
      policies,
      last_night,
      day_began: _,
      night_moved_to: _,
      nights,
      statements,
    } = after

    only_by_owner = networks.all_changes(before.networks, (_, was, now) => match (was, now) {
      (some(earlier), some(later)) => later
        == Network { ..earlier, balance_cents: later.balance_cents }
      (some(network), none) | (none, some(network)) => network.owner == tx.user_id
      (none, none) => true
    })

    kept_only_by_owner = tx.keeps_rule(
      "only its owner founds or closes a network, and it keeps its identity",
      only_by_owner,
    )
    proved require kept_only_by_owner

    // Bills are kept by seniority, so a network that reused one would see another's.
    seniority_is_new = networks_founded >= before.networks_founded
      and networks.all_changes(before.networks, (_, was, now) => match (was, now) {
        (none, some(network)) => before.networks_founded < network.seniority <= networks_founded
        _ => true
      })

    kept_seniority_is_new = tx.keeps_rule("a seniority is never reused", seniority_is_new)
    proved require kept_seniority_is_new

    stay_used = used_codes.all_changes(before.used_codes, (_, was, now) => {
      was is none
        and now is some(seniority)
        and before.networks_founded < seniority <= networks_founded
    })

    kept_stay_used =
      tx.keeps_rule("only a founding uses up an invitation, and that's for good", stay_used)
    proved require kept_stay_used

    has_room = networks.size() <= max(before.networks.size(), max_networks)
    kept_has_room = tx.keeps_rule("the exchange isn't overfilled", has_room)
    proved require kept_has_room

    offers_are_genuine = offers.all_changes(before.offers, ((from, to), _, now) => {
      before.is_run_by(from, tx.user_id) or (now is none and before.is_run_by(to, tx.user_id))
    })

    kept_offers_are_genuine =
      tx.keeps_rule("only its sender makes an offer, and only a party drops it", offers_are_genuine)
    proved require kept_offers_are_genuine

    both_agreed = contracts.all_changes(before.contracts, ((from, to), _, now) => match now {
      some(contract) => before.offers.get((from, to))?.terms == some(contract.terms)
        and before.is_run_by(to, tx.user_id)
      none => before.is_run_by(from, tx.user_id) or before.is_run_by(to, tx.user_id)
    })

    kept_both_agreed =
      tx.keeps_rule("a contract is an accepted offer, and only a party ends it", both_agreed)
    proved require kept_both_agreed

    one_per_pair = contracts.all_changes(before.contracts, ((from, to), _, now) => {
      now is none or not contracts.has((to, from))
    })

    kept_one_per_pair = tx.keeps_rule("two networks have at most one contract", one_per_pair)
    proved require kept_one_per_pair

    // Otherwise a name's next owner would be bound by the last one's terms.
    leaves_nothing = networks.all_changes(
      before.networks,
      (name, _, now) => now is not none or not after.has_dealings(name),
    )

    kept_leaves_nothing =
      tx.keeps_rule("a closed network leaves no offer or contract", leaves_nothing)
    proved require kept_leaves_nothing

    parties_exist = offers.all_changes(
      before.offers,
      (pair, _, now) => now is none or after.are_networks(pair),
    )
      and contracts.all_changes(
        before.contracts,
        (pair, _, now) => now is none or after.are_networks(pair),
      )
    kept_parties_exist =
      tx.keeps_rule("an offer or a contract is between two networks", parties_exist)
    proved require kept_parties_exist

    // Otherwise a player could be bound by terms that they'd moved on from.
    one_offer = offers.all_changes(before.offers, ((from, to), _, now) => {
      now is none or not offers.has((to, from))
    })

    kept_one_offer = tx.keeps_rule("two networks have at most one offer open", one_offer)
    proved require kept_one_offer

    is_used_up =
      contracts.all_changes(before.contracts, (pair, _, now) => now is none or not offers.has(pair))
    kept_is_used_up = tx.keeps_rule("an offer is used up when it's accepted", is_used_up)
    proved require kept_is_used_up

    // An offer is accepted by its id, so the id has to stand for the terms that were seen.
    ids_fix_terms = offers.all_changes(before.offers, (pair, _, now) => {
      offer = now else return true
      (earlier_pair, earlier) = before.offers.find(it => it.id, offer.id) else return true
      earlier_pair == pair and earlier.terms == offer.terms
    })

    tx.guard_rule("an offer's terms never change under the same id", ids_fix_terms)

    ports_suffice = contracts.all_changes(before.contracts, ((from, to), _, now) => {
      now is none or (after.is_within_ports(from) and after.is_within_ports(to))
    })

    tx.guard_rule("a network's contracts fit its ports", ports_suffice)

    adds_no_transit = contracts.all_changes(before.contracts, (_, _, now) => {
      now?.terms.deal is none | some(:peer)
    })

    tx.guard_rule(
      "no network is its own provider",
      adds_no_transit or not after.has_provider_loop(),
    )

    set_by_owner = policies.all_changes(before.policies, (name, _, _) => {
      (actor, _) = before.networks.find(it => it.owner, tx.user_id) else return false
      actor == name or after.has_only_lost(before, name, actor)
    })

    tx.guard_rule("only its owner sets a policy", set_by_owner)

    are_allowed = policies.all_changes(before.policies, (name, _, now) => {
      not before.is_run_by(name, tx.user_id) or after.allows(name, now else return true)
    })

    tx.guard_rule(
      "a policy only names partners and other networks, and hides from no customer",
      are_allowed,
    )

    links_are_reset = contracts.all_changes(before.contracts, ((from, to), _, _) => {
      after.role(from, to) == before.role(from, to)
        or not (after.steers_link(from, to) or after.steers_link(to, from))
    })

    tx.guard_rule("a link is reset when it ends or its roles change", links_are_reset)

    // Forecasts go by this to tell which links have been reset since the last night.
    links_are_dated = contracts.all_changes(before.contracts, ((from, to), _, now) => {
      contract = now else return true
      if after.role(from, to) == before.role(from, to) {
        before.contract_between(from, to)?.1.first_night == some(contract.first_night)
      } else {
        contract.first_night > last_night
      }
    })

    tx.guard_rule("only a renewal keeps a link's first night, and it always does", links_are_dated)

    is_forgotten = networks.all_changes(before.networks, (name, _, now) => {
      now is not none or not (policies.has(name) or after.is_pinned_to(name))
    })

    tx.guard_rule("a closed network leaves no policy, and no pin to it", is_forgotten)

    is_night = last_night == before.last_night + 1
    history_grows = (is_night or last_night == before.last_night)
      and nights.all_changes(
        before.nights,
        (night, was, _) => is_night and night == last_night and was is none,
      )
      and statements.all_changes(
        before.statements,
        ((_, night), was, _) => is_night and night == last_night and was is none,
      )
    tx.guard_rule("only a new night adds to the history, and nothing rewrites it", history_grows)

    moved_by_bills = if is_night {
      networks.all().keys().all(name => after.has_settled_bill(before, name))
    } else {
      networks.all_changes(before.networks, (_, was, now) => {
        now is none or now?.balance_cents == some(was?.balance_cents else 0)
      })
    }

    tx.guard_rule("a balance moves by one bill each night, and by nothing else", moved_by_bills)

    transit_cents = statements.total_change(before.statements, statement => {
      total_cents(statement.bill.transit_sold) - total_cents(statement.bill.transit_bought)
    })

    tx.guard_rule("transit charges add up to transit income", transit_cents == 0)

    tx.guard_rule(
      "a night charges each contract's price for what its link carried, and nothing else",
      not is_night or after.has_charged_contracts(before),
    )

    if not tx.skips_proof {
      proved require if before.is_valid() { after.is_valid() }
    }
  }
}
