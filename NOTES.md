# Notes

## Open questions
SPEC.md is a short brief, so these were decided without the owner.
- **Should anyone be able to join?** Here they can, with as many accounts as they like, and nobody can
  be removed. So one person can take all 200 places in two seconds, and keep them. Or they can have a
  second network pay their first $10 million in a night, and then delete it with its debt. Invitations
  would stop both. A limit on debt would only blunt the second.
- **Is it all right to round each share down to a whole GB?** A crowded link then wastes up to 1 GB for
  each flow, so a tiny link with many flows may carry nothing. The alternative is a smaller unit.
- **What does a network earn, apart from transit?** The brief doesn't say, and without an income
  nobody would want to connect. Here its own subscribers pay it for the traffic that gets through.
- **Should price affect a route?** Here it doesn't. After the brief's order come the fewest hops,
  and then the neighbor that was founded first. So explaining a path gives away nobody's prices.
- **Should prices be secret?** Here they aren't shown to others, but the standings show exact balances,
  and most prices can be worked out from those. Real secrecy would mean hiding other players' balances,
  which changes the game.
- **Can a network go bankrupt?** Here it can't. A balance is a score, and may be negative, so that
  every transit charge is always paid in full.

## Rules that must always hold
1. My network never carries traffic between two others unless one of the two neighbors that it
   passes between is my paying customer.
2. My traffic goes through a customer if it can, or else a peer, and only then a provider. The
   explanation that I'm shown is of the path that it really took.
3. No network is ever its own provider, however long the chain. A contract that would do that is
   refused.
4. Every transit charge on my bill is the price that I agreed, for what that link carried, and is
   exactly another player's income. Nothing but a bill moves my balance. I'm billed once for each night.
5. I'm only bound by terms that I offered or accepted, and never by those of my name's last owner.
6. No link carries more than its capacity, and my traffic is only lost to a crowded link on its path.
   A crowded link is full, but for less than 1 GB for each flow over it, except on a night that an
   older release ran.
7. My prices and offers are shown only to me and the other party, and my bills only to me. Nothing
   that anyone else is sent depends on my prices, except the balances. Those can give a price away
   exactly, as README.md explains.
8. My contracts never need more ports than my network has.
9. A night that has been run never changes what it shows.

## Other rules that a player would notice
- An account runs one network. Its name is 1 to 32 lower-case letters, digits or hyphens, and neither
  that nor its kind can change.
- An offer's message is at most 500 bytes.
- An offer stays open until it's accepted, dropped or replaced. It reserves no ports, and is checked for
  ports and loops both when it's made and when it's accepted. One that's refused then stays open.
- Either party may end a contract at once, at no cost. A night uses the contracts that stand when it's run.
- A customer and its provider may swap places in one new contract, if no other chain joins them.
- No night is run while the exchange is empty. If the server was stopped over several nights, it runs just
  one when it's back. A night that can't be saved is tried again at least once a minute.
- Nights and bills are kept for good. Paths and what each delivered aren't stored, but worked out again
  from the night's links and their fractions, so a release that changes how has to keep the old rules for
  old nights.
- Deleting an account at once closes its network, ends its offers and contracts, and frees its name. Its
  balance goes with it, even a debt. Past nights and other players' bills still name it.
