# Notes

## Open questions
SPEC.md is a short brief, so these were decided without the owner.
- **What does a network earn, apart from transit?** The brief doesn't say, and without an income
  nobody would want to connect. Here its own subscribers pay it for the traffic that gets through.
- **Should price affect a route?** Here it doesn't. After the brief's order come the fewest hops,
  and then the neighbor that was founded first. So explaining a path gives away nobody's prices.
- **Can a network go bankrupt?** Here it can't. A balance is a score, and may be negative, so that
  every transit charge is always paid in full.

## Rules that must always hold
1. My network never carries traffic between two others unless one of the two neighbors that it
   passes between is my paying customer.
2. My traffic goes through a customer if it can, or else a peer, and only then a provider. The
   explanation that I'm shown is of the path that it really took.
3. No network is ever its own provider, however long the chain. A contract that would do that is
   refused.
4. Every transit charge on my bill is exactly another player's income, and nothing but a bill moves
   my balance. I'm billed once for each night.
5. I'm only bound by terms that I offered or accepted.
6. No link carries more than its capacity.
7. My prices and offers are seen only by me and the other party, and my bills only by me.
