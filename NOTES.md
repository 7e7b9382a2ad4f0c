# Notes

## Open questions
None.

## Rules that must always hold
### Routes and traffic
1. However anyone steers, no path has a loop, and my network never carries traffic between two others
   unless one of the two neighbors that it passes between is my paying customer.
2. My traffic goes through a customer if one announces a route, or else a peer, and only then a
   provider, whatever my policy says.
3. Whether I have a route to a network depends only on the contracts, and on where that network hides.
   No network hides from its customer.
4. No link carries more than its capacity, and my traffic is only lost to a crowded link on its path.
   A crowded link is full, but for less than 1 GB for each flow over it, except on a night that an
   older release ran.
5. The explanation that I'm shown is of the path that my traffic really took, under that night's
   policies. A night that has been run never changes what it shows, whatever changes later. Its paths
   are worked out again when I ask, so a release that changes how has to keep the old rules for old
   nights. The one exception is that the first release's nights may now name the right runner-up, and
   list the options in the right order.

### Contracts and policies
6. I'm only bound by terms that I offered or accepted, and only I set my policy. I inherit no terms and
   no steering from my name's last owner.
7. No network is ever its own provider, however long the chain, and no network's contracts need more
   ports than it has. A contract that would break either is refused.
8. A link's settings, and the pins via it, go when its contract ends or its roles change. The pins to a
   network go when it closes.

### Money
9. Every transit charge on my bill is the price that I agreed, for what that link carried, and is
   exactly another player's income.
10. Nothing but a bill moves my balance. I'm billed once for each night, and following `next` shows each
    of my bills once.
11. Asking for a forecast changes nothing. If all that changes from one night to the next is my own
    contracts and my own policy, a forecast made after the last change is exactly my bill. Rule 13
    outranks this until the first night after an upgrade from a release without forecasts, since only an
    unused policy could tell a renewal from a contract that was ended and signed again.

### Privacy
12. My prices and offers are shown only to me and the other party, and my bills and forecasts only to
    me. Nothing that anyone else is sent depends on my prices, except the balances, which can give a
    price away exactly.
13. Until a night has used my policy, nothing that anyone else is sent depends on it.
14. No reply, log or startup message shows an invitation's code.

### Founding, leaving and refusals
15. While `INVITATIONS` is set, no network is founded without an invitation. One invitation founds at
    most one network, ever, even if that network closes, or the code leaves the list and returns. A
    founding while `INVITATIONS` is unset uses none up.
16. A request with a wrong password never closes my network.
17. Every refusal, on every route, has an `error` code that isn't empty, and a `message`. A refused
    policy changes nothing, and a refused founding uses up no invitation.

### When nights come
18. On a running server that can save, a night comes when I was told that it would, unless the clock
    moves again or the exchange is empty. That time is never more than twice `NIGHT_EVERY` away.
19. Setting the clock back by less than `NIGHT_EVERY` never brings an extra night.
20. While the exchange has a network, and the announced night is more than five minutes late, `/healthz`
    answers 503.

## Other rules that a player would notice
### Networks and accounts
- An account runs one network. Its name is 1 to 32 lower-case letters, digits or hyphens, and neither
  that nor its kind can change.
- `not_invited` comes after every other refusal. An `invitation` that isn't text counts as an unlisted code.
- An empty item makes `INVITATIONS` malformed, and so does a comma at its end.
- Nobody goes bankrupt. A balance is a score, and may be negative, so every transit charge is paid in full.
- A player with no network gets `no_network` from `GET /bills`, whatever `from` is.
- A `DELETE /me` whose body can't be read, or gives `password` twice, gets 400 or 415 and changes nothing.
  After five wrong passwords, further tries are slowed to one every 30 seconds, and may get 429.
- Deleting an account ends its offers and contracts at once, and frees its network's name. Its balance
  goes with it, even a debt. Past nights and other players' bills still name it.

### Offers, contracts and policies
- An offer's message is at most 500 bytes.
- An offer stays open until it's accepted, dropped or replaced. It reserves no ports, and is checked for
  ports and loops both when it's made and when it's accepted. One that's refused then stays open.
- Either party may end a contract at once, at no cost. A night uses the contracts that stand when it's run.
- A customer and its provider may swap places in one new contract, if no other chain joins them.
- In a policy, a `partner`, `to` or `via` that couldn't be a network's name is a bad value, and so is a
  null or an unknown field. Naming myself as a `partner` or a `via` gets 404, since I have no such contract.
- A pin may be to the partner that it's via. One that can't be followed stays, and is tried each night.

### Nights and the clock
- No night is run while the exchange is empty. If the server was stopped over several nights, it runs just
  one when it's back.
- A night that's brought forward, after the clock is set back, comes at the next multiple of `NIGHT_EVERY`.
  If the clock leaps forward again to where it was, while the server is running and before that night, the
  night goes back to its old time.
- Small steps back of the clock that add up may bring a night one period sooner, and it's then still over
  a period away. The owner has decided that this stands.
- A clock that was far behind, and is put right while the server is stopped, brings one night at startup.
  The owner has decided that this stands too.
