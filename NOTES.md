# Notes

## Open questions
None.

## Rules that must always hold
1. My network never carries traffic between two others unless one of the two neighbors that it
   passes between is my paying customer.
2. My traffic goes through a customer if one announces a route, or else a peer, and only then a
   provider, whatever my policy says. The explanation that I'm shown is of the path that it really
   took, under that night's policies.
3. No network is ever its own provider, however long the chain. A contract that would do that is
   refused.
4. Every transit charge on my bill is the price that I agreed, for what that link carried, and is
   exactly another player's income. Nothing but a bill moves my balance. I'm billed once for each night.
5. I'm only bound by terms that I offered or accepted, and never by those of my name's last owner.
6. No link carries more than its capacity, and my traffic is only lost to a crowded link on its path.
   A crowded link is full, but for less than 1 GB for each flow over it, except on a night that an
   older release ran.
7. My prices and offers are shown only to me and the other party, and my bills only to me. Nothing
   that anyone else is sent depends on my prices, except the balances. Those can give a price away
   exactly, as README.md explains.
8. My contracts never need more ports than my network has.
9. A night that has been run never changes what it shows, whatever policies change later. The one
   exception is that nights that the first release ran may now name the right runner-up, and list the
   options in the right order.
10. One invitation founds at most one network, ever. While `INVITATIONS` is set, no network is founded
    without one.
11. No reply, log or startup message shows an invitation's code.
12. Steering never makes a loop or unpaid carriage. Whether I have a route to a network depends only on
    the contracts, and on where that network hides. No network hides from its customer.
13. Until a night has used my policy, nothing that anyone else is sent depends on it.
14. Only I set my policy. A link's settings, and the pins via it, go when its contract ends or its roles
    change, and the pins to a network go when it closes. My name's next owner inherits none of them.
15. Every refusal, on every route, has an `error` code that isn't empty, and a `message`.
16. A refused policy changes nothing.
17. Asking for a forecast changes nothing, and it's only ever of my own bill.
18. If all that changes from one night to the next is my own contracts and my own policy, a forecast made
    after the last change is exactly my bill.
19. A request with a wrong password never closes my network.
20. Following `next` shows each of my bills once, and nobody else's.
21. On a running server that can save, a night comes when I was told that it would, unless the clock
    moves again or the exchange is empty. That time is never more than twice `NIGHT_EVERY` away.
22. Setting the clock back by less than `NIGHT_EVERY` never brings an extra night.
23. While the exchange has a network, and the announced night is more than five minutes late, `/healthz`
    answers 503.

## Other rules that a player would notice
- An account runs one network. Its name is 1 to 32 lower-case letters, digits or hyphens, and neither
  that nor its kind can change.
- Founding uses a code up for good, even if the network closes, or the code leaves the list and returns.
  A refused founding uses up nothing, and nor does one while `INVITATIONS` is unset.
- `not_invited` comes after every other refusal. An `invitation` that isn't text counts as an unlisted code.
- A space or an empty item makes `INVITATIONS` malformed, and so does a comma at its end.
- An offer's message is at most 500 bytes.
- An offer stays open until it's accepted, dropped or replaced. It reserves no ports, and is checked for
  ports and loops both when it's made and when it's accepted. One that's refused then stays open.
- Either party may end a contract at once, at no cost. A night uses the contracts that stand when it's run.
- A customer and its provider may swap places in one new contract, if no other chain joins them.
- Price never picks a route.
- In a policy, a `partner`, `to` or `via` that couldn't be a network's name is a bad value, and so is a
  null or an unknown field. Naming myself as a `partner` or a `via` gets 404, since I have no such contract.
- A pin may be to the partner that it's via. One that can't be followed stays, and is tried each night.
- An older release didn't record whether a contract was renewed, or ended and signed again with the same
  roles. If it signed one since the last night, forecasts take that for a renewal, which resets nobody
  else's steering. Only an unused policy could tell the two apart, so until the next night rule 13 outranks 18.
- Nobody goes bankrupt. A balance is a score, and may be negative, so every transit charge is paid in full.
- No night is run while the exchange is empty. If the server was stopped over several nights, it runs just
  one when it's back. A night that can't be saved is tried again at least once a minute.
- If setting the clock back leaves the next night too far away, it's brought forward to the next multiple of
  `NIGHT_EVERY`. If the step was less than `NIGHT_EVERY`, as when several add up, it only comes one period
  sooner, so it's still over a period away. If the clock leaps forward again to where it was, while the
  server is running and before that night, the night goes back to its old time.
- Nights and bills are kept for good. Paths and what each delivered aren't stored, but worked out again
  from the night's links, policies and fractions, so a release that changes how has to keep the old rules
  for old nights.
- A player with no network gets `no_network` from `GET /bills`, whatever `from` is.
- A `DELETE /me` whose body can't be read, or gives `password` twice, gets 400 or 415 and changes nothing.
  After five wrong passwords, further tries are slowed to one every 30 seconds, and may get 429.
- Deleting an account at once closes its network, ends its offers and contracts, and frees its name. Its
  balance goes with it, even a debt. Past nights and other players' bills still name it.
