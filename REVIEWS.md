# Reviews

## 2027-01-08, of 72f09aa
**No bug was found.**

### What was tried, on the built server
- Twelve random games of 300 moves, against a separate model in Python: loops, ports, renewals,
  reversals, steering, closings, reused names, ties and rushes. All 182 nights' bills and crowded links
  matched, as did about 6,000 paths and 21,000 forecasts. Old nights still showed the same at the end.
- Eight callers at once for a minute, with a night each second and 26 kills. Everyone had one bill a
  night, each balance was the sum of its bills, and each charge matched an income.
- Strangers, repeats, another player's page cursor, odd JSON and paths, a race for one invitation, a
  missed night, a changed `NIGHT_EVERY`, and README.md's walkthroughs. A journal that's cut short, or a
  second server on the same data, is refused at startup.
- Full exchanges with 19,900 transit contracts, 32-letter names, uneven capacities and random pins.
  Reports took up to 0.2 s, and a forecast up to 1.3 s.

### Known gaps that could hurt a player, for the owner to decide
1. **One player can crowd out everyone's forecasts on a full exchange.** With `STET_MEMORY=1G` and the
   longest paths, one account kept 64 going, and 14 of another player's 20 failed. Nine of those got 500,
   where README.md names only 429 and 503. In a single burst of 64, eight got 500 `over_cpu`. Nights,
   offers and `GET /me` went on working. Should each player have a limit?
2. **A memory cap that's too low stops the nights.** On that exchange, 64M ran none, though offers were
   still taken. Only the log says why. 128M ran nights but refused a forecast, and 256M did both.
   README.md suggests 1G, but gives no minimum.
3. **A forecast can't see another's new policy.** After case 5 of the forecast ticket, home hid from both
   providers. flix's forecast stayed at 380,760 cents, and its bill was 237,088. This is the open question
   in NOTES.md.
4. **A forecast can be wrong until the first night after an upgrade.** The release before forecasts played
   that ticket's moves, up to signing again in case 5. Once upgraded, dear's forecast was 426,352 cents,
   and its bill was 461,941. The next forecast was 461,941.
5. **A throwaway network can still buy the lead.** One paid 497,400,000 cents in a night, and was deleted
   with its debt. Invitations stop that only if nobody gives up their place for a friend. Without them, one
   address also took all 200 places.
6. **Balances give prices away.** An account with no network worked out flix's price exactly. The owner has
   already accepted this.
