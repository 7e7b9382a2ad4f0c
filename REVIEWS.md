# Reviews

## 2027-01-08, of 72f09aa
**No bug was found.**

### What was tried, on the built server
- Twelve random games of 300 moves, against a separate model in Python: loops, ports, renewals,
  reversals, steering, closings, reused names, ties and rushes. All 182 nights' bills and crowded links
  matched, as did about 6,000 paths and 21,000 forecasts. Old nights still showed the same at the end.
- Eight callers at once for a minute, with a night each second and 26 kills. Everyone had one bill a
  night, each balance was the sum of its bills, and each charge matched an income.
- Strangers, repeats, another player's page cursor, odd JSON and paths, a race for one invitation, a
  missed night, a changed `NIGHT_EVERY`, and README.md's walkthroughs. A journal that's cut short, or a
  second server on the same data, is refused at startup.
- Full exchanges with 19,900 transit contracts, 32-letter names, uneven capacities and random pins.
  Reports took up to 0.2 s, and a forecast up to 1.3 s.

### Known gaps that could hurt a player, for the owner to decide
1. **One player can crowd out everyone's forecasts on a full exchange.** With `STET_MEMORY=1G` and the
   longest paths, one account kept 64 going, and 14 of another player's 20 failed. Nine of those got 500,
   where README.md names only 429 and 503. In a single burst of 64, eight got 500 `over_cpu`. Nights,
   offers and `GET /me` went on working. Should each player have a limit?
2. **A memory cap that's too low stops the nights.** On that exchange, 64M ran none, though offers were
   still taken. Only the log says why. 128M ran nights but refused a forecast, and 256M did both.
   README.md suggests 1G, but gives no minimum.
3. **A forecast can't see another's new policy.** After case 5 of the forecast ticket, home hid from both
   providers. flix's forecast stayed at 380,760 cents, and its bill was 237,088. This is the open question
   in NOTES.md.
4. **A forecast can be wrong until the first night after an upgrade.** The release before forecasts played
   that ticket's moves, up to signing again in case 5. Once upgraded, dear's forecast was 426,352 cents,
   and its bill was 461,941. The next forecast was 461,941.
5. **A throwaway network can still buy the lead.** One paid 497,400,000 cents in a night, and was deleted
   with its debt. Invitations stop that only if nobody gives up their place for a friend. Without them, one
   address also took all 200 places.
6. **Balances give prices away.** An account with no network worked out flix's price exactly. The owner has
   already accepted this.

## 2027-01-08, of c4c0b8d
This looked where the review above didn't. **One small bug was found.** It loses no data and moves no money.

### Bug: after the clock is corrected, `GET /exchange` announces a night that isn't run
This was seen by running `main` in a scenario, on the simulated clock, with nights at midnight.
- **Input.** Set up `small_exchange()` from src/main.tests, at 09:00 on 1 March. Put the clock three days
  ahead for ten seconds, which runs night 1, and then put it right. Nights 2 and 3 are run on 2 and 3 March.
  Ask for `GET /exchange` on 3 and 4 March.
- **Right answer.** Night 4 is run at the time that's announced, whether that's 4 or 5 March. README.md says
  that this route tells "when the next night is", and that a time in the past means that it "may be run at
  any moment". Players go by it when they try policies.
- **What it did.** It announced night 4 for midnight on 4 March. None was run then, on a healthy server. At
  09:00 it still gave that time, and night 4 was run on 5 March, a day late. Two and five days ahead did the same.
- **A shorter case.** Ten seconds after night 1 is run on 2 March, set the clock back a minute. Night 2 is
  announced for 2 March, 45 seconds away. Once that has passed, it's announced for 3 March, and is run then.

### What else was tried, on the built server
- Explanations, against a separate model in Python: 2,084 paths in 25 steered games, with names such as `last`,
  `me` and `-`. The verdicts, their order, unfollowed pins, `paid_by` and the links' loads all matched.
- Upgrades straight from the first release (f19fb6e) and the last without steering (43c60c8), some with kills
  during startup, and going back by README.md's backup. Bills, contracts, offers, paths and loads were kept.
- Accounts, logging out, repeats under an `Idempotency-Key` across a kill, odd messages, codes in malformed
  requests, 150 races of founding with leaving, a race for the 200th place, and a loop of 200 networks.
- Writes that fail over several nights, a paused process, a stop before the first night, and `DATA` as a link or
  replaced while in use. A table file that's cut short, changed or missing is refused at startup.
- A full exchange with a night each second for five minutes, under reads and offers. Nothing failed, memory
  stayed near 170 MB, and three players' 300 bills each paged in order and added up to their balances.
- Rushes, and capacities chosen to crowd up to 25,544 links' directions. The slowest forecast took 1.1 s.

### More gaps that could hurt a player, for the owner to decide
1. **A wrong password doesn't stop `DELETE /me`** in a session's first ten minutes. It got 204, and the network
   was closed for good. README.md says only that the route "may ask for" one.
2. **A password can't be changed or reset,** and a session lasts 30 days, by the library's default. So a player
   who forgets theirs loses their network, which keeps its contracts and one of the 200 places.
3. **History fills the disk, and a full disk stops the nights.** With 19,900 contracts, each night added over 1 MB,
   and 311 nights took 712 MB. While writes failed, `/healthz` still said `ok`. README.md gives no size for the disk.
4. **The first release's explanations change on upgrade,** despite rule 9 in NOTES.md. One that said "chose its
   peer n5 over n0" now says "over n7". Only `why` and the order of the options differ, and 85bae84 meant to mend those.
