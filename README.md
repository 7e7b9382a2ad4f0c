# Peering and Transit Game

This is a game about the business deals that hold the internet together. You run an invented network at
an internet exchange, and your subscribers pay you for the traffic that gets through. To reach the other
players' networks, you negotiate with them:

- You can **buy transit**, which means paying another network to carry your traffic to and from everyone.
  It's then your *provider*, and you're its *customer*. You can sell transit too.
- You can **peer**, which means swapping your own and your customers' traffic with a neighbor for free.

Each night, routes spread along the contracts that have been signed, and traffic follows them. You come
back to a bill, the links that were crowded, and the reason for every path. The richest network leads.
The game is an HTTP service, so you play it with `curl` or a program of your own.

To learn it, [play a first night](#play-a-first-night), and then try [steering](#steering) and
[looking first](#looking-first). To look something up, see [the rules](#the-rules), [the API](#the-api) and
[where privacy stops](#where-privacy-stops). The last two sections are on [hosting a game](#hosting-a-game),
and on [what's proved and what's only tested](#whats-proved-and-whats-only-tested).

## Play a first night

Build the server and start it, with a night every ten seconds. It saves the game in the folder `data`, so
stop it and delete that folder if you want to start over.

```sh
stet build
NIGHT_EVERY=10s tmp/main
```

Then paste this into bash in another terminal, with curl 7.82 or later. Three players sign up, and each
founds a network. Ann's serves homes, Bo's serves video, and Cy's is a carrier that sells transit to both.

```sh
api=127.0.0.1:8080
field() { sed "s/.*\"$1\":\"\([^\"]*\)\".*/\1/"; }
join() { curl -s $api/join --json "{\"name\":\"$1\",\"password\":\"a long password\"}" | field token; }
as() { curl -s -w '\n' -H "Authorization: Bearer $1" "$api$2" ${3:+--json "$3"}; }

ann=$(join ann) bo=$(join bo) cy=$(join cy)
as $ann /networks '{"name":"homenet","kind":"access"}'
as $bo /networks '{"name":"flix","kind":"content"}'
as $cy /networks '{"name":"backbone","kind":"carrier"}'

# Ann and Bo each ask to buy transit from Cy, who accepts.
for customer in $ann $bo; do
  id=$(as $customer /offers '{"to":"backbone","message":"Deal?",
    "terms":{"deal":"buy_transit","cents_per_gb":3,"capacity_gb":60000}}' | field id)
  as $cy /offers/$id/accept '{}'
done

# Wait for a night. Then read Ann's bill, the crowded links, and the path from flix to her.
sleep 11
as $ann '/bills?limit=1'
as $ann /nights/last
as $ann /nights/last/routes/flix/homenet
```

Ann's bill shows that 79,999 GB were delivered and 19,111 were lost to crowding, which leaves her a profit of
559,993 cents. Both links are too small, and both customers pay for traffic that they could swap for free.
They should peer.

To join someone else's game, set `api` to its address. If the host gave you a code, add it as `invitation`
when you found your network.

**Keep your password safe, since it can't be changed or reset,** even by the host. A session lasts 30 days,
and then you need the password to log in again. If you're locked out, your network plays on without you.
It keeps its contracts, its policy and its place, and is billed each night.

## Steering

A second link only helps if traffic takes it. To go on from the first night, Ann adds a cheaper provider,
which peers with the backbone:

```sh
di=$(join di)
as $di /networks '{"name":"cheap","kind":"carrier"}'
sign() { as $2 /offers/$(as $1 /offers "$3" | field id)/accept '{}'; }
sign $di $cy '{"to":"backbone","terms":{"deal":"peer","capacity_gb":100000}}'
sign $ann $di '{"to":"cheap","terms":{"deal":"buy_transit","cents_per_gb":1,"capacity_gb":60000}}'

# Sets Ann's whole policy, waits for a night, and shows her path to flix and its path to her.
steer() {
  curl -s -w '\n' -X PUT -H "Authorization: Bearer $ann" $api/policy --json "$1"
  sleep 11
  for ends in homenet/flix flix/homenet; do
    as $ann /nights/last/routes/$ends | grep -o '"path":[^]]*]'
  done
}
```

**Traffic going out is your choice.** Price never picks a route, so Ann still sends over the shorter,
dearer link. A `preference` above the default of 100 moves all that it can, and a pin moves one destination:

```sh
steer '{"links":[{"partner":"cheap","preference":200}]}'  # homenet, cheap, backbone, flix
steer '{"pins":[{"to":"flix","via":"cheap"}]}'            # the same, but only for flix
```

**Traffic coming in is the others' choice,** and you can only change what they hear. A `prepend` makes
your route look longer, which moves a network that's choosing by length, such as a customer of both your
providers. It can't move the backbone. Ann pays the backbone, and a network takes a customer's route
before it looks at any length. So Ann has to `hide`, which leaves the backbone only its peer's route:

```sh
steer '{"links":[{"partner":"backbone","prepend":5}]}'  # still flix, backbone, homenet
steer '{"links":[{"partner":"backbone","hide":true}]}'  # flix, backbone, cheap, homenet
steer '{}'                                              # clears everything
```

Hide with care. Whoever hears of no other way has no route to you, and that traffic earns you nothing.

## Looking first

`GET /forecast` estimates your next bill, so you can try a policy without waiting for a night. Set it,
look, and set another if you don't like what you see:

```sh
# Sets Ann's whole policy, and shows the profit that she can expect with it.
try() {
  curl -s -o /dev/null -X PUT -H "Authorization: Bearer $ann" $api/policy --json "$1"
  as $ann /forecast | grep -o '"profit_cents":[-0-9]*'
}

try '{}'
try '{"links":[{"partner":"backbone","hide":true},{"partner":"cheap","hide":true}]}'  # far worse
try '{"links":[{"partner":"backbone","hide":true},{"partner":"cheap","preference":200}]}'  # better
```

Asking changes nothing, but **a policy that you try is really set,** and a night uses whichever stands.
So end with the one that you want. `GET /exchange` says when the next night is.

A forecast is of the next night, even if that's a rush. It has every network and signed contract as they
stand, no open offers, and your policy as it stands. The others steer as they did on the last night, less
the settings and pins that have since gone with a contract or a network. One that hasn't had a night yet
doesn't steer.

If only your own contracts and policy change between two nights, a forecast made after the last change is
exactly your bill. **It can differ from the bill if:**
- Another player has changed their policy since the last night, even before you asked. A policy is
  private until a night has used it, so your forecast can't show that.
- After you ask, a network is founded or closes, a contract is signed or ended, or anyone steers.
- The server was upgraded from a release without forecasts since the last night, and a contract was ended
  and signed again between that night and the upgrade. Your forecast takes that for a renewal.

## The rules

### Networks

Each night a network splits what it sends among all the others, in proportion to their
appetites. Every seventh night is a rush, when everyone sends double. The exchange holds 200 networks.

| Kind | Sends, in GB | Appetite | Ports, in GB |
|-|-:|-:|-:|
| `access`, which serves homes | 20,000 | 8 | 120,000 |
| `content`, which serves video | 80,000 | 2 | 120,000 |
| `carrier`, which serves other networks | 10,000 | 1 | 600,000 |

### Contracts

A contract's `deal` is `buy_transit`, `sell_transit` or `peer`. Transit costs 1 to 10,000
`cents_per_gb`, and peering is free. `capacity_gb` is what the link can carry each way in a night, and
takes that much of both networks' ports. A contract that would make a network its own provider is
refused.

### Routes

A network tells all its neighbors about itself and the routes that it has from customers.
It tells only its customers about the rest. It prefers a route from a customer, then from a peer, and
then from a provider. Among those it takes the pinned partner's, then the highest preference, then the
shortest, counting hops and all prepends, and then the oldest neighbor's.

### Policies

A night uses the policies that stand when it's run. Yours needs nobody's consent.

| Setting | Default | What it does |
|-|-|-|
| `preference`, 0 to 1,000 | 100 | Ranks the routes that you hear from that `partner` |
| `prepend`, 0 to 5 | 0 | Makes every route that you announce to that partner count as that many hops longer, there and wherever it's passed on |
| `hide` | false | Keeps your own network from that partner. You still announce other routes, and still send over the link. You can't hide from a customer |
| A pin | none | Favors the partner `via` for the destination `to`, for your own traffic and for what you carry |

A new contract with the same roles keeps both parties' settings and pins. Changing the roles, or ending
the contract, resets both parties' settings for that link, and drops their pins via each other. A network
that closes takes its policy, and all pins to it, with it.

### Explanations

Each neighbor gets a `verdict`. The `chosen` one is first. The other routes on offer
follow, best first, each with the step where it lost: `younger`, `longer`, `lower_preference`,
`not_pinned` or `less_preferred`, which is the first step, of customers, peers and providers. Then come
`hidden`, `not_announced`, `leads_back` and `no_route`. If a pin wasn't followed, `why` says why not.

### Crowding

Traffic doesn't go around a crowded link, and what isn't delivered takes no room on any
link. Each direction is shared as a link of its own, and every flow that has a route starts unsettled.
1. A link's room is its capacity, less what settled flows deliver over it. Its fraction is that room
   divided by what its unsettled flows want, compared exactly.
2. The link with the smallest fraction below 1 is crowded, and so are any that tie with it. Each
   unsettled flow over them is settled at that fraction of what it wants, rounded down to a whole GB.
3. That's repeated until no fraction is below 1. The remaining flows deliver everything.

A link's `offered_gb` is all that wanted the link, including what was lost elsewhere on its path. So it
can be above the capacity of a link that isn't crowded: one of 10,000 GB may be offered 79,111, carry
8,000 and lose nothing itself. Go by `is_crowded` to see where more capacity would help.

A night that an older release ran still shows what it did then, when every link that was offered more
than its capacity was crowded, and gave each flow its capacity over what it was offered.

### Money

Your subscribers pay you 10 cents for each GB of theirs that's delivered, whether they sent
or received it. A customer pays its provider for each delivered GB that crossed their link, in either
direction. The richest network leads the standings.

## The API

Bodies are JSON. Send the token from `/join` or `/login` as `Authorization: Bearer TOKEN` on every
other route but `/exchange` and `/healthz`. A refusal has an `error` code and a `message`.

| Route | What it does |
|-|-|
| `POST /join`, `POST /login` | Takes a `name` and a `password`, and returns a `token` |
| `POST /logout` | Ends the session |
| `DELETE /me` | Deletes the account and closes its network, for good. If the body has a `password`, it's always checked, however new the session is. Anything but the right one, even an empty one, a number or a null, gets 403 `bad_password` and changes nothing. It may be left out only in a session's first ten minutes, and after that, leaving it out gets 403 |
| `GET /exchange` | The kinds of network, and when the next night is. A time in the past means that it's late, and may be run at any moment |
| `GET /healthz` | `ok`, or 503 if a night is more than five minutes late |
| `POST /networks` | Founds your network, with a `name`, a `kind` and, if the host asks for one, an `invitation` |
| `GET /networks`, `GET /networks/:name`, `GET /me` | The standings, or one network, with its balance, neighbors and free ports |
| `POST /offers` | Offers `terms`, worded from your side, `to` a network, with an optional `message`. It replaces any open offer between you, so it's also how to counter |
| `GET /offers` | The offers that you've sent and received, each with `your_terms` |
| `POST /offers/:id/accept` | Signs the contract, in place of any that you had with that network |
| `DELETE /offers/:id` | Declines or withdraws an offer |
| `GET /contracts`, `DELETE /contracts/:partner` | Lists your contracts, or ends one |
| `GET /policy` | Your `links`, with every partner's settings, and your `pins` |
| `PUT /policy` | Replaces your whole policy, and what's left out takes its default. It refuses, in this order, a bad value, a repeat or a pin to yourself (400), a player with `no_network` (409), a `partner` or `via` that you have no contract with or a `to` that doesn't exist (404 `not_found`), and hiding from a `paying_customer` (409) |
| `GET /bills` | Your bills, newest first. It takes a `limit`, and `from`, which is the last page's `next`. That's text, or null on the last page. An empty `from`, or none, gives the first page, and one that couldn't be the `next` of any page of yours gets 400 |
| `GET /forecast` | An estimate of your next bill, with the same fields as a bill. Its `balance_cents` is your balance now, plus its profit. It's a whole night's work, so a full exchange that's asked for dozens at once may answer 429, 500 or 503, even to other players |
| `GET /nights/:night` | A night's crowded links, those offered the most for their capacity first. `:night` is a number or `last` |
| `GET /nights/:night/links/:network` | The load on each of a network's links |
| `GET /nights/:night/routes/:from` | A network's path to each of the others, and why it chose it |
| `GET /nights/:night/routes/:from/:to` | One path hop by hop: who paid, how full the link was, and why each other neighbor lost, best first |

## Where privacy stops

An offer and a contract's price are shown only to their two parties, and a bill or a forecast only to its
network. But anyone who signs up sees every balance, link, capacity, load and path. Those give all of a
bill but its prices: the traffic, what subscribers paid, the profit, and so what the network paid or earned
for transit in all.

**So don't count on a price staying secret once its link has carried traffic.**
- If a network has one transit contract, that total divided by the link's load is the exact price.
  Peering links don't hide it.
- Once a price is known, it can be taken out of the other party's total. That gives, in one night, the
  price of every link that isn't part of a ring of transit links.
- In a ring, different prices can leave the same balances. But a player in the ring knows their own
  prices, and nights with different loads can settle the rest.

The balances, and the order of the standings, are the only replies to others that depend on a price.
An offer that was never signed moves no balance, so it stays private. A policy is private until a night
has used it, and then anyone can read its effects, pins, preferences and prepends in the explanations.
How long a reply takes isn't tested for leaks, and whoever runs the server can read everything.

## Hosting a game

The server takes its settings from the environment.

| Setting | Default | What it sets |
|-|-|-|
| `HOST` and `PORT` | 127.0.0.1 and 8080 | The address that the server listens on |
| `HOSTS` | none | The domain names that it's served under |
| `DATA` | data | The folder that it keeps its data in |
| `NIGHT_EVERY` | 24h, at midnight UTC | The time between nights, from 1s to 24h |
| `INVITATIONS` | none | The codes that let players found a network |
| `STET_MEMORY` | none | The most memory that it may use |

### Who may play

Without `INVITATIONS`, the exchange is open, and anyone who can reach it may found a network for each
account that they sign up. Nobody can be removed. So one person can take all 200 places in seconds,
and lock everyone else out. Or they can have a throwaway network pay their real one millions of dollars
in a night, and then delete it with its debt.

To choose who plays, make a random code for each player, and list them with commas and no spaces:

```sh
for player in ann bo cy; do echo "$player $(openssl rand -hex 16)"; done >> ~/codes.txt
INVITATIONS=$(cut -d' ' -f2 ~/codes.txt | paste -sd, -) tmp/main
```

- A code is 12 to 64 ASCII letters, digits or hyphens, and is matched exactly. The server doesn't
  start if the list is empty or malformed. It doesn't limit guesses, so don't make codes up by hand.
- Send each player one code, in private. They give it as `invitation` in `POST /networks`. Someone with
  two codes can still run a throwaway network.
- A code founds one network, ever, so a player who leaves needs a new one to come back. A code that's
  missing, unlisted or used gets 403 `not_invited`.
- To add a code, or withdraw one that's unused, change the list and restart. Keep your own record of who
  has which, since the server never shows a code.
- Networks that exist play on, whatever the list says. Signing up and watching need no code.

### Nights and the clock

A night is run at the time that `GET /exchange` announces, which is never more than twice `NIGHT_EVERY`
away, unless the machine's clock moves, the exchange is empty, or the server is stopped or can't save it.
Setting the clock forward past that time runs the night at once. Setting it back leaves the time alone,
unless it's then too far away, and is brought forward.

### Memory and disk

**Cap its memory** with `STET_MEMORY`, as in `STET_MEMORY=1G tmp/main`. Otherwise it may use all that
the machine or its container has, and anyone can make it store more by signing up. At three quarters
of the cap, it refuses writes that add data, with 507. In a container, set it to two thirds of the
container's limit.

**A full exchange needs `STET_MEMORY=256M`, and about 1.2 MB of disk for each night.** That was measured
over 400 nights, with 200 networks, 19,900 transit contracts, 32-letter names and everyone steering.

| | Measured |
|-|-|
| Memory in use, with one caller at a time | Up to 130 MB, or 175 MB with the longest paths. Allow more for many callers |
| Caps that were too low | The nights stopped at 64M, and at 128M with the longest paths |
| Disk for each night, which is kept for good | 0.9 to 1.2 MB, or up to 440 MB a year at one a day |
| Disk besides, for the store's working files | Up to about 220 MB |

### Health

**Watch `GET /healthz`.** It answers 200 `ok`, or 503 while the exchange has a network and the announced
night is more than five minutes late. Other routes go on meanwhile. After that 503, check:
1. The log, whose lines about a `background task` say why the night failed.
2. The free space on `DATA`'s disk, and that the disk can be written.
3. `STET_MEMORY`. If it's too low for the exchange, raise it and restart.
4. The machine's clock.

The night is tried again at least once a minute, and `/healthz` answers 200 once it has been run. It also
answers 503 while the server is shutting down, stuck, or out of memory.

### Backups and upgrades

**Back up before you upgrade.** Stop the server, and copy the whole `DATA` folder. A new release may
convert the data as it starts, and the one before then refuses it, so that copy is the only way back.
Restoring it loses all that came after, including which invitations were used, so take those off the list.

## What's proved, and what's only tested

Each rule below is checked in one of these ways:

- **Proved** means that the compiler has shown it for every input. The proofs take the store's word for
  what it reads and saves, and say nothing of a call that panics.
- **Guarded** means that the server checks it at each change, and saves nothing if it's broken. A rule that's
  **proved and guarded** is proved of every route and job as well.
- **Only tested** means that tests try it on examples and on generated games, and might miss a case.

The proofs don't cover requests or replies. So it's only tested that each route knows who's calling, uses
the checks and lookups below, saves just what was sent, and shows what's stored.

### Founding and leaving

| Rule | Check |
|-|-|
| The exchange never grows past 200 networks, and only a network's owner closes it. | Proved and guarded |
| A closed network leaves no offer or contract behind, and the number that its bills are kept under is never given out again. | Proved and guarded |
| An invitation that's marked as used stays so. | Proved and guarded |
| When there's a list of invitations, the check passes a code just when it's listed and unused, going by its SHA-256, and marks it as used. With no list, it passes anything and marks nothing. | Proved |
| No route or job deletes an account without first running the step for closing its network, nor without having the library confirm any password that it found in the request. | Proved |
| That step does close the network, and the two are saved together. It's the caller's password that's confirmed, and one that isn't text is refused. | Only tested |
| The list of invitations is read as described, and no code is ever shown. | Only tested |
| Signing in works as described. | Only tested |

### Offers and contracts

| Rule | Check |
|-|-|
| A contract is always an offer that its recipient accepted, on exactly those terms. Only a network's owner makes its offers, and only a party ends a contract. | Proved and guarded |
| Offers and contracts are between two networks that exist. Two networks have at most one contract and one open offer, and accepting the offer uses it up. | Proved and guarded |
| No network is its own provider, and no network's contracts need more ports than it has. This proof starts from an empty server, so it doesn't vouch for data that some other program saved. | Proved and guarded |
| A renewal in the same roles is recorded as the same link, and any other contract as a new one. Forecasts go by that, and older releases didn't record it. | Proved and guarded |
| The check on an offer or an acceptance refuses only a contract with oneself, one that would really close a loop among the signed contracts, or one that doesn't fit the ports. | Proved |
| An open offer's terms never change under the same id. | Guarded |

### Setting a policy

| Rule | Check |
|-|-|
| The check passes a policy just when its partners and `via`s have contracts with the player, its pins are to other networks that exist, and it hides from no customer. | Proved |
| A link's settings, and the pins via it, go when its contract ends or its roles change. A network that closes takes its policy, and all pins to it, with it. | Guarded |
| Nobody else's move changes your policy in any other way. | Guarded |
| Your own moves, such as accepting a renewal, leave the rest of your policy alone. | Only tested |
| A repeat is refused, and the refusals come in the order that's given. | Only tested |

### Routes and traffic

These proofs are of the nights that this release runs.

| Rule | Check |
|-|-|
| A night takes in every network with its stored policy, and one link for each signed contract, with that deal and capacity. | Proved |
| Each network chooses the best route that's announced to it, in the order that the rules give and under those policies, and has a route whenever one is announced. A path names each network once. | Proved |
| Whether a network has a route to another, and whether that's from a customer, a peer or a provider, depends only on the links and on where the other hides. | Proved |
| Traffic is sent along each of those routes and no others, and loads just the links on its path, in its own direction. | Proved |
| Every network in the middle of a path has a customer on at least one side. | Proved |
| A flow wants its destination's share, by appetite, of what its origin sends, rounded down. | Proved |
| A flow delivers the smallest fraction that a crowded link on its path gave, rounded down, and all that it wants if none is crowded. | Proved |
| A link carries the sum of what its flows deliver, and never more than its capacity. A crowded link is full, but for less than 1 GB for each flow over it. | Proved |
| The crowded links and their fractions are just those that the rules pick. The tests compare them with a plain model's. | Only tested |

### Bills and past nights

The rules marked just "Proved" are also of the nights that this release runs.

| Rule | Check |
|-|-|
| What's stored of a past night, and its bills, never change. | Proved and guarded |
| Subscribers pay for just what's delivered by the flows that begin or end at their network, and the rest of those flows is what's counted as lost to crowding. | Proved |
| Every network gets a bill, and its balance moves by that bill's profit. | Proved |
| Each transit contract is charged once to its customer and paid once to its provider, at its own price, for what its link carried both ways. There are no other charges, so between them the bills gain just what subscribers pay. | Proved |
| A balance moves only by one bill a night. A night's saved charges are those of the stored contracts, and add up to its transit income. | Guarded |
| A bill's count of the GB that had no route, which moves no money, is that of a plain model. | Only tested |
| Following `next` shows each of your bills once, and any other cursor is refused. | Only tested |
| The reports' paths and explanations show what a night did, whichever release ran it. They're worked out again when you ask. | Only tested |

### Forecasts

| Rule | Check |
|-|-|
| A forecast is your own bill for the next night, by a night's own rules, for the networks and contracts as they stand. Its balance is yours plus its profit. | Proved |
| It uses your policy as it stands. Of the others' settings and pins, it uses only those of the last night. | Proved |
| Of those, it leaves out any for a link that has since ended or been recorded as new, and any that belong to a network that has closed, or pin one. | Proved |
| Asking for one saves nothing. The compiler refuses a route of this kind that could. | Proved |
| It uses all the rest of the last night's steering, even if its owner has since changed it. | Only tested |
| It's exactly your bill when nobody else moves. | Only tested |

### Privacy

| Rule | Check |
|-|-|
| The lookups of your offers, contracts, policy and bills return only yours, as they're stored, and the lists of offers and contracts leave none out. | Proved |
| Terms are worded as `buy_transit` only for the party that would pay. | Proved |
| No reply to anyone else depends on an offer, a price, a bill or an unused policy, except for the balances. Before the first night, that's tried on every route. After it, prices, bills and policies are tried on every GET route, and the only write that's tried is making an offer, for prices and bills. | Only tested |

### The schedule and the server

| Rule | Check |
|-|-|
| The time that's planned for the next night is never more than twice `NIGHT_EVERY` away. | Proved |
| The step that runs a night runs only the one that was planned, and not before its time. | Proved |
| `GET /exchange` shows that plan, the plan keeps its time, and the night does come then. Setting the clock back a little brings no extra night. | Only tested |
| The health check fails while a night is over five minutes late. | Only tested |
| A refusal has a code and a message. A few bad requests are tried on every route. | Only tested |
| A report takes less than a second, and a forecast less than two, on one full exchange where everyone steers, with one caller at a time. | Only tested |
