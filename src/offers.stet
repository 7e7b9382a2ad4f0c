// Negotiating: making, countering, declining and withdrawing offers.
import error
import json { Json }
import server/http { Created, Reply, Request, Response, SignedIn }
import server/verbs { Verbs }
import ./access { Player }
import ./signing
import ./state { database, Message, Name, Offer, Pair }
import ./terms { Terms }

pub fn add_routes(edit router: http.Router<Text>) {
  router.read("GET /offers", list)
  router.write("POST /offers", propose)
  router.write("DELETE /offers/:id", drop)
}

// The terms are worded from the side of the player who's looking.
data OfferView is Json { id: Text, from: Text, to: Text, your_terms: Terms, message: Text }

fn view(player: Player, pair: Pair, offer: Offer) -> OfferView {
  OfferView {
    id: offer.id,
    from: pair.0,
    to: pair.1,
    your_terms: player.side_of(pair, offer.terms),
    message: offer.message,
  }
}

data OfferList is Json { received: List<OfferView>, sent: List<OfferView> }

fn list(caller: SignedIn<Text>, request: Request) -> OfferList {
  database.read(request, state => {
    player = access.player(state, caller.id)
    views = access.offers(state, player).map(((pair, offer)) => view(player, pair, offer))
    OfferList {
      received: views.filter(offer => offer.to == player.name),
      sent: views.filter(offer => offer.from == player.name),
    }
  })
}

data NewOffer is Json { to: Name, terms: Terms, message: Message = "" }

// Two networks have at most one offer open between them, so an offer back is a counter-offer. It
// has a new id, so that nobody can accept terms that they haven't seen.
fn propose(caller: SignedIn<Text>, request: Request, new: NewOffer) -> Response {
  database.write(request, caller, (state, tx) => {
    player = access.player(state, tx.user_id)
    if not state.networks.has(new.to) { fail error.not_found("no network has that name") }

    pair: Pair = (player.name, new.to)
    signing.check_possible(state, pair, new.terms)
    offer = Offer { id: tx.new_id(), terms: new.terms, message: new.message }
    state.offers.remove((new.to, player.name))
    state.offers.put(pair, offer)
    Created(view(player, pair, offer)).respond()
  })
}

// Its sender withdraws an offer this way, and its recipient declines it.
fn drop(caller: SignedIn<Text>, request: Request, id: Str) -> Response {
  database.write(request, caller, (state, tx) => {
    (pair, _) = access.offer(state, access.player(state, tx.user_id), id)
    state.offers.remove(pair)
    http.empty(204)
  })
}
