// What anyone may know of the exchange: its size, its kinds of network and its next night.
import json { Json }
import server/http { Anyone }
import server/verbs { Verbs }
import ./billing
import ./kinds { Kind }
import ./schedule { Plan }
import ./state { database, max_networks }
import ./survey { rush_factor }

pub fn add_routes(edit router: http.Router<Text>) { router.read("GET /exchange", describe) }

data KindView is Json { kind: Kind, sends_gb: Int, appetite: Int, ports_gb: Int }

data NextNight is Json { night: Int, at: Moment, is_rush: Bool }

data ExchangeView is Json {
  networks: Int,
  max_networks: Int,
  next_night: NextNight,
  subscriber_cents_per_gb: Int,
  kinds: List<KindView>,
}

fn describe(_: Anyone) -> ExchangeView {
  state = database.state()
  Plan { night, at, .. } = schedule.update_plan(state)
  ExchangeView {
    networks: state.networks.size(),
    max_networks,
    next_night: NextNight { night, at, is_rush: rush_factor(night) > 1 },
    subscriber_cents_per_gb: billing.subscriber_cents_per_gb,
    kinds: Kind.all.map(kind => KindView {
      kind,
      sends_gb: kind.sends_gb,
      appetite: kind.appetite,
      ports_gb: kind.ports_gb,
    }),
  }
}
