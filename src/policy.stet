// How a network steers traffic. `N` stands for another network: its name, or its number in a night.
import json { Json }

pub type Preference = Int where 0 <= it <= 1_000
pub type Prepend = Int where 0 <= it <= 5

// - `preference` ranks the routes that are heard from the partner, and the highest is best.
// - `prepend` makes each route that's announced to the partner count as that many hops longer.
// - `hide` keeps the network's own route from the partner.
pub data Settings<N> {
  partner: N,
  preference: Preference = 100,
  prepend: Prepend = 0,
  hide: Bool = false,
}

// Traffic for `to` is handed to `via`, unless that has no route of the best kind.
pub data Pin<N> { to: N, via: N }

pub data Policy<N> { links: List<Settings<N>> = [], pins: List<Pin<N>> = [] }
pub Policy<N: Json> is Json

// A link that isn't listed has the defaults.
pub fn Policy.settings<N: Equal + Copy>(self, partner: N) -> Settings<N> {
  claim result.partner == partner
  claim if @links.any(link => link.partner == partner) {
    @links.has(result)
  } else {
    result.preference == 100 and result.prepend == 0 and not result.hide
  }

  @links.first_where(link => link.partner == partner) else Settings { partner }
}

pub fn Policy.pin<N: Equal + Copy>(self, to: N) -> N? {
  claim if result is some(via) {
    @pins.any(pin => pin.to == to and pin.via == via)
  } else {
    @pins.all(pin => pin.to != to)
  }

  @pins.first_where(pin => pin.to == to)?.via
}

// Resets the settings for this partner, and drops the pins via it.
pub fn Policy.forget_link<N: Equal>(edit self, partner: N) {
  @links.retain(link => link.partner != partner)
  @pins.retain(pin => pin.via != partner)
}
