// What two networks can agree to.
import json { Json }
import ./topology { Role }

// What one side does, and what that makes the other side.
pub table Deal | partner_role: Role {
  buy_transit  | :provider
  sell_transit | :customer
  peer         | :peer
}

pub Deal is Json

pub type Price = Int where 0 <= it <= 10_000
pub type Capacity = Int where 1 <= it <= 1_000_000

// Terms are always worded from one party's side. The capacity is for each direction, each night.
pub data Terms { deal: Deal, cents_per_gb: Price = 0, capacity_gb: Capacity }
  where (deal is :peer) == (cents_per_gb == 0), "transit needs a price, and peering is free"

pub Terms is Json

// The same terms, as the other party would word them.
pub fn Terms.mirrored(self) -> Terms {
  claim result.deal.partner_role == topology.opposite(@deal.partner_role)
  claim result.cents_per_gb == @cents_per_gb and result.capacity_gb == @capacity_gb

  deal: Deal = match @deal {
    :buy_transit => :sell_transit
    :sell_transit => :buy_transit
    :peer => :peer
  }

  Terms { ..self, deal }
}
