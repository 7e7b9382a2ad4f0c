// Exchanges that several subjects are tested on, and policies for them.
import server/scenarios { TestClient }
import ./players { agree, player }

// Ann and Bo each buy transit from the hub. Bo's link is too small for what Bo sends.
pub fn small_exchange() -> (TestClient, TestClient, TestClient) {
  (ann, bo, hub) = (player("ann"), player("bo", "content"), player("hub", "carrier"))
  agree(ann, hub, "buy_transit", 2, 100_000)
  agree(hub, bo, "sell_transit", 3, 40_000)
  (ann, bo, hub)
}

// The hub is founded first, and sells transit to home and to tiny. Returns the three in that order.
pub fn hub_home_and_tiny(tiny_gb: Int) -> List<TestClient> {
  (hub, home, tiny) = (player("hub", "carrier"), player("home"), player("tiny", "content"))
  agree(home, hub, "buy_transit", 3, 10_000)
  agree(tiny, hub, "buy_transit", 3, tiny_gb)
  [hub, home, tiny]
}

// mid buys from top, and home buys from mid. Returns the three in that order.
pub fn top_mid_and_home() -> (TestClient, TestClient, TestClient) {
  (top, mid, home) = (player("top", "carrier"), player("mid", "carrier"), player("home"))
  agree(mid, top, "buy_transit", 3)
  agree(home, mid, "buy_transit", 3)
  (top, mid, home)
}

// dear and cheap peer, home buys from both, and flix buys from dear. Returns the four in that
// order.
pub fn dear_cheap_home_and_flix() -> (TestClient, TestClient, TestClient, TestClient) {
  (dear, cheap) = (player("dear", "carrier"), player("cheap", "carrier"))
  (home, flix) = (player("home"), player("flix", "content"))
  agree(dear, cheap, "peer", 0, 100_000)
  agree(home, dear, "buy_transit", 9, 20_000)
  agree(home, cheap, "buy_transit", 1, 100_000)
  agree(flix, dear, "buy_transit", 2, 100_000)
  (dear, cheap, home, flix)
}

// The same, but returns only home.
pub fn dear_and_cheap() -> TestClient { dear_cheap_home_and_flix().2 }

pub const hiding_from_dear =
  `{"links":[{"partner":"cheap","preference":200},{"partner":"dear","hide":true}]}`

// east and west peer, and flix, north and south each buy from both. Returns west, flix and south.
pub fn east_and_west() -> (TestClient, TestClient, TestClient) {
  (east, west) = (player("east", "carrier"), player("west", "carrier"))
  (flix, north, south) = (player("flix", "content"), player("north"), player("south"))
  agree(east, west, "peer")
  for customer in [flix, north, south] {
    for provider in [east, west] { agree(customer, provider, "buy_transit", 3, 45_000) }
  }

  (west, flix, south)
}

pub const south_via_west = `{"to":"south","via":"west"}`
