// Reading bills a page at a time.
import server/scenarios { TestClient }
import ./exchanges { small_exchange }
import ./players { agree, player, sign_up }
import ./replies { Billed, bills_shown, is_refused }
import ./server { pass_night, with_server }

test "a page has seven bills, unless it's given a limit from 1 to 100" with scenarios {
  with_server(() => {
    ann = player("ann")
    for _ in 0..8 { pass_night() }
    first = bills_shown(ann, "")
    expect first.bills.map(bill => bill.night) == [8, 7, 6, 5, 4, 3, 2]
    last = ann.get("/bills?from={first.next else panic("one bill is left")}")
    expect last.int_at("bills.size") == 1 and last.int_at("bills.0.night") == 1
    expect last.json_at("next") == "null"

    for (limit, status) in [(0, 400), (101, 400), (100, 200)] {
      expect ann.get("/bills?limit={limit}").status() == status
    }

    expect is_refused(sign_up("eve").get("/bills?from=zz"), 409, "no_network")
  })
}

test "a mistyped cursor is refused, and doesn't start the bills again" with scenarios {
  with_server(() => {
    ann = player("ann")
    for _ in 0..3 { pass_night() }
    var from = ""
    for night in [3, 2, 1] {
      page = bills_shown(ann, "limit=1&from={from}")
      expect page.bills.map(bill => bill.night) == [night]
      expect (page.next is none) == (night == 1)
      from = page.next else ""
    }

    for typed in ["zz", "!!"] {
      refused = ann.get("/bills?from={typed}")
      expect is_refused(refused, 400, "bad_request") and refused.text_at("message") != ""
    }

    expect bills_shown(ann, "from=").bills.map(bill => bill.night) == [3, 2, 1]
  })
}

// A page's `next`, and the bills that come after that page.
fn cursors(client: TestClient) -> Map<Text, List<Billed>> {
  all = bills_shown(client, "limit=100").bills
  var rest_after = Map<Text, List<Billed>>()
  for limit in 1..all.size {
    rest_after[bills_shown(client, "limit={limit}").next else panic("more follow")] = all[limit..]
  }

  rest_after
}

test "a cursor either goes on from one of the player's own pages, or is refused" (typed: List<Text>)
    with scenarios {
  set_time_limit(120s)
  with_server(() => {
    (ann, _, hub) = small_exchange()
    for _ in 0..2 { pass_night() }
    late = player("late")
    agree(late, hub, "buy_transit", 1)
    for _ in 0..3 { pass_night() }

    var tried = typed.first_items(20).map(text => copy text.first_bytes(100))
    for number in -1..=7 { tried.push("{number}") }
    tried.push("9".repeat(30))
    for cursor in cursors(ann).keys() + cursors(late).keys() {
      tried += [cursor, "0{cursor}", "+{cursor}", " {cursor}", "{cursor}0", "{cursor}.0"]
    }

    for client in [ann, late] {
      rest_after = cursors(client)
      for from in tried {
        query = "limit=100&from={from.percent_encode()}"
        if rest_after.get(from) is some(rest) {
          expect bills_shown(client, query).bills == rest
        } else if from != "" {
          expect is_refused(client.get("/bills?{query}"), 400, "bad_request")
        }
      }
    }
  })
}

type PageSize = Int where 1 <= it <= 4

test "following `next` shows each bill once, whatever the limits, and as nights pass" (
  pages: [(PageSize, Bool); 6],
) with scenarios {
  set_time_limit(120s)
  with_server(() => {
    (_, bo, _) = small_exchange()
    for _ in 0..6 { pass_night() }
    all = bills_shown(bo, "").bills
    var shown = List<Billed>(), next: Text? = ""
    for (limit, is_overnight) in pages {
      page = bills_shown(bo, "limit={limit}&from={next else break}")
      shown += page.bills
      next = page.next
      if is_overnight { pass_night() }
    }

    expect all.size == 6 and shown == all and next is none
  })
}
