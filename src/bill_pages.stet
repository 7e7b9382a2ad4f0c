// A player's bills, a page at a time. Only this module knows what a cursor is.
import error
import server/store { Page }
import ./access { Player }
import ./state { State, Statement }

// The bills from this cursor on, newest first, as `show` gives each. The first cursor is "".
pub fn page<Item: Owned>(
  state: State,
  player: Player,
  from: Str,
  limit: Int,
  show: fn(Int, Statement) -> Item,
) -> Page<Item> {
  first = night_at(state, player, from)
  rows = access.statements(state, player, first).reversed().limit(limit)

  // The store only says where the page ends, which is early if the bills are very large. Its own
  // cursors won't do, since it takes one that's mistyped for the first page's.
  Page { items, .. } = take rows.page("", limit, ((_, night), statement) => show(night, statement))

  // A network is billed on every night since its founding.
  Page { next: cursor_for(state, player, first - items.size), items }
}

// A cursor is the night that its page starts with. The newest bill has none, since no page comes
// before it.
fn cursor_for(state: State, player: Player, night: Int) -> Text? {
  if night < state.last_night and access.has_bill(state, player, night) { "{night}" } else { none }
}

// Reads just the cursors that `cursor_for` gives.
fn night_at(state: State, player: Player, cursor: Str) -> Int {
  if cursor == "" { return state.last_night }
  if cursor.to_int() is some(night) and cursor_for(state, player, night) == cursor { return night }
  fail error.bad_request("from has to be the next that a page of your bills gave")
}
