// Signing up, logging in and leaving.
import error
import json
import server/account
import server/http { Anyone, NoLimit, Request, Response, SignedIn }
import server/members
import server/saved_state { Tx }
import server/verbs { Verbs }
import ./state { database, State }

pub fn add_routes(edit router: http.Router<Text>) {
  router.write("POST /logout", log_out)

  // These hash a password, so they get a longer time limit.
  router.with(members.slow, group => {
    group.write("POST /join", join)
    group.write("POST /login", log_in)
    group.write("DELETE /me", leave)
  })

  // This also erases a deleted account's stored replies.
  members.on_removed(edit router, database, close_leftover)
}

// server/members limits these two itself. Give any other route that lets anyone write a rate limit
// (`stet doc http.Limit`).
fn join(_: Anyone<NoLimit>, request: Request) -> Response {
  members.sign_up_by_name(request, database)
}

fn log_in(_: Anyone<NoLimit>, request: Request) -> Response {
  members.log_in_by_name(request, database)
}

fn log_out(caller: SignedIn<Text>, request: Request) -> Response {
  members.log_out(request, caller, database)
}

// What a body says of the password:
// - `readable`: it's text, in a JSON object or a form, as in {"password":"x"} or password=x.
// - `unreadable`: the body names one that the library passes over. That's JSON whose password isn't
//   text, as in {"password":5}, or JSON with something before it, such as a byte order mark, which
//   the library takes for a form.
// - `left_out`: any other body, such as an empty one or {"reason":"password"}.
type SentPassword = readable(account.Password) | unreadable | left_out

// Fails with 400 or 415 if the body is neither a JSON object nor a form.
fn sent_password(request: Request, body: [u8]) -> SentPassword {
  claim if succeeds and result is :left_out { account.password_if_sent returned none }

  if account.password_if_sent(request) is some(password) { return :readable(password) }

  // What doesn't parse has no fields, so the name in quotes counts wherever it is.
  is_named = (json.parse(body).root().get("password") is not none) catch _ {
    body.contains(`"password"`)
  }

  if is_named { :unreadable } else { :left_out }
}

// A password that's sent has to be right. It may be left out for ten minutes after logging in.
fn leave(caller: SignedIn<Text>, request: Request, body: http.Body) -> Response {
  match sent_password(request, body.bytes) {
    :readable(password) => members.confirm_password(request, caller, password, database)
    :unreadable => fail error.forbidden("the password has to be text", code: "bad_password")
    :left_out => members.confirm_caller(request, caller, none, database, grace: 600s)
  }

  // This is one change, so that nobody can deal with a network whose owner has gone.
  database.write(request, caller, (state, tx) => {
    id = copy tx.user_id
    state.close_network_of(id)
    members.remove_account(edit tx, id, members.as_self(), database)
    http.empty(204)
  })
}

// An older release closed a network after its account was deleted, and so may have left one open.
fn close_leftover(edit state: State, edit tx: Tx, owner: Str) {
  require owner == tx.user_id  // The library makes this change as that account.

  state.close_network_of(owner)
}
