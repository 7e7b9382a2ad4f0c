// A game in which players run networks at an internet exchange.
//
// Where things are:
// - The game itself, which stores nothing: kinds, terms, topology, loops, policy, routers, routing,
//   congestion, traffic, billing and reasons.
// - The stored data: state.stet has the tables, and state/ has their rules, by subject, and what
//   goes when a link or a network does. dealings describes the contracts for claims, and access
//   says what's whose.
// - Nights: schedule says when one comes, and nights runs it. survey and numbering turn the stored
//   data into its layout. forecasts and used_policies work out the next bill ahead of time.
// - Routes: the modules in `add_routes`, with signing, invitations and bill_pages behind them.
// - Tests of the whole server: scenes/ has a file for each subject, and main.tests tries every
//   route.
//
// What must never happen, and what stops it:
// - A network carries others' traffic unpaid. `Exchange.flow_along` only takes a path that's proved
//   to be paid for.
// - A network passes over a better route. The claims on `routing.Routes` rule that out.
// - Steering makes a loop, or changes who has a route other than by hiding. See the claims on
//   `Routes.path_from` and `routing.steering_keeps_reach`.
// - A policy is set by another player, hides from a customer, or outlasts a link or a network that
//   it names. `State.rules` refuses that.
// - A policy shows before a night has used it. A player's own comes from access.stet. Reports, and
//   the others' forecasts, read only the copies that a night kept.
// - A forecast changes something. Its route is a `read`, which can't save.
// - A forecast isn't the bill, though nobody else has moved. It's worked out by a night's own code,
//   and used_policies.stet drops what has been reset since the last night. See the claims on
//   `forecasts.forecast` and `access.known_policies`.
// - A network is its own provider, or uses more ports than it has. signing.stet refuses both, and
//   `State.rules` proves that every change keeps `State.is_valid`.
// - A charge isn't what its contract says, or isn't someone's income, or a night is billed twice.
//   See the claims on `nights.run` and `billing.bills`, and `State.rules`.
// - A night doesn't come when it's announced, or a small step back of the clock brings an extra
//   one. Announcing and running both go by `schedule.update_plan`. See the claims on
//   `Timetable.update`, `schedule.within_reach` and `schedule.follow`.
// - The nights stop, and the host isn't told. /healthz goes by the announced time, and not by the
//   task that runs them, so it fails whatever stopped them.
// - A player is bound by terms that they didn't agree to, or inherits a closed network's contracts
//   or bills. `State.rules` refuses that.
// - A network is founded uninvited, or two with one invitation. See the claim on
//   `Invitations.use_up`. `State.rules` proves that a used one stays used.
// - An invitation's code is shown. package.stet lets only invitations.stet read the host's list,
//   and nothing keeps more than a code's hash.
// - A network outlives its owner's account. See the claims on `add_routes`.
// - A wrong password closes a network. See the claims on `add_routes`. A test sends wrong ones of
//   every type, in every kind of body.
// - A link carries more than its capacity, drops traffic without being crowded, or is crowded
//   without being full. The claims on `congestion.load` and `traffic.send` rule that out.
// - A past night changes what it shows. `State.rules` proves that none is rewritten, and each keeps
//   its policies and the shares that its lanes gave. Tests open the data of older releases.
// - A player is shown another's prices, offers or bills. Handlers get those from access.stet, and a
//   stored night has no prices. Balances can still give a price away (see README.md).
// - Paging shows a bill twice. bill_pages.stet refuses a cursor that no page could have given.
// - A refusal has no code or no message, and passes for success. Handlers refuse by failing, and
//   `render_error` words every failure. A test sends bad requests to every route.

import cores
import error
import json
import settings
import system
import server/account
import server/auth
import server/config
import server/http
import server/members
import server/saved_state
import server/saved_state_disk
import ./accounts
import ./bills
import ./contracts
import ./invitations { Invitations }
import ./networks
import ./offers
import ./overview
import ./reports
import ./schedule { Schedule, Timetable }
import ./state { database, State }
import ./steering

fn add_routes(edit router: http.Router<Text>) {
  // No route or job deletes an account without first closing its network.
  claim before members.remove_account(_, id, _, _) { State.close_network_of(_, id) returned _ }

  // Nor without looking for a password, and having any that it finds confirmed.
  claim before members.remove_account(_, _, _, _) {
    account.password_if_sent returned none or members.confirm_password returned _
  }

  accounts.add_routes(edit router)
  networks.add_routes(edit router)
  offers.add_routes(edit router)
  contracts.add_routes(edit router)
  steering.add_routes(edit router)
  bills.add_routes(edit router)
  reports.add_routes(edit router)
  overview.add_routes(edit router)
  schedule.add_routes(edit router)
}

fn sign_in(request: http.SignInRequest) -> auth.SignIn<Text> {
  members.identify_caller(request, database.members())
}

// A refusal that names networks has a sentence with placeholders, so that the names aren't logged.
fn render_error(request: http.Request, failure: error.Error) -> http.Response {
  (sentence, values) = failure.sentence() else return http.coded_errors(request, failure)
  var message = sentence
  for (name, value) in values { message = message.replace("\{{name}}", value) }
  body = json.object().put("error", http.error_code(request, failure)).put("message", message)
  http.json(failure.status, body.finish())
}

// HOSTS lists the names that the server answers to, and DATA is the folder for its data.
fn main() {
  system.private_file_modes()  // so that this machine's other users can't read what it saves
  host = settings.host("HOST") else "127.0.0.1"
  port = settings.port("PORT") else 8080
  timetable = Timetable.from_settings()
  invited = Invitations.from_settings()

  http_config = http.Config {
    max_body: 65_536,
    logged_params: ["id"],  // The log shows each write's :id, so it mustn't be a secret.
  }

  // Check the settings first, since opening the data may upgrade it, and that can't be undone.
  http_config.validate(host)
  with saved_state.Store = saved_state_disk.open(database),
      Schedule = timetable,
      settings.Given = settings.give(invited) {
    cores.each(config.core_count(port), _ => {
      http.serve(
        host,
        port,
        http_config,
        sign_in,
        render_error,
        add_routes,
        store: database.upkeep(),
      )
    })
  }
}
