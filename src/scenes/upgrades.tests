// Opening the data that older releases saved.
import server/scenarios { TestClient, start }
import ./exchanges { hiding_from_dear }
import ./players { close, log_in, policy_json, profit_with, settings_json, steer }
import ./replies {
  check_forecasts, crowded, deliveries, path_of, profits, read_everything, route, sold_to, verdicts,
}
import ./server { pass_night, with_old_data }

// ## From before the tightest link was shared first

// The data folder of a release that saved `LaneV1`, after `hub_home_and_tiny(1)` and one night.
const before_tightest_link_first = embed "../../test/old-data/before-tightest-link-first/"

test "a night that an older release ran still shows what it did" with scenarios {
  with_old_data(before_tightest_link_first, 16h, () => {
    clients = ["hub", "home", "tiny"].map(name => log_in(name))
    home = clients[1]
    pass_night()
    start([])

    expect deliveries(home, 1) == [[1_011, 0], [3_333, 0], [0, 0]]
    expect crowded(home, 1)
      == ["tiny to hub: 0", "hub to tiny: 0", "hub to home: 1011", "home to hub: 3333"]
    expect home.get("/nights/1/routes/hub/home").json_at("steps.0.link.is_crowded") == "true"
    expect home.get("/bills").int_at("bills.1.profit_cents") == 30_408

    expect deliveries(home, 2) == [[8_000, 0], [6_666, 0], [0, 0]]
    expect crowded(home, 2) == ["tiny to hub: 0", "hub to tiny: 0"]
    expect profits(clients) == [190_658, 102_662, 0]
    expect home.get("/me").int_at("balance_cents") == 133_070
  })
}

// ## From before policies

// The data folder of the last release without policies, after `dear_and_cheap` and one night.
const before_policies = embed "../../test/old-data/before-policies/"

// Each line is the path of one of that night's reports, and what that release replied.
const reports_before_policies: Str = embed "../../test/old-data/before-policies-reports.txt"

fn check_reports_before_policies(client: TestClient) {
  expect reports_before_policies.lines().size == 21
  for line in reports_before_policies.lines() {
    (path, body) = line.cut(' ')
    expect client.get(path).body == body
  }
}

test "each night keeps its reports, from before there were policies or since" with scenarios {
  with_old_data(before_policies, 17h, () => {
    (home, flix) = (log_in("home"), log_in("flix"))
    check_reports_before_policies(flix)
    others = [log_in("dear"), log_in("cheap"), flix]
    seen = others.map(client => read_everything(client))
    steer(home, hiding_from_dear)
    expect others.map(client => read_everything(client)) == seen
    pass_night()
    steered = route(flix, "flix", "home", "2")
    expect path_of(steered) == "flix dear cheap home" and verdicts(steered, 1).has("home hidden")

    expect profit_with(home, `{}`) == 145_447
    close(home, "home")
    start([])
    check_reports_before_policies(flix)
    expect route(flix, "flix", "home", "2").body == steered.body
  })
}

// ## From before forecasts

// The data folder of the last release without forecasts, after `dear_and_cheap` and one night on
// which home was `hiding_from_dear`, and cheap and flix hid from dear too. Since that night:
// - home has renewed its contract with dear, at 8 cents, and cleared its policy.
// - cheap has become dear's customer.
// - flix has closed, and the account "heir" has founded a new flix with the same contract.
const before_forecasts = embed "../../test/old-data/before-forecasts/"

test "the data of the last release without forecasts opens as it was left" with scenarios {
  with_old_data(before_forecasts, 25h, () => {
    home = log_in("home")
    expect home.get("/bills").int_at("bills.size") == 1
    expect verdicts(route(home, "dear", "flix")).has("flix hidden")
    expect home.get("/contracts").int_at("contracts.1.your_terms.cents_per_gb") == 8
    expect home.get("/policy").body == policy_json([settings_json("cheap"), settings_json("dear")])
    expect home.get("/networks/dear").json_at("customers") == `["cheap","flix","home"]`
  })
}

test "a forecast goes by the night that an older release ran, less what was reset since"
    with scenarios {
  with_old_data(before_forecasts, 25h, () => {
    (home, others) = (log_in("home"), ["dear", "cheap", "heir"].map(name => log_in(name)))
    expect sold_to(others[0], "home") == 0
    seen = others.map(client => client.get("/forecast").body)
    steer(home, hiding_from_dear)
    expect others.map(client => client.get("/forecast").body) == seen
    check_forecasts(others + [home])
  })
}
