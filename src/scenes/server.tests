// Steps that start the real server, and let time pass, on a simulated network, disk and clock.
//
// A test that draws its steps has a type of its own for them, with the ranges that it needs. Those
// all use the same words: `idle` for a wait, `restart` as below, and `disk_` with a `DiskFault`.
import json
import server/scenarios { day, kill, move_clock, start, wait }
import ../main

pub fn with_server(scenario: fn()) { with_settings([], scenario) }

pub fn with_settings(settings: [Str], scenario: fn()) {
  scenarios.run(main.main, settings: settings, scenario)
}

// Starts the server on an older release's data folder, this long after a scene's usual start.
pub fn with_old_data(files: [(Str, [u8])], later: Duration, scenario: fn()) {
  scenarios.run(main.main, autostart: false, () => {
    for (name, contents) in files { scenarios.write_file("data/{name}", contents) }
    move_clock(later)
    start([])
    scenario()
  })
}

// Kills the server, and starts it again.
pub fn restart() {
  restart_after(() => {})
}

pub fn restart_after(meanwhile: fn()) {
  kill()
  meanwhile()
  start([])
}

pub fn pass_night() {
  move_clock(day)
  wait(5s)
}

pub fn wait_until(at: Moment) { wait(max(at - Clock.now(), 0s), jumps: 10) }

pub fn in_march(date: Int, time_of_day: Duration = 0s) -> Moment {
  json.decode<Moment>(`"2027-03-01T00:00:00Z"`) + day * (date - 1) + time_of_day
}
