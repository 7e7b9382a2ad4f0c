// When nights come, whatever the server, its disk and the clock do.
import json
import tasks
import server/scenarios { TestClient, anonymous, day, move_clock, set_disk_fault, start, wait }
import ./players { close, join_or_leave, log_in, player, sign_up }
import ./replies { Announced, announced, exchange_shown }
import ./server {
  in_march, pass_night, restart, restart_after, wait_until, with_server, with_settings,
}

// Waits for the night that's announced, which has to keep its time, and to bill Ann once just then.
fn check_night_comes() {
  told = announced()
  wait_until(told.at - 1s)
  expect announced() == told
  wait_until(told.at + 2s)
  ann = log_in("ann")
  ran_at = json.decode<Moment>(ann.get("/nights/{told.night}").json_at("ran_at"))
  expect told.at <= ran_at < told.at + 2s
  expect ann.get("/bills?limit=100").int_at("bills.size") == told.night
}

// ## Stops and a full disk

test "an empty exchange has no nights, and a stopped one runs just one when it's back"
    with scenarios {
  with_server(() => {
    pass_night()
    ann = player("ann")
    restart_after(() => wait(day * 3))
    wait(1m)
    seen = ann.get("/bills")
    expect seen.int_at("bills.size") == 1 and seen.int_at("bills.0.night") == 1
  })
}

test "an operator can make nights come faster" with scenarios {
  with_settings(["NIGHT_EVERY=1m"], () => {
    ann = player("ann")
    expect anonymous().get("/exchange").text_at("next_night.at") == "2027-03-01T09:01:00.000Z"
    wait(150s)
    expect ann.get("/bills").int_at("bills.size") == 2
  })
}

test "a restart with a new period keeps to that period from the last night" with scenarios {
  with_server(() => {
    ann = player("ann")
    wait_until(in_march(1, 12h + 30m))
    start(["NIGHT_EVERY=1h"])
    wait(5s)
    expect ann.get("/bills").int_at("bills.size") == 1
    expect announced() == Announced { night: 2, at: in_march(1, 13h) }

    wait_until(in_march(1, 12h + 35m))
    start(["NIGHT_EVERY=24h"])
    wait(5s)
    expect ann.get("/bills").int_at("bills.size") == 1
    expect announced() == Announced { night: 2, at: in_march(2) }
    check_night_comes()
  })
}

test "a night that's late isn't announced for tomorrow" with scenarios {
  with_server(() => {
    ann = player("ann")
    set_disk_fault(:full)
    wait(16h)
    expect ann.get("/exchange").text_at("next_night.at") == "2027-03-02T00:00:00.000Z"

    set_disk_fault(:ok)
    wait(2m)
    expect ann.get("/bills").int_at("bills.size") == 1
    expect ann.get("/exchange").text_at("next_night.at") == "2027-03-03T00:00:00.000Z"
  })
}

// Nights are hourly here, so a step may cover none, one or several.
type Minutes = Int where 50 <= it <= 150
type DelayStep = idle(Minutes) | restart_after(Minutes) | disk_full_for(Minutes) | join_or_leave

// Adds what's announced now to `told`, and checks all that was told before against what happened.
fn check_announced(client: TestClient, edit told: List<Announced>) {
  exchange = exchange_shown(client)
  (next, is_empty) = (exchange.next_night, exchange.networks == 0)
  for earlier in told {
    if earlier.night == next.night and is_empty and earlier.at < Clock.now() {
      expect 0s < next.at - Clock.now() <= 1h
    } else if earlier.night == next.night {
      expect earlier.at == next.at
    } else {
      report = json.parse(client.get("/nights/{earlier.night}").body)
      expect report.at("ran_at").decode<Moment>() >= earlier.at
    }
  }

  // An empty exchange's night is put off.
  if is_empty { told.clear() } else { told.push(next) }
}

test "a night keeps the time that it was announced for, and is never run before that" (
  steps: [DelayStep; 6],
) with scenarios {
  set_time_limit(120s)
  with_settings(["NIGHT_EVERY=1h"], () => {
    watcher = sign_up("watcher")
    var told = List<Announced>(), ann: TestClient? = none
    for step in [DelayStep.join_or_leave] + steps[..] {
      match step {
        :idle(minutes) => {
          wait(1m * minutes)
          expect -1m < announced().at - Clock.now() <= 1h
        }
        :restart_after(minutes) => restart_after(() => wait(1m * minutes))
        :disk_full_for(minutes) => {
          set_disk_fault(:full, optional: true)
          wait(1m * minutes)
          check_announced(watcher, edit told)
          set_disk_fault(:ok)
          wait(2m)
        }
        :join_or_leave => join_or_leave(edit ann)
      }

      check_announced(watcher, edit told)
    }
  })
}

// ## Setting the clock

test "after a clock that was ahead is put right, each night comes when it's announced"
    with scenarios {
  set_time_limit(120s)
  with_server(() => {
    _ = player("ann")
    ahead = day * each(3, 2, 365)
    move_clock(ahead)
    wait(10s)
    expect announced().night == 2
    move_clock(-ahead)
    if each(false, true) { restart() }

    for date in 1..=7 {
      wait_until(in_march(date, 9h + 1m))
      expect anonymous().get("/healthz").status() == 200
      expect 0s < announced().at - Clock.now() <= 48h
      if announced().at < in_march(date + 1, 9h) { check_night_comes() }
    }
  })
}

test "setting the clock back just after a night doesn't announce it again" with scenarios {
  with_server(() => {
    ann = player("ann")
    wait_until(in_march(2, 10s))
    move_clock(-1m)
    for at in [in_march(2, -45s), in_march(2, 5s), in_march(2, 12h)] {
      wait_until(at)
      expect announced() == Announced { night: 2, at: in_march(3) }
    }

    expect ann.get("/bills").int_at("bills.size") == 1
    check_night_comes()
  })
}

test "a clock that's far behind for a while, and is put right, brings no night" with scenarios {
  with_server(() => {
    _ = player("ann")
    check_night_comes()
    wait(9h, jumps: 10)
    behind = day * each(2, 3, 365)
    move_clock(-behind)
    wait(10s)
    move_clock(behind)
    wait(10s)
    expect announced() == Announced { night: 2, at: in_march(3) }
    check_night_comes()
  })
}

test "a night that was brought forward is still owed after a stop, or a full disk" with scenarios {
  with_server(() => {
    _ = player("ann")
    move_clock(day * 3)
    wait(10s)
    if each(false, true) {
      set_disk_fault(:full)
      move_clock(day * -3)
      wait(day * 3 + 1h)
      expect announced() == Announced { night: 2, at: in_march(2) }
      set_disk_fault(:ok)
    } else {
      move_clock(day * -3)
      wait(10s)
      restart_after(() => wait(day * 3 + 1h))
    }

    wait(2m)
    expect announced() == Announced { night: 3, at: in_march(5) }
  })
}

test "a night that players are told of as the clock is put right comes, however soon it is"
    with scenarios {
  with_server(() => {
    _ = player("ann")
    move_clock(day * 3)
    wait(10s)
    told = simulate(only: [], () => {
      move_clock(in_march(2) - 200ms - Clock.now())
      tasks.map_index(3, _ => announced())
    })

    wait(2s)
    for one in told {
      expect (announced().night > one.night) == (one.at < Clock.now())
    }
  })
}

test "a network that's founded on an empty exchange waits for the night that was announced"
    with scenarios {
  with_server(() => {
    _ = player("bo")
    step = each(0s, -1m, day * -3)
    wait_until(in_march(2, 10s))
    close(log_in("bo"), "bo")
    move_clock(step)
    wait(each(5s, day * 2))
    told = announced()
    _ = player("ann")
    wait(2s)
    expect announced() == told and told.at > Clock.now()
    if step > -day { expect told.at >= in_march(3) }
  })
}

// Nights are hourly here. A nudge sets the clock back by less than that.
type UnderAnHour = Int where 1 <= it < 60
type Leap = Int where -300 <= it <= 300

type ClockStep =
  | nudge(UnderAnHour)
  | leap(Leap)
  | restart_after_leap(Leap)
  | restart
  | idle(UnderAnHour)
  | night

// Checks what's announced after each step, and that a night then comes at that time.
fn check_clock_steps(steps: [ClockStep]) {
  with_settings(["NIGHT_EVERY=1h"], () => {
    _ = player("ann")
    wait(30s)  // Now no step ends just as a night is due.
    for step in steps {
      told = announced()
      match step {
        :nudge(minutes) => move_clock(-1m * minutes)
        :leap(minutes) => move_clock(1m * minutes)
        :restart_after_leap(minutes) => restart_after(() => move_clock(1m * minutes))
        :restart => restart()
        :idle(minutes) => wait_until(min(Clock.now() + 1m * minutes, told.at - 30s))
        :night => {
          check_night_comes()
          wait(28s)
        }
      }

      expect announced().at - Clock.now() <= 2h
      wait(2s)
      next = announced()
      expect 0s < next.at - Clock.now() <= 2h
      if step is :nudge(_) and told.at - Clock.now() > 2h - 3s {
        expect next.night == told.night and next.at - Clock.now() > 1h
      } else if step is :nudge(_) | :restart | :idle(_) {
        expect next == told
      }
    }

    check_night_comes()
  })
}

test "whatever the clock has done, a night comes when it's announced" (steps: [ClockStep; 7])
    with scenarios {
  set_time_limit(120s)
  check_clock_steps(steps)
}

test "setting the clock back a little, again and again, brings no early night" with scenarios {
  check_clock_steps([:night, :nudge(59), :nudge(2), :nudge(59), :restart, :idle(59), :restart])
}
