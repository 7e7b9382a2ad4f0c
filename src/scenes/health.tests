// The health check.
import server/scenarios { TestClient, anonymous, day, set_disk_fault, wait }
import ./players { close, join_or_leave, player }
import ./replies { Announced, announced }
import ./server { in_march, restart, wait_until, with_server, with_settings }

fn is_healthy() -> Bool {
  reply = anonymous().get("/healthz")
  if reply.status() == 200 {
    expect reply.body.trim() == "ok"
    return true
  }

  expect reply.status() == 503 and reply.text_at("error") != "" and reply.text_at("message") != ""
  false
}

test "the health check fails while a night is over five minutes late" with scenarios {
  with_server(() => {
    ann = player("ann")
    wait_until(in_march(1, 23h))
    set_disk_fault(:full)
    wait_until(in_march(2, 4m))
    expect is_healthy()
    wait(2m)
    expect not is_healthy()
    expect ann.get("/me").status() == 200
    expect announced() == Announced { night: 1, at: in_march(2) }

    wait_until(in_march(2, 10m))
    set_disk_fault(:ok)
    wait(2m)
    expect ann.get("/bills").int_at("bills.size") == 1 and is_healthy()
  })
}

test "an empty exchange is healthy on a full disk, since no night is owed" with scenarios {
  with_server(() => {
    ann = player("ann")
    wait(1h)
    close(ann, "ann")
    set_disk_fault(:full, optional: true)
    wait(day * 2)
    expect is_healthy()
  })
}

// Nights are every ten minutes here.
type IdleMinutes = Int where 1 <= it <= 9
type HealthStep = disk_full | disk_slow | disk_ok | restart | join_or_leave

test "the server is healthy just when no night is over five minutes late, whatever holds it up" (
  steps: [(HealthStep, IdleMinutes); 8],
) with scenarios {
  set_time_limit(120s)
  with_settings(["NIGHT_EVERY=10m"], () => {
    var ann: TestClient? = player("ann"), is_disk_ok = true
    var night = 1, waiting_since = Clock.now()
    wait(30s)  // Now no check falls just on a limit.
    for (step, minutes) in steps {
      match step {
        :disk_full => set_disk_fault(:full, optional: true)
        :disk_slow => set_disk_fault(:slow(7m), optional: true)
        :disk_ok => set_disk_fault(:ok)
        :restart => if is_disk_ok { restart() }
        :join_or_leave => if is_disk_ok {
          join_or_leave(edit ann)
          waiting_since = Clock.now()
        }
      }

      if step is :disk_full | :disk_slow { is_disk_ok = false }
      wait(1m * minutes, jumps: 10)
      if step is :disk_ok {
        wait(8m)
        is_disk_ok = true
      }

      next = announced()
      if next.night != night { (night, waiting_since) = (next.night, Clock.now()) }
      expect is_healthy() == (ann is none or Clock.now() - next.at <= 5m)

      // This doesn't go by what's announced, which could be wrong too.
      if ann is not none and Clock.now() - waiting_since > 15m { expect not is_healthy() }
      if is_disk_ok { expect is_healthy() }
    }
  })
}
