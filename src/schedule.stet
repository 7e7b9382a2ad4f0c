// When nights come. Only this module reads or sets the State's `day_began` and `night_moved_to`.
//
// A night's usual time is the first multiple of the period after its day began. If setting the
// clock back leaves that more than two periods away, the night is moved to a sooner time. Running a
// night, announcing it and the health check all go by `update_plan`, so they can't disagree.
import settings
import tasks
import server/http
import server/rules
import server/saved_state { Tx }
import ./nights
import ./state { database, State }

// ## Planning the next night

// Nights come at multiples of this since 1970, so 24h is midnight UTC.
type Period = Duration where 1s <= it <= 24h

// When the next night is. `is_moved` says that it was brought forward from its usual time.
pub data Plan { night: Int, at: Moment, is_moved: Bool }

// What the State's `night_moved_to` should be.
fn Plan.moved_to(self) -> Moment? {
  if @is_moved { @at } else { none }
}

// The latest plan is kept in memory, so that a move holds from when anyone is first told of it, and
// while it can't be saved.
pub type Timetable { period: Period, latest: Plan? = none, updated_at: Moment? = none }

pub locked port Schedule = Timetable { update }

pub fn Timetable.from_settings() -> Timetable {
  period = settings.duration("NIGHT_EVERY") else 24h
  if not 1s <= period <= 24h {
    fail settings.invalid("NIGHT_EVERY", "it has to be from 1s to 24h")
  }

  Timetable { period }
}

// Brings the timetable up to date with the clock, which may move the night, and returns its plan.
pub fn update_plan(state: State) -> Plan { Schedule.update(state, Clock.now()) }

fn Timetable.update(edit self, state: State, now: Moment) -> Plan {
  claim result.at - now <= @period * 2
  claim if state.networks.size() == 0 { result.at > now }

  step = now - (@updated_at else now)
  moved_to = @standing_move(state, now, step)
  planned = moved_to else usual_time(state, now, @period)
  at = within_reach(planned, now, step, @period)
  plan = Plan { night: state.last_night + 1, at, is_moved: moved_to is not none or at != planned }
  (@latest, @updated_at) = (plan, now)
  plan
}

// The time that the night has already been moved to, unless that no longer holds. The clock has
// just moved by `step`.
fn Timetable.standing_move(self, state: State, now: Moment, step: Duration) -> Moment? {
  moved_to = try match @latest {
    some(plan) if plan.night == state.last_night + 1 => plan.moved_to()
    _ => state.night_moved_to
  }

  is_clock_put_right = step >= @period and now >= (state.day_began else now)
  is_put_off = state.networks.size() == 0 and moved_to <= now
  if is_clock_put_right or is_put_off { none } else { moved_to }
}

// A night that's late keeps its time, but an empty exchange's is put off.
fn usual_time(state: State, now: Moment, period: Period) -> Moment {
  began = state.day_began else now
  next_after(if state.networks.size() == 0 { max(began, now) } else { began }, period)
}

// Brings a night forward if it's more than two periods away. The clock has just moved by `step`.
fn within_reach(planned: Moment, now: Moment, step: Duration, period: Period) -> Moment {
  claim result - now <= period * 2
  claim if planned - now <= period * 2 { result == planned } else { result > now }

  // No small step back, even after many others, makes a night come within the next period.
  claim if step > -period and planned - (now - step) <= period * 2 {
    result == planned or result - now > period
  }

  reach = period * 2
  if planned - now <= reach { return planned }

  // A step back of under a period can only leave the night that much out of reach, so one period
  // sooner is enough. If it isn't, the clock went further back while the server was stopped.
  if step > -period and planned - now <= reach + period { return planned - period }
  next_after(now, period)
}

fn next_after(time: Moment, period: Period) -> Moment {
  claim time < result <= time + period

  Moment.from_ms((time.ms().floor_div(period.ms()) + 1) * period.ms())
}

// ## Keeping to the plan

pub fn add_routes(edit router: http.Router<Text>) {
  router.background(keep_time)
  router.health("/healthz", () => not is_overdue())
}

// An empty exchange's night is put off, so it's never overdue.
fn is_overdue() -> Bool { update_plan(database.state()).at + 5m < Clock.now() }

// How often to update the plan, so as to notice when the clock is set. It's less than any period.
const check_every = 500ms

// If a change fails, the router logs that and starts this again, within a minute.
fn keep_time() {
  begin_day_for_old_data()
  loop {
    plan = update_plan(database.state())
    time_left = plan.at - Clock.now()
    if time_left <= 0s or plan.moved_to() != database.state().night_moved_to {
      database.change(rules.no_caller(), (state, tx) => follow(edit state, edit tx, plan))
    } else if tasks.sleep(min(time_left, check_every)) is not :woke {
      return
    }
  }
}

// Runs the night if it's due, and otherwise saves its move. The plan may be out of date by the time
// that this change has its turn.
fn follow(edit state: State, edit tx: Tx, plan: Plan) {
  claim if state.last_night != old state.last_night {
    state.last_night == plan.night and plan.at <= old tx.now
  }

  if plan.night != state.last_night + 1 { return }
  if tx.now < plan.at {
    state.night_moved_to = plan.moved_to()
  } else if state.networks.size() > 0 {
    nights.run(edit state, edit tx)
    begin_day_after_night(edit state, tx.now)
  }
}

// ## When a day begins

fn begin_day_after_night(edit state: State, now: Moment) {
  state.day_began = now
  state.night_moved_to = none
}

// No night is owed for the time that the exchange was empty. The day never begins earlier than it
// did, or a clock that was set back could bring the last night again.
pub fn begin_day_for_first_network(edit state: State, now: Moment) {
  state.day_began = max(state.day_began else now, now)
}

// The first releases didn't record when the day began.
fn begin_day_for_old_data() {
  if database.state().day_began is none and database.state().networks.size() > 0 {
    database.change(rules.no_caller(), (state, tx) => {
      state.day_began = state.nights.get(state.last_night)?.ran_at else tx.now
    })
  }
}
