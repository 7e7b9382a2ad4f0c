// When nights come. Only this module reads or sets the State's `day_began` and `night_moved_to`.
import settings
import tasks
import server/http
import server/rules
import server/saved_state { Tx }
import ./nights
import ./state { database, State }

// Nights come at multiples of `period` since 1970, so 24h is midnight UTC.
type Period = Duration where 1s <= it <= 24h

// A move of the next night is kept here as well as in the State, so that it holds from when anyone
// is first told of it, and while it can't be saved.
pub type Timetable {
  period: Period,
  night: Int = 0,
  moved_to: Moment? = none,
  last_asked: Moment? = none,
}

pub locked port Schedule = Timetable { consult }

pub fn Timetable.from_settings() -> Timetable {
  period = settings.duration("NIGHT_EVERY") else 24h
  if not 1s <= period <= 24h {
    fail settings.invalid("NIGHT_EVERY", "it has to be from 1s to 24h")
  }

  Timetable { period }
}

// `moved_to` is what the State's `night_moved_to` should be.
pub data Plan { night: Int, at: Moment, moved_to: Moment? }

pub fn next_night(state: State) -> Plan {
  now = Clock.now()
  day = Day {
    night: state.last_night + 1,
    began: state.day_began else now,
    moved_to: state.night_moved_to,
    is_empty: state.networks.size() == 0,
  }

  Schedule.consult(day, now)
}

// What's saved of the day before a night.
pub data Day { night: Int, began: Moment, moved_to: Moment?, is_empty: Bool }

fn Timetable.consult(edit self, day: Day, now: Moment) -> Plan {
  claim result.at - now <= @period * 2
  claim if day.is_empty { result.at > now }

  if day.night != @night {
    @night = day.night
    @moved_to = day.moved_to
  }

  step = now - (@last_asked else now)
  @last_asked = now

  // If the clock leaps forward again to where it was, the night goes back to its old time.
  if step >= @period and now >= day.began { @moved_to = none }

  // A night that's late keeps its time, but an empty exchange's is put off.
  if day.is_empty and @moved_to is some(moved_to) and moved_to <= now { @moved_to = none }
  began = if day.is_empty { max(day.began, now) } else { day.began }

  planned = @moved_to else next_after(began, @period)
  at = within_reach(planned, now, step, @period)
  if at != planned { @moved_to = at }
  Plan { night: @night, at, moved_to: @moved_to }
}

// Brings a night forward if it's more than two periods away. The clock has just moved by `step`.
fn within_reach(planned: Moment, now: Moment, step: Duration, period: Period) -> Moment {
  claim result - now <= period * 2
  claim if planned - now <= period * 2 { result == planned } else { result > now }

  // No small step back, even after many others, makes a night come within the next period.
  claim if step > -period and planned - (now - step) <= period * 2 {
    result == planned or result - now > period
  }

  if planned - now <= period * 2 { return planned }
  if step > -period and planned - now <= period * 3 { return planned - period }
  next_after(now, period)
}

fn next_after(time: Moment, period: Period) -> Moment {
  claim time < result <= time + period

  Moment.from_ms((time.ms().floor_div(period.ms()) + 1) * period.ms())
}

// ## Keeping to the plan

pub fn add_routes(edit router: http.Router<Text>) {
  router.background(keep_time)
  router.health("/healthz", () => not is_overdue())
}

// An empty exchange's night is put off, so it's never overdue.
fn is_overdue() -> Bool { next_night(database.state()).at + 5m < Clock.now() }

// How often to ask, so as to notice when the clock is set. It's less than any period.
const check_every = 500ms

// If a change fails, the router logs that and starts this again, within a minute.
fn keep_time() {
  begin_day_for_old_data()
  loop {
    plan = next_night(database.state())
    time_left = plan.at - Clock.now()
    if time_left <= 0s or plan.moved_to != database.state().night_moved_to {
      database.change(rules.no_caller(), (state, tx) => follow(edit state, edit tx, plan))
    } else if tasks.sleep(min(time_left, check_every)) is not :woke {
      return
    }
  }
}

// Runs the night if it's due, and otherwise saves its move. The plan may be out of date by the time
// that this change has its turn.
fn follow(edit state: State, edit tx: Tx, plan: Plan) {
  claim if state.last_night != old state.last_night {
    state.last_night == plan.night and plan.at <= old tx.now
  }

  if plan.night != state.last_night + 1 { return }
  if tx.now < plan.at {
    state.night_moved_to = plan.moved_to
  } else if state.networks.size() > 0 {
    nights.run(edit state, edit tx)
    begin_day_after_night(edit state, tx.now)
  }
}

// ## When a day begins

fn begin_day_after_night(edit state: State, now: Moment) {
  state.day_began = now
  state.night_moved_to = none
}

// No night is owed for the time that the exchange was empty. The day never begins earlier than it
// did, or a clock that was set back could bring the last night again.
pub fn begin_day_for_first_network(edit state: State, now: Moment) {
  state.day_began = max(state.day_began else now, now)
}

// The first releases didn't record when the day began.
fn begin_day_for_old_data() {
  if database.state().day_began is none and database.state().networks.size() > 0 {
    database.change(rules.no_caller(), (state, tx) => {
      state.day_began = state.nights.get(state.last_night)?.ran_at else tx.now
    })
  }
}
