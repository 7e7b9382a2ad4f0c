// When the next night is. What runs it and what announces it both ask `next_night`.
import settings
import ./state { State }

// Nights come at multiples of `period` since 1970, so 24h is midnight UTC.
type Period = Duration where 1s <= it <= 24h

// A move of the next night is kept here as well as in the State, so that it holds from when anyone
// is first told of it, and while it can't be saved.
pub type Timetable {
  period: Period,
  night: Int = 0,
  moved_to: Moment? = none,
  last_asked: Moment? = none,
}

pub locked port Schedule = Timetable { consult }

pub fn Timetable.from_settings() -> Timetable {
  period = settings.duration("NIGHT_EVERY") else 24h
  if not 1s <= period <= 24h {
    fail settings.invalid("NIGHT_EVERY", "it has to be from 1s to 24h")
  }

  Timetable { period }
}

// How often to ask, so as to notice when the clock is set. It's less than any period.
pub const check_every = 500ms

// `moved_to` is what the State's `night_moved_to` should be.
pub data Plan { night: Int, at: Moment, moved_to: Moment? }

pub fn next_night(state: State) -> Plan {
  now = Clock.now()
  day = Day {
    night: state.last_night + 1,
    began: state.day_began else now,
    moved_to: state.night_moved_to,
    is_empty: state.networks.size() == 0,
  }

  Schedule.consult(day, now)
}

// What's saved of the day before a night.
pub data Day { night: Int, began: Moment, moved_to: Moment?, is_empty: Bool }

fn Timetable.consult(edit self, day: Day, now: Moment) -> Plan {
  claim result.at - now <= @period * 2
  claim if day.is_empty { result.at > now }

  if day.night != @night {
    @night = day.night
    @moved_to = day.moved_to
  }

  step = now - (@last_asked else now)
  @last_asked = now

  // If the clock leaps forward again to where it was, the night goes back to its old time.
  if step >= @period and now >= day.began { @moved_to = none }

  // A night that's late keeps its time, but an empty exchange's is put off.
  if day.is_empty and @moved_to is some(moved_to) and moved_to <= now { @moved_to = none }
  began = if day.is_empty { max(day.began, now) } else { day.began }

  planned = @moved_to else next_after(began, @period)
  at = within_reach(planned, now, step, @period)
  if at != planned { @moved_to = at }
  Plan { night: @night, at, moved_to: @moved_to }
}

// Brings a night forward if it's more than two periods away. The clock has just moved by `step`.
fn within_reach(planned: Moment, now: Moment, step: Duration, period: Period) -> Moment {
  claim result - now <= period * 2
  claim if planned - now <= period * 2 { result == planned } else { result > now }

  // No small step back, even after many others, makes a night come within the next period.
  claim if step > -period and planned - (now - step) <= period * 2 {
    result == planned or result - now > period
  }

  if planned - now <= period * 2 { return planned }
  if step > -period and planned - now <= period * 3 { return planned - period }
  next_after(now, period)
}

fn next_after(time: Moment, period: Period) -> Moment {
  claim time < result <= time + period

  Moment.from_ms((time.ms().floor_div(period.ms()) + 1) * period.ms())
}
