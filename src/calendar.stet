// The salon's days, which begin at midnight in a trial's time zone.
import time
import tzdata
import zone { LocalTime, Zone }
import ../share/plan { days_to_finish, Plan }

fn zone_of(plan: Plan) -> Zone {
  tzdata.load(plan.zone) else panic("a plan's zone is checked before it's saved")
}

pub fn date_at(plan: Plan, moment: Moment) -> time.Date { zone_of(plan).to_local(moment).date }

// How many midnights have passed at the salon.
pub fn days_since(plan: Plan, start: Moment, now: Moment) -> Int {
  time.days_between(date_at(plan, start), date_at(plan, now))
}

// When the salon's clocks show `hour`, on the day that's `days` after `start`'s.
pub fn hour_on_day(plan: Plan, start: Moment, days: Int, hour: time.Hour) -> Moment {
  date = date_at(plan, start).plus_days(days) else panic("that's after the year 9999")
  wall = LocalTime { date, time: time.TimeOfDay { hour, minute: 0, second: 0, ms: 0 } }
  match zone_of(plan).to_moment(wall) {
    :unique(moment) | :ambiguous(moment, _) | :skipped(_, moment) => moment
  }
}

// The midnight at which a client's time to finish runs out.
pub fn deadline(plan: Plan, enrolled_at: Moment) -> Moment {
  hour_on_day(plan, enrolled_at, plan.days + days_to_finish + 1, 0)
}
