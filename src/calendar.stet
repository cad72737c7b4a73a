// The salon's days, which begin at midnight in a trial's time zone.
import time
import tzdata
import zone { Zone }
import ../share/plan { Plan }

fn zone_of(plan: Plan) -> Zone {
  tzdata.load(plan.zone) else panic("a plan's zone is checked before it's saved")
}

pub fn date_at(plan: Plan, moment: Moment) -> time.Date { zone_of(plan).to_local(moment).date }

// How many midnights have passed at the salon.
pub fn days_since(plan: Plan, start: Moment, now: Moment) -> Int {
  time.days_between(date_at(plan, start), date_at(plan, now))
}
