// What the first screen shows, which depends on who is asking.
import server/backend { Now, User }
import ./access
import ./reports
import ./reports { Manicure }
import ./state { State }
import ./trials
import ./trials { ListedTrial }

pub type Overview = staff(List<ListedTrial>) | client(List<Manicure>)

export query overview(user: User, db: State, now: Now) -> Overview {
  claim if succeeds and result is :staff(listed) { listed == trials.list(db, user) }

  if access.is_staff(user) {
    :staff(trials.list(db, user))
  } else {
    :client(reports.own_manicures(db, user, now))
  }
}
