// What the first screen shows, which depends on who is asking.
import server/backend { User }
import ./access
import ./state { State }
import ./trials
import ./trials { ListedTrial }

pub type Overview = staff(List<ListedTrial>) | client

export query overview(user: User, db: State) -> Overview {
  if access.is_staff(user) { :staff(trials.list(db, user)) } else { :client }
}
