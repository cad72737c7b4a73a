// What the first screen shows, which depends on who is asking.
import server/backend { Now, User }
import ./access
import ./reports
import ./reports { Manicure }
import ./results
import ./state { State }
import ./trials
import ./trials { ListedTrial }

pub type Overview = staff(List<ListedTrial>) | client(List<Manicure>)

export query overview(user: User, db: State, now: Now) -> Overview {
  claim if succeeds and result is :staff(listed) { listed == trials.list(db, user) }

  if access.is_staff(user) {
    :staff(trials.list(db, user))
  } else {
    :client(reports.own_manicures(db, user, now).map(manicure => with_results(db, user, manicure)))
  }
}

// A client who withdrew may have gone on to finish the same trial. Its score is then theirs to see,
// but the coats of the manicure that was withdrawn never are.
fn with_results(db: State, user: User, manicure: Manicure) -> Manicure {
  trial_id = manicure.sheet.trial_id
  if not access.has_finished(db, user, trial_id) { return manicure }
  Manicure {
    ..manicure,
    coats: if manicure.stage is :final { results.own_coats(db, user, trial_id) } else { none },
    score: results.score_for_client(db, user, trial_id),
  }
}
