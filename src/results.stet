// What a trial has found.
import server/backend { User }
import ../share/coats
import ../share/coats { Coat, Turn }
import ../share/tally { Pair, Tally }
import ./access
import ./enrollment { Enrollment }
import ./state { State }

pub fn tally_of(db: State, user: User, trial_id: Str) -> Tally {
  toss = access.toss(db, user, trial_id)
  Tally(
    access.enrollments_in(db, user, trial_id).filter_map(((key, saved)) => pair(toss, key.1, saved))
  )
}

// Returns none for a client who was withdrawn, since they don't count.
pub fn pair(toss: Coat, turn: Turn, saved: Enrollment) -> Pair? {
  if saved.stage is :withdrawn { return none }
  Pair {
    coats: coats.assign(toss, turn, saved.dominant),
    dominant: saved.dominant,
    report: saved.report,
    is_final: saved.stage is :final,
  }
}
