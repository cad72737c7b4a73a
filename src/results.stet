// What a trial has found.
import server/backend { User }
import ../share/coats
import ../share/coats { Coat, Turn }
import ../share/plan { Plan }
import ../share/tally { Pair, Tally }
import ./access
import ./enrollment { Enrollment }
import ./state { State }

// `others` are the other final reports, with no names.
pub data ClientResults { plan: Plan, own: Pair, others: List<Pair> }

export query for_client(user: User, db: State, trial_id: Text) -> ClientResults {
  (own_key, own) = access.own_final_enrollment(db, user, trial_id)
  toss = access.toss(db, user, trial_id)

  // They're sorted by their days, since the order of enrollment would hint at who they are.
  others = access.final_enrollments_in(db, user, trial_id)
    .filter(((key, _)) => key != own_key)
    .filter_map(((key, saved)) => pair(toss, key.1, saved))
    .sorted_by(other => (other.report.left.day() else 0, other.report.right.day() else 0))

  ClientResults {
    plan: db.trial(trial_id).plan,
    own: pair(toss, own_key.1, own) else panic("a final report isn't withdrawn"),
    others,
  }
}

pub fn tally_of(db: State, user: User, trial_id: Str) -> Tally {
  toss = access.toss(db, user, trial_id)
  Tally(
    access.enrollments_in(db, user, trial_id).filter_map(((key, saved)) => pair(toss, key.1, saved))
  )
}

// Returns none for a client who was withdrawn, since they don't count.
pub fn pair(toss: Coat, turn: Turn, saved: Enrollment) -> Pair? {
  if saved.stage is :withdrawn { return none }
  Pair {
    coats: coats.assign(toss, turn, saved.dominant),
    dominant: saved.dominant,
    report: saved.report,
    is_final: saved.stage is :final,
  }
}
