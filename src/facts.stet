// What the saved rows mean, for claims. Each query that names a coat is proved against these, so
// the paint card, the roster, the tally and a client's own result can't disagree. None of this
// runs.
import server/private_rows { Private }
import ../share/coats
import ../share/coats { Assignment, Coat, Turn }
import ../share/tally { Pair }
import ./enrollment { Enrollment, EnrollmentKey }
import ./state { State }

pub spec fn toss_of(db: State, trial_id: Text) -> Coat {
  if db.tosses.row(trial_id) == some(Private(trial_id, Coat.a)) { :a } else { :b }
}

pub spec fn coats_of(db: State, key: EnrollmentKey, saved: Enrollment) -> Assignment {
  coats.assign(toss_of(db, key.0), key.1, saved.dominant)
}

pub spec fn pair_of(db: State, key: EnrollmentKey, saved: Enrollment) -> Pair {
  Pair {
    coats: coats_of(db, key, saved),
    dominant: saved.dominant,
    report: saved.report,
    is_final: saved.stage is :final,
  }
}

// A trial's enrollments, in turn.
pub spec fn rows_in(db: State, trial_id: Text) -> [(EnrollmentKey, Enrollment)] {
  db.enrollments.entries().filter(row => row.0.0 == trial_id)
}

pub spec fn counted_pairs(db: State, trial_id: Text) -> [Pair] {
  rows_in(db, trial_id)
    .filter(row => row.1.stage is :open | :final)
    .map(row => pair_of(db, row.0, row.1))
}

// Whoever was enrolled next in a trial has the other coat on their dominant hand.
pub proof fn neighbors_alternate(
  db: State,
  trial_id: Text,
  turn: Turn,
  next: Turn,
  saved: Enrollment,
  next_saved: Enrollment,
) {
  require next == turn + 1
  claim coats_of(db, (trial_id, turn), saved).on(saved.dominant)
    != coats_of(db, (trial_id, next), next_saved).on(next_saved.dominant)
}
