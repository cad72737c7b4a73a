// What the saved rows mean, for claims. Each query that names a coat is proved against these, so
// the paint card, the roster, the tally and a client's own result can't disagree. None of this
// runs.
import server/private_rows { Private }
import ../share/coats
import ../share/coats { Assignment, Coat, Turn }
import ../share/progress { Progress }
import ../share/tally { Pair }
import ./enrollment { Enrollment, EnrollmentKey }
import ./state { State, Trial }

pub spec fn toss_of(db: State, trial_id: Text) -> Coat {
  if db.tosses.row(trial_id) == some(Private(trial_id, Coat.a)) { :a } else { :b }
}

pub spec fn coats_of(db: State, key: EnrollmentKey, saved: Enrollment) -> Assignment {
  coats.assign(toss_of(db, key.0), key.1, saved.dominant)
}

pub spec fn pair_of(db: State, key: EnrollmentKey, saved: Enrollment) -> Pair {
  Pair {
    coats: coats_of(db, key, saved),
    dominant: saved.dominant,
    report: saved.report,
    is_final: saved.stage is :final,
  }
}

// A trial's enrollments, in turn.
pub spec fn rows_in(db: State, trial_id: Text) -> [(EnrollmentKey, Enrollment)] {
  db.enrollments.entries().filter(row => row.0.0 == trial_id)
}

pub spec fn counted_pairs(db: State, trial_id: Text) -> [Pair] {
  rows_in(db, trial_id)
    .filter(row => row.1.stage is :open | :final)
    .map(row => pair_of(db, row.0, row.1))
}

pub spec fn final_pairs(db: State, trial_id: Text) -> [Pair] {
  rows_in(db, trial_id).filter(row => row.1.stage is :final).map(row => pair_of(db, row.0, row.1))
}

pub spec fn has_finished(db: State, client_id: Text, trial_id: Text) -> Bool {
  any turn: Turn {
    db.enrollments.row((trial_id, turn)) is some(own)
      and own.client_id == client_id
      and own.stage is :final
  }
}

pub spec fn held_open(db: State, trial_id: Text) -> Int {
  rows_in(db, trial_id).count(row => row.1.stage is :open)
}

pub spec fn held_final(db: State, trial_id: Text, last_day: Int) -> Int {
  rows_in(db, trial_id)
    .count(row => row.1.stage is :final and not row.1.report.is_cut_short(last_day))
}

pub spec fn is_progress_of(progress: Progress, db: State, trial_id: Text, trial: Trial) -> Bool {
  (progress.is_enrolling, progress.is_ended) == (trial.is_enrolling, trial.is_ended)
    and progress.places?.size == trial.plan.size
    and if progress.places is some(places) {
      places.held_open == held_open(db, trial_id)
        and places.held_final == held_final(db, trial_id, trial.plan.days)
    }
}

// ## What follows from those

// Whoever was enrolled next in a trial has the other coat on their dominant hand.
pub proof fn neighbors_alternate(
  db: State,
  trial_id: Text,
  turn: Turn,
  next: Turn,
  saved: Enrollment,
  next_saved: Enrollment,
) {
  require next == turn + 1
  claim coats_of(db, (trial_id, turn), saved).on(saved.dominant)
    != coats_of(db, (trial_id, next), next_saved).on(next_saved.dominant)
}

pub proof fn only_final_pairs_win(db: State, trial_id: Text, coat: Coat) {
  claim final_pairs(db, trial_id).count(pair => pair.is_win_for(coat))
    == counted_pairs(db, trial_id).count(pair => pair.is_win_for(coat))
}

// A trial can't be over while anyone in it is still wearing their coats. The prover uses
// this by itself, wherever it meets `held_open`, so it has to be in this file.
pub proof fn open_report_holds_a_place(db: State, trial_id: Text, key: EnrollmentKey) {
  about held_open(db, trial_id), db.enrollments.row(key)
  claim if key.0 == trial_id and db.enrollments.row(key)?.stage is some(:open) {
    held_open(db, trial_id) > 0
  }
}
