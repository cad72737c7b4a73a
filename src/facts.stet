// What the saved rows mean, for claims. Each query that names a coat is proved against these, so
// the paint card, the roster, the tally and a client's own result can't disagree. None of this
// runs.
import server/private_rows { Private }
import ../share/coats
import ../share/coats { Assignment, Coat, Turn }
import ../share/progress { Progress }
import ../share/tally { Pair }
import ./enrollment { Enrollment, EnrollmentKey }
import ./state { State, Trial }

pub spec fn toss_of(db: State, trial_id: Text) -> Coat {
  if db.tosses.row(trial_id) == some(Private(trial_id, Coat.a)) { :a } else { :b }
}

pub spec fn coats_of(db: State, key: EnrollmentKey, saved: Enrollment) -> Assignment {
  coats.assign(toss_of(db, key.0), key.1, saved.dominant)
}

pub spec fn pair_of(db: State, key: EnrollmentKey, saved: Enrollment) -> Pair {
  Pair {
    coats: coats_of(db, key, saved),
    dominant: saved.dominant,
    report: saved.report,
    is_final: saved.stage is :final,
  }
}

// A trial's enrollments, in turn.
pub spec fn rows_in(db: State, trial_id: Text) -> [(EnrollmentKey, Enrollment)] {
  db.enrollments.entries().filter(row => row.0.0 == trial_id)
}

pub spec fn counted_pairs(db: State, trial_id: Text) -> [Pair] {
  rows_in(db, trial_id)
    .filter(row => row.1.stage is :open | :final)
    .map(row => pair_of(db, row.0, row.1))
}

pub spec fn final_pairs(db: State, trial_id: Text) -> [Pair] {
  rows_in(db, trial_id).filter(row => row.1.stage is :final).map(row => pair_of(db, row.0, row.1))
}

pub proof fn only_final_pairs_win(db: State, trial_id: Text, coat: Coat) {
  claim final_pairs(db, trial_id).count(pair => pair.is_win_for(coat))
    == counted_pairs(db, trial_id).count(pair => pair.is_win_for(coat))
}

pub spec fn has_finished(db: State, client_id: Text, trial_id: Text) -> Bool {
  any turn: Turn {
    db.enrollments.row((trial_id, turn)) is some(own)
      and own.client_id == client_id
      and own.stage is :final
  }
}

pub spec fn held_open(db: State, trial_id: Text) -> Int {
  rows_in(db, trial_id).count(row => row.1.stage is :open)
}

pub spec fn held_final(db: State, trial_id: Text, last_day: Int) -> Int {
  rows_in(db, trial_id)
    .count(row => row.1.stage is :final and not row.1.report.is_cut_short(last_day))
}

pub spec fn is_progress_of(progress: Progress, db: State, trial_id: Text, trial: Trial) -> Bool {
  (progress.is_enrolling, progress.is_ended) == (trial.is_enrolling, trial.is_ended)
    and progress.places?.size == trial.plan.size
    and if progress.places is some(places) {
      places.held_open == held_open(db, trial_id)
        and places.held_final == held_final(db, trial_id, trial.plan.days)
    }
}

// A trial can't be over while anyone in it is still wearing their coats.
pub proof fn open_report_holds_a_place(db: State, trial_id: Text, key: EnrollmentKey) {
  about held_open(db, trial_id), db.enrollments.row(key)
  claim if key.0 == trial_id and db.enrollments.row(key)?.stage is some(:open) {
    held_open(db, trial_id) > 0
  }
}

pub spec fn places_taken(db: State, trial_id: Text, last_day: Int) -> Int {
  held_open(db, trial_id) + held_final(db, trial_id, last_day)
}

spec fn holds_place(saved: Enrollment, last_day: Int) -> Bool {
  saved.stage is :open or (saved.stage is :final and not saved.report.is_cut_short(last_day))
}

spec fn places_at(db: State, key: EnrollmentKey, last_day: Int) -> Int {
  Int(db.enrollments.row(key) is some(saved) and holds_place(saved, last_day))
}

spec fn rows_but(db: State, trial_id: Text, key: EnrollmentKey) -> [(EnrollmentKey, Enrollment)] {
  rows_in(db, trial_id).filter(row => row.0 != key)
}

proof fn places_split(db: State, trial_id: Text, key: EnrollmentKey, last_day: Int) {
  claim places_taken(db, trial_id, last_day)
    == rows_but(db, trial_id, key).count(row => holds_place(row.1, last_day))
      + if key.0 == trial_id { places_at(db, key, last_day) } else { 0 }

  // Keys are unique, so at most one row is left out of `rows_but`.
  rows = rows_in(db, trial_id)
  own = rows.filter(row => row.0 == key)
  prove places_taken(db, trial_id, last_day) == rows.count(row => holds_place(row.1, last_day))
  prove rows.count(row => holds_place(row.1, last_day))
    == rows_but(db, trial_id, key).count(row => holds_place(row.1, last_day))
      + own.count(row => holds_place(row.1, last_day))
  prove db.enrollments.entries().strictly_sorted((a, b) => a.0 < b.0)
  prove rows.strictly_sorted((a, b) => a.0 < b.0)
  prove own.strictly_sorted((a, b) => a.0 < b.0)
  prove every row in own {
    row.0 == key and key.0 == trial_id and db.enrollments.row(key) == some(row.1)
  }

  prove own.size <= 1
  prove if key.0 == trial_id and db.enrollments.row(key) is not none { own.size == 1 }
}

proof fn other_rows_stay(before: State, after: State, trial_id: Text, key: EnrollmentKey) {
  require after.enrollments.differs_only_at(before.enrollments, key)
  claim identical(rows_but(before, trial_id, key), rows_but(after, trial_id, key))

  // Both lists are in key order, and each one's rows are in the other, so they're the same list.
  (was, now) = (rows_but(before, trial_id, key), rows_but(after, trial_id, key))
  prove before.enrollments.entries().strictly_sorted((a, b) => a.0 < b.0)
  prove after.enrollments.entries().strictly_sorted((a, b) => a.0 < b.0)
  prove was.strictly_sorted((a, b) => a.0 < b.0)
  prove now.strictly_sorted((a, b) => a.0 < b.0)
  prove every row in was {
    row.0 != key and row.0.0 == trial_id and after.enrollments.row(row.0) == some(row.1)
  }

  prove every row in now {
    row.0 != key and row.0.0 == trial_id and before.enrollments.row(row.0) == some(row.1)
  }

  prove every row in was { after.enrollments.entries().has(row) }
  prove every row in now { before.enrollments.entries().has(row) }
  prove every row in was { now.has(row) }
  prove every row in now { was.has(row) }
  same_members_sorted(was, now, (a, b) => a.0 < b.0)
}

// A change to one enrollment takes or frees just that enrollment's place.
pub proof fn one_row_moves_one_place(
  before: State,
  after: State,
  trial_id: Text,
  key: EnrollmentKey,
  last_day: Int,
) {
  require after.enrollments.differs_only_at(before.enrollments, key)
  claim places_taken(after, trial_id, last_day) - places_taken(before, trial_id, last_day)
    == if key.0 == trial_id {
      places_at(after, key, last_day) - places_at(before, key, last_day)
    } else {
      0
    }

  places_split(before, trial_id, key, last_day)
  places_split(after, trial_id, key, last_day)
  other_rows_stay(before, after, trial_id, key)
}

// Whoever was enrolled next in a trial has the other coat on their dominant hand.
pub proof fn neighbors_alternate(
  db: State,
  trial_id: Text,
  turn: Turn,
  next: Turn,
  saved: Enrollment,
  next_saved: Enrollment,
) {
  require next == turn + 1
  claim coats_of(db, (trial_id, turn), saved).on(saved.dominant)
    != coats_of(db, (trial_id, next), next_saved).on(next_saved.dominant)
}
