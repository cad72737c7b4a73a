// Lemmas about the places that facts.stet defines, for the proof that an enrollment never takes a
// trial beyond its size. None of this runs.
import ./enrollment { Enrollment, EnrollmentKey }
import ./facts { held_final, held_open, rows_in }
import ./state { State }

spec fn places_taken(db: State, trial_id: Text, last_day: Int) -> Int {
  held_open(db, trial_id) + held_final(db, trial_id, last_day)
}

spec fn holds_place(saved: Enrollment, last_day: Int) -> Bool {
  saved.stage is :open or (saved.stage is :final and not saved.report.is_cut_short(last_day))
}

spec fn places_at(db: State, key: EnrollmentKey, last_day: Int) -> Int {
  Int(db.enrollments.row(key) is some(saved) and holds_place(saved, last_day))
}

spec fn rows_but(db: State, trial_id: Text, key: EnrollmentKey) -> [(EnrollmentKey, Enrollment)] {
  rows_in(db, trial_id).filter(row => row.0 != key)
}

proof fn places_split(db: State, trial_id: Text, key: EnrollmentKey, last_day: Int) {
  claim places_taken(db, trial_id, last_day)
    == rows_but(db, trial_id, key).count(row => holds_place(row.1, last_day))
      + if key.0 == trial_id { places_at(db, key, last_day) } else { 0 }

  // Keys are unique, so at most one row is left out of `rows_but`.
  rows = rows_in(db, trial_id)
  own = rows.filter(row => row.0 == key)
  prove places_taken(db, trial_id, last_day) == rows.count(row => holds_place(row.1, last_day))
  prove rows.count(row => holds_place(row.1, last_day))
    == rows_but(db, trial_id, key).count(row => holds_place(row.1, last_day))
      + own.count(row => holds_place(row.1, last_day))
  prove db.enrollments.entries().strictly_sorted((a, b) => a.0 < b.0)
  prove rows.strictly_sorted((a, b) => a.0 < b.0)
  prove own.strictly_sorted((a, b) => a.0 < b.0)
  prove every row in own {
    row.0 == key and key.0 == trial_id and db.enrollments.row(key) == some(row.1)
  }

  prove own.size <= 1
  prove if key.0 == trial_id and db.enrollments.row(key) is not none { own.size == 1 }
}

proof fn other_rows_stay(before: State, after: State, trial_id: Text, key: EnrollmentKey) {
  require after.enrollments.differs_only_at(before.enrollments, key)
  claim identical(rows_but(before, trial_id, key), rows_but(after, trial_id, key))

  // Both lists are in key order, and each one's rows are in the other, so they're the same list.
  (was, now) = (rows_but(before, trial_id, key), rows_but(after, trial_id, key))
  prove before.enrollments.entries().strictly_sorted((a, b) => a.0 < b.0)
  prove after.enrollments.entries().strictly_sorted((a, b) => a.0 < b.0)
  prove was.strictly_sorted((a, b) => a.0 < b.0)
  prove now.strictly_sorted((a, b) => a.0 < b.0)
  prove every row in was {
    row.0 != key and row.0.0 == trial_id and after.enrollments.row(row.0) == some(row.1)
  }

  // The same holds the other way round.
  prove every row in now {
    row.0 != key and row.0.0 == trial_id and before.enrollments.row(row.0) == some(row.1)
  }

  prove every row in was { after.enrollments.entries().has(row) }
  prove every row in now { before.enrollments.entries().has(row) }
  prove every row in was { now.has(row) }
  prove every row in now { was.has(row) }
  same_members_sorted(was, now, (a, b) => a.0 < b.0)
}

// A change to one enrollment takes or frees just that enrollment's place.
pub proof fn one_row_moves_one_place(
  before: State,
  after: State,
  trial_id: Text,
  key: EnrollmentKey,
  last_day: Int,
) {
  require after.enrollments.differs_only_at(before.enrollments, key)
  claim places_taken(after, trial_id, last_day) - places_taken(before, trial_id, last_day)
    == if key.0 == trial_id {
      places_at(after, key, last_day) - places_at(before, key, last_day)
    } else {
      0
    }

  places_split(before, trial_id, key, last_day)
  places_split(after, trial_id, key, last_day)
  other_rows_stay(before, after, trial_id, key)
}
