// A client's own manicures, and their reports on them. Nothing here reads the toss, so no answer or
// refusal can give a coat away.
import calls { Seen }
import time
import server/backend { Tx, User }
import server/jobs
import ../share/coats { Assignment }
import ../share/plan { Plan }
import ../share/wear { Hand, Report }
import ./access
import ./calendar
import ./enrollment { Enrollment, EnrollmentKey, Stage }
import ./results { TrialScore }
import ./state { database, State }

// What a client was looking at when they pressed a button. If any of it is out of date, even the
// day, the press is refused.
pub data Sheet { trial_id: Text, enrolled_at: Moment, days_worn: Int, report: Report }

// This leaves out the client's turn, which would help them to work out their coats from a friend's.
// home.stet adds the `coats` and the `score`, once the client may see them.
pub data Manicure {
  sheet: Sheet,
  plan: Plan,
  dominant: Hand,
  painted_on: time.Date,
  stage: Stage,
  coats: Assignment? = none,
  score: TrialScore? = none,
}

// Newest first.
pub fn own_manicures(db: State, user: User, now: Moment) -> List<Manicure> {
  access.own_enrollments(db, user)
    .map(((key, enrollment)) => describe(db.plan_for(key), now, key.0, enrollment))
    .sorted_by(manicure => -manicure.sheet.enrolled_at.ms())
}

fn describe(plan: Plan, now: Moment, trial_id: Str, enrollment: Enrollment) -> Manicure {
  Enrollment { dominant, enrolled_at, report, stage, .. } = enrollment
  days_worn = calendar.days_since(plan, enrolled_at, now)
  Manicure {
    sheet: Sheet { trial_id, enrolled_at, days_worn, report },
    painted_on: calendar.date_at(plan, enrolled_at),
    plan,
    dominant,
    stage,
  }
}

// Whether the client's open enrollment now has this report and stage, and no other has changed.
spec fn records(
  before: State,
  after: State,
  client_id: Text,
  report: Report,
  stage: Stage,
) -> Bool {
  before.open_enrollment(client_id) is some((key, original))
    and after.enrollments.row(key) == some(Enrollment { ..original, report, stage })
    and after.enrollments.differs_only_at(before.enrollments, key)
}

export mutation save(edit db: State, edit tx: Tx, seen: Seen<Sheet>, report: Report) {
  claim if succeeds { records(old db, db, tx.user_id, report, :open) }

  (key, enrollment) = open_as_seen(db, tx, seen)
  plan = db.trial(key.0).plan
  if not report.is_within(plan.days) {
    fail calls.invalid("This trial only follows your nails up to day {plan.days}.")
  }

  if not report.is_within(calendar.days_since(plan, enrollment.enrolled_at, tx.now)) {
    fail calls.invalid("That day hasn't come yet.")
  }

  db.enrollments.put(key, Enrollment { ..enrollment, report })
}

export mutation make_final(edit db: State, edit tx: Tx, seen: Seen<Sheet>) {
  // What becomes final is the report that the client was looking at.
  claim if succeeds { records(old db, db, tx.user_id, seen.value.report, :final) }

  (key, enrollment) = open_as_seen(db, tx, seen)
  if not enrollment.report.is_complete() { fail calls.invalid("Tell us about both hands first.") }
  db.enrollments.put(key, Enrollment { ..enrollment, stage: :final })
}

export mutation withdraw(edit db: State, edit tx: Tx, seen: Seen<Sheet>) {
  claim if succeeds {
    records(old db, db, tx.user_id, seen.value.report, :withdrawn)
  }

  (key, enrollment) = open_as_seen(db, tx, seen)
  db.enrollments.put(key, Enrollment { ..enrollment, stage: :withdrawn })
}

// Makes each report final as its deadline passes, until the server stops.
pub fn close_overdue() {
  jobs.when_due(database, db => db.enrollments.times(it => it.deadline), close_if_overdue)
}

fn close_if_overdue(edit db: State, edit tx: Tx, key: EnrollmentKey) {
  if db.enrollments.get(key) is some(enrollment)
      and enrollment.stage is :open
      and enrollment.is_past_deadline(tx.now) {
    db.enrollments.put(key, Enrollment { ..enrollment, stage: :final })
  }
}

fn open_as_seen(db: State, tx: Tx, seen: Seen<Sheet>) -> (EnrollmentKey, Enrollment) {
  (key, enrollment) = access.own_open_enrollment(db, tx)
  seen.check_unchanged(
    describe(db.plan_for(key), tx.now, key.0, enrollment).sheet,
    message: "This screen was out of date, so nothing was saved. Have a look, and try again.",
  )

  (key, enrollment)
}
