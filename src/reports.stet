// A client's report on their own hands. Nothing here reads the toss, so no answer or refusal can
// give a coat away.
import calls { Seen }
import server/backend { Tx }
import server/jobs
import ../share/plan { Plan }
import ../share/wear { Report }
import ./access
import ./calendar
import ./enrollment { Enrollment, EnrollmentKey, Stage }
import ./state { database, State }

// What a client was looking at when they pressed a button. If any of it is out of date, even the
// day, the press is refused.
pub data Sheet { trial_id: Text, enrolled_at: Moment, days_worn: Int, report: Report }

pub fn Sheet.new(plan: Plan, now: Moment, trial_id: Str, enrollment: Enrollment) -> Sheet {
  Enrollment { enrolled_at, report, .. } = enrollment
  Sheet { trial_id, enrolled_at, days_worn: calendar.days_since(plan, enrolled_at, now), report }
}

// Whether the client's open enrollment now has this report and stage, and no other has changed.
spec fn records(
  before: State,
  after: State,
  client_id: Text,
  report: Report,
  stage: Stage,
) -> Bool {
  before.open_enrollment(client_id) is some((key, original))
    and after.enrollments.row(key) == some(Enrollment { ..original, report, stage })
    and after.enrollments.differs_only_at(before.enrollments, key)
}

export mutation save(edit db: State, edit tx: Tx, seen: Seen<Sheet>, report: Report) {
  claim if succeeds { records(old db, db, tx.user_id, report, :open) }

  (key, enrollment) = open_as_seen(db, tx, seen)
  plan = db.trial(key.0).plan
  if not report.is_within(plan.days) {
    fail calls.invalid("This trial only follows your nails up to day {plan.days}.")
  }

  if not report.is_within(calendar.days_since(plan, enrollment.enrolled_at, tx.now)) {
    fail calls.invalid("That day hasn't come yet.")
  }

  db.enrollments.put(key, Enrollment { ..enrollment, report })
}

export mutation make_final(edit db: State, edit tx: Tx, seen: Seen<Sheet>) {
  // What becomes final is the report that the client was looking at.
  claim if succeeds { records(old db, db, tx.user_id, seen.value.report, :final) }

  (key, enrollment) = open_as_seen(db, tx, seen)
  if not enrollment.report.is_complete() { fail calls.invalid("Tell us about both hands first.") }
  db.enrollments.put(key, Enrollment { ..enrollment, stage: :final })
}

export mutation withdraw(edit db: State, edit tx: Tx, seen: Seen<Sheet>) {
  claim if succeeds {
    records(old db, db, tx.user_id, seen.value.report, :withdrawn)
  }

  (key, enrollment) = open_as_seen(db, tx, seen)
  db.enrollments.put(key, Enrollment { ..enrollment, stage: :withdrawn })
}

// Makes each report final as its deadline passes, until the server stops.
pub fn close_overdue() {
  jobs.when_due(database, db => db.enrollments.times(it => it.deadline), close_if_overdue)
}

fn close_if_overdue(edit db: State, edit tx: Tx, key: EnrollmentKey) {
  if db.enrollments.get(key) is some(enrollment)
      and enrollment.stage is :open
      and enrollment.is_past_deadline(tx.now) {
    db.enrollments.put(key, Enrollment { ..enrollment, stage: :final })
  }
}

fn open_as_seen(db: State, tx: Tx, seen: Seen<Sheet>) -> (EnrollmentKey, Enrollment) {
  (key, enrollment) = access.own_open_enrollment(db, tx)
  seen.check_unchanged(
    Sheet(db.plan_for(key), tx.now, key.0, enrollment),
    message: "This screen was out of date, so nothing was saved. Have a look, and try again.",
  )

  (key, enrollment)
}
