// Who may see and do what. Queries and mutations get their rows from these functions, and don't
// test the user themselves.
import calls
import server/backend { Tx, User }
import server/private_rows
import ../share/coats { Coat, Turn }
import ../share/plan { Plan }
import ../share/wear { Report }
import ./calendar
import ./enrollment { Enrollment, EnrollmentKey }
import ./facts
import ./roles { Role }
import ./state { State, Trial }

// ## Staff

pub fn is_staff(user: User) -> Bool { user.role >= Role.technician.rank() }
pub fn is_owner(user: User) -> Bool { user.role >= Role.owner.rank() }

fn check_is_staff(user: User) {
  if not is_staff(user) { fail calls.forbidden("Only the salon's staff can see that.") }
}

pub fn check_is_owner(role: Int) {
  if role < Role.owner.rank() { fail calls.forbidden("Only the salon's owner can do that.") }
}

// Every trial with its id, newest first.
pub fn trials(db: State, user: User) -> List<(Text, Trial)> {
  check_is_staff(user)
  db.trials.all().reversed().to_list()
}

// A trial's enrollments, in turn.
pub fn enrollments_in(db: State, user: User, trial_id: Str) -> List<(EnrollmentKey, Enrollment)> {
  claim succeeds == (user.role >= Role.technician.rank())
  claim if succeeds { result == facts.rows_in(db, trial_id) }

  check_is_staff(user)
  db.rows_in(trial_id)
}

pub fn enrollment(db: State, user: User, key: EnrollmentKey) -> Enrollment {
  check_is_staff(user)
  db.enrollments.get(key) else fail calls.not_found("Nobody has that number in this trial.")
}

// Returns why staff may not withdraw this client, or none if they may.
pub fn refusal_to_withdraw(plan: Plan, saved: Enrollment, now: Moment) -> Text? {
  if saved.stage is not :open { return "That report is already final or withdrawn." }
  if saved.is_past_deadline(now) { return "Their time has run out, so that report counts." }
  if saved.report.has_chip() {
    return "They've reported a chip, so only they can withdraw now."
  }

  if saved.report != Report {} and calendar.days_since(plan, saved.enrolled_at, now) >= 1 {
    return "They've reported on their nails and day 0 is over, so only they can withdraw now."
  }

  none
}

// ## Clients

pub fn own_enrollments(db: State, user: User) -> List<(EnrollmentKey, Enrollment)> {
  claim every row in result {
    row.1.client_id == user.id and db.enrollments.row(row.0) == some(row.1)
  }

  claim every key: EnrollmentKey {
    if db.enrollments.row(key)?.client_id == user.id { result.map(row => row.0).has(key) }
  }

  db.enrollments.all_with_key(it => it.client, user.id).to_list()
}

pub fn own_open_enrollment(db: State, tx: Tx) -> (EnrollmentKey, Enrollment) {
  own = db.open_enrollment(tx.user_id) else fail calls.invalid(
    "You have no open report. One that's final or withdrawn can't be changed."
  )

  if own.1.is_past_deadline(tx.now) {
    fail calls.invalid("Your time to finish has run out, so your report counts as it stands.")
  }

  own
}

fn find_own_final(db: State, user: User, trial_id: Str) -> (EnrollmentKey, Enrollment)? {
  own = try db.participation(trial_id, user.id)
  if own.1.stage is :final { own } else { none }
}

pub fn has_finished(db: State, user: User, trial_id: Str) -> Bool {
  claim result == facts.has_finished(db, user.id, trial_id)

  find_own_final(db, user, trial_id) is not none
}

// A client needs one of these to see anything of a trial's results.
pub fn own_final_enrollment(db: State, user: User, trial_id: Str) -> (EnrollmentKey, Enrollment) {
  find_own_final(db, user, trial_id) else fail calls.forbidden(
    "You can only see a trial's coats once your own report in it is final."
  )
}

pub fn final_enrollments_in(
  db: State,
  user: User,
  trial_id: Str,
) -> List<(EnrollmentKey, Enrollment)> {
  claim if succeeds {
    identical(result, facts.rows_in(db, trial_id).filter(row => row.1.stage is :final))
  }

  _ = own_final_enrollment(db, user, trial_id)
  db.rows_in(trial_id).filter(row => row.1.stage is :final)
}

// ## The secret

// Returns the toss, from which all of a trial's coats follow. No other code can read one.
pub fn toss(db: State, user: User, trial_id: Str) -> Coat {
  claim if succeeds {
    user.role >= Role.technician.rank() or any turn: Turn {
      db.enrollments.row((trial_id, turn)) is some(own)
        and own.client_id == user.id
        and own.stage is :final
    }
  }

  claim if succeeds { result == facts.toss_of(db, trial_id) }

  if not is_staff(user) { _ = own_final_enrollment(db, user, trial_id) }
  stored = db.tosses.get(trial_id) else fail calls.not_found()
  stored.read(private_rows.read_as(trial_id)) else panic("a toss belongs to its trial")
}
