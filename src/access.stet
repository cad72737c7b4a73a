// Who may see and do what. Queries, mutations and jobs ask these functions, and never compare a
// rank themselves. rules.stet checks each change again, in words of its own.
import calls
import server/backend { Staff, Tx, User }
import server/members { Member }
import server/private_rows
import ../share/coats { Coat, Turn }
import ../share/plan { Plan }
import ../share/wear { Report }
import ../share/withdrawal { needs_warning }
import ./calendar
import ./enrollment { Enrollment, EnrollmentKey }
import ./facts
import ./roles { Role }
import ./state { State, Trial }

// ## Ranks

fn is_at_least(rank: Int, least: Role) -> Bool { rank >= least.rank() }

fn check_at_least(rank: Int, least: Role, refusal: Str) {
  if not is_at_least(rank, least) { fail calls.forbidden(refusal) }
}

pub fn is_staff(user: User) -> Bool { is_at_least(user.role, :technician) }
pub fn is_owner(user: User) -> Bool { is_at_least(user.role, :owner) }

fn check_is_staff(user: User) {
  check_at_least(user.role, :technician, "Only the salon's staff can see that.")
}

pub fn check_may_run_trials(rank: Int) {
  check_at_least(rank, :owner, "Only the salon's owner can do that.")
}

// ## Other people's accounts

pub fn check_may_give_roles(rank: Int) {
  check_at_least(rank, :owner, "You aren't allowed to do that.")
}

pub fn check_may_invite(rank: Int, role: Role) {
  if role is not :client { check_may_give_roles(rank) }
}

// Staff can change the accounts of a lower rank, and owners can also change each other's. Nobody
// can change their own, so an owner is always left. Stet's members library refuses any other
// change, and this tells the page what to offer.
pub fn may_change(staff: Staff, member: Member) -> Bool {
  member.role < staff.role
    or (member.role == staff.role and is_at_least(staff.role, :owner) and member.id != staff.id)
}

// Someone who is only invited has no password yet, and so has never signed in.
pub fn has_joined_staff(member: Member) -> Bool {
  is_at_least(member.role, :technician) and not member.invited
}

pub fn is_owner_who_can_sign_in(member: Member) -> Bool {
  is_at_least(member.role, :owner) and not member.disabled and not member.invited
}

// ## Staff

// Every trial with its id, newest first.
pub fn trials(db: State, user: User) -> List<(Text, Trial)> {
  check_is_staff(user)
  db.trials.all().reversed().to_list()
}

// A trial's enrollments, in turn.
pub fn enrollments_in(db: State, user: User, trial_id: Str) -> List<(EnrollmentKey, Enrollment)> {
  claim succeeds == (user.role >= Role.technician.rank())
  claim if succeeds { result == facts.rows_in(db, trial_id) }

  check_is_staff(user)
  db.rows_in(trial_id)
}

pub fn enrollment(db: State, user: User, key: EnrollmentKey) -> Enrollment {
  check_is_staff(user)
  db.enrollments.get(key) else fail calls.not_found("Nobody has that number in this trial.")
}

// Returns why this person can't be enrolled, in words that follow their name, or none if they can.
pub fn obstacle_to_enrolling(db: State, trial_id: Str, person: Member) -> Text? {
  if is_at_least(person.role, :technician) {
    return "is on the staff, and could see which coat is which."
  }

  if db.could_have_seen(person.id, trial_id) {
    return "has been on the staff since this trial was set up, and could work out which coat is which."
  }

  if person.disabled { return "has a disabled account, and couldn't report." }
  if db.is_wearing(person.id) {
    return "is already enrolled, and has to finish that report first."
  }

  if db.participation(trial_id, person.id) is not none {
    return "has already taken part in this trial."
  }

  none
}

// `is_warned` says that the question which staff confirmed had the warning for an ended trial.
pub fn check_may_withdraw(trial: Trial, saved: Enrollment, now: Moment, is_warned: Bool) {
  if refusal_to_withdraw(trial.plan, saved, now) is some(reason) { fail calls.forbidden(reason) }
  if trial.is_ended and not is_warned {
    message =
      "Nobody was withdrawn, since this trial has been ended and would then have no verdict."
    fail calls.invalid(message).with_code(needs_warning)
  }
}

// Whether staff may withdraw this client, once they've confirmed any warning.
pub fn may_withdraw(plan: Plan, saved: Enrollment, now: Moment) -> Bool {
  refusal_to_withdraw(plan, saved, now) is none
}

fn refusal_to_withdraw(plan: Plan, saved: Enrollment, now: Moment) -> Text? {
  if saved.stage is not :open { return "That report is already final or withdrawn." }
  if saved.is_past_deadline(now) { return "Their time has run out, so that report counts." }
  if saved.report.has_chip() {
    return "They've reported a chip, so only they can withdraw now."
  }

  if saved.report != Report {} and calendar.days_since(plan, saved.enrolled_at, now) >= 1 {
    return "They've reported on their nails and day 0 is over, so only they can withdraw now."
  }

  none
}

// ## Clients

pub fn own_enrollments(db: State, user: User) -> List<(EnrollmentKey, Enrollment)> {
  claim every row in result {
    row.1.client_id == user.id and db.enrollments.row(row.0) == some(row.1)
  }

  claim every key: EnrollmentKey {
    if db.enrollments.row(key)?.client_id == user.id { result.map(row => row.0).has(key) }
  }

  db.enrollments.all_with_key(it => it.client, user.id).to_list()
}

pub fn own_open_enrollment(db: State, tx: Tx) -> (EnrollmentKey, Enrollment) {
  own = db.open_enrollment(tx.user_id) else fail calls.invalid(
    "You have no open report. One that's final or withdrawn can't be changed."
  )

  if own.1.is_past_deadline(tx.now) {
    fail calls.invalid("Your time to finish has run out, so your report counts as it stands.")
  }

  own
}

fn find_own_final(db: State, user: User, trial_id: Str) -> (EnrollmentKey, Enrollment)? {
  own = try db.participation(trial_id, user.id)
  if own.1.stage is :final { own } else { none }
}

pub fn has_finished(db: State, user: User, trial_id: Str) -> Bool {
  claim result == facts.has_finished(db, user.id, trial_id)

  find_own_final(db, user, trial_id) is not none
}

// A client needs one of these to see anything of a trial's results.
pub fn own_final_enrollment(db: State, user: User, trial_id: Str) -> (EnrollmentKey, Enrollment) {
  find_own_final(db, user, trial_id) else fail calls.forbidden(
    "You can only see a trial's coats once your own report in it is final."
  )
}

pub fn final_enrollments_in(
  db: State,
  user: User,
  trial_id: Str,
) -> List<(EnrollmentKey, Enrollment)> {
  claim if succeeds {
    identical(result, facts.rows_in(db, trial_id).filter(row => row.1.stage is :final))
  }

  _ = own_final_enrollment(db, user, trial_id)
  db.rows_in(trial_id).filter(row => row.1.stage is :final)
}

// ## The secret

// Returns the toss, from which all of a trial's coats follow. No other code can read one.
pub fn toss(db: State, user: User, trial_id: Str) -> Coat {
  claim if succeeds {
    user.role >= Role.technician.rank() or any turn: Turn {
      db.enrollments.row((trial_id, turn)) is some(own)
        and own.client_id == user.id
        and own.stage is :final
    }
  }

  claim if succeeds { result == facts.toss_of(db, trial_id) }

  if not is_staff(user) { _ = own_final_enrollment(db, user, trial_id) }
  stored = db.tosses.get(trial_id) else fail calls.not_found()
  stored.read(private_rows.read_as(trial_id)) else panic("a toss belongs to its trial")
}
