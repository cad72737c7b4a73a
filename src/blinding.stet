// Proves that what a client is told gives away neither their coats nor anything of anyone else's.
// Nothing calls this code. When you add an export for clients, add it here too.
//
// Each proof asks the same thing of two stores, and shows that the answers are the same, even if
// they're refusals. The stores have the same plans, and agree on this client's name and reports.
// They may differ in all else, such as the tosses and the client's turns, which decide the coats,
// and how full a trial is or whether it has been ended. The one exception is the first screen, for
// a trial in which the client's own report is final.
import calls { Edit, Seen }
import server/backend { Now, Tx, User }
import ../share/coats { Turn }
import ../share/wear { Report }
import ./access
import ./account
import ./enrollment { Enrollment, EnrollmentKey }
import ./facts
import ./home
import ./reminders
import ./reports
import ./reports { Sheet }
import ./results
import ./roles { Role }
import ./state { State, UserName }

type Answer<T, E> = replied(T) | refused(E)

fn answer<T, E>(ask: fn() -> T fails E) -> Answer<T, E> {
  :replied(ask() catch refusal { return :refused(refusal) })
}

spec fn without_turn(row: (EnrollmentKey, Enrollment)) -> (Text, Enrollment) { (row.0.0, row.1) }

spec fn look_alike(one: State, other: State, client_id: Text) -> Bool {
  (every id: Text {
    identical(one.trials.row(id)?.plan, other.trials.row(id)?.plan)
  })
    and one.names.row(client_id) == other.names.row(client_id)
    and identical(
      one.open_enrollment(client_id).map(without_turn),
      other.open_enrollment(client_id).map(without_turn),
    )
}

// ## Mail

pub fn reminder_is_the_same(
  one: State,
  other: State,
  client_id: Text,
  has_password: Bool,
  site_url: Href,
  now: Moment,
) -> Bool fails nothing {
  proved require look_alike(one, other, client_id)
  claim result

  reminders.letter(one, client_id, has_password, site_url, now)
    == reminders.letter(other, client_id, has_password, site_url, now)
}

// ## Queries

spec fn agree_on_trial(one: State, other: State, trial_id: Text) -> Bool {
  identical(one.trials.row(trial_id), other.trials.row(trial_id))
    and identical(one.tosses.row(trial_id), other.tosses.row(trial_id))
    and identical(facts.rows_in(one, trial_id), facts.rows_in(other, trial_id))
}

spec fn agree_on_own_rows(one: State, other: State, user: User) -> Bool {
  access.own_enrollments(one, user) returns _
    and access.own_enrollments(other, user) returns _
    and identical(
      access.own_enrollments(one, user).map(without_turn),
      access.own_enrollments(other, user).map(without_turn),
    )
}

// The first screen has the results of the trials that the client has finished, so here the stores
// agree on those too. They may still differ on one that the client is in, or has only left.
pub fn home_is_the_same(one: State, other: State, user: User, now: Now) -> ProofOnly<Bool>
    fails nothing {
  proved require user.role < Role.technician.rank() and look_alike(one, other, user.id)
  proved require agree_on_own_rows(one, other, user)
  proved require every id: Text {
    if facts.has_finished(one, user.id, id) { agree_on_trial(one, other, id) }
  }

  claim result

  // The client's manicures match one by one, so the lists do too.
  spec mine = access.own_enrollments(one, user)
  spec theirs = access.own_enrollments(other, user)
  prove mine.size == theirs.size
  prove every i in 0..mine.size {
    if home.describe(one, user, now, mine[i].0, mine[i].1) returns a
        and home.describe(other, user, now, theirs[i].0, theirs[i].1) returns b {
      identical(a, b)
    }
  } by {
    manicure_is_the_same(one, other, user, now, mine[i], theirs[i])
  }

  (these, those) = (home.own_manicures(one, user, now), home.own_manicures(other, user, now))
  prove every i in 0..mine.size { identical(these[i], those[i]) }
  prove identical(these, those)
  first = (answer(() => home.overview(user, one, now)), answer(() => account.me(user, one)))
  second = (answer(() => home.overview(user, other, now)), answer(() => account.me(user, other)))
  proof_only(identical(first, second))
}

// Here the stores needn't have anything in common.
pub fn results_are_refused_the_same(
  one: State,
  other: State,
  user: User,
  trial_id: Text,
) -> ProofOnly<Bool> fails nothing {
  proved require not facts.has_finished(one, user.id, trial_id)
    and not facts.has_finished(other, user.id, trial_id)
  claim result

  first = answer(() => results.for_client(user, one, trial_id))
  second = answer(() => results.for_client(user, other, trial_id))
  proof_only(first is :refused(_) and identical(first, second))
}

// ### Lemmas for the first screen

proof fn finished_in_both(one: State, other: State, user: User, trial_id: Text) {
  require agree_on_own_rows(one, other, user)
  claim if facts.has_finished(one, user.id, trial_id) {
    facts.has_finished(other, user.id, trial_id)
  }

  (mine, theirs) = (access.own_enrollments(one, user), access.own_enrollments(other, user))
  if facts.has_finished(one, user.id, trial_id) {
    prove any row in mine { row.0.0 == trial_id and row.1.stage is :final }

    // The client's rows differ only in their turns, so the other store has a final one too.
    prove any row in mine.map(without_turn) { row.0 == trial_id and row.1.stage is :final }
    prove any row in theirs { row.0.0 == trial_id and row.1.stage is :final }
  }
}

proof fn enrollment_is_the_same(one: State, other: State, trial_id: Text, turn: Turn) {
  require agree_on_trial(one, other, trial_id)
  claim if one.enrollments.row((trial_id, turn)) is some(saved) {
    other.enrollments.row((trial_id, turn)) == some(saved)
  }

  if one.enrollments.row((trial_id, turn)) is some(saved) {
    prove one.enrollments.entries().has(((trial_id, turn), saved))

    // It's one of the trial's rows, which the stores agree on.
    prove facts.rows_in(one, trial_id).has(((trial_id, turn), saved))
    prove other.enrollments.entries().has(((trial_id, turn), saved))
  }
}

// The two rows are the client's own, and may differ in their turn.
proof fn manicure_is_the_same(
  one: State,
  other: State,
  user: User,
  now: Moment,
  mine: (EnrollmentKey, Enrollment),
  theirs: (EnrollmentKey, Enrollment),
) {
  require look_alike(one, other, user.id) and agree_on_own_rows(one, other, user)
  require identical(without_turn(mine), without_turn(theirs)) and mine.1.client_id == user.id
  require one.enrollments.row(mine.0) == some(mine.1)
  require other.enrollments.row(theirs.0) == some(theirs.1)
  require if facts.has_finished(one, user.id, mine.0.0) { agree_on_trial(one, other, mine.0.0) }
  claim if home.describe(one, user, now, mine.0, mine.1) returns first
      and home.describe(other, user, now, theirs.0, theirs.1) returns second {
    identical(first, second)
  }

  trial_id = mine.0.0
  finished_in_both(one, other, user, trial_id)
  finished_in_both(other, one, user, trial_id)
  if facts.has_finished(one, user.id, trial_id) {
    // A client has one final report in a trial, so that one has the same turn in both.
    enrollment_is_the_same(one, other, trial_id, mine.0.1)
    prove other.participation(trial_id, user.id) is not none
    prove if mine.1.stage is :final { mine.0 == theirs.0 }
    prove facts.toss_of(one, trial_id) == facts.toss_of(other, trial_id)
    prove identical(facts.final_pairs(one, trial_id), facts.final_pairs(other, trial_id))
  }
}

// ## Mutations

pub type Press = save(Report) | make_final | withdraw

fn carry_out(edit db: State, edit tx: Tx, seen: Seen<Sheet>, press: Press) {
  match press {
    :save(report) => reports.save(edit db, edit tx, seen, report)
    :make_final => reports.make_final(edit db, edit tx, seen)
    :withdraw => reports.withdraw(edit db, edit tx, seen)
  }
}

pub fn press_ends_the_same(
  edit one: State,
  edit other: State,
  edit tx: Tx,
  seen: Seen<Sheet>,
  press: Press,
) -> ProofOnly<Bool> fails nothing {
  proved require look_alike(one, other, tx.user_id)
  claim result

  first = answer(() => carry_out(edit one, edit tx, seen, press))
  second = answer(() => carry_out(edit other, edit tx, seen, press))
  proof_only(identical(first, second))
}

pub fn renaming_ends_the_same(
  edit one: State,
  edit other: State,
  user: User,
  change: Edit<UserName>,
) -> ProofOnly<Bool> fails nothing {
  proved require look_alike(one, other, user.id)
  claim result

  first = answer(() => account.rename(user, edit one, change))
  second = answer(() => account.rename(user, edit other, change))
  proof_only(identical(first, second))
}
