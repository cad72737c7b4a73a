// Proves that what a client is told gives away neither their coats nor anything of anyone else's.
// Nothing calls this code. When you add an export for clients, add it here too.
//
// Each proof asks the same thing of two stores, and shows that the answers are the same, even if
// they're refusals. The stores have the same plans, and agree on this client's name and reports.
// They may differ in all else, such as the tosses and the client's turns, which decide the coats,
// and how full a trial is or whether it has been ended.
import calls { Edit, Seen }
import server/backend { Now, Tx, User }
import ../share/coats { Turn }
import ../share/wear { Report }
import ./access
import ./account
import ./enrollment { Enrollment, EnrollmentKey }
import ./home
import ./reminders
import ./reports
import ./reports { Sheet }
import ./results
import ./roles { Role }
import ./state { State, UserName }

type Answer<T, E> = replied(T) | refused(E)

fn answer<T, E>(ask: fn() -> T fails E) -> Answer<T, E> {
  :replied(ask() catch refusal { return :refused(refusal) })
}

spec fn without_turn(row: (EnrollmentKey, Enrollment)) -> (Text, Enrollment) { (row.0.0, row.1) }

spec fn look_alike(one: State, other: State, client_id: Text) -> Bool {
  (every id: Text {
    identical(one.trials.row(id)?.plan, other.trials.row(id)?.plan)
  })
    and one.names.row(client_id) == other.names.row(client_id)
    and identical(
      one.open_enrollment(client_id).map(without_turn),
      other.open_enrollment(client_id).map(without_turn),
    )
}

// ## Mail

pub fn reminder_is_the_same(
  one: State,
  other: State,
  client_id: Text,
  has_password: Bool,
  site_url: Href,
  now: Moment,
) -> Bool fails nothing {
  proved require look_alike(one, other, client_id)
  claim result

  reminders.letter(one, client_id, has_password, site_url, now)
    == reminders.letter(other, client_id, has_password, site_url, now)
}

// ## Queries

pub fn home_is_the_same(one: State, other: State, user: User, now: Now) -> ProofOnly<Bool>
    fails nothing {
  proved require user.role < Role.technician.rank() and look_alike(one, other, user.id)
  proved require identical(
    access.own_enrollments(one, user).map(without_turn),
    access.own_enrollments(other, user).map(without_turn),
  )
  claim result

  first = (answer(() => home.overview(user, one, now)), answer(() => account.me(user, one)))
  second = (answer(() => home.overview(user, other, now)), answer(() => account.me(user, other)))
  proof_only(identical(first, second))
}

spec fn has_finished(db: State, client_id: Text, trial_id: Text) -> Bool {
  any turn: Turn {
    db.enrollments.row((trial_id, turn)) is some(own)
      and own.client_id == client_id
      and own.stage is :final
  }
}

// Here the stores needn't have anything in common.
pub fn results_are_refused_the_same(
  one: State,
  other: State,
  user: User,
  trial_id: Text,
) -> ProofOnly<Bool> fails nothing {
  proved require not has_finished(one, user.id, trial_id)
    and not has_finished(other, user.id, trial_id)
  claim result

  first = answer(() => results.for_client(user, one, trial_id))
  second = answer(() => results.for_client(user, other, trial_id))
  proof_only(first is :refused(_) and identical(first, second))
}

// ## Mutations

pub type Press = save(Report) | make_final | withdraw

fn carry_out(edit db: State, edit tx: Tx, seen: Seen<Sheet>, press: Press) {
  match press {
    :save(report) => reports.save(edit db, edit tx, seen, report)
    :make_final => reports.make_final(edit db, edit tx, seen)
    :withdraw => reports.withdraw(edit db, edit tx, seen)
  }
}

pub fn press_ends_the_same(
  edit one: State,
  edit other: State,
  edit tx: Tx,
  seen: Seen<Sheet>,
  press: Press,
) -> ProofOnly<Bool> fails nothing {
  proved require look_alike(one, other, tx.user_id)
  claim result

  first = answer(() => carry_out(edit one, edit tx, seen, press))
  second = answer(() => carry_out(edit other, edit tx, seen, press))
  proof_only(identical(first, second))
}

pub fn renaming_ends_the_same(
  edit one: State,
  edit other: State,
  user: User,
  change: Edit<UserName>,
) -> ProofOnly<Bool> fails nothing {
  proved require look_alike(one, other, user.id)
  claim result

  first = answer(() => account.rename(user, edit one, change))
  second = answer(() => account.rename(user, edit other, change))
  proof_only(identical(first, second))
}
