// A technician enrolls a client, and is told which coat goes on which hand.
import calls { Seen }
import unicode
import server/backend { After, Staff, Tx }
import server/members
import server/members { Member }
import server/password_reset
import ../share/coats { Turn }
import ../share/direction { isolate }
import ../share/plan { Plan }
import ../share/progress { Progress }
import ../share/wear { Hand }
import ./access
import ./account
import ./calendar
import ./enrollment { Enrollment, EnrollmentKey }
import ./mailing
import ./place_lemmas
import ./reminders
import ./state { database, State, UserName }

pub data Candidate { id: Text, name: Text, email: Text }

// `candidates` are the clients who could be enrolled now, by name.
pub data Desk { plan: Plan, progress: Progress, candidates: List<Candidate> }

export query desk(_: Staff, trial_id: Text) -> Desk {
  db = database.state()
  trial = db.trial(trial_id)
  candidates = database.members()
    .list().items
    .filter(member => access.obstacle_to_enrolling(db, trial_id, member) is none)
    .map(member => Candidate {
      id: member.id,
      name: account.name_of(db, member.id),
      email: member.name,
    })
    .sorted_by(candidate => unicode.name_key(candidate.name))

  Desk { plan: trial.plan, progress: db.progress(trial_id, trial), candidates }
}

// What the technician has asked the client.
pub data Intake { dominant: Hand, has_agreed: Bool }

// The technician opens the card for the turn that they're given, so that has to be this client's.
// `offered` is the plan that the client was asked about.
spec fn is_enrolled(
  db: State,
  key: EnrollmentKey,
  offered: Plan,
  client_id: Text,
  intake: Intake,
) -> Bool {
  intake.has_agreed
    and db.trials.row(key.0)?.plan == offered
    and db.enrollments.row(key) is some(saved)
    and saved.client_id == client_id
    and saved.dominant == intake.dominant
}

// Returns the client's turn. Changes are made one at a time, so two technicians never get the same.
export mutation enroll(
  _: Staff,
  edit db: State,
  edit tx: Tx,
  trial_id: Text,
  offered: Seen<Plan>,
  client_id: Text,
  intake: Intake,
) -> Turn {
  claim if succeeds {
    is_enrolled(db, (trial_id, result), offered.value, client_id, intake)
  }

  claim if succeeds { not (old db).has_open_report(client_id) }

  client = tx.members.get(client_id) else fail calls.not_found("That client has no account now.")
  check_no_obstacle(db, trial_id, client)
  account.renew_invitation(edit tx, client_id)
  take_turn(edit db, tx, trial_id, offered, client_id, intake)
}

// Invites someone and enrolls them in one change, since a client with wet nails can't sign up.
export mutation enroll_newcomer(
  _: Staff,
  trial_id: Text,
  offered: Seen<Plan>,
  name: UserName,
  email: Text,
  intake: Intake,
) -> After<Newcomer, Turn> {
  mailing.check_can_send()
  After(Newcomer { trial_id, offered, name, email, intake })
}

data Newcomer { trial_id: Text, offered: Seen<Plan>, name: UserName, email: Text, intake: Intake }

Newcomer is backend.Change {
  fn save(self, staff: Staff, edit db: State, edit tx: Tx) -> Turn {
    if tx.members.any_by_name(@email) is not none {
      fail calls.invalid("That address already has an account.", field: "email")
    }

    client = password_reset.invite(edit tx, @email, members.as_staff(staff), database)
    db.names.insert(client.id, @name)
    check_no_obstacle(db, @trial_id, client)
    take_turn(edit db, tx, @trial_id, @offered, client.id, @intake)
  }
}

fn check_no_obstacle(db: State, trial_id: Str, person: Member) {
  if access.obstacle_to_enrolling(db, trial_id, person) is some(reason) {
    fail calls.invalid("{isolate(account.name_of(db, person.id))} {reason}")
  }
}

fn take_turn(
  edit db: State,
  tx: Tx,
  trial_id: Str,
  offered: Seen<Plan>,
  client_id: Str,
  intake: Intake,
) -> Turn {
  claim if succeeds {
    is_enrolled(db, (trial_id, result), offered.value, client_id, intake)
  }

  trial = db.trial(trial_id)
  if db.progress(trial_id, trial).refusal_to_enroll() is some(reason) { fail calls.invalid(reason) }

  offered.check_unchanged(
    trial.plan,
    message: "The owner has just changed this trial, so ask the client again.",
  )

  if not intake.has_agreed {
    fail calls.invalid(
      "Ask the client first. Only those who agree are enrolled.",
      field: "has_agreed",
    )
  }

  turn: Turn = db.enrollments.count_under(trial_id) + 1
  enrollment = Enrollment {
    client_id,
    technician_id: tx.user_id,
    dominant: intake.dominant,
    enrolled_at: tx.now,
    deadline: calendar.deadline(trial.plan, tx.now),
  }

  db.enrollments.insert((trial_id, turn), enrollment)
  reminders.schedule_next(edit db, client_id, trial.plan, tx.now, tx.now)
  proof place_lemmas.one_row_moves_one_place(
    old db,
    db,
    trial_id,
    (trial_id, turn),
    trial.plan.days,
  )
  turn
}
