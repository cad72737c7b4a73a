// A technician enrolls a client, and is told which coat goes on which hand.
import calls
import server/backend { Staff, Tx }
import ../share/coats { Turn }
import ../share/wear { Hand }
import ./account
import ./enrollment { Enrollment }
import ./roles { Role }
import ./state { State }

// What the technician has asked the client.
pub data Intake { dominant: Hand, has_agreed: Bool }

// Returns the client's turn. Changes are made one at a time, so two technicians never get the same.
export mutation enroll(
  _: Staff,
  edit db: State,
  edit tx: Tx,
  trial_id: Text,
  client_id: Text,
  intake: Intake,
) -> Turn {
  check_can_take_part(db, tx, trial_id, client_id)
  take_turn(edit db, tx, trial_id, client_id, intake)
}

fn check_can_take_part(db: State, tx: Tx, trial_id: Str, client_id: Str) {
  member = tx.members.get(client_id) else fail calls.not_found("That client has no account now.")
  name = account.name_of(db, client_id)
  if member.role != Role.client.rank() {
    fail calls.invalid("{name} is on the staff, and could see which coat is which.")
  }

  if member.disabled {
    fail calls.invalid("{name}'s account is disabled, so they couldn't report.")
  }

  if db.is_wearing(client_id) {
    fail calls.invalid("{name} is already enrolled, and has to finish that report first.")
  }

  if db.participation(trial_id, client_id) is not none {
    fail calls.invalid("{name} has already taken part in this trial.")
  }
}

fn take_turn(edit db: State, tx: Tx, trial_id: Str, client_id: Str, intake: Intake) -> Turn {
  if not db.trial(trial_id).is_enrolling {
    fail calls.invalid("The owner has stopped enrollment in this trial.")
  }

  if not intake.has_agreed {
    fail calls.invalid(
      "Ask the client first. Only those who agree are enrolled.",
      field: "has_agreed",
    )
  }

  turn: Turn = db.enrollments.count_under(trial_id) + 1
  enrollment = Enrollment {
    client_id,
    technician_id: tx.user_id,
    dominant: intake.dominant,
    enrolled_at: tx.now,
  }

  db.enrollments.insert((trial_id, turn), enrollment)
  turn
}
