// Who may see and do what. Queries and mutations get their rows from these functions, and don't
// test the user themselves.
import calls
import server/backend { Tx, User }
import ./roles { Role }
import ./state { State, Trial }

// ## Staff

pub fn is_staff(user: User) -> Bool { user.role >= Role.technician.rank() }
pub fn is_owner(user: User) -> Bool { user.role >= Role.owner.rank() }

fn check_is_staff(user: User) {
  if not is_staff(user) { fail calls.forbidden("Only the salon's staff can see that.") }
}

pub fn check_is_owner(tx: Tx) {
  if tx.role < Role.owner.rank() { fail calls.forbidden("Only the salon's owner can do that.") }
}

// Every trial with its id, newest first.
pub fn trials(db: State, user: User) -> List<(Text, Trial)> {
  check_is_staff(user)
  db.trials.all().reversed().to_list()
}
