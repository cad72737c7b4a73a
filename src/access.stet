// Who may see and do what. Queries and mutations get their rows from these functions, and don't
// test the user themselves.
import calls
import server/backend { Staff, Tx }
import ./roles { Role }
import ./state { State, Trial }

// ## Staff

pub fn check_is_owner(tx: Tx) {
  if tx.role < Role.owner.rank() { fail calls.forbidden("Only the salon's owner can do that.") }
}

// Every trial with its id, newest first.
pub fn trials(db: State, _: Staff) -> List<(Text, Trial)> { db.trials.all().reversed().to_list() }
