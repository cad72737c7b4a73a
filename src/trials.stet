// Setting up trials, and listing them.
import calls
import tzdata
import unicode
import server/backend { Staff, Tx, User }
import ../share/plan { Plan }
import ./access
import ./state { State, Trial }

pub data ListedTrial { key id: Text, plan: Plan }

pub fn list(db: State, user: User) -> List<ListedTrial> {
  access.trials(db, user).map(((id, trial)) => ListedTrial { id, plan: trial.plan })
}

// Returns the new trial's id.
export mutation set_up(_: Staff, edit db: State, edit tx: Tx, plan: Plan) -> Text {
  access.check_is_owner(tx)
  check_plan(plan)
  id = tx.new_id()
  db.trials.insert(id, Trial { plan })
  id
}

fn check_plan(plan: Plan) {
  if unicode.name_key(plan.coat_a) == unicode.name_key(plan.coat_b) {
    fail calls.invalid("Give the two coats different names.", field: "coat_b")
  }

  if tzdata.load(plan.zone) is none {
    fail calls.invalid("Enter a time zone such as America/New_York.", field: "zone")
  }
}
