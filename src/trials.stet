// Setting up trials, and listing them.
import calls
import tzdata
import unicode
import server/backend { After, Staff, Tx, User }
import server/private_rows { Private }
import ../share/coats { Coat }
import ../share/plan { Plan }
import ../share/tally { Tally }
import ./access
import ./results
import ./state { State, Trial }

pub data ListedTrial { key id: Text, plan: Plan, is_enrolling: Bool, tally: Tally }

pub fn list(db: State, user: User) -> List<ListedTrial> {
  access.trials(db, user).map(((id, trial)) => ListedTrial {
    tally: results.tally_of(db, user, id),
    id,
    plan: trial.plan,
    is_enrolling: trial.is_enrolling,
  })
}

// Returns the new trial's id. A transaction can't toss a coin, so that's done first.
export mutation set_up(_: Staff, plan: Plan) -> After<NewTrial, Text> {
  After(NewTrial { plan, toss: if Random.below(2) == 0 { :a } else { :b } })
}

data NewTrial { plan: Plan, toss: Coat }

NewTrial is backend.Change {
  fn save(self, _: Staff, edit db: State, edit tx: Tx) -> Text {
    access.check_is_owner(tx)
    check_plan(@plan)
    id = tx.new_id()
    db.trials.insert(id, Trial { plan: @plan })
    db.tosses.insert(id, Private(id, @toss))
    id
  }
}

fn check_plan(plan: Plan) {
  if unicode.name_key(plan.coat_a) == unicode.name_key(plan.coat_b) {
    fail calls.invalid("Give the two coats different names.", field: "coat_b")
  }

  if tzdata.load(plan.zone) is none {
    fail calls.invalid("Enter a time zone such as America/New_York.", field: "zone")
  }
}
