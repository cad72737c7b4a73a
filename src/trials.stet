// Listing trials, and what the owner does to them.
import calls { Edit }
import tzdata
import unicode
import server/backend { After, Staff, Tx, User }
import server/private_rows { Private }
import ../share/coats { Coat }
import ../share/plan { Plan }
import ../share/progress { Progress }
import ../share/tally { Tally }
import ./access
import ./facts
import ./results
import ./state { State, Trial }

pub data ListedTrial { key id: Text, plan: Plan, progress: Progress, tally: Tally }

spec fn is_listed_right(listed: ListedTrial, db: State) -> Bool {
  listed.tally == Tally(facts.counted_pairs(db, listed.id))
    and db.trials.row(listed.id) is some(trial)
    and trial.plan == listed.plan
    and facts.is_progress_of(listed.progress, db, listed.id, trial)
}

pub fn list(db: State, user: User) -> List<ListedTrial> {
  claim if succeeds {
    every listed in result { is_listed_right(listed, db) }
  }

  access.trials(db, user).map(((id, trial)) => describe(db, user, id, trial))
}

fn describe(db: State, user: User, id: Str, trial: Trial) -> ListedTrial {
  claim if succeeds and db.trials.row(id) == some(trial) { is_listed_right(result, db) }

  ListedTrial {
    tally: results.tally_of(db, user, id),
    progress: db.progress(id, trial),
    id,
    plan: trial.plan,
  }
}

// Returns the new trial's id. A transaction can't toss a coin, so that's done first.
export mutation set_up(_: Staff, plan: Plan) -> After<NewTrial, Text> {
  After(NewTrial { plan, toss: if Random.below(2) == 0 { :a } else { :b } })
}

data NewTrial { plan: Plan, toss: Coat }

NewTrial is backend.Change {
  fn save(self, _: Staff, edit db: State, edit tx: Tx) -> Text {
    access.check_may_run_trials(tx.role)
    check_plan(@plan)
    id = tx.new_id()
    db.trials.insert(id, Trial { plan: @plan })
    db.tosses.insert(id, Private(id, @toss))
    id
  }
}

export query plan_to_edit(staff: Staff, db: State, id: Text) -> Plan {
  access.check_may_run_trials(staff.role)
  unbegun(db, id).plan
}

export mutation change_plan(
  _: Staff,
  edit db: State,
  edit tx: Tx,
  id: Text,
  change: Edit<Plan>,
) -> Plan {
  access.check_may_run_trials(tx.role)
  trial = unbegun(db, id)
  plan = change.over(trial.plan)
  check_plan(plan)
  db.trials.put(id, Trial { ..trial, plan })
  plan
}

export mutation delete(_: Staff, edit db: State, edit tx: Tx, id: Text) {
  access.check_may_run_trials(tx.role)
  _ = unbegun(db, id)
  db.trials.remove(id)
  db.tosses.remove(id)
}

export mutation set_enrolling(_: Staff, edit db: State, edit tx: Tx, id: Text, is_enrolling: Bool) {
  access.check_may_run_trials(tx.role)
  db.trials.put(id, Trial { ..still_running(db, id), is_enrolling })
}

// Nobody more is enrolled, and the open reports go on.
export mutation end(_: Staff, edit db: State, edit tx: Tx, id: Text) {
  // No report, reminder or toss changes, and nor does any plan.
  claim identical(db, State { ..old db, trials: db.trials })
  claim every trial_id: Text {
    db.trials.row(trial_id)?.plan == (old db).trials.row(trial_id)?.plan
  }

  access.check_may_run_trials(tx.role)
  trial = still_running(db, id)
  if trial.plan.size is none {
    fail calls.invalid("This trial has no size, so it can't be ended. Stop enrolling instead.")
  }

  if not db.has_begun(id) {
    fail calls.invalid("Nobody has been enrolled, so this trial can't be ended. Delete it instead.")
  }

  db.trials.put(id, Trial { ..trial, is_ended: true })
}

fn still_running(db: State, id: Str) -> Trial {
  trial = db.trial(id)
  if db.progress(id, trial).refusal_to_run() is some(reason) { fail calls.invalid(reason) }
  trial
}

fn unbegun(db: State, id: Str) -> Trial {
  if db.has_begun(id) {
    fail calls.invalid("A client has been enrolled, so this trial can't be changed or deleted.")
  }

  still_running(db, id)
}

fn check_plan(plan: Plan) {
  if unicode.name_key(plan.coat_a) == unicode.name_key(plan.coat_b) {
    fail calls.invalid("Give the two coats different names.", field: "coat_b")
  }

  if plan.size is none {
    fail calls.invalid("Choose a number of places.", field: "size")
  }

  if tzdata.load(plan.zone) is none {
    fail calls.invalid("Enter a time zone such as America/New_York.", field: "zone")
  }
}
