// What each change to the saved data has to obey. `State.rules` and `State.invariants`, in
// state.stet, name each of these and apply it.
import tzdata
import unicode
import server/saved_state { Tx }
import ../share/wear { Report }
import ./calendar
import ./roles { Role }
import ./state { State }

fn is_by_staff(tx: Tx) -> Bool { tx.role >= Role.technician.rank() }
fn is_by_owner(tx: Tx) -> Bool { tx.role >= Role.owner.rank() }

pub fn names_are_own(before: State, after: State, tx: Tx) -> Bool {
  after.names.all_changes(before.names, (id, _, _) => id == tx.user_id or is_by_staff(tx))
}

// An enrollment shows whatever name is saved for its client, even if their account has gone.
pub fn enrolled_clients_keep_their_names(before: State, after: State, tx: Tx) -> Bool {
  after.names.all_changes(before.names, (id, old_name, _) => {
    old_name is none or id == tx.user_id or not before.has_been_enrolled(id)
  })
}

// ## Trials

pub fn owner_runs_trials(before: State, after: State, tx: Tx) -> Bool {
  after.trials.all_changes(before.trials, (_, _, _) => is_by_owner(tx))
    and after.tosses.all_changes(before.tosses, (_, _, _) => is_by_owner(tx))
}

// Nobody could tell two coats of one name apart, and calendar.stet panics on an unknown zone.
pub fn plans_are_usable(before: State, after: State) -> Bool {
  after.trials.all_new_values(
    before.trials,
    trial => trial.plan,
    plan => {
      unicode.name_key(plan.coat_a) != unicode.name_key(plan.coat_b)
        and tzdata.load(plan.zone) is not none
    },
  )
}

// An older trial keeps its plan without one, so this isn't true of all the rows.
pub fn new_plans_have_a_size(before: State, after: State) -> Bool {
  after.trials.all_new_values(before.trials, trial => trial.plan, plan => plan.size is not none)
}

pub fn begun_trials_are_fixed(before: State, after: State) -> Bool {
  after.trials.all_changes(before.trials, (id, old_trial, new_trial) => {
    old_trial is none or not after.has_begun(id) or old_trial?.plan == new_trial?.plan
  })
    and after.tosses.all_changes(before.tosses, (id, old_toss, _) => {
      old_toss is none or not after.has_begun(id)
    })
}

pub fn endings_are_permanent(before: State, after: State) -> Bool {
  after.trials.all_changes(before.trials, (id, old_trial, new_trial) => {
    if old_trial?.is_ended == true { return false }
    trial = new_trial else return true
    not trial.is_ended or (trial.plan.size is not none and after.has_begun(id))
  })
}

// Its score and its headline follow from these rows alone.
pub fn trials_are_fixed_once_over(before: State, after: State) -> Bool {
  after.trials.all_changes(before.trials, (id, _, _) => not before.is_over(id))
    and after.tosses.all_changes(before.tosses, (id, _, _) => not before.is_over(id))
    and after.enrollments.all_changes(before.enrollments, (key, _, _) => not before.is_over(key.0))
}

// ## Enrollments

pub fn staff_enroll(before: State, after: State, tx: Tx) -> Bool {
  after.enrollments.all_changes(before.enrollments, (key, previous, current) => {
    (none, some(added)) = (previous, current) else return true
    trial = before.trials.get(key.0) else return false
    is_by_staff(tx)
      and trial.is_enrolling
      and not trial.is_ended
      and added.technician_id == tx.user_id
      and added.enrolled_at == tx.now
      and added.deadline == calendar.deadline(trial.plan, tx.now)
      and added.stage is :open
      and added.report == Report {}
  })
}

// Only a new enrollment can take a place. Any other that changes was open, and so already held one.
pub fn places_suffice(before: State, after: State) -> Bool {
  after.enrollments.all_changes(before.enrollments, (key, previous, _) => {
    if previous is not none { return true }
    trial = after.trials.get(key.0) else return false
    places = after.progress(key.0, trial).places else return true
    places.taken() <= places.size
  })
}

pub fn former_staff_stay_out(before: State, after: State) -> Bool {
  after.enrollments.all_changes(before.enrollments, (key, previous, current) => {
    (none, some(added)) = (previous, current) else return true
    not after.could_have_seen(added.client_id, key.0)
  })
}

// A row is never removed, and whenever it's written, it lists every trial.
pub fn former_staff_are_remembered(before: State, after: State) -> Bool {
  after.former_staff.all_changes(before.former_staff, (_, _, current) => {
    current == some(after.trials.all().keys())
  })
}

// The coats go by the turn, so they alternate as long as no turn is skipped, reused or given up.
pub fn turns_are_taken_in_order(before: State, after: State) -> Bool {
  after.enrollments.all_changes(before.enrollments, (key, previous, current) => {
    edited = current else return false
    original = previous else return key.1 == before.enrollments.count_under(key.0) + 1
    edited.client_id == original.client_id
      and edited.dominant == original.dominant
      and edited.enrolled_at == original.enrolled_at
      and edited.deadline == original.deadline
  })
}

// ## Reports

pub fn clients_report_for_themselves(before: State, after: State, tx: Tx) -> Bool {
  after.enrollments.all_changes(before.enrollments, (_, previous, current) => {
    (some(original), some(edited)) = (previous, current) else return true
    edited.report == original.report or original.client_id == tx.user_id
  })
}

pub fn reported_days_have_come(before: State, after: State, tx: Tx) -> Bool {
  after.enrollments.all_changes(before.enrollments, (key, previous, current) => {
    (some(original), some(edited)) = (previous, current) else return true
    if edited.report == original.report { return true }
    plan = after.trials.get(key.0)?.plan else return false
    edited.report.is_within(plan.days)
      and edited.report.is_within(calendar.days_since(plan, edited.enrolled_at, tx.now))
  })
}

// Staff know the coats, so they could tilt a trial by choosing when a report ends, or by dropping
// one.
pub fn reports_end_fairly(before: State, after: State, tx: Tx) -> Bool {
  after.enrollments.all_changes(before.enrollments, (_, previous, current) => {
    (some(original), some(edited)) = (previous, current) else return true
    if edited.stage == original.stage or original.client_id == tx.user_id { return true }
    match edited.stage {
      :final => tx.now >= original.deadline
      :withdrawn => is_by_staff(tx) and not original.report.has_chip()
      :open => false
    }
  })
}

// Day 0 is for putting right a mistake at the table. After it, staff could be dropping a result.
pub fn begun_reports_are_kept(before: State, after: State, tx: Tx) -> Bool {
  after.enrollments.all_changes(before.enrollments, (key, previous, current) => {
    (some(original), some(edited)) = (previous, current) else return true
    is_withdrawing = original.stage is :open and edited.stage is :withdrawn
    if not is_withdrawing or original.client_id == tx.user_id { return true }
    plan = before.trials.get(key.0)?.plan else return false
    (original.report.left is :unreported and original.report.right is :unreported)
      or calendar.days_since(plan, original.enrolled_at, tx.now) < 1
  })
}

// Only its deadline makes a report final as it stands.
pub fn finished_reports_are_complete(before: State, after: State, tx: Tx) -> Bool {
  after.enrollments.all_changes(before.enrollments, (_, previous, current) => {
    (some(original), some(edited)) = (previous, current) else return true
    is_finishing = original.stage is :open and edited.stage is :final
    not is_finishing or edited.report.is_complete() or tx.now >= original.deadline
  })
}

// The job that makes a report final can run late, so the deadline has to hold without it.
pub fn overdue_reports_stand(before: State, after: State, tx: Tx) -> Bool {
  after.enrollments.all_changes(before.enrollments, (_, previous, current) => {
    (some(original), some(edited)) = (previous, current) else return true
    tx.now < original.deadline
      or (edited.report == original.report and edited.stage is not :withdrawn)
  })
}

pub fn closed_reports_are_fixed(before: State, after: State) -> Bool {
  after.enrollments.all_old_rows(before.enrollments, original => original.stage is :open)
}

// ## Accounts

pub fn owner_gives_roles(tx: Tx) -> Bool {
  tx.members.new_roles().all(new => new.role == Role.client.rank() or is_by_owner(tx))
}

pub fn wearers_are_not_staff(before: State, after: State, tx: Tx) -> Bool {
  is_client = after.enrollments.all_new_values(
    before.enrollments,
    enrollment => enrollment.client_id,
    id => (tx.members.get(id)?.role else 0) == Role.client.rank(),
  )

  is_client
    and tx.members.new_roles()
      .all(new => new.role == Role.client.rank() or not after.is_wearing(new.id))
}

// Closing the account of someone who is already enrolled is ruled out by the claims in main.stet.
pub fn enrolled_clients_can_sign_in(before: State, after: State, tx: Tx) -> Bool {
  after.enrollments.all_new_values(
    before.enrollments,
    enrollment => enrollment.client_id,
    id => tx.members.get(id)?.disabled != true,
  )
}
