// What the server saves, and the rules that every change has to follow. Rows are held in memory,
// and each change is synced to a log on disk before the reply is sent.
import calls
import server/members
import server/private_rows { Private }
import server/saved_state
import server/store
import ../share/coats { Coat }
import ../share/plan { Plan }
import ../share/progress { Places, Progress }
import ./enrollment { Enrollment, EnrollmentIndexes, EnrollmentKey }
import ./facts
import ./notices
import ./roles { Role }
import ./rules

pub type UserName = Text
  where not it.is_blank() and it.char_count() <= 100, "Enter a name of up to 100 characters."

// Stopping enrollment is a pause. Ending a trial is for good, though it's only over once its open
// reports have closed.
pub data Trial { plan: Plan, is_enrolling: Bool = true, is_ended: Bool = false }

pub data ReminderIndexes { due: store.Due }

pub ReminderIndexes is store.Indexes<Text, Moment> {
  fn add_keys(edit self, _client_id: Text, at: Moment) { @due.add(at) }
}

pub type State {
  pub names: store.Table<Text, UserName> = store.Table(),  // by user id
  pub trials: store.Table<Text, Trial> = store.Table(),    // by id
  pub enrollments: store.Table<EnrollmentKey, Enrollment, store.InMemory, EnrollmentIndexes> =
    store.Table(),

  // By trial id, the coat for the first client's dominant hand. This is the key to all of a trial's
  // coats, so only `access.toss` can read it.
  pub tosses: store.Table<Text, Private<Coat>> = store.Table(),

  // By client id, when they're next to be reminded.
  pub reminders: store.Table<Text, Moment, store.InMemory, ReminderIndexes> = store.Table(),

  // By user id, the ids of the trials that there were when they last left the staff.
  pub former_staff: store.Table<Text, List<Text>> = store.Table(),
}

pub State is store.Tables

pub fn State.trial(self, id: Str) -> Trial {
  @trials.get(id) else fail calls.not_found("That trial doesn't exist, or has been deleted.")
}

pub fn State.plan_for(self, key: EnrollmentKey) -> Plan {
  @trials.get(key.0)?.plan else panic("a trial that has begun is never removed")
}

pub fn State.has_begun(self, trial_id: Str) -> Bool { @enrollments.count_under(trial_id) > 0 }

// A trial's enrollments, in turn. A query gets them from access.stet.
pub fn State.rows_in(self, trial_id: Str) -> List<(EnrollmentKey, Enrollment)> {
  claim identical(result, facts.rows_in(self, trial_id))

  rows = @enrollments.all().under(trial_id).to_list()

  // Both lists are in key order and have the same rows, so they're the same list.
  spec wanted = facts.rows_in(self, trial_id)
  prove rows.strictly_sorted((a, b) => a.0 < b.0)
  prove @enrollments.entries().strictly_sorted((a, b) => a.0 < b.0)
  prove wanted.strictly_sorted((a, b) => a.0 < b.0)
  prove every row in rows { row.0.0 == trial_id and @enrollments.entries().has(row) }
  prove every row in rows { wanted.has(row) }
  prove every row in wanted {
    row.0.0 == trial_id and @enrollments.row(row.0) == some(row.1)
  }

  prove every row in wanted { rows.map(it => it.0).has(row.0) }
  prove every row in wanted { rows.has(row) }
  proof same_members_sorted(rows, wanted, (a, b) => a.0 < b.0)
  rows
}

// This is counted from the reports each time, so it can't disagree with them.
pub fn State.progress(self, trial_id: Str, trial: Trial) -> Progress {
  claim facts.is_progress_of(result, self, trial_id, trial)

  places = trial.plan.size.map(size => {
    rows = @rows_in(trial_id)
    Places {
      size,
      held_open: rows.count(row => row.1.stage is :open),
      held_final: rows.count(
        row => row.1.stage is :final and not row.1.was_cut_short(trial.plan.days)
      ),
    }
  })

  Progress { places, is_enrolling: trial.is_enrolling, is_ended: trial.is_ended }
}

pub fn State.is_over(self, trial_id: Str) -> Bool {
  @trials.get(trial_id) is some(trial) and @progress(trial_id, trial).is_over()
}

pub fn State.open_enrollment(self, client_id: Str) -> (EnrollmentKey, Enrollment)? {
  claim (result is not none) == @has_open_report(client_id)
  claim if result is some((key, found)) {
    @enrollments.row(key) == some(found) and found.client_id == client_id and found.stage is :open
  }

  @enrollments.find(it => it.wearer, client_id)
}

pub fn State.is_wearing(self, client_id: Str) -> Bool { @open_enrollment(client_id) is not none }

// This goes by the rows themselves, and not by an index.
pub spec fn State.has_open_report(self, client_id: Str) -> Bool {
  any key: EnrollmentKey {
    @enrollments.row(key) is some(row) and row.client_id == client_id and row.stage is :open
  }
}

// In any trial, even if they were withdrawn.
pub fn State.has_been_enrolled(self, client_id: Str) -> Bool {
  claim result == any key: EnrollmentKey { @enrollments.row(key)?.client_id == client_id }

  not @enrollments.all_with_key(it => it.client, client_id).to_list().is_empty()
}

pub fn State.has_final_report(self, client_id: Str) -> Bool {
  claim result == any key: EnrollmentKey {
    @enrollments.row(key) is some(row) and row.client_id == client_id and row.stage is :final
  }

  @enrollments.all_with_key(it => it.client, client_id).to_list().any(row => row.1.stage is :final)
}

// The client's enrollment in this trial, leaving out any that was withdrawn.
pub fn State.participation(self, trial_id: Str, client_id: Str) -> (EnrollmentKey, Enrollment)? {
  @enrollments.find(it => it.participant, (trial_id, client_id))
}

// Former staff may have read this trial's roster, from which they could work out their own coats.
pub fn State.could_have_seen(self, user_id: Str, trial_id: Str) -> Bool {
  @former_staff.get(user_id) is some(trial_ids) and trial_ids.has(trial_id)
}

pub const database = saved_state.Database<State>.new()

// Users sign in with an email address that they've shown is theirs. Their session is in a cookie.
pub const store_options: saved_state.Options = saved_state.Options {
  members: members.Options {
    token_transport: :cookie,
    names: :confirmed_emails,
    top_role: Role.owner.rank(),  // so that an owner who leaves can be removed by another
  },
}

pub State is saved_state.Stored {
  keeps_members = true
  keeps_jobs = true
  staff_role = Role.technician.rank()

  fn add_to_change(before: State, edit after: State, edit tx: saved_state.Tx) {
    notices.queue_for_trials_now_over(before, after, edit tx)
  }

  // This runs after every change, whichever mutation, job or sign-up made it. If a rule is broken,
  // nothing is saved. A `proved require` has `stet prove` show that no change can break that rule.
  fn rules(before: State, after: State, edit tx: saved_state.Tx) {
    // A new table won't compile until it's listed here, as a reminder to give it a rule.
    State { names: _, trials: _, enrollments: _, tosses: _, reminders: _, former_staff: _ } = after

    tx.guard_rule("only staff can set someone else's name", rules.names_are_own(before, after, tx))

    enrolled_clients_keep_their_names = tx.keeps_rule(
      "once someone has been enrolled, only they change their name",
      rules.enrolled_clients_keep_their_names(before, after, tx),
    )
    proved require enrolled_clients_keep_their_names

    owner_runs_trials = tx.keeps_rule(
      "only the owner sets up or changes a trial",
      rules.owner_runs_trials(before, after, tx),
    )
    proved require owner_runs_trials

    new_plans_have_a_size = tx.keeps_rule(
      "a plan that's new or changed has a size",
      rules.new_plans_have_a_size(before, after),
    )
    proved require new_plans_have_a_size

    begun_trials_are_fixed = tx.keeps_rule(
      "a trial's plan and toss are fixed once someone is enrolled",
      rules.begun_trials_are_fixed(before, after),
    )
    proved require begun_trials_are_fixed

    endings_are_permanent = tx.keeps_rule(
      "only a trial that has a size and has begun is ended, and that's for good",
      rules.endings_are_permanent(before, after),
    )
    proved require endings_are_permanent

    staff_enroll = tx.keeps_rule(
      "staff enroll clients, with a blank report, while the trial is enrolling",
      rules.staff_enroll(before, after, tx),
    )
    proved require staff_enroll

    places_suffice = tx.keeps_rule(
      "a trial never has more places held than its size",
      rules.places_suffice(before, after),
    )
    proved require places_suffice

    trials_are_fixed_once_over = tx.keeps_rule(
      "nothing in a trial changes once it's over",
      rules.trials_are_fixed_once_over(before, after),
    )
    proved require trials_are_fixed_once_over

    former_staff_stay_out = tx.keeps_rule(
      "nobody is enrolled in a trial that they could have seen as staff",
      rules.former_staff_stay_out(before, after),
    )
    proved require former_staff_stay_out

    former_staff_are_remembered = tx.keeps_rule(
      "the trials that former staff could have seen are never forgotten",
      rules.former_staff_are_remembered(before, after),
    )
    proved require former_staff_are_remembered

    turns_are_taken_in_order = tx.keeps_rule(
      "each enrollment takes the next turn, and keeps it",
      rules.turns_are_taken_in_order(before, after),
    )
    proved require turns_are_taken_in_order

    clients_report_for_themselves = tx.keeps_rule(
      "only the client reports on their hands",
      rules.clients_report_for_themselves(before, after, tx),
    )
    proved require clients_report_for_themselves

    reported_days_have_come = tx.keeps_rule(
      "nobody reports on a day that hasn't come, or is after the last",
      rules.reported_days_have_come(before, after, tx),
    )
    proved require reported_days_have_come

    reports_end_fairly =
      tx.keeps_rule("nobody picks which reports count", rules.reports_end_fairly(before, after, tx))
    proved require reports_end_fairly

    begun_reports_are_kept = tx.keeps_rule(
      "from day 1, only the client withdraws a report that has anything in it",
      rules.begun_reports_are_kept(before, after, tx),
    )
    proved require begun_reports_are_kept

    finished_reports_are_complete = tx.keeps_rule(
      "a client reports on both hands before they finish",
      rules.finished_reports_are_complete(before, after, tx),
    )
    proved require finished_reports_are_complete

    overdue_reports_stand = tx.keeps_rule(
      "a report that's past its deadline counts as it stands",
      rules.overdue_reports_stand(before, after, tx),
    )
    proved require overdue_reports_stand

    closed_reports_are_fixed = tx.keeps_rule(
      "a final or withdrawn report never changes",
      rules.closed_reports_are_fixed(before, after),
    )
    proved require closed_reports_are_fixed

    // The prover can't follow what a change does to accounts, so these are only guarded.
    tx.guard_rule(
      "nobody is enrolled while their account is disabled",
      rules.enrolled_clients_can_sign_in(before, after, tx),
    )
    tx.guard_rule("only the owner gives out roles", rules.owner_gives_roles(tx))

    tx.guard_rule(
      "nobody on the staff has an open report",
      rules.wearers_are_not_staff(before, after, tx),
      message: "Someone with an open report can't be on the staff, who see which coat is which.",
    )
  }

  // This runs after every change too, and on all the rows when a new build first starts.
  fn invariants(before: State, after: State, edit checks: saved_state.Checks) {
    plans_are_usable = checks.keeps_rule(
      "a trial has two different coats and a real time zone",
      rules.plans_are_usable(before, after),
    )
    proved require plans_are_usable
  }
}
