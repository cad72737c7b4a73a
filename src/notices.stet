// Mail that tells the owners when a trial is over.
import json { Json }
import server/jobs
import server/saved_state { Tx }
import ./access
import ./mail_settings { Mailer }
import ./mailing
import ./state { database, State }

data Notice { owner_id: Text, trial_id: Text }
Notice is Json { is_saved = true }

data Notices {}

Notices is jobs.Queue {
  name = "notices"
  Value = Notice
}

// This is part of every change, so it doesn't matter which route or job brings a trial to its end.
// Nothing in a trial changes after that, so each gets here once.
pub fn queue_for_trials_now_over(before: State, after: State, edit tx: Tx) {
  for trial_id in changed_trials(before, after) {
    if not after.is_over(trial_id) { continue }
    for owner in tx.members.list().items.filter(access.is_owner_who_can_sign_in) {
      Notices {}.add(edit tx, owner.id, Notice { owner_id: owner.id, trial_id })
    }
  }
}

// A table has no list of a change's edits, and comparing every row would slow each change. So
// `all_changes` serves as the loop: it visits just the edited rows, as long as it's told true.
fn changed_trials(before: State, after: State) -> Set<Text> {
  var ids = Set<Text>()
  _ = after.trials.all_changes(before.trials, (id, _, _) => {
    ids.add(id)
    true
  })

  _ = after.enrollments.all_changes(before.enrollments, (key, _, _) => {
    ids.add(key.0)
    true
  })

  ids
}

// Sends the queued notices until the server stops. No later mail would make up for a lost one, so
// none is given up.
pub fn send_queued() {
  mailer = mailing.mailer_for_job() else return
  options = jobs.Options { give_up: :not_ever }
  Notices {}.run_calls(database, :one_peer, job => send(mailer, job), options: options)
}

fn send(mailer: Mailer, job: jobs.Job<Notice>) {
  owner = database.members().get(job.value.owner_id) else return
  if not access.is_owner_who_can_sign_in(owner) { return }

  // Every try says the same, so a mailbox can drop a repeat by its key.
  link: Href = "{mailer.site_url}/trials/{job.value.trial_id}"
  text = "One of your salon's trials is over. See how it came out:\n\n{link}\n"
  mailing.send_to_member(mailer, owner, "A trial is over", text, key: job.idempotency_key)
}
