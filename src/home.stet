// What the first screen shows, which depends on who is asking.
import server/backend { Now, User }
import ../share/coats { Turn }
import ./access
import ./facts
import ./reports
import ./reports { Manicure }
import ./results
import ./state { State }
import ./trials
import ./trials { ListedTrial }

pub type Overview = staff(List<ListedTrial>) | client(List<Manicure>)

// It's one of this client's enrollments, and has that one's coats just if its report is final.
spec fn has_right_coats(sent: Manicure, db: State, client_id: Text) -> Bool {
  any turn: Turn {
    key = (sent.sheet.trial_id, turn)
    db.enrollments.row(key) is some(own)
      and (own.client_id, own.enrolled_at, own.stage)
        == (client_id, sent.sheet.enrolled_at, sent.stage)
      and sent.coats == if own.stage is :final { some(facts.coats_of(db, key, own)) } else { none }
  }
}

spec fn has_right_score(sent: Manicure, db: State, client_id: Text) -> Bool {
  trial_id = sent.sheet.trial_id
  (sent.score is not none) == facts.has_finished(db, client_id, trial_id)
    and if sent.score is some(score) { results.is_score_of(score, db, trial_id) }
}

spec fn is_shown_right(sent: Manicure, db: State, client_id: Text) -> Bool {
  db.trials.row(sent.sheet.trial_id)?.plan == sent.plan
    and has_right_coats(sent, db, client_id)
    and has_right_score(sent, db, client_id)
}

export query overview(user: User, db: State, now: Now) -> Overview {
  claim if succeeds and result is :staff(listed) { listed == trials.list(db, user) }
  claim if succeeds and result is :client(manicures) {
    every sent in manicures { is_shown_right(sent, db, user.id) }
  }

  if access.is_staff(user) {
    :staff(trials.list(db, user))
  } else {
    own = reports.own_manicures(db, user, now)
    prove every manicure in own { is_own(manicure, db, user.id) }
    :client(own.map(manicure => with_results(db, user, manicure)))
  }
}

// It's one of this client's enrollments, with no results yet.
spec fn is_own(shown: Manicure, db: State, client_id: Text) -> Bool {
  shown.coats is none
    and shown.score is none
    and db.trials.row(shown.sheet.trial_id)?.plan == shown.plan
    and any turn: Turn {
      db.enrollments.row((shown.sheet.trial_id, turn)) is some(own)
        and own.client_id == client_id
        and own.enrolled_at == shown.sheet.enrolled_at
        and own.stage == shown.stage
    }
}

// A client who withdrew may have gone on to finish the same trial. Its score is then theirs to see,
// but the coats of the manicure that was withdrawn never are.
pub fn with_results(db: State, user: User, manicure: Manicure) -> Manicure {
  claim if is_own(manicure, db, user.id) { is_shown_right(result, db, user.id) }

  trial_id = manicure.sheet.trial_id
  if not access.has_finished(db, user, trial_id) { return manicure }
  (coats, score) = (
    results.own_coats(db, user, trial_id),
    results.score_for_client(db, user, trial_id),
  ) catch _ {
    panic("a client who has finished may see the trial's results")
  }

  Manicure { ..manicure, coats: if manicure.stage is :final { coats } else { none }, score }
}
