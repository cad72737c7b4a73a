// What the first screen shows, which depends on who is asking.
import time
import server/backend { Now, User }
import ../share/coats { Assignment, Turn }
import ../share/plan { Plan }
import ../share/wear { Hand }
import ./access
import ./calendar
import ./enrollment { Enrollment, EnrollmentKey, Stage }
import ./facts
import ./reports { Sheet }
import ./results
import ./results { TrialScore }
import ./state { State }
import ./trials
import ./trials { ListedTrial }

// A client's manicures come newest first.
pub type Overview = staff(List<ListedTrial>) | client(List<Manicure>)

// One of a client's own enrollments. It leaves out their turn, which would help them to work out
// their coats from a friend's.
pub data Manicure {
  sheet: Sheet,
  plan: Plan,
  dominant: Hand,
  painted_on: time.Date,
  stage: Stage,
  coats: Assignment?,
  score: TrialScore?,
}

// It's one of this client's enrollments, and has that one's coats just if its report is final.
spec fn has_right_coats(sent: Manicure, db: State, client_id: Text) -> Bool {
  any turn: Turn {
    key = (sent.sheet.trial_id, turn)
    db.enrollments.row(key) is some(own)
      and (own.client_id, own.enrolled_at, own.stage)
        == (client_id, sent.sheet.enrolled_at, sent.stage)
      and sent.coats == if own.stage is :final { some(facts.coats_of(db, key, own)) } else { none }
  }
}

spec fn has_right_score(sent: Manicure, db: State, client_id: Text) -> Bool {
  trial_id = sent.sheet.trial_id
  (sent.score is not none) == facts.has_finished(db, client_id, trial_id)
    and if sent.score is some(score) { results.is_score_of(score, db, trial_id) }
}

spec fn is_shown_right(sent: Manicure, db: State, client_id: Text) -> Bool {
  db.trials.row(sent.sheet.trial_id)?.plan == sent.plan
    and has_right_coats(sent, db, client_id)
    and has_right_score(sent, db, client_id)
}

export query overview(user: User, db: State, now: Now) -> Overview {
  claim if succeeds and result is :staff(listed) { listed == trials.list(db, user) }
  claim if succeeds and result is :client(manicures) {
    every sent in manicures { is_shown_right(sent, db, user.id) }
  }

  if access.is_staff(user) {
    :staff(trials.list(db, user))
  } else {
    :client(own_manicures(db, user, now).sorted_by(it => -it.sheet.enrolled_at.ms()))
  }
}

pub fn own_manicures(db: State, user: User, now: Moment) -> List<Manicure> {
  access.own_enrollments(db, user).map(((key, own)) => describe(db, user, now, key, own))
}

// The whole of one entry, with as much of its trial's results as the client may see.
pub fn describe(
  db: State,
  user: User,
  now: Moment,
  key: EnrollmentKey,
  own: Enrollment,
) -> Manicure {
  claim if db.enrollments.row(key) == some(own) and own.client_id == user.id {
    is_shown_right(result, db, user.id)
  }

  // A client who withdrew may have gone on to finish the same trial. Its score is then theirs to
  // see, but the coats of the manicure that was withdrawn never are.
  (coats, score) = (
    if own.stage is :final { some(results.pair_of(db, user, key, own).coats) } else { none },
    if access.has_finished(db, user, key.0) {
      some(results.score_for_client(db, user, key.0))
    } else {
      none
    },
  ) catch _ {
    panic("a client who has finished may see the trial's results")
  }

  plan = db.plan_for(key)
  Manicure {
    sheet: Sheet(plan, now, key.0, own),
    painted_on: calendar.date_at(plan, own.enrolled_at),
    dominant: own.dominant,
    stage: own.stage,
    plan,
    coats,
    score,
  }
}
