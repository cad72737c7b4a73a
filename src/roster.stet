// Who is in a trial and what they wear, for staff.
import time
import server/backend { Now, Staff, Tx, User }
import ../share/coats { Assignment, Coat, Turn }
import ../share/plan { Plan }
import ../share/progress { Progress }
import ../share/tally { Pair }
import ../share/wear { Hand, Report }
import ./access
import ./account
import ./calendar
import ./enrollment { Enrollment, EnrollmentKey, Stage }
import ./facts
import ./results
import ./state { State, Trial }

pub data Participant {
  key turn: Turn,
  name: Text,
  technician: Text,
  dominant: Hand,
  coats: Assignment,
  painted_on: time.Date,
  days_worn: Int,
  report: Report,
  stage: Stage,
  pair: Pair?,  // What the results have for them, if they count.
  may_withdraw: Bool,
}

// The trial's screen tallies and draws each `pair`, and the rest is what staff paint by.
spec fn shows(shown: Participant, db: State, key: EnrollmentKey, saved: Enrollment) -> Bool {
  shown.turn == key.1
    and shown.coats == facts.coats_of(db, key, saved)
    and (shown.dominant, shown.report, shown.stage) == (saved.dominant, saved.report, saved.stage)
    and shown.pair
      == if saved.stage is :withdrawn { none } else { some(facts.pair_of(db, key, saved)) }
}

// A withdrawn enrollment keeps its turn, which can leave one coat on more of the dominant hands
// that count. This isn't part of a Tally, since clients are shown those.
pub data Balance { withdrawn: Size, cut_short: Size, a_on_dominant: Size, b_on_dominant: Size }

pub data Roster {
  plan: Plan,
  progress: Progress,
  participants: List<Participant>,
  balance: Balance,
}

spec fn count_on_dominant(db: State, trial_id: Text, coat: Coat) -> Int {
  facts.counted_pairs(db, trial_id).count(pair => pair.coats.on(pair.dominant) == coat)
}

export query of_trial(staff: Staff, db: State, now: Now, trial_id: Text) -> Roster {
  spec rows = facts.rows_in(db, trial_id)
  claim if succeeds { db.trials.row(trial_id)?.plan == result.plan }
  claim if succeeds {
    db.trials.row(trial_id) is some(trial)
      and facts.is_progress_of(result.progress, db, trial_id, trial)
  }

  claim if succeeds {
    result.participants.size == rows.size
      and every i, row in rows { shows(result.participants[i], db, row.0, row.1) }
  }

  claim if succeeds {
    result.balance.withdrawn == rows.count(row => row.1.stage is :withdrawn)
      and result.balance.cut_short
        == rows.count(row => row.1.stage is :final and row.1.report.is_cut_short(result.plan.days))
      and result.balance.a_on_dominant == count_on_dominant(db, trial_id, :a)
      and result.balance.b_on_dominant == count_on_dominant(db, trial_id, :b)
  }

  user = User.of_staff(staff)
  trial = db.trial(trial_id)
  enrolled = access.enrollments_in(db, user, trial_id)
  pairs = results.pairs_of(db, user, trial_id, enrolled)
  participants = List.filled_by(enrolled.size, i => {
    describe(db, now, trial.plan, enrolled[i].0.1, enrolled[i].1, pairs[i])
  })

  proof dominant_hands_are_counted(participants, db, trial_id, :a)
  proof dominant_hands_are_counted(participants, db, trial_id, :b)
  balance = Balance {
    withdrawn: enrolled.count(row => row.1.stage is :withdrawn),
    cut_short: enrolled.count(row => row.1.was_cut_short(trial.plan.days)),
    a_on_dominant: participants.count(it => it.counts_with_dominant(:a)),
    b_on_dominant: participants.count(it => it.counts_with_dominant(:b)),
  }

  Roster { plan: trial.plan, progress: db.progress(trial_id, trial), participants, balance }
}

fn Participant.counts_with_dominant(self, coat: Coat) -> Bool {
  @pair is some(pair) and pair.coats.on(pair.dominant) == coat
}

proof fn dominant_hands_are_counted(shown: [Participant], db: State, trial_id: Text, coat: Coat) {
  spec rows = facts.rows_in(db, trial_id)

  require shown.size == rows.size and every i, row in rows { shows(shown[i], db, row.0, row.1) }

  claim shown.count(it => it.counts_with_dominant(coat)) == count_on_dominant(db, trial_id, coat)

  // Both sides count the same rows.
  marks =
    rows.map(row => row.1.counts() and facts.coats_of(db, row.0, row.1).on(row.1.dominant) == coat)
  prove identical(shown.map(it => it.counts_with_dominant(coat)), marks)
  prove count_on_dominant(db, trial_id, coat) == marks.count(it => it)
}

// All that a technician needs at the table.
pub data PaintCard { plan: Plan, is_ended: Bool, participant: Participant }

export query card(staff: Staff, db: State, now: Now, trial_id: Text, turn: Turn) -> PaintCard {
  claim if succeeds { db.trials.row(trial_id)?.plan == result.plan }
  claim if succeeds {
    db.enrollments.row((trial_id, turn)) is some(saved)
      and shows(result.participant, db, (trial_id, turn), saved)
  }

  user = User.of_staff(staff)
  Trial { plan, is_ended, .. } = db.trial(trial_id)
  enrollment = access.enrollment(db, user, (trial_id, turn))
  pair = results.pair_of(db, user, (trial_id, turn), enrollment)
  PaintCard { participant: describe(db, now, plan, turn, enrollment, pair), plan, is_ended }
}

// For a mistake at the table, or a client who has never reported, as after a mistyped address.
export mutation withdraw(
  staff: Staff,
  edit db: State,
  edit tx: Tx,
  trial_id: Text,
  turn: Turn,
  is_warned: Bool = false,
) {
  // Without the warning, nothing changes in any trial that has been ended.
  claim every key: EnrollmentKey {
    if (old db).trials.row(key.0)?.is_ended == true and not is_warned {
      db.enrollments.row(key) == (old db).enrollments.row(key)
    }
  }

  enrollment = access.enrollment(db, User.of_staff(staff), (trial_id, turn))
  access.check_may_withdraw(db.trial(trial_id), enrollment, tx.now, is_warned)
  db.enrollments.put((trial_id, turn), Enrollment { ..enrollment, stage: :withdrawn })
}

fn describe(
  db: State,
  now: Moment,
  plan: Plan,
  turn: Turn,
  enrollment: Enrollment,
  pair: Pair,
) -> Participant {
  Participant {
    turn,
    name: account.name_of(db, enrollment.client_id),
    technician: account.name_of(db, enrollment.technician_id),
    dominant: enrollment.dominant,
    coats: pair.coats,
    painted_on: calendar.date_at(plan, enrollment.enrolled_at),
    days_worn: calendar.days_since(plan, enrollment.enrolled_at, now),
    report: enrollment.report,
    stage: enrollment.stage,
    pair: if enrollment.counts() { pair } else { none },
    may_withdraw: access.may_withdraw(plan, enrollment, now),
  }
}
