// What a trial has found.
import server/backend { User }
import ../share/coats
import ../share/coats { Coat, Turn }
import ../share/plan { Plan }
import ../share/progress { Standing }
import ../share/tally { Pair, Tally }
import ../share/wear { Wear }
import ./access
import ./enrollment { Enrollment, EnrollmentKey }
import ./facts
import ./state { State }

// `others` are the other final reports, with no names.
pub data ClientResults { plan: Plan, standing: Standing, own: Pair, others: List<Pair> }

// The enrollment under `key` is this client's and is final, and they're sent just the final
// reports.
spec fn is_result_for(sent: ClientResults, db: State, client_id: Text, key: EnrollmentKey) -> Bool {
  others = facts.rows_in(db, key.0).filter(row => row.1.stage is :final).filter(row => row.0 != key)
  db.enrollments.row(key) is some(own)
    and own.client_id == client_id
    and own.stage is :final
    and sent.own == facts.pair_of(db, key, own)
    and is_permutation(sent.others, others.map(row => facts.pair_of(db, row.0, row.1)))
    and db.trials.row(key.0)?.plan == sent.plan
}

export query for_client(user: User, db: State, trial_id: Text) -> ClientResults {
  claim if succeeds {
    any turn: Turn { is_result_for(result, db, user.id, (trial_id, turn)) }
  }

  claim if succeeds { is_in_neutral_order(result.others) }

  // Their headline goes by the same standing as the staff's.
  claim if succeeds {
    db.trials.row(trial_id) is some(trial)
      and result.standing == db.progress(trial_id, trial).standing()
  }

  (own_key, own) = access.own_final_enrollment(db, user, trial_id)
  others = access.final_enrollments_in(db, user, trial_id).filter(row => row.0 != own_key)
  trial = db.trial(trial_id)
  ClientResults {
    standing: db.progress(trial_id, trial).standing(),
    plan: trial.plan,
    own: pair_of(db, user, own_key, own),
    others: pairs_of(db, user, trial_id, others).sorted_by(sort_key),
  }
}

// The `tally` is of just the final reports, since clients aren't told how many are open.
pub data TrialScore { standing: Standing, tally: Tally }

// The wins and the standing are those that staff are sent, and a headline goes by nothing else.
pub spec fn is_score_of(score: TrialScore, db: State, trial_id: Text) -> Bool {
  pairs = facts.counted_pairs(db, trial_id)
  score.tally.a_wins == pairs.count(pair => pair.is_win_for(:a))
    and score.tally.b_wins == pairs.count(pair => pair.is_win_for(:b))
    and score.tally.still_open == 0
    and db.trials.row(trial_id) is some(trial)
    and score.standing == db.progress(trial_id, trial).standing()
}

pub fn score_for_client(db: State, user: User, trial_id: Str) -> TrialScore {
  claim if succeeds { is_score_of(result, db, trial_id) }

  pairs = pairs_of(db, user, trial_id, access.final_enrollments_in(db, user, trial_id))
  prove identical(pairs, facts.final_pairs(db, trial_id))
  proof facts.only_final_pairs_win(db, trial_id, :a)
  proof facts.only_final_pairs_win(db, trial_id, :b)
  prove every it in pairs { it.is_final }
  prove pairs.count(it => not it.is_final) == 0
  TrialScore { standing: db.progress(trial_id, db.trial(trial_id)).standing(), tally: Tally(pairs) }
}

pub fn tally_of(db: State, user: User, trial_id: Str) -> Tally {
  claim if succeeds { result == Tally(facts.counted_pairs(db, trial_id)) }

  counted = access.enrollments_in(db, user, trial_id).filter(row => row.1.counts())
  Tally(pairs_of(db, user, trial_id, counted))
}

// ## From rows to coats

// Every query that names a coat gets it from this or `pairs_of`, which refuse anyone who may not
// read the toss.
pub fn pair_of(db: State, user: User, key: EnrollmentKey, saved: Enrollment) -> Pair {
  claim if succeeds { result == facts.pair_of(db, key, saved) }

  pair(access.toss(db, user, key.0), key.1, saved)
}

// The same for many of one trial's rows, with one look at its toss.
pub fn pairs_of(
  db: State,
  user: User,
  trial_id: Str,
  rows: [(EnrollmentKey, Enrollment)],
) -> List<Pair> {
  proved require every row in rows { row.0.0 == trial_id }
  claim if succeeds {
    identical(result, rows.map(row => facts.pair_of(db, row.0, row.1)))
  }

  toss = access.toss(db, user, trial_id)
  rows.map(row => pair(toss, row.0.1, row.1))
}

fn pair(toss: Coat, turn: Turn, saved: Enrollment) -> Pair {
  Pair {
    coats: coats.assign(toss, turn, saved.dominant),
    dominant: saved.dominant,
    report: saved.report,
    is_final: saved.stage is :final,
  }
}

// ## The order of other clients' reports

// The order of enrollment would hint at whose each report is. A sort leaves ties in that order, so
// this key has all that a client is sent of a pair.
fn sort_key(pair: Pair) -> (Int, Int, Bool, Bool, Bool) {
  Pair { coats, dominant, report, is_final } = pair
  (rank(report.left), rank(report.right), dominant is :right, coats.left is :b, is_final)
}

fn rank(wear: Wear) -> Int {
  match wear {
    :unreported => -1
    :perfect(day) => 2 * day
    :chipped(day) => 2 * day + 1
  }
}

spec fn is_in_neutral_order(pairs: [Pair]) -> Bool {
  every i in 1..pairs.size { sort_key(pairs[i - 1]) <= sort_key(pairs[i]) }
}

// The same reports make the same list, whichever order they were enrolled in.
pub proof fn neutral_order_hides_the_turns(pairs: [Pair], reordered: [Pair]) {
  require is_permutation(pairs, reordered)
  require is_in_neutral_order(pairs) and is_in_neutral_order(reordered)
  claim identical(pairs, reordered)

  permutation_sorted(pairs, reordered, (a, b) => sort_key(a) < sort_key(b))
}
