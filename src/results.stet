// What a trial has found.
import server/backend { User }
import ../share/coats
import ../share/coats { Coat, Turn }
import ../share/plan { Plan }
import ../share/tally { Pair, Tally }
import ../share/wear { Hand, Wear }
import ./access
import ./enrollment { Enrollment }
import ./state { State }

// `others` are the other final reports, with no names.
pub data ClientResults { plan: Plan, own: Pair, others: List<Pair> }

export query for_client(user: User, db: State, trial_id: Text) -> ClientResults {
  claim if succeeds { is_in_neutral_order(result.others) }

  (own_key, own) = access.own_final_enrollment(db, user, trial_id)
  toss = access.toss(db, user, trial_id)
  others = access.final_enrollments_in(db, user, trial_id)
    .filter(((key, _)) => key != own_key)
    .filter_map(((key, saved)) => pair(toss, key.1, saved))
    .sorted_by(sort_key)

  ClientResults {
    plan: db.trial(trial_id).plan,
    own: pair(toss, own_key.1, own) else panic("a final report isn't withdrawn"),
    others,
  }
}

pub fn tally_of(db: State, user: User, trial_id: Str) -> Tally {
  toss = access.toss(db, user, trial_id)
  Tally(
    access.enrollments_in(db, user, trial_id).filter_map(((key, saved)) => pair(toss, key.1, saved))
  )
}

// Returns none for a client who was withdrawn, since they don't count.
pub fn pair(toss: Coat, turn: Turn, saved: Enrollment) -> Pair? {
  if saved.stage is :withdrawn { return none }
  Pair {
    coats: coats.assign(toss, turn, saved.dominant),
    dominant: saved.dominant,
    report: saved.report,
    is_final: saved.stage is :final,
  }
}

// ## The order of other clients' reports

// The order of enrollment would hint at whose each report is. A sort leaves ties in that order, so
// this key has all that a client is sent of a pair.
fn sort_key(pair: Pair) -> (Int, Int, Bool, Bool, Bool) {
  Pair { coats, dominant, report, is_final } = pair
  (rank(report.left), rank(report.right), dominant is :right, coats.left is :b, is_final)
}

fn rank(wear: Wear) -> Int {
  match wear {
    :unreported => -1
    :perfect(day) => 2 * day
    :chipped(day) => 2 * day + 1
  }
}

spec fn is_in_neutral_order(pairs: [Pair]) -> Bool {
  every i in 1..pairs.size { sort_key(pairs[i - 1]) <= sort_key(pairs[i]) }
}

// The same reports make the same list, whichever order they were enrolled in.
pub proof fn neutral_order_hides_the_turns(pairs: [Pair], reordered: [Pair]) {
  require is_permutation(pairs, reordered)
  require is_in_neutral_order(pairs) and is_in_neutral_order(reordered)
  claim identical(pairs, reordered)

  permutation_sorted(pairs, reordered, (a, b) => sort_key(a) < sort_key(b))
}
