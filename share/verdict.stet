// What a trial's headline says.
import ./coats { Coat }
import ./progress { Progress, Standing }
import ./tally { Tally }

// Only an older trial, which has no size, is ever `clearly_ahead` or `could_be_luck`.
pub type Verdict =
  | no_wins
  | neck_and_neck
  | ahead_so_far(Coat)
  | lasts_longer(Coat)
  | no_clear_difference
  | ended_early
  | clearly_ahead(Coat)
  | could_be_luck(Coat)

pub fn Verdict.new(standing: Standing, tally: Tally) -> Verdict {
  claim every coat: Coat {
    (result == :lasts_longer(coat))
      == (standing is :concluded
        and tally.wins(coat) > tally.wins(coat.other())
        and tally.has_clear_lead())
  }

  claim (result is :lasts_longer(_) | :no_clear_difference) == (standing is :concluded)
  claim (result is :ended_early) == (standing is :ended_early)

  // An owner who keeps looking at a trial with a size is never tempted by a lead that seems clear.
  claim if result is :clearly_ahead(_) | :could_be_luck(_) { standing is :has_no_size }

  match (standing, tally.leader()) {
    (:concluded, some(coat)) if tally.has_clear_lead() => :lasts_longer(coat)
    (:concluded, _) => :no_clear_difference
    (:ended_early, _) => :ended_early
    (_, none) => if tally.a_wins == 0 { :no_wins } else { :neck_and_neck }
    (:running, some(coat)) => :ahead_so_far(coat)
    (:has_no_size, some(coat)) if tally.has_clear_lead() => :clearly_ahead(coat)
    (:has_no_size, some(coat)) => :could_be_luck(coat)
  }
}

// However large a lead is, no coat is said to last longer while a place is empty or a report is
// open.
pub proof fn no_answer_comes_early(progress: Progress, tally: Tally) {
  claim if Verdict(progress.standing(), tally) is :lasts_longer(_) {
    progress.places is some(places) and places.held_open == 0 and places.held_final >= places.size
  }
}

// A client's tally leaves out the open reports, and still gives them the staff's headline.
pub proof fn verdict_goes_by_the_wins(standing: Standing, one: Tally, other: Tally) {
  require one.a_wins == other.a_wins and one.b_wins == other.b_wins
  claim Verdict(standing, one) == Verdict(standing, other)
}
