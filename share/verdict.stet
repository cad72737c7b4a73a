// What a trial's headline says.
import ./coats { Coat }
import ./progress { Standing }
import ./tally { Tally }

// Only an older trial, which has no size, is ever `clearly_ahead` or `could_be_luck`.
pub type Verdict =
  | no_wins
  | neck_and_neck
  | ahead_so_far(Coat)
  | lasts_longer(Coat)
  | no_clear_difference
  | ended_early
  | clearly_ahead(Coat)
  | could_be_luck(Coat)

pub fn Verdict.new(standing: Standing, tally: Tally) -> Verdict {
  match (standing, tally.leader()) {
    (:concluded, some(coat)) if tally.has_clear_lead() => :lasts_longer(coat)
    (:concluded, _) => :no_clear_difference
    (:ended_early, _) => :ended_early
    (_, none) => if tally.a_wins == 0 { :no_wins } else { :neck_and_neck }
    (:running, some(coat)) => :ahead_so_far(coat)
    (:has_no_size, some(coat)) if tally.has_clear_lead() => :clearly_ahead(coat)
    (:has_no_size, some(coat)) => :could_be_luck(coat)
  }
}
