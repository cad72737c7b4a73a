// How the screens name a coat, a hand's wear, an enrollment's stage and a trial's places.
import ../../share/coats { Coat }
import ../../share/plan { Plan }
import ../../share/progress { Progress }
import ../../share/wear { Wear }
import ../../src/enrollment { Stage }

pub view CoatLabel(coat: Coat, plan: Plan) {
  <span class="coat-label coat-{coat.name}">{coat.name_in(plan)}</span>
}

pub fn wear_text(wear: Wear) -> Text {
  match wear {
    :unreported => "Not reported"
    :perfect(day) => "Perfect on day {day}"
    :chipped(day) => "Chipped on day {day}"
  }
}

pub fn stage_text(stage: Stage, days_worn: Int, plan: Plan) -> Text {
  match stage {
    :open if days_worn > plan.days => "Report overdue"
    :open => "Day {days_worn} of {plan.days}"
    :final => "Final"
    :withdrawn => "Withdrawn"
  }
}

pub view StageBadge(stage: Stage, days_worn: Int, plan: Plan) {
  <span
    class="badge"
    class.success={stage is :final}
    class.primary={stage is :open and days_worn <= plan.days}
    class.warning={stage is :open and days_worn > plan.days}
  >
    {stage_text(stage, days_worn, plan)}
  </span>
}

pub view PlacesTaken(progress: Progress) {
  if progress.places is some(places) and not progress.is_over() {
    <p class="places muted">"{places.taken()} of {places.size} places taken"</p>
  }
}
