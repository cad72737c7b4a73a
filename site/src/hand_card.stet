// One hand in a card, with whatever a screen has to say about it.
import ../../share/coats { Assignment, Coat }
import ../../share/plan { Plan }
import ../../share/wear { Hand, Report, Wear }
import ./hand_drawing { HandDrawing }
import ./labels { wear_text }

// The nails are in the coat's color, if the person may know which it is.
pub view HandCard(hand: Hand, dominant: Hand, wear: Wear, coat: Coat? = none, children: view()) {
  <div
    id="hand-{hand.name}"
    class="card hand-card"
    class.coat-a={coat == :a}
    class.coat-b={coat == :b}
    role="group"
    aria-label={hand.label}
  >
    <hgroup>
      <h2>{hand.label}</h2>
      <p>
        if hand == dominant { "Dominant" } else { "Not dominant" }
      </p>
    </hgroup>
    <HandDrawing hand={hand} is_chipped={wear is :chipped(_)}/>
    children()
  </div>
}

// Both hands, with the name of the coat on each.
pub view NamedHands(plan: Plan, coats: Assignment, dominant: Hand, report: Report) {
  <div class="hand-pair">
    for hand in Hand.all {
      <HandCard hand={hand} dominant={dominant} wear={report.of(hand)} coat={coats.on(hand)}>
        <strong class="coat-name">{coats.on(hand).name_in(plan)}</strong>
        <p class="muted">{wear_text(report.of(hand))}</p>
      </HandCard>
    }
  </div>
}
