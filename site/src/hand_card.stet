// One hand in a card, with whatever a screen has to say about it.
import ../../share/coats { Coat }
import ../../share/wear { Hand, Wear }
import ./hand_drawing { HandDrawing }

// The nails are in the coat's color, if the person may know which it is.
pub view HandCard(hand: Hand, dominant: Hand, wear: Wear, coat: Coat? = none, children: view()) {
  <div
    id="hand-{hand.name}"
    class="card hand-card"
    class.coat-a={coat == :a}
    class.coat-b={coat == :b}
    role="group"
    aria-label={hand.label}
  >
    <hgroup>
      <h2>{hand.label}</h2>
      <p>
        if hand == dominant { "Dominant" } else { "Not dominant" }
      </p>
    </hgroup>
    <HandDrawing hand={hand} is_chipped={wear is :chipped(_)}/>
    children()
  </div>
}
