// The back of a hand, as its owner sees it, with painted nails.
import ../../share/wear { Hand }

// Where each fingertip of a right hand is, and how far that finger leans, from the thumb on.
const fingers = [(12, 74, -36), (40, 20, -5), (62, 9, 0), (83, 18, 4), (103, 40, 9)]

// The nails take their color from `--polish`. The drawing only decorates, so screen readers skip
// it.
pub view HandDrawing(hand: Hand, is_chipped: Bool = false) {
  <svg class="hand" class.mirrored={hand is :left} viewBox="0 0 120 160" aria-hidden="true">
    <path
      class="skin"
      d="M37 82H104L103 108C102 126 94 134 93 146V160H51V146C44 138 37 126 37 112Z"
    />
    for i, (x, y, lean) in fingers key i {
      <g transform="translate({x} {y}) rotate({lean})">
        <rect class="skin" x="-9" width="18" height="80" rx="9"/>
        <rect class="nail" x="-6" y="-2" width="12" height="21" rx="6"/>
        <path class="shine" d="M-2.5 4V12"/>
        if is_chipped and i is 1 | 3 {
          <path class="chip" d="M-2 -2L0 4L2.5 2.5L6 8V3Q5.5 -2.5 -2 -2Z"/>
        }
      </g>
    }
  </svg>
}
