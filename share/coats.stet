// Which coat goes on which hand.
import ./direction { isolate }
import ./plan { Plan }
import ./wear { Hand }

pub type Coat = a | b

pub table Coat.other(self) -> Coat {
  :a => :b
  :b => :a
}

// The name as a screen shows it.
pub fn Coat.name_in(self, plan: Plan) -> Text {
  isolate(if self is :a { plan.coat_a } else { plan.coat_b })
}

// A client's place in a trial's order of enrollment.
pub type Turn = Int where it >= 1

pub data Assignment { left: Coat, right: Coat } where left != right

pub fn Assignment.on(self, hand: Hand) -> Coat {
  if hand is :left { @left } else { @right }
}

// `toss` is the coat for the first client's dominant hand. It's drawn at random and kept secret,
// since otherwise anyone who knew their turn could work out their coats.
pub fn assign(toss: Coat, turn: Turn, dominant: Hand) -> Assignment {
  claim ((if dominant is :left { result.left } else { result.right }) == toss) == (turn % 2 == 1)

  on_dominant = if turn % 2 == 1 { toss } else { toss.other() }
  match dominant {
    :left => Assignment { left: on_dominant, right: on_dominant.other() }
    :right => Assignment { left: on_dominant.other(), right: on_dominant }
  }
}

// The coat on the dominant hand alternates, whichever hands those are.
pub proof fn dominant_coat_alternates(
  toss: Coat,
  turn: Turn,
  next: Turn,
  hand: Hand,
  next_hand: Hand,
) {
  require next == turn + 1
  claim assign(toss, turn, hand).on(hand) != assign(toss, next, next_hand).on(next_hand)
}

// Without the toss, a client's turn and dominant hand say nothing about their coats.
pub proof fn toss_hides_the_coats(turn: Turn, dominant: Hand) {
  claim assign(:a, turn, dominant).left != assign(:b, turn, dominant).left
}

expect assign(:a, 1, :right) == Assignment { left: :b, right: :a }
expect assign(:a, 2, :right) == Assignment { left: :a, right: :b }
expect assign(:a, 3, :left) == Assignment { left: :a, right: :b }
