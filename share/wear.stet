// How long a top coat has lasted on a hand, and which of a client's hands has won.
import ./plan { max_days }

pub table Hand | label: Str {
  left         | "Left hand"
  right        | "Right hand"
}

pub table Hand.other(self) -> Hand {
  :left  => :right
  :right => :left
}

// The day of the manicure is day 0.
pub type Day = Int where 0 <= it <= max_days

// The latest word on one hand: that it was still perfect on a day, or the day that it first
// chipped.
pub type Wear = unreported | perfect(Day) | chipped(Day)

pub fn Wear.day(self) -> Day? {
  match self {
    :unreported => none
    :perfect(day) | :chipped(day) => day
  }
}

pub data Report { left: Wear = :unreported, right: Wear = :unreported }

pub fn Report.of(self, hand: Hand) -> Wear {
  // The claims about winning all read a hand through this, so they wouldn't notice a mix-up here.
  claim if hand is :left { result == @left }
  claim if hand is :right { result == @right }

  if hand is :left { @left } else { @right }
}

// The report, after a new word on one hand.
pub fn Report.after(self, hand: Hand, wear: Wear) -> Report {
  claim result.of(hand) == wear and result.of(hand.other()) == @of(hand.other())

  if hand is :left { Report { ..self, left: wear } } else { Report { ..self, right: wear } }
}

pub fn Report.has_chip(self) -> Bool {
  claim result == any hand: Hand { @of(hand) is :chipped(_) }

  @left is :chipped(_) or @right is :chipped(_)
}

pub fn Report.is_complete(self) -> Bool {
  claim result == every hand: Hand { @of(hand) is :perfect(_) | :chipped(_) }

  @left is not :unreported and @right is not :unreported
}

pub fn Report.is_within(self, last_day: Int) -> Bool {
  claim result == every hand: Hand {
    if @of(hand) is :perfect(day) | :chipped(day) { day <= last_day }
  }

  (@left.day() else last_day) <= last_day and (@right.day() else last_day) <= last_day
}

// `unconfirmed` is when a hand hasn't been reported, or not since the day that the other chipped.
pub type Outcome<Winner> = won(Winner) | same_day | no_chips | unconfirmed

pub fn Report.outcome(self) -> Outcome<Hand> {
  claim every hand: Hand {
    (result == :won(hand)) == outlasted(@of(hand), @of(hand.other()))
  }

  match (@left, @right) {
    (:chipped(chip), :perfect(day) | :chipped(day)) if day > chip => :won(:right)
    (:perfect(day) | :chipped(day), :chipped(chip)) if day > chip => :won(:left)
    (:chipped(_), :chipped(_)) => :same_day
    (:perfect(_), :perfect(_)) => :no_chips
    else => :unconfirmed
  }
}

// Whether there's nothing more to find out about either hand.
pub fn Report.is_settled(self, last_day: Int) -> Bool {
  Hand.all.all(hand => @of(hand) is :chipped(_) or @of(hand).day() == last_day)
}

// If this is final, it stopped too soon to compare the coats, and so it gives up its place.
pub fn Report.is_cut_short(self, last_day: Int) -> Bool {
  claim result
    == (not outlasted(@left, @right) and not outlasted(@right, @left) and any hand: Hand {
      @of(hand) is not :chipped(_) and not (@of(hand) is :perfect(day) and day == last_day)
    })

  @outcome() is not :won(_) and not @is_settled(last_day)
}

// The salon's rule: a hand wins only if it was confirmed intact after the other chipped. To say
// that a hand first chipped on some day is to confirm that it began that day intact.
pub spec fn outlasted(winner: Wear, loser: Wear) -> Bool {
  loser is :chipped(chip)
    and ((winner is :perfect(checked) and checked > chip)
      or (winner is :chipped(later_chip) and later_chip > chip))
}

// Whether this could be an honest word on a hand that really first chips on `chip_day`.
spec fn is_honest(wear: Wear, chip_day: Int) -> Bool {
  match wear {
    :unreported => true
    :perfect(day) => chip_day >= day
    :chipped(day) => chip_day == day
  }
}

// However late or seldom an honest client checks, a hand that's given the win really lasted longer.
pub proof fn winner_really_lasted_longer(report: Report, left_chips: Int, right_chips: Int) {
  require is_honest(report.left, left_chips) and is_honest(report.right, right_chips)
  claim if report.outcome() == :won(:left) { left_chips > right_chips }
  claim if report.outcome() == :won(:right) { right_chips > left_chips }
}

// Neither hand is favored: with the two swapped, so is the winner.
pub proof fn hands_are_treated_alike(report: Report, hand: Hand) {
  claim (report.outcome() == :won(hand))
    == (Report { left: report.right, right: report.left }.outcome() == :won(hand.other()))
}
