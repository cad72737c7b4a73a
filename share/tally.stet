// Counting each coat's wins.
import ./coats { Assignment, Coat }
import ./plan { TrialSize }
import ./wear
import ./wear { Hand, Outcome, Report, Wear }

// One client's two hands, and the coat on each.
pub data Pair { coats: Assignment, dominant: Hand, report: Report, is_final: Bool }

pub fn Pair.wear_of(self, coat: Coat) -> Wear {
  claim every hand: Hand {
    if @coats.on(hand) == coat { result == @report.of(hand) }
  }

  if @coats.left == coat { @report.left } else { @report.right }
}

pub fn Pair.outcome(self) -> Outcome<Coat> {
  claim every coat: Coat {
    (result == :won(coat)) == wear.outlasted(@wear_of(coat), @wear_of(coat.other()))
  }

  match @report.outcome() {
    :won(hand) => :won(@coats.on(hand))
    :same_day => :same_day
    :no_chips => :no_chips
    :unconfirmed => :unconfirmed
  }
}

// Only a final report counts as a win.
pub spec fn Pair.is_win_on(self, hand: Hand) -> Bool {
  @is_final and wear.outlasted(@report.of(hand), @report.of(hand.other()))
}

pub spec fn Pair.is_win_for(self, coat: Coat) -> Bool {
  (@coats.left == coat and @is_win_on(:left)) or (@coats.right == coat and @is_win_on(:right))
}

// `dominant_wins` is how many of the wins, for either coat, were on a dominant hand.
pub data Tally {
  a_wins: Size,
  b_wins: Size,
  no_winner: Size,
  still_open: Size,
  dominant_wins: Size,
}

pub fn Tally.new(pairs: [Pair]) -> Tally {
  claim result.a_wins == pairs.count(pair => pair.is_win_for(:a))
  claim result.b_wins == pairs.count(pair => pair.is_win_for(:b))
  claim result.dominant_wins == pairs.count(pair => pair.is_win_on(pair.dominant))
  claim result.no_winner == pairs.count(
    pair => pair.is_final and not pair.is_win_on(:left) and not pair.is_win_on(:right)
  )
  claim result.still_open == pairs.count(pair => not pair.is_final)

  // The scoreboard says "3 of 4" were won by a dominant hand, which must never read "5 of 4".
  claim result.dominant_wins <= result.a_wins + result.b_wins

  // Nobody is left out, or counted twice.
  claim result.a_wins + result.b_wins + result.no_winner + result.still_open == pairs.size

  Tally {
    a_wins: pairs.count(pair => pair.is_final and pair.outcome() == :won(:a)),
    b_wins: pairs.count(pair => pair.is_final and pair.outcome() == :won(:b)),
    no_winner: pairs.count(pair => pair.is_final and pair.outcome() is not :won(_)),
    still_open: pairs.count(pair => not pair.is_final),
    dominant_wins: pairs.count(
      pair => pair.is_final and pair.report.outcome() == :won(pair.dominant)
    ),
  }
}

pub fn Tally.wins(self, coat: Coat) -> Int {
  if coat is :a { @a_wins } else { @b_wins }
}

pub fn Tally.leader(self) -> Coat? {
  claim every coat: Coat {
    (result == some(coat)) == (@wins(coat) > @wins(coat.other()))
  }

  if @a_wins > @b_wins { :a } else if @b_wins > @a_wins { :b } else { none }
}

// How often two equally good coats would split this many wins at least this unevenly, in either
// direction. Statisticians call it the two-sided sign test.
pub fn Tally.chance_of_luck(self) -> F64 {
  wins = @a_wins + @b_wins

  // The chance of each split is kept as a logarithm, since it's too small for an F64 in a big
  // trial.
  var log_chance = F64(wins) * F64(0.5).ln(), tail = 0.0
  for fewer in 0..=min(@a_wins, @b_wins) {
    tail += log_chance.exp()
    log_chance += (F64(wins - fewer) / F64(fewer + 1)).ln()
  }

  min(1.0, 2.0 * tail)
}

// By custom, a result counts once luck alone would give it less than one time in twenty.
const convincing = 0.05

pub fn Tally.has_clear_lead(self) -> Bool { @chance_of_luck() < convincing }

// The fewest wins that would be a clear lead, if every place gave a winner.
pub fn wins_needed(size: TrialSize) -> Int {
  for wins in size / 2..=size {
    split = Tally {
      a_wins: wins,
      b_wins: size - wins,
      no_winner: 0,
      still_open: 0,
      dominant_wins: 0,
    }

    if split.has_clear_lead() { return wins }
  }

  panic("six wins to none is already a clear lead")
}
