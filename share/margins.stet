// By how many days a coat wins.
import ./coats { Coat }
import ./tally { Pair }

// `is_at_least` is for a winning hand that was still perfect, which may have gone on for longer.
pub data Margin { days: Int, is_at_least: Bool }

// Returns none unless this is a final win for `coat`.
pub fn of_win(pair: Pair, coat: Coat) -> Margin? {
  if not pair.is_final or pair.outcome() != :won(coat) { return none }
  :chipped(chip) = pair.wear_of(coat.other()) else panic("a hand only loses by chipping")
  winner = pair.wear_of(coat)
  day = winner.day() else panic("a hand only wins if it's reported")
  Margin { days: day - chip, is_at_least: winner is :perfect(_) }
}

// The median of a coat's margins, or the lower of the middle two. It's none if the coat has no
// wins.
pub fn typical(pairs: [Pair], coat: Coat) -> Margin? {
  wins = pairs.filter_map(pair => of_win(pair, coat))
  if wins.is_empty() { return none }
  days = wins.map(win => win.days).sorted()
  Margin { days: days[(days.size - 1) / 2], is_at_least: wins.any(win => win.is_at_least) }
}
