// By how many days a coat wins.
import ./coats { Coat }
import ./tally { Pair }

// `is_at_least` is for a winning hand that was still perfect, which may have gone on for longer.
pub data Margin { days: Int, is_at_least: Bool }

// Returns none unless this is a final win for `coat`.
pub fn of_win(pair: Pair, coat: Coat) -> Margin? {
  claim (result is not none) == pair.is_win_for(coat)
  claim if result is some(margin) {
    margin.days >= 1
      and pair.wear_of(coat.other()) is :chipped(chip)
      and pair.wear_of(coat) is :perfect(day) | :chipped(day)
      and margin.days == day - chip
      and margin.is_at_least == (pair.wear_of(coat) is :perfect(_))
  }

  if not pair.is_final or pair.outcome() != :won(coat) { return none }
  :chipped(chip) = pair.wear_of(coat.other()) else panic("a hand only loses by chipping")
  winner = pair.wear_of(coat)
  day = winner.day() else panic("a hand only wins if it's reported")
  Margin { days: day - chip, is_at_least: winner is :perfect(_) }
}

// The median of a coat's margins, or the lower of the middle two. It's none if the coat has no
// wins.
pub fn typical(pairs: [Pair], coat: Coat) -> Margin? {
  spec all_wins = pairs.filter_map(pair => of_win(pair, coat))
  claim (result is none) == not pairs.any(pair => pair.is_win_for(coat))
  claim if result is some(margin) {
    2 * all_wins.count(win => win.days < margin.days) < all_wins.size
      and 2 * all_wins.count(win => win.days <= margin.days) >= all_wins.size
      and margin.is_at_least == all_wins.any(win => win.is_at_least)
  }

  wins = pairs.filter_map(pair => of_win(pair, coat))
  if wins.is_empty() { return none }
  days = wins.map(win => win.days).sorted()
  middle = (days.size - 1) / 2
  proof sorted_item_has_its_rank(days, middle)
  prove wins.count(win => win.days < days[middle]) == days.count(it => it < days[middle])
  prove wins.count(win => win.days <= days[middle]) == days.count(it => it <= days[middle])
  Margin { days: days[middle], is_at_least: wins.any(win => win.is_at_least) }
}

proof fn sorted_item_has_its_rank(days: [Int], at: Int) {
  require 0 <= at < days.size and days.sorted((a, b) => a < b)
  claim days.count(it => it < days[at]) <= at and days.count(it => it <= days[at]) > at
}
