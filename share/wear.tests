fn outcome_of(left: Wear, right: Wear) -> Outcome<Hand> { Report { left, right }.outcome() }

test "a hand wins if it's still perfect after the other has chipped" {
  expect outcome_of(:chipped(5), :perfect(6)) == :won(:right)
  expect outcome_of(:perfect(1), :chipped(0)) == :won(:left)
}

test "of two hands that chip, the later one wins" {
  expect outcome_of(:chipped(9), :chipped(8)) == :won(:left)
  expect outcome_of(:chipped(2), :chipped(42)) == :won(:right)
  expect outcome_of(:chipped(4), :chipped(4)) == :same_day
}

test "a hand that wasn't checked after the other chipped doesn't win" {
  unchecked = each(Wear.unreported, Wear.perfect(3), Wear.perfect(5))
  expect outcome_of(:chipped(5), unchecked) == :unconfirmed
  expect outcome_of(unchecked, :chipped(5)) == :unconfirmed
}

test "nothing wins without a chip" {
  expect outcome_of(:perfect(14), :perfect(2)) == :no_chips
  expect outcome_of(each(Wear.perfect(14), Wear.unreported), :unreported) == :unconfirmed
}

fn is_cut_short(left: Wear, right: Wear) -> Bool { Report { left, right }.is_cut_short(14) }

test is_cut_short {
  :unreported, :unreported   => true
  :perfect(0), :perfect(0)   => true
  :perfect(14), :perfect(13) => true
  :chipped(8), :perfect(8)   => true
  :unreported, :chipped(14)  => true
  :chipped(8), :perfect(9)   => false
  :chipped(6), :chipped(6)   => false
  :chipped(14), :perfect(14) => false
  :perfect(14), :perfect(14) => false
}
