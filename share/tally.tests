fn pair(on_left: Coat, left: Wear, right: Wear, is_final: Bool = true) -> Pair {
  coats = Assignment { left: on_left, right: on_left.other() }
  Pair { coats, dominant: :right, report: Report { left, right }, is_final }
}

test "a win goes to the coat that was on the winning hand, once the report is final" {
  tally = Tally([
    pair(:a, :perfect(9), :chipped(3)),
    pair(:b, :chipped(1), :chipped(2)),
    pair(:b, :chipped(13), :perfect(14)),
    pair(:b, :chipped(6), :chipped(5)),
    pair(:a, :chipped(4), :chipped(4)),
    pair(:a, :chipped(4), :perfect(2)),
    pair(:a, :chipped(1), :perfect(9), is_final: false),
  ])

  expect tally == Tally { a_wins: 3, b_wins: 1, no_winner: 2, still_open: 1, dominant_wins: 2 }
  expect tally.leader() == :a
}

fn luck(a_wins: Size, b_wins: Size) -> F64 {
  Tally { a_wins, b_wins, no_winner: 0, still_open: 0, dominant_wins: 0 }.chance_of_luck()
}

test "the chance of luck is what you'd get by counting every way that the wins could fall" {
  (a_wins, b_wins) = (each(0..7), each(0..7))
  wins = a_wins + b_wins
  var as_uneven = 0
  for ways in 0..2.pow(wins) {
    var for_a = 0
    for i in 0..wins { for_a += (ways >> i) & 1 }
    if (2 * for_a - wins).abs() >= (a_wins - b_wins).abs() { as_uneven += 1 }
  }

  expect (luck(a_wins, b_wins) - F64(as_uneven) / F64(2.pow(wins))).abs() < 1e-9
}

test "the chance of luck is right for a very large trial too" {
  expect luck(1_000, 1_000).to_fixed(4) == "1.0000"
  expect luck(1_050, 950).to_fixed(4) == "0.0268"
}

test wins_needed {
  6  => 6
  20 => 15
  40 => 27
}

test "at every size, the wins needed are the fewest that luck gives less than 1 time in 20" {
  // The chance of each number of heads, as one more coin is tossed at a time.
  var chances: List<F64> = [1.0]
  for tosses in 1..=500 {
    chances = List.filled_by(tosses + 1, heads => {
      ((chances.get(heads - 1) else 0.0) + (chances.get(heads) else 0.0)) / 2.0
    })

    needed = wins_needed(TrialSize.of(tosses) else continue)
    expect 2.0 * chances[needed..].sum() < 0.05 and 2.0 * chances[needed - 1..].sum() >= 0.05
  }
}
