import ./coats { Assignment }
import ./wear { Report, Wear }

// The first coat is on the left.
fn pair(a: Wear, b: Wear, is_final: Bool = true) -> Pair {
  coats = Assignment { left: :a, right: :b }
  Pair { coats, dominant: :right, report: Report { left: a, right: b }, is_final }
}

test "of an even number of margins, the typical one is the lower of the middle two" {
  pairs = [9, 3, 12, 4].map(day => pair(:chipped(day), :chipped(2)))
  expect typical(pairs, :a) == Margin { days: 2, is_at_least: false }
  expect typical(pairs[..3], :a) == Margin { days: 7, is_at_least: false }
}

test "any winning hand that was still perfect makes it a lower bound, for that coat alone" {
  pairs = [
    pair(:chipped(4), :chipped(3)),
    pair(:chipped(5), :chipped(3)),
    pair(:perfect(14), :chipped(3)),
    pair(:chipped(1), :chipped(6)),
    pair(:perfect(14), :perfect(14)),
  ]
  expect typical(pairs, :a) == Margin { days: 2, is_at_least: true }
  expect typical(pairs, :b) == Margin { days: 5, is_at_least: false }
}

test "a coat with no final win has no margin" {
  pairs = [pair(:perfect(9), :chipped(1), is_final: false), pair(:chipped(4), :chipped(4))]
  expect typical(pairs[..each(0..=2)], each(Coat.a, Coat.b)) is none
}
