const sample = Plan { coat_a: "Glass", coat_b: "Diamond", zone: "UTC" }

fn split(a_wins: Size, b_wins: Size) -> Tally {
  Tally { a_wins, b_wins, no_winner: 3, still_open: 2, dominant_wins: 0 }
}

test "in an older trial, a lead is only called clear once luck is an unlikely reason for it" {
  expect headline(sample, :has_no_size, split(0, 0)) == "No wins yet"
  expect headline(sample, :has_no_size, split(4, 4)) == "Neck and neck"
  expect headline(sample, :has_no_size, split(5, 0)) == "Glass is ahead, but it could be luck"
  expect headline(sample, :has_no_size, split(0, 6)) == "Diamond is clearly ahead"
}

test "the chance of luck is put in plain words" {
  expect reasoning(:has_no_size, split(1, 0)).ends_with("unevenly every time.")
  expect reasoning(:has_no_size, split(5, 0)).ends_with("unevenly in about 6 of 100 trials.")
  expect reasoning(:has_no_size, split(0, 12)).ends_with("unevenly less than once in 100 trials.")
}

test "while a trial is running, a lead of any size is only a lead so far" {
  expect headline(sample, :running, split(0, 0)) == "No wins yet"
  expect headline(sample, :running, split(4, 4)) == "Neck and neck"
  lead = split(0, each(1, 6, 400))
  expect headline(sample, :running, lead) == "Diamond is ahead so far"
  expect not reasoning(:running, lead).contains("equally good")
}

test "a trial that has concluded has one of two answers" {
  expect headline(sample, :concluded, split(13, 27)) == "Diamond lasts longer"
  expect reasoning(:concluded, split(13, 27)).ends_with("in about 4 of 100 trials.")

  expect headline(sample, :concluded, split(14, 26)) == "No clear difference"
  expect reasoning(:concluded, split(14, 26)).ends_with("8 of 100 trials. {not_shown_equal}")

  tie = each(split(0, 0), split(3, 3))
  expect headline(sample, :concluded, tie) == "No clear difference"
  expect reasoning(:concluded, tie) == not_shown_equal
}

test "a trial that ended early has no verdict, whatever the score" {
  score = each(split(0, 0), split(3, 3), split(30, 0))
  expect headline(sample, :ended_early, score) == "Ended early, with no verdict"
  expect not reasoning(:ended_early, score).contains("equally good")
}
