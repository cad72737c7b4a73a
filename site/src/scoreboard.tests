const sample = Plan { coat_a: "Glass", coat_b: "Diamond", zone: "UTC" }

fn split(a_wins: Size, b_wins: Size) -> Tally {
  Tally { a_wins, b_wins, no_winner: 3, still_open: 2, dominant_wins: 0 }
}

test "a lead is only called clear once luck is an unlikely reason for it" {
  expect verdict(sample, split(0, 0)) == "No wins yet"
  expect verdict(sample, split(4, 4)) == "Neck and neck"
  expect verdict(sample, split(5, 0)) == "Glass is ahead, but it could be luck"
  expect verdict(sample, split(0, 6)) == "Diamond is clearly ahead"
}

test "the chance of luck is put in plain words" {
  expect reasoning(split(1, 0)).ends_with("unevenly every time.")
  expect reasoning(split(5, 0)).ends_with("unevenly in about 6 of 100 trials.")
  expect reasoning(split(0, 12)).ends_with("unevenly less than once in 100 trials.")
}
