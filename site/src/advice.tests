import ../../share/wear { Wear }

test "a client is asked to confirm the other hand once a later day has come" {
  report = Report { left: :chipped(5), right: :perfect(3) }
  reason = "Your right hand only wins if you confirm that it's intact after day 5."
  expect next_step(report, 5, 14) == "{reason} Check it again tomorrow."
  expect next_step(report, 6, 14) == "{reason} How is it doing?"
}

test "nobody is told to check again after the last day" {
  expect next_step(Report { right: :chipped(14) }, 14, 14)
    == "Tell us how your left hand did, and then you can finish."
  expect next_step(Report {}, 14, 14) == "Tell us how each hand did, and then you can finish."
}

test "a report is settled once each hand has chipped or lasted to the end" {
  expect Report { left: :chipped(2), right: each(Wear.chipped(2), Wear.perfect(14)) }.is_settled(14)
  expect not Report { left: :chipped(2), right: :perfect(13) }.is_settled(14)
}
