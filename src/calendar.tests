const new_york = Plan { coat_a: "Glass", coat_b: "Diamond", zone: "America/New_York" }

fn at(timestamp: Str) -> Moment { time.parse(timestamp) else panic("not a timestamp") }

test "a day ends at the salon's midnight, even after the clocks change" {
  evening = at("2027-03-12T21:00:00-05:00")
  expect "{date_at(new_york, evening)}" == "2027-03-12"
  expect days_since(new_york, evening, at("2027-03-12T23:59:00-05:00")) == 0
  expect days_since(new_york, evening, at("2027-03-13T00:00:00-05:00")) == 1
  expect days_since(new_york, evening, at("2027-03-14T23:59:00-04:00")) == 2
  expect days_since(new_york, evening, at("2027-03-15T00:00:00-04:00")) == 3
}

expect deadline(new_york, at("2027-03-12T21:00:00-05:00")) == at("2027-04-03T00:00:00-04:00")
