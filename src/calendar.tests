const new_york = Plan { coat_a: "Glass", coat_b: "Diamond", zone: "America/New_York" }

fn at(timestamp: Str) -> Moment { time.parse(timestamp) else panic("not a timestamp") }

test "a day ends at the salon's midnight, even after the clocks change" {
  evening = at("2027-03-12T21:00:00-05:00")
  expect "{date_at(new_york, evening)}" == "2027-03-12"
  expect days_since(new_york, evening, at("2027-03-12T23:59:00-05:00")) == 0
  expect days_since(new_york, evening, at("2027-03-13T00:00:00-05:00")) == 1
  expect days_since(new_york, evening, at("2027-03-14T23:59:00-04:00")) == 2
  expect days_since(new_york, evening, at("2027-03-15T00:00:00-04:00")) == 3
}

expect deadline(new_york, at("2027-03-12T21:00:00-05:00")) == at("2027-04-03T00:00:00-04:00")

// These change their clocks at or around midnight, by half an hour, or are far from UTC.
table OddZone | id: Str {
  santiago    | "America/Santiago"
  havana      | "America/Havana"
  beirut      | "Asia/Beirut"
  azores      | "Atlantic/Azores"
  nuuk        | "America/Nuuk"
  lord_howe   | "Australia/Lord_Howe"
  kiritimati  | "Pacific/Kiritimati"
  pago_pago   | "Pacific/Pago_Pago"
}

test "on any date, a deadline is the first moment after the client's last week" {
  plan = Plan { ..new_york, zone: each(OddZone.all).id, days: each(3, 42) }
  year = at(each("2027-01-01T00:30:00Z", "2099-01-01T23:30:00Z"))
  for day in 0..366 {
    enrolled_at = year + 24h * day
    ends = deadline(plan, enrolled_at)
    expect days_since(plan, enrolled_at, ends - 1ms) == plan.days + 7
    expect days_since(plan, enrolled_at, ends) == plan.days + 8
  }
}

test "every zone that a plan may have has a calendar" {
  now = at("2027-03-12T12:00:00Z")
  for zone in tzdata.names() {
    plan = Plan { ..new_york, zone }
    expect days_since(plan, now, deadline(plan, now)) == 22
  }
}
