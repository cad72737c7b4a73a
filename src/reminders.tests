import server/scenarios { Checkpoint, TestClient, checkpoint, kill, set_peer, start, wait }
import ../share/plan { TrialDays }
import ../share/wear { Wear }
import ./enrolling
import ./enrollment { Enrollment }
import ./helpers {
  Client, accept_invitation, enrolled, finish, latest, open_salon, open_salon_alone, report,
  usual_plan,
}
import ./main { play }
import ./people
import ./state { Trial }

// The line that matters in each mail to Ann.
fn requests(since: Checkpoint) -> List<Text> {
  since.outgoing_calls("MAIL ann@example.com")
    .map(call => Text(scenarios.last_as_reply([call]).body.lines()[2]))
}

fn asking_on(day: Int) -> Text {
  "It's day {day} of 14. Has either hand chipped, or are both still perfect?"
}

const time_is_up: Text =
  "Your 14 days are up. Finish your report, and we'll show you which coat was which."

test "a silent client is reminded every third day, on the last, and once more" with scenarios {
  play(() => {
    _ = enrolled(open_salon(), "Ann")
    since = checkpoint()
    wait(24h * 25)
    expect requests(since) == [3, 6, 9, 12].map(asking_on) + [time_is_up, time_is_up]
  })
}

test "a client isn't reminded on a day that they've checked in, or after they finish"
    with scenarios {
  play(() => {
    ann = enrolled(open_salon(), "Ann")
    since = checkpoint()
    wait(72h)
    report(ann, :chipped(1), :perfect(3))
    wait(96h)
    finish(ann, :chipped(1), :perfect(7))
    wait(24h * 14)
    expect requests(since) == [
      "It's day 6 of 14. You told us that your left hand chipped on day 1. Is your right hand still perfect, or has it chipped too?",
    ]
  })
}

test "a server that was down for a week sends one reminder, and not a heap" with scenarios {
  play(() => {
    _ = enrolled(open_salon(), "Ann")
    since = checkpoint()
    kill()
    wait(24h * 10)
    start([])
    wait(1h)
    expect requests(since) == [asking_on(10)]
  })
}

test "a mail relay that was down for a weekend is given one reminder, and not two" with scenarios {
  play(() => {
    _ = enrolled(open_salon(), "Ann")
    wait(24h * 12)
    set_peer("smtp", :down)
    wait(60h)
    since = checkpoint()
    set_peer("smtp", :ok)
    wait(1h)
    expect requests(since) == [time_is_up]
  })
}

type ShortTrial = Int where 3 <= it <= 8
type Hours = Int where 1 <= it <= 144

test "whenever the relay is down, it's given at most one reminder as it comes back" (
  days: ShortTrial,
  hours_up: Hours,
  hours_down: Hours,
) with scenarios {
  set_time_limit(5m)
  play(() => {
    _ = enrolled(open_salon(Plan { ..usual_plan, days }), "Ann")

    // It comes back at half past an hour, so no reminder falls due while the rest are retried.
    wait(1h * hours_up)
    set_peer("smtp", :down, optional: true)
    wait(1h * hours_down + 30m)
    since = checkpoint()
    set_peer("smtp", :ok, optional: true)
    wait(20m)
    expect requests(since).size <= 1
  })
}

test "days, reminders and deadlines go by the salon's clock, and not the server's" with scenarios {
  play(() => {
    // The scene starts just after 09:00 UTC, which is 23:00 on the day before in Honolulu.
    ann = enrolled(open_salon(Plan { ..usual_plan, zone: "Pacific/Honolulu" }), "Ann")
    since = checkpoint()
    expect report(ann, :perfect(1), :unreported) fails e
      and e.message == "That day hasn't come yet."
    wait(1h)
    report(ann, :perfect(1), :unreported)

    wait(48h + 17h + 58m)
    expect requests(since) == []
    wait(4m)
    expect requests(since) == [asking_on(3)]

    wait(24h * 18 + 5h + 56m)
    expect latest(ann).stage is :open
    wait(4m)
    expect latest(ann).stage is :final
  })
}

test "a client who has checked only one hand today is still reminded" with scenarios {
  play(() => {
    ann = enrolled(open_salon(), "Ann")
    since = checkpoint()
    wait(72h)
    report(ann, :perfect(3), :unreported)
    wait(24h)
    expect requests(since) == [asking_on(3)]
  })
}

// ## What a reminder asks

test "a client with one chip is asked about their other hand, until their days are up"
    with scenarios {
  play(() => {
    ann = enrolled(open_salon(), "Ann")
    wait(24h * 5)
    report(ann, :unreported, :chipped(4))
    since = checkpoint()
    wait(24h * 10)
    asking = "You told us that your right hand chipped on day 4. Is your left hand still perfect, or has it chipped too?"
    expect requests(since)
      == [6, 9, 12].map(day => Text("It's day {day} of 14. {asking}")) + [time_is_up]
  })
}

test "a reminder asks for what's missing from the report" with scenarios {
  (left, right, request) = each(
    (
      Wear.chipped(5),
      Wear.perfect(5),
      "You told us that your left hand chipped on day 5. Is your right hand still perfect, or has it chipped too?",
    ),
    (
      Wear.chipped(4),
      Wear.chipped(5),
      "Both hands have chipped, so you can finish your report now, and we'll show you which coat was which.",
    ),
    (Wear.perfect(5), Wear.perfect(5), "Has either hand chipped, or are both still perfect?"),
  )
  play(() => {
    ann = enrolled(open_salon(), "Ann")
    wait(24h * 5)
    report(ann, left, right)
    since = checkpoint()
    wait(48h)
    expect requests(since) == ["It's day 6 of 14. {request}"]
  })
}

// What Ann is sent on that day of a trial, with that report.
fn letter_on(today: Day, days: TrialDays, report: Report) -> Text {
  var db = State {}
  (plan, enrolled_at) = (Plan { ..usual_plan, days }, Moment.epoch())
  db.trials.insert("t", Trial { plan })
  db.enrollments.insert(("t", 1), Enrollment {
    client_id: "ann",
    technician_id: "tia",
    dominant: :right,
    enrolled_at,
    deadline: calendar.deadline(plan, enrolled_at),
    report,
  })

  letter(db, "ann", true, "https://app.example", enrolled_at + 24h * today) else panic("it's open")
}

test "whatever the report, a reminder asks about just the hands that haven't chipped" (
  days: TrialDays,
  today: Day,
  report: Report,
) {
  text = letter_on(today, days, report)
  questions = text.lines().flat_map(line => line.split('.').list()).filter(it => it.has('?'))
  is_waiting = Hand.all.map(hand => today < days and report.of(hand) is not :chipped(_))
  for i, hand in Hand.all {
    is_asked = questions.any(it => it.contains("either hand") or it.contains("{hand.name} hand"))
    expect is_asked == is_waiting[i]
    if text.contains("{hand.name} hand chipped") {
      expect report.of(hand) is :chipped(day)
        and text.contains("{hand.name} hand chipped on day {day}.")
    }
  }

  // They're told to finish once there's nothing left to ask, and no sooner.
  expect text.lower_ascii().contains("finish your report") == not is_waiting.has(true)
}

// ## Clients who haven't chosen a password

fn as_ann(phone: TestClient) -> Client { Client { name: "Ann", id: "", phone } }

test "a newcomer who waits for their first chip can still get in to report it" with scenarios {
  play(() => {
    (salon, since) = (open_salon(), checkpoint())
    _ = salon.tia.send(salon.enrolling_newcomer("Ann", "ann@example.com"))
    wait(24h * 10)
    report(as_ann(accept_invitation("Ann", since)), :chipped(9), :perfect(10))
  })
}

const choose_password =
  "You haven't chosen a password yet, so first open the link in our newest invitation."

// The text of each reminder to Ann, leaving out her invitations.
fn letters(since: Checkpoint) -> List<Text> {
  since.outgoing_calls("MAIL ann@example.com")
    .filter(call => call.contains("How are your nails?"))
    .map(call => Text(scenarios.last_as_reply([call]).body))
}

test "a newcomer's reminder says to choose a password, until they have" with scenarios {
  play(() => {
    (salon, since) = (open_salon(), checkpoint())
    _ = salon.tia.send(salon.enrolling_newcomer("Ann", "ann@example.com"))
    wait(24h * 4)
    _ = accept_invitation("Ann", since)
    wait(24h * 3)

    [first, second] = letters(since) else panic("they're sent on days 3 and 6")
    expect first.lines()[2..7] == [asking_on(3), "", choose_password, "", "https://app.example"]
    expect second.lines()[2..5] == [asking_on(6), "", "https://app.example"]
  })
}

type Arrival = newcomer | invited_earlier(days_ago: SomeDays)
type SomeDays = Int where 0 <= it <= 10
type Percent = Int where 0 <= it <= 100

// Enrolls Ann, who has no password yet, in a new trial.
fn arrive(days: TrialDays, arrival: Arrival) {
  salon = open_salon_alone(Plan { ..usual_plan, days })
  match arrival {
    :newcomer => _ = salon.owner.send(salon.enrolling_newcomer("Ann", "ann@example.com"))
    :invited_earlier(days_ago) => {
      salon.owner.send(Server.people.invite("Ann", "ann@example.com", :client))
      wait(24h * days_ago, jumps: 10)
      id = copy salon.owner.send(Server.enrolling.desk(salon.trial)).candidates[0].id
      _ = salon.owner.send(salon.enrolling(id))
    }
  }
}

// `elapsed` is how much of the time up to their deadline has gone.
fn check_can_get_in(days: TrialDays, arrival: Arrival, elapsed: Percent) {
  play(() => {
    since = checkpoint()
    arrive(days, arrival)

    // They're enrolled just after 09:00, so this ends in the last hour of their last week.
    wait(1m + 1h * (((days + 7) * 24 + 14) * elapsed / 100))
    ann = as_ann(accept_invitation("Ann", since))
    expect report(ann, :chipped(0), :perfect(0)) succeeds
  })
}

test "whoever has an open report has a working way in" (
  days: TrialDays,
  arrival: Arrival,
  elapsed: Percent,
) with scenarios {
  set_time_limit(5m)
  check_can_get_in(days, arrival, elapsed)
}

test "they have it from their first minute to their last hour" with scenarios {
  set_time_limit(2m)
  check_can_get_in(each(3, 42), each(Arrival.newcomer, Arrival.invited_earlier(10)), each(0, 100))
}

test "every reminder says to choose a password just while its client has none" (
  days: ShortTrial,
  arrival: Arrival,
  days_without: SomeDays,
) with scenarios {
  set_time_limit(5m)
  play(() => {
    since = checkpoint()
    arrive(days, arrival)
    wait(1m + 24h * days_without, jumps: 20)
    _ = accept_invitation("Ann", since)
    sent_without = letters(since).size
    wait(24h * 12, jumps: 20)

    expect letters(since).size >= 2  // the last day's, and the one after
    for i, text in letters(since) { expect text.contains(choose_password) == (i < sent_without) }
  })
}
