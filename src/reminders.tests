import server/scenarios { Checkpoint, checkpoint, kill, start, wait }
import ./enrolling { enrolled, open_salon }
import ./main { play }
import ./reports { finish, report }

// The line that matters in each mail to Ann.
fn requests(since: Checkpoint) -> List<Text> {
  since.outgoing_calls("MAIL ann@example.com")
    .map(call => Text(scenarios.last_as_reply([call]).body.lines()[2]))
}

fn asking_on(day: Int) -> Text {
  "It's day {day} of 14. Has either hand chipped, or are both still perfect?"
}

const time_is_up: Text =
  "Your 14 days are up. Finish your report, and we'll show you which coat was which."

test "a silent client is reminded every third day, on the last, and once more" with scenarios {
  play(() => {
    _ = enrolled(open_salon(), "Ann")
    since = checkpoint()
    wait(24h * 25)
    expect requests(since) == [3, 6, 9, 12].map(asking_on) + [time_is_up, time_is_up]
  })
}

test "a client isn't reminded on a day that they've checked in, or after they finish"
    with scenarios {
  play(() => {
    ann = enrolled(open_salon(), "Ann")
    since = checkpoint()
    wait(72h)
    report(ann, :chipped(1), :perfect(3))
    wait(96h)
    finish(ann, :chipped(1), :perfect(7))
    wait(24h * 14)
    expect requests(since) == [asking_on(6)]
  })
}

test "a server that was down for a week sends one reminder, and not a heap" with scenarios {
  play(() => {
    _ = enrolled(open_salon(), "Ann")
    since = checkpoint()
    kill()
    wait(24h * 10)
    start([])
    wait(1h)
    expect requests(since) == [asking_on(10)]
  })
}
