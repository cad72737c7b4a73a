import tasks
import test_tabs { BrowserTab, css }
import server/scenarios { kill, set_disk_fault, start, wait }
import ../share/wear { Hand, Wear }
import ./helpers {
  about_to_finish, enrolled, finish, latest, open_salon, participants, places_shown, report,
  reporting, seen_by, six_places, warning_up_to,
}
import ./main { play }
import ./roster

test "a report can be corrected until it's final, and then stays through a restart" with scenarios {
  play(() => {
    salon = open_salon()
    ann = enrolled(salon, "Ann")
    wait(72h)
    report(ann, :chipped(1), :unreported)
    expect ann.phone.send(Server.reports.make_final(seen_by(ann))) fails e
      and e.message == "Tell us about both hands first."
    finish(ann, :perfect(3), :chipped(2))

    kill()
    start([])
    expect report(ann, :chipped(1), :chipped(2)) fails e and e.message.contains("no open report")
    expect latest(ann).stage is :final
    expect participants(salon)[0].report == Report { left: :perfect(3), right: :chipped(2) }
  })
}

test "nobody reports on a day that hasn't come, or is after the last" with scenarios {
  play(() => {
    ann = enrolled(open_salon(), "Ann")
    wait(48h)
    expect report(ann, :perfect(3), :perfect(2)) fails e
      and e.message == "That day hasn't come yet."
    expect report(ann, :perfect(2), :chipped(3)) fails e
      and e.message == "That day hasn't come yet."
    wait(24h * 14)
    expect report(ann, :chipped(14), :perfect(15)) fails e and e.message.contains("up to day 14")
    report(ann, :chipped(13), :perfect(14))
  })
}

test "only the client reports on their hands" with scenarios {
  play(() => {
    salon = open_salon()
    (ann, bo) = (enrolled(salon, "Ann"), enrolled(salon, "Bo"))
    for meddler in [salon.owner, salon.tia, bo.phone] {
      expect meddler.send(reporting(seen_by(ann), :chipped(0), :perfect(0))) fails _
    }

    expect participants(salon).all(it => it.report == Report {})
  })
}

test "a report and its being made final can't cross" with scenarios {
  play(() => {
    ann = enrolled(open_salon(), "Ann")
    report(ann, :perfect(0), :perfect(0))
    seen = seen_by(ann)
    both = [reporting(seen, :chipped(0), :perfect(0)), Server.reports.make_final(seen)]
    simulate(only: [], () => {
      replies = tasks.map_index(2, i => ann.phone.post_call(both[i]))
      expect replies.count(reply => reply.status() < 300) == 1
      expect (latest(ann).stage is :final) != latest(ann).sheet.report.has_chip()
    })
  })
}

test "a client who has finished can join another trial, but not the same one" with scenarios {
  play(() => {
    salon = open_salon()
    ann = enrolled(salon, "Ann")
    finish(ann, :perfect(0), :perfect(0))
    expect salon.tia.send(salon.enrolling(ann.id)) fails e
      and e.message == "Ann has already taken part in this trial."

    next = salon.with_new_trial()
    wait(1h)
    _ = salon.tia.send(next.enrolling(ann.id))
    expect latest(ann).sheet.trial_id == next.trial
  })
}

test "an unfinished report becomes final as it stands, a week after the last day" with scenarios {
  play(() => {
    salon = open_salon()
    ann = enrolled(salon, "Ann")
    report(ann, :chipped(0), :unreported)

    // The scene starts just after 09:00, so this is the last hour of day 21.
    wait(24h * 21 + 14h)
    expect latest(ann).stage is :open
    kill()
    wait(1h)
    start([])
    wait(1s)
    expect latest(ann).stage is :final and latest(ann).sheet.report == Report { left: :chipped(0) }
  })
}

// The job that closes reports can't save while the disk is full, and waits before it tries again.
test "a report can't be changed or dropped after its deadline, even if the server is behind"
    with scenarios {
  play(() => {
    salon = open_salon()
    (ann, _) = (enrolled(salon, "Ann"), enrolled(salon, "Bo"))
    report(ann, :chipped(0), :unreported)
    wait(24h * 21 + 14h)
    set_disk_fault(:full)
    wait(2h)
    set_disk_fault(:ok)

    expect report(ann, :chipped(0), :perfect(14)) fails e and e.message.contains("has run out")
    expect ann.phone.send(Server.reports.withdraw(seen_by(ann))) fails e
      and e.message.contains("has run out")
    expect salon.tia.send(Server.roster.withdraw(salon.trial, 2)) fails e and e.kind is :forbidden
    expect participants(salon).all(it => it.stage is :open and not it.may_withdraw)

    wait(2m)
    expect participants(salon).map(it => (it.stage, it.report))
      == [(Stage.final, Report { left: :chipped(0) }), (Stage.final, Report {})]
  })
}

// ## Through the page

fn hands_on(tab: BrowserTab) -> List<Text> { tab.texts(css(".hand-card [role=status]")) }

fn advice_on(tab: BrowserTab) -> Text { tab.texts(css("#advice")).join("") }

test "a client checks in, reports a chip, confirms the other hand and finishes"
    with scenarios, test_tabs {
  play(() => {
    ann = enrolled(open_salon(), "Ann")
    wait(72h)
    tab = ann.phone.open_tab("/")
    expect tab.texts(css("h1")) == ["Day 3 of 14"] and tab.is_disabled("Finish and see the coats")
    tab.click("Both are still perfect")
    expect hands_on(tab) == ["Perfect on day 3", "Perfect on day 3"]

    wait(96h)
    tab.reload()
    tab.click("Right hand: It chipped")
    tab.click("Day 5, Sat, Mar 6")
    expect hands_on(tab) == ["Perfect on day 3", "Chipped on day 5"]
    tab.click("Finish and see the coats")
    expect tab.has_text(css("dialog"), "so there's no winner")
    tab.click("Not yet")

    tab.click("Left hand: Still perfect")
    tab.click("Finish and see the coats")
    expect tab.has_text(css("dialog"), "Your left hand outlasted your right.")
    tab.click("Make it final")
    expect latest(ann).stage is :final
    expect latest(ann).sheet.report == Report { left: :perfect(7), right: :chipped(5) }
  })
}

test "the advice follows a report from blank, to having a winner, to being settled"
    with scenarios, test_tabs {
  play(() => {
    ann = enrolled(open_salon(), "Ann")
    tab = ann.phone.open_tab("/")
    expect advice_on(tab)
      == "Check in every few days, and as soon as a nail chips. You'll see which coat is which when you finish."
    tab.close()

    wait(24h * 9)
    later = ann.phone.open_tab("/")
    later.click("Left hand: It chipped")
    later.click("Day 4, Fri, Mar 5")
    later.click("Right hand: Still perfect")
    expect advice_on(later)
      == "Your right hand outlasted your left. You can finish now, or keep going to see how long it lasts."
    later.click("Right hand: It chipped")
    later.click("Day 9, Today")
    expect advice_on(later) == "Your right hand outlasted your left. You're ready to finish."
  })
}

test "a client whose hands both lasted says so late, and holds a place with no winner"
    with scenarios, test_tabs {
  play(() => {
    salon = open_salon()
    ann = enrolled(salon, "Ann")
    wait(24h * 16)
    tab = ann.phone.open_tab("/")
    tab.click("Both lasted all 14 days")
    expect hands_on(tab) == ["Perfect on day 14", "Perfect on day 14"]
    expect advice_on(tab) == "Neither hand chipped, so there's no winner. You're ready to finish."

    tab.click("Finish and see the coats")
    tab.click("Make it final")
    expect tab.texts(css("h1")) == ["Here's which was which"]
    expect tab.texts(css(".client .name, .client .note")) == ["You", "No chips"]
    expect places_shown(salon) == List.filled(3, Text("1 of 40 places taken"))
  })
}

test "a client is warned that their report would be cut short, and can still finish"
    with scenarios, test_tabs {
  set_time_limit(2m)
  (last_day, today, left, right) = each(
    (14, 8, Wear.chipped(8), Wear.perfect(8)),
    (14, 13, Wear.perfect(13), Wear.perfect(13)),
    (14, 16, Wear.perfect(9), Wear.perfect(14)),
    (7, 6, Wear.perfect(6), Wear.perfect(6)),
  )
  play(() => {
    salon = open_salon(Plan { ..six_places, days: last_day })
    ann = enrolled(salon, "Ann")
    wait(24h * today)
    tab = about_to_finish(ann, left, right)
    expect tab.has_text(css("dialog"), warning_up_to(last_day))
    tab.click("Not yet")
    expect latest(ann).stage is :open
    expect salon.tia.send(Server.roster.of_trial(salon.trial)).balance.cut_short == 0

    tab.click("Finish and see the coats")
    tab.click("Make it final")
    expect latest(ann).stage is :final and latest(ann).sheet.report == Report { left, right }
    expect salon.tia.send(Server.roster.of_trial(salon.trial)).balance.cut_short == 1
  })
}

test "a report that has a winner, or that followed both hands to the end, gets no warning"
    with scenarios, test_tabs {
  set_time_limit(2m)
  (today, left, right) = each(
    (8, Wear.chipped(7), Wear.perfect(8)),
    (6, Wear.chipped(6), Wear.chipped(6)),
    (14, Wear.perfect(14), Wear.perfect(14)),
    (14, Wear.chipped(14), Wear.perfect(14)),
  )
  play(() => {
    ann = enrolled(open_salon(six_places), "Ann")
    wait(24h * today)
    expect not about_to_finish(ann, left, right).has_text(css("dialog"), "It would help")
  })
}

test "a client takes back a chip, and reports late on the last day" with scenarios, test_tabs {
  play(() => {
    ann = enrolled(open_salon(), "Ann")
    report(ann, :chipped(0), :unreported)
    wait(24h * 16)
    tab = ann.phone.open_tab("/")
    expect tab.texts(css("h1")) == ["Your 14 days are up"]
    tab.click("Left hand: Correct this")
    expect tab.count(css(".days button")) == 15
    tab.click("It didn't chip")
    tab.click("Day 9, Wed, Mar 10")
    tab.click("Right hand: It lasted")
    expect hands_on(tab) == ["Perfect on day 9", "Perfect on day 14"]
  })
}

test "a late press doesn't erase a chip from another device" with scenarios, test_tabs {
  play(() => {
    ann = enrolled(open_salon(), "Ann")
    tab = ann.phone.open_tab("/")
    tab.set_network(:late_request(2s))
    tab.click("Both are still perfect")
    report(ann, :chipped(0), :unreported)
    wait(10s)
    expect tab.has_text(css("body"), "This screen was out of date")
    expect hands_on(tab) == ["Chipped on day 0", "Not reported"]
  })
}

test "on a slow connection, a tap on each hand saves both" with scenarios, test_tabs {
  play(() => {
    ann = enrolled(open_salon(), "Ann")
    wait(72h)
    tab = ann.phone.open_tab("/")
    tab.set_network(:late_request(2s))
    tab.click("Left hand: Still perfect")
    tab.click("Right hand: Still perfect")
    wait(10s)
    expect hands_on(tab) == ["Perfect on day 3", "Perfect on day 3"]
  })
}

type Tap = both_perfect | perfect(Hand) | chipped(Hand)
type Taps = List<Tap> where it.size <= 4
type Delay = request | reply | lost_request | lost_reply

// Returns false if the screen doesn't offer that now.
fn try_tap(tab: BrowserTab, tap: Tap) -> Bool {
  label: Text = match tap {
    :both_perfect => "Both are still perfect"
    :perfect(hand) => "{hand.label}: Still perfect"
    :chipped(hand) => "{hand.label}: It chipped"
  }

  if tab.count(css("dialog")) > 0 or not tab.is_visible(label) or tab.is_disabled(label) {
    return false
  }

  tab.click(label)
  if tap is :chipped(_) { tab.click("Day 2, Yesterday") }
  true
}

test "every tap is saved, in order, however the first is held up" (taps: Taps, delay: Delay)
    with scenarios, test_tabs {
  set_time_limit(2m)
  play(() => {
    ann = enrolled(open_salon(), "Ann")
    wait(72h)
    tab = ann.phone.open_tab("/")
    tab.set_network(match delay {
      :request => :late_request(2s)
      :reply => :late_reply(2s)
      :lost_request => :lost_request(1)
      :lost_reply => :lost_reply(1)
    })

    var wanted = Report {}, tapped = List<Tap>()
    for tap in taps {
      // The page drops a second press of a button that's waiting.
      if tapped.has(tap) or not try_tap(tab, tap) { continue }
      tapped.push(tap)
      match tap {
        :both_perfect => wanted = Report { left: :perfect(3), right: :perfect(3) }
        :perfect(hand) => wanted = wanted.after(hand, :perfect(3))
        :chipped(hand) => wanted = wanted.after(hand, :chipped(2))
      }
    }

    wait(10s)
    expect latest(ann).sheet.report == wanted
  })
}

test "a screen that was left open overnight doesn't confirm yesterday" with scenarios, test_tabs {
  play(() => {
    ann = enrolled(open_salon(), "Ann")
    tab = ann.phone.open_tab("/")
    wait(24h)
    tab.click("Both are still perfect")
    if tab.is_visible("Both are still perfect") { tab.click("Both are still perfect") }
    expect hands_on(tab) == ["Perfect on day 1", "Perfect on day 1"]
  })
}

test "a client leaves a trial" with scenarios, test_tabs {
  play(() => {
    ann = enrolled(open_salon(), "Ann")
    report(ann, :chipped(0), :unreported)
    tab = ann.phone.open_tab("/")
    expect tab.has_text(css("main"), "by the end of Mar 22,")
    tab.click("Leave this trial")
    tab.click("Leave")
    expect tab.is_visible("Mar 1, 2027 · Withdrawn")
  })
}
