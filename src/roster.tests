import tasks
import test_tabs { css }
import server/scenarios
import ./helpers {
  enrolled, finish, open_salon, participants, report, reporting, seen_by, tossed_names, usual_plan,
}
import ./main { play }
import ./reports

test "the coat on the dominant hand alternates, whichever hand that is" with scenarios {
  play(() => {
    salon = open_salon()
    _ = enrolled(salon, "Ann", :right)
    _ = enrolled(salon, "Bo", :left)

    // Another trial's client doesn't take a turn in this one.
    _ = enrolled(salon.with_new_trial(), "Ed", :right)
    _ = enrolled(salon, "Cy", :left)
    _ = enrolled(salon, "Di", :right)

    [ann, bo, cy, di] = participants(salon) else panic("four were enrolled")
    (first, second) = (ann.coats.right, ann.coats.left)
    expect [bo.coats.left, cy.coats.left, di.coats.right] == [second, first, second]
    expect salon.tia.send(Server.roster.card(salon.trial, 3)).participant == cy
  })
}

test "either coat can win the toss" with scenarios {
  play(() => {
    first_salon = open_salon()
    var tosses = Set<Coat>()
    for i in 0..40 {
      salon = first_salon.with_new_trial()
      _ = enrolled(salon, "client{i}")
      tosses.add(participants(salon)[0].coats.right)
      if tosses.size == 2 { break }
    }

    expect tosses.size == 2
  })
}

test "a client can't read the roster, or their own card" with scenarios {
  play(() => {
    salon = open_salon()
    ann = enrolled(salon, "Ann")
    expect ann.phone.send(Server.roster.of_trial(salon.trial)) fails e and e.kind is :forbidden
    expect ann.phone.send(Server.roster.card(salon.trial, 1)) fails e and e.kind is :forbidden
  })
}

test "a withdrawn client keeps their turn, and can be enrolled again" with scenarios {
  play(() => {
    salon = open_salon()
    ann = enrolled(salon, "Ann", :right)
    salon.tia.send(Server.roster.withdraw(salon.trial, 1))
    expect report(ann, :perfect(0), :perfect(0)) fails e and e.message.contains("no open report")
    expect salon.tia.send(salon.enrolling(ann.id, :left)) == 2

    [mistake, correction] = participants(salon) else panic("both are kept")
    expect mistake.stage is :withdrawn and mistake.coats.right != correction.coats.left
  })
}

test "staff can't drop a result once there is one" with scenarios {
  play(() => {
    salon = open_salon()
    report(enrolled(salon, "Ann"), :unreported, :chipped(0))
    finish(enrolled(salon, "Bo"), :perfect(0), :perfect(0))
    expect participants(salon).all(it => not it.may_withdraw)
    expect salon.owner.send(Server.roster.withdraw(salon.trial, 1)) fails e
      and e.message == "They've reported a chip, so only they can withdraw now."
    expect salon.owner.send(Server.roster.withdraw(salon.trial, 2)) fails e and e.kind is :forbidden
  })
}

const too_late = "They've reported on their nails and day 0 is over, so only they can withdraw now."

test "from day 1, staff can withdraw only a client whose report is blank" with scenarios {
  play(() => {
    salon = open_salon()
    (_, gus, hal) = (enrolled(salon, "Flo"), enrolled(salon, "Gus"), enrolled(salon, "Hal"))
    scenarios.wait(24h * 3)
    report(gus, :perfect(3), :unreported)
    scenarios.wait(24h * 6)
    expect participants(salon).map(it => it.may_withdraw) == [true, false, true]
    salon.tia.send(Server.roster.withdraw(salon.trial, 1))
    expect salon.tia.send(Server.roster.withdraw(salon.trial, 2)) fails e and e.message == too_late

    scenarios.wait(24h * 6)
    report(hal, :perfect(14), :perfect(14))
    expect salon.owner.send(Server.roster.withdraw(salon.trial, 3)) fails e
      and e.message == too_late
    expect participants(salon).map(it => it.stage) == [:withdrawn, :open, :open]
  })
}

test "a client's first report and their withdrawal by staff can't cross" with scenarios {
  play(() => {
    salon = open_salon()
    ann = enrolled(salon, "Ann")
    scenarios.wait(24h)
    callers = [ann.phone, salon.tia]
    both = [
      reporting(seen_by(ann), :perfect(1), :unreported),
      Server.roster.withdraw(salon.trial, 1),
    ]
    simulate(only: [], () => {
      replies = tasks.map_index(2, i => callers[i].post_call(both[i]))
      expect replies.count(reply => reply.status() < 300) == 1
      expect replies.all(reply => reply.status() < 500)
      saved = copy participants(salon)[0]
      expect (saved.stage is :withdrawn) == (saved.report == Report {})
    })
  })
}

// ## Through the page

test "the roster and each client's card say which coat is on which hand" with scenarios, test_tabs {
  play(() => {
    salon = open_salon()
    _ = enrolled(salon, "Ann", :right)
    scenarios.wait(48h)
    _ = enrolled(salon, "Bo", :right)
    (first, second) = tossed_names(salon)

    tab = salon.tia.open_tab("/")
    tab.click("Glass vs. Diamond")
    tab.click("Clients")
    expect tab.texts(css("tbody .row-link")) == ["Bo", "Ann"]
    expect tab.texts(css("tbody .coat-label")) == [first, second, second, first]
    expect tab.texts(css("tbody .badge")) == ["Day 0 of 14", "Day 2 of 14"]

    tab.click("Ann")
    expect tab.is_visible("No. 1, enrolled by Tia on Mar 1, 2027")
    expect tab.texts(css("#hand-left :is(p, strong)")) == ["Not dominant", second, "Not reported"]
    expect tab.texts(css("#hand-right :is(p, strong)")) == ["Dominant", first, "Not reported"]
  })
}

test "a card or a trial that can't be shown gives the reason, and a way back"
    with scenarios, test_tabs {
  play(() => {
    salon = open_salon()
    ann = enrolled(salon, "Ann")
    for (person, address, reason) in [
      (salon.tia, Text("{salon.trial}/clients/2"), "Nobody has that number in this trial."),
      (salon.tia, "never-set-up", "That trial doesn't exist, or has been deleted."),
      (ann.phone, "{salon.trial}/clients/1", "You don't have permission to do that."),
    ] {
      tab = person.open_tab("/trials/{address}")
      expect tab.texts(css("h1")) == [reason]
      tab.click("Go to the first page")
      expect tab.address() == "/"
    }
  })
}

test "a technician withdraws a client from their card" with scenarios, test_tabs {
  play(() => {
    salon = open_salon()
    _ = enrolled(salon, "Ann")
    tab = salon.tia.open_tab("/trials/{salon.trial}/clients/1")
    tab.click("Withdraw this client")
    tab.click("Withdraw")
    expect tab.texts(css(".badge")) == ["Withdrawn"] and not tab.is_visible("Withdraw this client")
  })
}

test "the staff's chance to withdraw a client who has reported ends at the salon's midnight"
    with scenarios, test_tabs {
  play(() => {
    // The scene starts just after 09:00 UTC, which is 04:00 in New York.
    salon = open_salon(Plan { ..usual_plan, zone: "America/New_York" })
    (ed, twin) = (enrolled(salon, "Ed"), enrolled(salon, "Eddie"))
    for client in [ed, twin] { report(client, :perfect(0), :perfect(0)) }

    scenarios.wait(19h + 59m)
    tab = salon.tia.open_tab("/trials/{salon.trial}/clients/1")
    expect tab.is_visible("Withdraw this client")
    salon.tia.send(Server.roster.withdraw(salon.trial, 2))

    scenarios.wait(1m)
    for staff in [salon.tia, salon.owner] {
      expect staff.send(Server.roster.withdraw(salon.trial, 1)) fails e and e.message == too_late
      card = staff.open_tab("/trials/{salon.trial}/clients/1")
      expect card.texts(css(".badge")) == ["Day 1 of 14"]
      expect not card.is_visible("Withdraw this client")
    }

    ed.phone.send(Server.reports.withdraw(seen_by(ed)))
    expect participants(salon).all(it => it.stage is :withdrawn)
  })
}

test "the roster and the card show each hand's wear, and when a report is overdue"
    with scenarios, test_tabs {
  play(() => {
    salon = open_salon()
    ann = enrolled(salon, "Ann", :left)
    scenarios.wait(24h)
    _ = enrolled(salon, "Bo", :right)
    scenarios.wait(24h * 14)
    report(ann, :chipped(4), :perfect(9))

    tab = salon.tia.open_tab("/trials/{salon.trial}?tab=clients")
    expect tab.texts(css("tbody .badge")) == ["Day 14 of 14", "Report overdue"]
    expect tab.texts(css("tbody small")) == [
      "Not reported",
      "Not reported · dominant",
      "Chipped on day 4 · dominant",
      "Perfect on day 9",
    ]

    tab.click("Ann")
    expect tab.texts(css(".hand-card .muted")) == ["Chipped on day 4", "Perfect on day 9"]
    expect tab.count(css("#hand-left .chip")) > 0 and tab.count(css("#hand-right .chip")) == 0
  })
}
