import test_tabs { BrowserTab, css, role }
import server/scenarios { wait }
import ../share/wear { Hand, Report }
import ./helpers {
  Client, Salon, enrolled, finish, finish_coats, margins_shown, new_client, open_salon, report,
  report_coats, seen_by, tossed_names,
}
import ./main { play }
import ./reports
import ./roster

// Nine clients, twelve days in. The coat that won the toss has three wins, and the other has one.
// Returns Ann, who has finished, and Gus, who hasn't.
fn busy_trial(salon: Salon) -> (Client, Client) {
  (ann, bo) = (enrolled(salon, "Ann", :right), enrolled(salon, "Bo", :right))
  (cy, di) = (enrolled(salon, "Cy", :left), enrolled(salon, "Di", :left))
  [ed, flo, gus, hal, _] = ["Ed", "Flo", "Gus", "Hal", "Ivy"].map(name => enrolled(salon, name))
    else panic("five were enrolled")

  wait(24h * 12)
  finish(ann, :chipped(7), :perfect(12))  // The tossed coat is on the right,
  finish(bo, :chipped(9), :chipped(2))    // on the left,
  finish(cy, :perfect(5), :chipped(4))    // on the left,
  finish(di, :chipped(11), :chipped(10))  // and on the right, so it loses here.
  finish(ed, :chipped(6), :chipped(6))
  finish(flo, :perfect(3), :chipped(8))
  report(gus, :chipped(1), :perfect(12))
  report(hal, :chipped(1), :perfect(12))
  hal.phone.send(Server.reports.withdraw(seen_by(hal)))
  (ann, gus)
}

// The wins of the coat that won the toss, and of the other, in the order that a screen has them.
fn expected_wins(salon: Salon) -> List<Text> {
  if tossed_names(salon).0 == "Glass" { ["3 wins", "1 win"] } else { ["1 win", "3 wins"] }
}

test "the tally counts final reports, and not open or withdrawn ones" with scenarios, test_tabs {
  set_time_limit(2m)  // Reading the bar's widths takes a real browser.
  play(() => {
    salon = open_salon()
    _ = busy_trial(salon)
    tab = salon.tia.open_tab("/")
    expect tab.texts(css(".wins")) == expected_wins(salon)
    expect tab.is_visible("6 final, 2 still wearing")

    tab.click("Glass vs. Diamond")
    expect tab.texts(css(".wins")) == expected_wins(salon)
    widths = ["a", "b"].map(coat => tab.attribute(css(".bar .coat-{coat}"), "style") else "")
    expect widths.map(style => style.contains("3"))
      == expected_wins(salon).map(it => it == "3 wins")
    expect tab.texts(css(".side .coat-label")) == ["Glass", "Diamond"]

    // Hal had the eighth turn, so the other coat has lost a dominant hand.
    on_dominant: List<Text> = if tossed_names(salon).0 == "Glass" {
      ["Glass 5", "Diamond 3"]
    } else {
      ["Glass 3", "Diamond 5"]
    }

    expect tab.texts(css(".stats dd")) == ["6", "2", "3 of 4", "1", "1"] + on_dominant
    expect tab.is_visible("{tossed_names(salon).0} is ahead so far")
  })
}

test "staff are shown how withdrawals have unbalanced a trial, and clients aren't"
    with scenarios, test_tabs {
  play(() => {
    salon = open_salon()
    desk = salon.tia.open_tab("/trials/{salon.trial}")
    expect desk.texts(css(".stats dt"))[3..] == ["Cut short", "Withdrawn", "On the dominant hand"]
    expect desk.texts(css(".stats dd"))[3..] == ["0", "0", "Glass 0", "Diamond 0"]

    (ann, bo) = (enrolled(salon, "Ann"), enrolled(salon, "Bo"))
    salon.tia.send(Server.roster.withdraw(salon.trial, 2))
    _ = salon.tia.send(salon.enrolling(bo.id, :left))
    _ = enrolled(salon, "Cy")
    finish(ann, :perfect(0), :perfect(0))

    // Ann and Bo have the tossed coat on their dominant hands, and Cy has the other.
    (glass, diamond) = if tossed_names(salon).0 == "Glass" { (2, 1) } else { (1, 2) }
    desk.reload()
    expect desk.texts(css(".stats dd"))[3..] == ["1", "1", "Glass {glass}", "Diamond {diamond}"]

    phone = ann.phone.open_tab("/results/{salon.trial}")
    expect phone.texts(css(".stats dt")) == ["Final reports", "No winner", "Won by a dominant hand"]
    for field in ["on_dominant", "cut_short", "places"] {
      expect not phone.received_text().contains(field)
    }
  })
}

test "the owner's open screen follows a report as it becomes final" with scenarios, test_tabs {
  play(() => {
    salon = open_salon()
    ann = enrolled(salon, "Ann")
    wait(24h)
    tab = salon.owner.open_tab("/trials/{salon.trial}")
    expect tab.is_visible("No wins yet")
    finish(ann, :chipped(0), :perfect(1))
    expect scenarios.becomes_true(15s, () => tab.is_visible("1 win"))
  })
}

test "staff and clients are told by how much each coat typically wins" with scenarios, test_tabs {
  play(() => {
    salon = open_salon()
    clients = ["Ann", "Bo", "Cy", "Di", "Ed", "Flo"].map(name => enrolled(salon, name))
    wait(24h * 12)
    desk = salon.tia.open_tab("/trials/{salon.trial}")
    expect margins_shown(desk) == ["", ""]

    finish_coats(salon, clients[0], :perfect(12), :chipped(7))
    finish_coats(salon, clients[1], :chipped(9), :chipped(2))
    finish_coats(salon, clients[2], :perfect(5), :chipped(4))
    finish_coats(salon, clients[3], :chipped(10), :chipped(11))

    // Ed's report is still open, and Flo withdraws hers. Either would change a figure if it
    // counted.
    report_coats(salon, clients[4], :chipped(2), :chipped(1))
    report_coats(salon, clients[5], :chipped(1), :perfect(12))
    clients[5].phone.send(Server.reports.withdraw(seen_by(clients[5])))

    desk.reload()
    expect margins_shown(desk) == ["typically by at least 5 days", "typically by 1 day"]
    phone = clients[3].phone.open_tab("/results/{salon.trial}")
    expect margins_shown(phone) == margins_shown(desk)
  })
}

// Where this client's dot for a coat is drawn, and whether it's filled in.
fn dot(tab: BrowserTab, name: Str, coat_name: Str) -> (Text?, Bool) {
  coat = if coat_name == "Glass" { "a" } else { "b" }
  selector = ".client[data-tip^={name}] .dot.coat-{coat}"
  (tab.attribute(css(selector), "x"), tab.count(css("{selector} .chipped")) == 1)
}

test "the chart draws each client as two connected dots, under their result"
    with scenarios, test_tabs {
  play(() => {
    salon = open_salon()
    _ = busy_trial(salon)
    (tossed, other) = tossed_names(salon)
    tab = salon.owner.open_tab("/trials/{salon.trial}")

    tossed_wins: List<Text> = [
      "{tossed} lasted longer (3)",
      "Bo",
      "By 7 days",
      "Cy",
      "By 1+ days",
      "Ann",
      "By 5+ days",
    ]
    other_wins: List<Text> = ["{other} lasted longer (1)", "Di", "By 1 day"]
    wins = if tossed == "Glass" { tossed_wins + other_wins } else { other_wins + tossed_wins }
    rest: List<Text> = [
      "No winner (2)", "Flo", "Not confirmed", "Ed", "Same day",
      "Still wearing, and not counted yet (2)", "Gus", "Ivy", "No word yet",
    ]
    expect tab.texts(css(".group h3, .client .name, .client .note")).filter(it => it != "")
      == wins + rest

    // Day 7 is half way across 14 days, and day 12 is six sevenths.
    expect dot(tab, "Ann", other) == (some("50.0%"), true)
    expect dot(tab, "Ann", tossed) == (some("85.7%"), false)
    ends = ["x1", "x2"].map(end => tab.attribute(css(".client[data-tip^=Ann] .join"), end) else "")
    expect ends.sorted() == ["50.0%", "85.7%"]
    expect tab.attribute(css(".group:first-of-type .axis text", text: "12"), "x") == "85.7%"
    expect tab.count(css(".client[data-tip^=Ivy] .dot")) == 0
  })
}

// ## For clients

test "finishing takes a client to which coat was which" with scenarios, test_tabs {
  play(() => {
    salon = open_salon()
    (_, gus) = busy_trial(salon)
    (tossed, other) = tossed_names(salon)
    tab = gus.phone.open_tab("/")
    tab.click("Finish and see the coats")
    tab.click("Make it final")

    // Gus had the seventh turn, so the tossed coat was on his right hand.
    expect tab.texts(css("h1")) == ["{tossed} lasted longer on you"]
    expect tab.texts(css(".coat-name")) == [other, tossed]
    expect tab.texts(css(".wins")).sorted() == ["1 win", "4 wins"]
    expect dot(tab, "You", other) == (some("7.1%"), true)
  })
}

test "a client who has finished sees the final reports, and nobody's name"
    with scenarios, test_tabs {
  play(() => {
    salon = open_salon()
    (ann, _) = busy_trial(salon)
    tab = ann.phone.open_tab("/")
    tab.click("See the coats in Glass vs. Diamond")
    expect tab.texts(css(".wins")) == expected_wins(salon)
    expect tab.texts(css(".client .name")).sorted()
      == List.filled(5, Text("Another client")) + ["You"]
    expect not tab.received_text().contains(`"Flo"`)
  })
}

test "a chart's exact days can be read with just a keyboard" with scenarios, test_tabs {
  play(() => {
    salon = open_salon()
    (ann, bo) = (enrolled(salon, "Ann"), enrolled(salon, "Bo"))
    wait(24h * 9)
    finish(ann, :chipped(1), :chipped(1))
    finish(bo, :perfect(9), :perfect(9))

    tab = ann.phone.open_tab("/results/{salon.trial}")
    tab.focus(css("a.back"))
    for expected in [
      "You. Glass: Chipped on day 1. Diamond: Chipped on day 1.",
      "Another client. Glass: Perfect on day 9. Diamond: Perfect on day 9.",
    ] {
      tab.press("tab")
      wait(1s)
      expect tab.texts(role(:tooltip)) == [expected]
    }
  })
}

// Many clients are still perfect on their last day, so ties are common.
test "the other reports don't come in order of enrollment, even if their days tie" with scenarios {
  play(() => {
    salon = open_salon()
    ann = enrolled(salon, "Ann")
    (late, lasted, chipped) = (
      Report { left: :perfect(1), right: :perfect(1) },
      Report { left: :perfect(0), right: :perfect(0) },
      Report { left: :chipped(0), right: :perfect(0) },
    )
    sent = [
      (Hand.left, late),
      (Hand.right, chipped),
      (Hand.right, lasted),
      (Hand.left, lasted),
      (Hand.left, lasted),
      (Hand.left, lasted),
    ]
    clients = List.filled_by(sent.size, i => enrolled(salon, "client{i}", sent[i].0))
    wait(24h)
    for i, client in clients { finish(client, sent[i].1.left, sent[i].1.right) }
    finish(ann, :perfect(0), :perfect(0))

    others = ann.phone.send(Server.results.for_client(salon.trial)).others
    expect others.map(it => it.report) == [lasted, lasted, lasted, lasted, chipped, late]
    expect others[..4].map(it => it.dominant) == [:left, :left, :left, :right]

    // The three left-handers were enrolled in a row, so the middle one had the coats the other way.
    expect others[0].coats.left is :a and others[2].coats.left is :b
  })
}

test "no results are shown to a client without a final report in that very trial" with scenarios {
  play(() => {
    salon = open_salon()
    finish(enrolled(salon, "Ann"), :perfect(0), :perfect(0))
    (wearing, withdrawn, stranger) =
      (enrolled(salon, "Bo"), enrolled(salon, "Cy"), new_client("Di"))
    withdrawn.phone.send(Server.reports.withdraw(seen_by(withdrawn)))
    veteran = enrolled(salon.with_new_trial(), "Ed")
    finish(veteran, :perfect(0), :perfect(0))
    _ = salon.tia.send(salon.enrolling(veteran.id))

    for client in [wearing, withdrawn, stranger, veteran] {
      expect client.phone.send(Server.results.for_client(salon.trial)) fails e
        and e.message == "You can only see a trial's coats once your own report in it is final."
    }
  })
}
