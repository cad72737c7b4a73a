import test_tabs { css }
import server/scenarios { wait }
import ./enrolling { Client, Salon, enrolled, open_salon }
import ./main { play }
import ./reports
import ./reports { finish, report, seen_by }
import ./roster { tossed_names }

// Nine clients, twelve days in. The coat that won the toss has three wins, and the other has one.
// Returns Ann, who has finished, and Gus, who hasn't.
pub fn busy_trial(salon: Salon) -> (Client, Client) {
  (ann, bo) = (enrolled(salon, "Ann", :right), enrolled(salon, "Bo", :right))
  (cy, di) = (enrolled(salon, "Cy", :left), enrolled(salon, "Di", :left))
  [ed, flo, gus, hal, _] = ["Ed", "Flo", "Gus", "Hal", "Ivy"].map(name => enrolled(salon, name))
    else panic("five were enrolled")

  wait(24h * 12)
  finish(ann, :chipped(7), :perfect(12))  // The tossed coat is on the right,
  finish(bo, :chipped(9), :chipped(2))    // on the left,
  finish(cy, :perfect(5), :chipped(4))    // on the left,
  finish(di, :chipped(11), :chipped(10))  // and on the right, so it loses here.
  finish(ed, :chipped(6), :chipped(6))
  finish(flo, :perfect(3), :chipped(8))
  report(gus, :chipped(1), :perfect(12))
  report(hal, :chipped(1), :perfect(12))
  hal.phone.send(Server.reports.withdraw(seen_by(hal)))
  (ann, gus)
}

// The wins of the coat that won the toss, and of the other, in the order that a screen has them.
fn expected_wins(salon: Salon) -> List<Text> {
  if tossed_names(salon).0 == "Glass" { ["3 wins", "1 win"] } else { ["1 win", "3 wins"] }
}

test "the tally counts final reports, and not open or withdrawn ones" with scenarios, test_tabs {
  play(() => {
    salon = open_salon()
    _ = busy_trial(salon)
    tab = salon.tia.open_tab("/")
    expect tab.texts(css(".wins")) == expected_wins(salon)
    expect tab.is_visible("6 final, 2 still wearing")

    tab.click("Glass vs. Diamond")
    expect tab.texts(css(".wins")) == expected_wins(salon)
    expect tab.texts(css(".side .coat-label")) == ["Glass", "Diamond"]
    expect tab.texts(css(".stats dd")) == ["6", "2", "3 of 4"]
    expect tab.is_visible("{tossed_names(salon).0} is ahead, but it could be luck")
  })
}

test "the owner's open screen follows a report as it becomes final" with scenarios, test_tabs {
  play(() => {
    salon = open_salon()
    ann = enrolled(salon, "Ann")
    wait(24h)
    tab = salon.owner.open_tab("/trials/{salon.trial}")
    expect tab.is_visible("No wins yet")
    finish(ann, :chipped(0), :perfect(1))
    expect scenarios.becomes_true(15s, () => tab.is_visible("1 win"))
  })
}
