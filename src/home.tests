// What a client is shown under "Your earlier trials".
import test_tabs { css }
import server/scenarios { wait }
import ../share/plan { Plan }
import ../share/wear { Hand }
import ./helpers {
  Client, Salon, enroll_first, enrolled, finish, finish_coats, latest, lines_shown, open_salon,
  participants, report_coats, seen_by, six_places, win_for_glass,
}
import ./main { play }
import ./roster
import ./trials

const glass_on_left = "Left hand: Glass · Right hand: Diamond"
const glass_on_right = "Left hand: Diamond · Right hand: Glass"

// Sets up trials until the toss gives one's first client, a right-hander, Glass on this hand.
fn first_with_glass_on(hand: Hand) -> (Salon, Client) {
  usual = open_salon()
  for attempt in 0..40 {
    salon = usual.with_new_trial(six_places)
    client = enrolled(salon, "client{attempt}")
    if participants(salon)[0].coats.on(hand) is :a { return (salon, client) }
  }

  panic("the toss always fell the same way")
}

// What a technician reads on the card for this turn, in an entry's words.
fn card_line(salon: Salon, turn: Int) -> Text {
  tab = salon.tia.open_tab("/trials/{salon.trial}/clients/{turn}")
  [left, right] = ["left", "right"].map(hand => tab.texts(css("#hand-{hand} .coat-name")).join(""))
    else panic("there are two hands")

  tab.close()
  "Left hand: {left} · Right hand: {right}"
}

test "an entry says what the client wore, and how the trial stands now" with scenarios, test_tabs {
  play(() => {
    (salon, ann) = first_with_glass_on(:right)
    bo = enrolled(salon, "Bo")
    wait(24h * 9)
    finish(ann, :chipped(4), :perfect(9))
    own_result: Text = "Mar 1, 2027 · Your right hand outlasted your left."
    expect lines_shown(ann.phone)
      == [own_result, glass_on_right, "Glass 1, Diamond 0 · Glass is ahead so far"]

    finish(bo, :chipped(3), :chipped(6))
    level: Text = "Glass 1, Diamond 1 · Neck and neck"
    expect lines_shown(bo.phone) == [own_result, glass_on_left, level]
    expect lines_shown(ann.phone) == [own_result, glass_on_right, level]

    tab = ann.phone.open_tab("/")
    tab.click("See the coats in Glass vs. Diamond")
    expect tab.texts(css("h1")) == ["Glass lasted longer on you"]
  })
}

test "an entry's score leaves out an open report, and follows the trial to its verdict"
    with scenarios, test_tabs {
  set_time_limit(2m)
  play(() => {
    salon = open_salon(six_places)
    clients = enroll_first(salon, 6)
    wait(24h)
    report_coats(salon, clients[5], :perfect(1), :chipped(0))
    for client in clients[..5] { win_for_glass(salon, client) }
    for client in clients[..5] {
      expect lines_shown(client.phone)[2..] == ["Glass 5, Diamond 0 · Glass is ahead so far"]
      expect latest(client).score?.tally.still_open == 0
    }

    left_open = clients[0].phone.open_tab("/")
    win_for_glass(salon, clients[5])
    verdict: Text = "Glass 6, Diamond 0 · Glass lasts longer"
    expect scenarios.becomes_true(15s, () => left_open.is_visible(verdict))
    for i, client in clients {
      expect lines_shown(client.phone)[1..] == [card_line(salon, i + 1), verdict]
    }
  })
}

test "a client who never reported has both lines once their deadline has passed"
    with scenarios, test_tabs {
  play(() => {
    (salon, cy) = first_with_glass_on(:left)
    wait(24h * 21, jumps: 10)
    expect lines_shown(cy.phone) == []
    wait(24h)
    expect lines_shown(cy.phone)[1..] == [glass_on_left, "Glass 0, Diamond 0 · No wins yet"]
    salon.owner.send(Server.trials.end(salon.trial))
    expect lines_shown(cy.phone)[1..]
      == [glass_on_left, "Glass 0, Diamond 0 · Ended early, with no verdict"]
  })
}

test "each entry has its own trial's coats and score, even while the client is in another"
    with scenarios, test_tabs {
  play(() => {
    first = open_salon(six_places)
    second = first.with_new_trial(Plan { ..six_places, coat_a: "Pearl", coat_b: "Glass" })
    di = enrolled(first, "Di")
    wait(24h)
    win_for_glass(first, di)
    _ = second.tia.send(second.enrolling(di.id, each(Hand.left, Hand.right)))
    wait(24h)
    older: List<Text> = [card_line(first, 1), "Glass 1, Diamond 0 · Glass is ahead so far"]
    expect lines_shown(di.phone)[1..] == older
    expect latest(di).coats is none and latest(di).score is none

    finish_coats(second, di, :chipped(0), :perfect(1))  // Glass is the second coat here.
    lines = lines_shown(di.phone)
    expect lines[1..3] == [card_line(second, 1), "Pearl 0, Glass 1 · Glass is ahead so far"]
    expect lines[4..] == older
  })
}

// Bo's two manicures have the coats opposite ways round, since they took one turn after the other.
test "a withdrawn entry never has coats, and has the score only once the client has finished"
    with scenarios, test_tabs {
  is_by_staff = each(false, true)
  play(() => {
    salon = open_salon()
    (ann, bo) = (enrolled(salon, "Ann"), enrolled(salon, "Bo"))
    wait(24h)
    win_for_glass(salon, ann)
    if is_by_staff {
      salon.tia.send(Server.roster.withdraw(salon.trial, 2))
    } else {
      bo.phone.send(Server.reports.withdraw(seen_by(bo)))
    }

    withdrawn: Text = "Mar 1, 2027 · Withdrawn"
    expect lines_shown(bo.phone) == [withdrawn]
    _ = salon.tia.send(salon.enrolling(bo.id))
    expect lines_shown(bo.phone) == [withdrawn]

    wait(24h)
    win_for_glass(salon, bo)
    score: Text = "Glass 2, Diamond 0 · Glass is ahead so far"
    expect lines_shown(bo.phone)[1..] == [card_line(salon, 3), score, withdrawn, score]
    expect bo.phone.open_tab("/").count(css(".list a")) == 1
  })
}

test "an entry fits a phone, even with two names of 40 characters" with scenarios, test_tabs {
  set_time_limit(2m)  // Measuring takes a real browser.
  play(() => {
    plan = Plan {
      ..six_places,
      coat_a: "W".repeat(40),
      coat_b: "Mirror Finish Extra Long Wear Gel Effect",
    }

    salon = open_salon(plan)
    ann = enrolled(salon, "Ann")
    wait(24h)
    finish_coats(salon, ann, :perfect(1), :chipped(0))

    tab = ann.phone.open_tab("/")
    tab.resize(320, 640)
    expect not tab.overflows_horizontally(css("html"))
    button = tab.bounding_box(css(".list a"))
    expect button.x + button.width <= 320.0
    for line in 1..=3 {
      target = css(".list small:nth-of-type({line})")
      box = tab.bounding_box(target)
      expect box.x + box.width <= 320.0 and not box.overlaps(button)
      expect not tab.overflows_horizontally(target)
    }
  })
}
