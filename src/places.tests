// Who holds a trial's places, and what happens when they're all taken.
import tasks
import test_tabs { css }
import server/scenarios { checkpoint, wait }
import ./helpers {
  Salon, agreement, enroll_first, enrolled, finish, invited, new_client, open_salon, participants,
  places_shown, seen_by, six_places,
}
import ./main { play }
import ./people
import ./reports
import ./trials

const is_full = "This trial is full, since all 6 of its places are taken."

fn everywhere(text: Text) -> List<Text> { List.filled(3, text) }

test "of two newcomers who are enrolled at once, one gets the last place" with scenarios {
  set_time_limit(2m)
  play(() => {
    salon = open_salon(six_places)
    (clients, staff) = (enroll_first(salon, 5), [salon.tia, invited("Uma", :technician).0])
    emails = ["yan@example.com", "zoe@example.com"]
    both = emails.map(email => salon.enrolling_newcomer("New", email))
    since = checkpoint()
    simulate(only: [], () => {
      replies = tasks.map_index(2, i => staff[i].post_call(both[i]))
      refused = replies.find_where(reply => reply.contains(is_full)) else panic("both got in")
      expect replies[1 - refused].status() == 200 and participants(salon).last()?.turn == 6

      wait(1m)
      accounts = salon.owner.send(Server.people.list()).map(it => it.email)
      for i, email in emails {
        expect accounts.has(email) == (i != refused)
        expect since.outgoing_calls("MAIL {email}").is_empty() == (i == refused)
      }

      clients[1].phone.send(Server.reports.withdraw(seen_by(clients[1])))
      expect salon.tia.send(both[refused]) == 7
      on_dominant = participants(salon).map(it => it.coats.on(it.dominant))
      expect on_dominant[6] == on_dominant[0] and on_dominant[6] != on_dominant[5]
    })
  })
}

test "a final report that was cut short frees its place, but not for its own client"
    with scenarios, test_tabs {
  play(() => {
    salon = open_salon(six_places)
    [ann, bo, _, di, ed, flo] = enroll_first(salon, 6) else panic("six were enrolled")
    finish(ann, :perfect(0), :perfect(0))
    wait(24h * 14)
    finish(bo, :chipped(8), :perfect(8))
    finish(di, :perfect(14), :perfect(14))
    finish(ed, :chipped(6), :chipped(6))
    finish(flo, :chipped(14), :perfect(14))

    wait(24h * 7)
    expect places_shown(salon) == everywhere("4 of 6 places taken")
    earlier = salon.tia.open_tab("/trials/{salon.trial}")
    expect earlier.texts(css(".stats dd"))[..4] == ["5", "5", "0 of 0", "2"]
    earlier.close()

    wait(24h)
    expect places_shown(salon) == everywhere("3 of 6 places taken")
    tab = salon.tia.open_tab("/trials/{salon.trial}")
    expect tab.texts(css(".stats dt"))[3] == "Cut short"
    expect tab.texts(css(".stats dd"))[..4] == ["6", "6", "0 of 0", "3"]
    expect tab.is_visible("No wins yet") and tab.is_visible("No winner (6)")

    expect salon.tia.send(salon.enrolling(ann.id)) fails e
      and e.message == "Ann has already taken part in this trial."
    for name in ["Gus", "Hal", "Ivy"] { _ = enrolled(salon, name) }
    expect salon.tia.send(salon.enrolling(new_client("Jo").id)) fails e and e.message == is_full
  })
}

test "a full trial offers no enrollment, and a freed place waits for a pause to end"
    with scenarios, test_tabs {
  play(() => {
    salon = open_salon(six_places)
    (clients, gus) = (enroll_first(salon, 6), new_client("Gus"))
    adding_gus = salon.enrolling(gus.id)
    expect salon.tia.send(adding_gus) fails e and e.message == is_full
    expect places_shown(salon) == everywhere("6 of 6 places taken")

    tab = salon.tia.open_tab("/")
    expect tab.is_visible("Full") and not tab.screen().contains("Enroll a client")
    tab.click("Glass vs. Diamond")
    expect not tab.is_visible("Enroll a client")
    tab.visit("/trials/{salon.trial}/enroll")
    expect tab.is_visible(is_full) and tab.count(css("form")) == 0

    salon.owner.send(Server.trials.set_enrolling(salon.trial, false))
    clients[0].phone.send(Server.reports.withdraw(seen_by(clients[0])))
    expect salon.tia.send(adding_gus) fails e and e.message.contains("stopped enrollment")
    salon.owner.send(Server.trials.set_enrolling(salon.trial, true))
    expect salon.tia.send(adding_gus) == 7
  })
}

// The list's badge, the line under the trial's title, and what the desk says in place of its form.
fn closure_shown(salon: Salon) -> List<Text> {
  tab = salon.tia.open_tab("/")
  var shown = tab.texts(css(".badge"))
  tab.visit("/trials/{salon.trial}")
  shown.append(tab.texts(css("hgroup h1 + p")))
  tab.visit("/trials/{salon.trial}/enroll")
  shown.append(tab.texts(css(".empty")))
  tab.close()
  shown
}

test "staff are told that a trial is ended, or else stopped, or else full"
    with scenarios, test_tabs {
  play(() => {
    salon = open_salon(six_places)
    _ = enroll_first(salon, 6)
    line: Text = "14 days for each client · 6 still wearing"
    expect closure_shown(salon) == ["Full", line, is_full]

    salon.owner.send(Server.trials.set_enrolling(salon.trial, false))
    expect closure_shown(salon) == [
      "Not enrolling",
      "{line} · Not enrolling",
      "The owner has stopped enrollment in this trial.",
    ]

    salon.owner.send(Server.trials.end(salon.trial))
    expect closure_shown(salon) == ["Ended", "{line} · Ended", "The owner has ended this trial."]
  })
}

// The desk puts its form away as the trial fills, which may be before the reply has come.
test "the technician who fills the last place is still shown the coats" with scenarios, test_tabs {
  play(() => {
    salon = open_salon(six_places)
    _ = enroll_first(salon, 5)
    tab = salon.tia.open_tab("/trials/{salon.trial}/enroll")
    tab.type("Name", "Flo")
    tab.type("Email", "flo@example.com")
    tab.click("Left hand")
    tab.click(agreement)
    tab.set_network(each(:ok, :lost_reply(1), :lost_reply(3)))
    tab.click("Enroll and show the coats")
    wait(45s)
    expect tab.address() == "/trials/{salon.trial}/clients/6"
  })
}
