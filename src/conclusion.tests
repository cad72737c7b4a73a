// How a trial comes to be over, and what it says then.
import tasks
import test_tabs { BrowserTab, css }
import server/scenarios { checkpoint, kill, start, wait }
import ../share/plan { Plan }
import ./helpers {
  Client, Salon, enroll_first, finish_coats, invited, margins_shown, new_client, open_salon,
  participants, places_shown, report_coats, seen_by, six_places, told, usual_plan, win_for_glass,
}
import ./main { play }
import ./people
import ./reports
import ./roster
import ./trials

const eight_places = Plan { ..usual_plan, size: 8 }

// Returns the headline, the words under it and the margins, which staff and each of these clients
// have to be shown alike.
fn verdict_shown(salon: Salon, finished: [Client]) -> (Text, Text, List<Text>) {
  shown = read_and_close(salon.tia.open_tab("/trials/{salon.trial}"))
  for client in finished {
    expect read_and_close(client.phone.open_tab("/results/{salon.trial}")) == shown
  }

  list = salon.tia.open_tab("/")
  expect list.is_visible(shown.0)
  list.close()
  shown
}

fn read_and_close(tab: BrowserTab) -> (Text, Text, List<Text>) {
  [headline, words] = tab.texts(css("#verdict > *")) else panic("there's no verdict")
  margins = margins_shown(tab)
  tab.close()
  (headline, words, margins)
}

fn check_is_refused(salon: Salon, latecomer: Client, reason: Str) {
  adding = salon.enrolling(latecomer.id)
  expect salon.tia.send(adding) fails e and e.message == reason
  for is_enrolling in [true, false] {
    expect salon.owner.send(Server.trials.set_enrolling(salon.trial, is_enrolling)) fails e
      and e.message == reason
  }

  expect salon.owner.send(Server.trials.end(salon.trial)) fails e and e.message == reason
  tab = salon.owner.open_tab("/trials/{salon.trial}")
  expect tab.count(css("main > header :is(a, button)")) == 0
  tab.visit("/trials/{salon.trial}/enroll")
  expect tab.is_visible(reason) and tab.count(css("form")) == 0
  tab.close()
}

test "a trial concludes as its last deadline passes, though the server was down"
    with scenarios, test_tabs {
  set_time_limit(2m)
  play(() => {
    (salon, since, _) = (open_salon(six_places), checkpoint(), invited("Olga", :owner))
    salon.owner.send(Server.people.set_disabled(invited("Pam", :owner).1, true))
    clients = enroll_first(salon, 6)
    wait(24h * 9)
    for i, (diamond, glass) in [(2, 3), (4, 6), (5, 8), (3, 8), (1, 7)] {
      finish_coats(salon, clients[i], :chipped(glass), :chipped(diamond))
    }

    report_coats(salon, clients[5], :chipped(9), :chipped(2))
    expect verdict_shown(salon, clients[..5]).0 == "Glass is ahead so far" and told(since) == []

    kill()
    wait(24h * 14)
    start([])
    expect told(since) == ["admin", "olga"]
    (headline, words, margins) = verdict_shown(salon, clients)
    expect headline == "Glass lasts longer" and words.ends_with("in about 3 of 100 trials.")
    expect margins == ["typically by 3 days", ""]
    expect places_shown(salon).is_empty()

    kill()
    start([])
    expect told(since) == ["admin", "olga"]
    expect salon.tia.open_tab("/").has_text(css("#finished"), "Glass lasts longer")
  })
}

test "a trial that's over is listed under Finished, below even an older one that's running"
    with scenarios, test_tabs {
  play(() => {
    salon = open_salon().with_new_trial(Plan { ..six_places, coat_b: "Pearl" })
    clients = enroll_first(salon, 6)
    tab = salon.tia.open_tab("/")
    expect tab.texts(css("main h2")) == ["Glass vs. Pearl", "Glass vs. Diamond"]

    for client in clients { finish_coats(salon, client, :chipped(0), :chipped(0)) }
    tab.reload()
    expect tab.texts(css("main h2")) == ["Glass vs. Diamond", "Finished", "Glass vs. Pearl"]
    expect tab.has_text(css("#finished"), "No clear difference")
  })
}

test "a lead that looks clear along the way can end in no clear difference"
    with scenarios, test_tabs {
  set_time_limit(2m)
  play(() => {
    salon = open_salon(eight_places)
    clients = enroll_first(salon, 8)
    wait(24h)
    for client in clients[..7] { win_for_glass(salon, client) }
    (so_far, early_words, _) = verdict_shown(salon, clients[..7])
    expect so_far == "Glass is ahead so far" and not early_words.contains("equally good")

    finish_coats(salon, clients[7], :chipped(0), :perfect(1))
    (headline, words, _) = verdict_shown(salon, clients)
    expect headline == "No clear difference" and words.contains("in about 7 of 100 trials")
    expect words.ends_with("doesn't show that the coats are equal.")
    check_is_refused(salon, new_client("Ivy"), "This trial is over.")
  })
}

// ## Ending early

test "the owner ends a trial, which has a verdict only if its open reports fill it"
    with scenarios, test_tabs {
  set_time_limit(2m)
  play(() => {
    (salon, ivy) = (open_salon(eight_places), new_client("Ivy"))
    clients = enroll_first(salon, each(7, 8))
    wait(24h)
    for client in clients[..6] { win_for_glass(salon, client) }
    expect salon.tia.send(Server.trials.end(salon.trial)) fails e and e.kind is :forbidden
    desk = salon.tia.open_tab("/trials/{salon.trial}")
    expect not desk.is_visible("End the trial")

    since = checkpoint()
    gus = clients[6].phone.open_tab("/")
    (his_screen, roster_before) = (gus.screen(), participants(salon))
    office = salon.owner.open_tab("/trials/{salon.trial}")
    office.click("End the trial")
    expect office.has_text(css("dialog"), "This is permanent.")
    office.click("End it for good")
    expect office.has_text(css("hgroup"), "still wearing · Ended")
    check_is_refused(salon, ivy, "The owner has ended this trial.")

    gus.reload()
    expect gus.screen() == his_screen and participants(salon) == roster_before
    expect verdict_shown(salon, clients[..6]).0 == "Glass is ahead so far"
    expect places_shown(salon) == List.filled(3, Text("{clients.size} of 8 places taken"))

    // An open tab would keep asking for changes, for days.
    for tab in [desk, gus, office] { tab.close() }
    wait(24h * 3)
    expect scenarios.last_as_reply(since.outgoing_calls("MAIL gus@example.com"))
      .contains("It's day 3 of 14.")

    expect told(since) == []
    for client in clients[6..] { win_for_glass(salon, client) }
    expect told(since) == ["admin"]
    (headline, words, _) = verdict_shown(salon, clients)
    if clients.size == 7 {
      expect headline == "Ended early, with no verdict" and not words.contains("equally good")
    } else {
      expect headline == "Glass lasts longer"
    }

    expect salon.owner.open_tab("/").texts(css("#finished .wins"))
      == ["{clients.size} wins", "0 wins"]
    expect places_shown(salon).is_empty()
    check_is_refused(salon, ivy, "This trial is over.")
  })
}

test "a trial can be ended once anyone has been enrolled, if the owner confirms it"
    with scenarios, test_tabs {
  play(() => {
    salon = open_salon()
    tab = salon.owner.open_tab("/trials/{salon.trial}")
    expect not tab.is_visible("End the trial")
    expect salon.owner.send(Server.trials.end(salon.trial)) fails e
      and e.message.starts_with("Nobody has been enrolled")

    ann = copy enroll_first(salon, 1)[0]
    ann.phone.send(Server.reports.withdraw(seen_by(ann)))
    tab.reload()
    tab.click("Stop enrolling")
    tab.click("End the trial")
    tab.click("Cancel")
    expect tab.is_visible("Resume enrolling")
    tab.click("End the trial")
    tab.click("End it for good")
    expect tab.is_visible("Ended early, with no verdict")
  })
}

test "once a trial has been ended, staff aren't told that they can enroll a withdrawn client again"
    with scenarios, test_tabs {
  play(() => {
    (salon, is_ended) = (open_salon(), each(false, true))
    _ = enroll_first(salon, 1)
    if is_ended { salon.owner.send(Server.trials.end(salon.trial)) }
    tab = salon.tia.open_tab("/trials/{salon.trial}/clients/1")
    tab.click("Withdraw this client")
    expect tab.has_text(css("dialog"), "you can enroll them again") == not is_ended
    expect tab.has_text(css("dialog"), "it will have no verdict") == is_ended
  })
}

const warning =
  "This trial has been ended, so their place can't be filled and it will have no verdict."

// Five of six clients have finished with wins for Glass. Returns Flo, whose report is blank on day
// 9, and a technician's tab with her card.
fn waiting_for_flo(salon: Salon) -> (Client, BrowserTab) {
  clients = enroll_first(salon, 6)
  wait(24h * 9, jumps: 10)
  for client in clients[..5] { win_for_glass(salon, client) }
  (clients[5], salon.tia.open_tab("/trials/{salon.trial}/clients/6"))
}

test "a technician is asked again if the trial is ended before their withdrawal arrives"
    with scenarios, test_tabs {
  set_time_limit(2m)
  (is_on_its_way, confirms) = (each(false, true), each(false, true))
  play(() => {
    salon = open_salon(six_places)
    (flo, tab) = waiting_for_flo(salon)
    tab.click("Withdraw this client")
    if is_on_its_way {
      tab.set_network(:late_request(5s))
      tab.click("Withdraw")
    }

    salon.owner.send(Server.trials.end(salon.trial))
    wait(1m)
    if not is_on_its_way { tab.click("Withdraw") }
    expect participants(salon)[5].stage is :open and tab.has_text(css("dialog"), warning)

    if confirms {
      tab.click("Withdraw")
      expect tab.texts(css(".badge")) == ["Withdrawn"]
      expect verdict_shown(salon, []).0 == "Ended early, with no verdict"
    } else {
      tab.click("Cancel")
      win_for_glass(salon, flo)
      expect verdict_shown(salon, []).0 == "Glass lasts longer"
    }
  })
}

test "one confirmation is enough if it had the warning, or enrollment is only stopped"
    with scenarios, test_tabs {
  is_ended = each(false, true)
  play(() => {
    salon = open_salon(six_places)
    (_, tab) = waiting_for_flo(salon)
    if is_ended { salon.owner.send(Server.trials.end(salon.trial)) }
    tab.reload()
    tab.click("Withdraw this client")
    tab.set_network(:late_request(5s))
    tab.click("Withdraw")
    if not is_ended {
      salon.owner.send(Server.trials.set_enrolling(salon.trial, false))
    }

    wait(1m)
    expect tab.texts(css(".badge")) == ["Withdrawn"] and tab.count(css("dialog")) == 0
  })
}

test "an enrollment and the trial's ending can't cross" with scenarios {
  play(() => {
    (salon, bo) = (open_salon(eight_places), new_client("Bo"))
    finish_coats(salon, enroll_first(salon, 1)[0], :chipped(0), :chipped(0))
    simulate(only: [], () => {
      replies = tasks.map_index(2, i => {
        if i == 0 {
          salon.owner.post_call(Server.trials.end(salon.trial))
        } else {
          salon.tia.post_call(salon.enrolling(bo.id))
        }
      })

      is_enrolled = replies[1].status() == 200
      expect replies[0].status() == 200 and (is_enrolled or replies[1].contains("is over"))
      expect salon.tia.send(Server.roster.of_trial(salon.trial)).progress.standing()
        == if is_enrolled { :running } else { :ended_early }
    })
  })
}

test "a technician who has left the card is still told why nobody was withdrawn"
    with scenarios, test_tabs {
  play(() => {
    salon = open_salon()
    _ = enroll_first(salon, 1)
    tab = salon.tia.open_tab("/trials/{salon.trial}/clients/1")
    tab.click("Withdraw this client")
    tab.set_network(:late_request(5s))
    tab.click("Withdraw")
    tab.click("Done")
    salon.owner.send(Server.trials.end(salon.trial))
    wait(10s)
    expect participants(salon)[0].stage is :open
    expect tab.has_text(css("#notices"), "has been ended and would then have no verdict")
  })
}
