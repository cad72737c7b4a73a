import calls { Edit }
import tasks
import test_tabs { BrowserTab, css, role }
import server/scenarios { anonymous, checkpoint, kill, start }
import ./helpers {
  Salon, accept_invitation, agreement, email_of, enrolled, id_of, invited, is_offered, mailed_code,
  new_client, open_salon, open_salon_alone, participants, usual_plan,
}
import ./main { play }
import ./people
import ./roles { Role }
import ./roster
import ./trials

// Each technician's card has to be for the client whom they enrolled, and the coats have to
// alternate.
fn check_cards(salon: Salon, turns: [Turn], names: [Str], hands: [Hand]) {
  listed = participants(salon)
  expect listed.size == turns.size
  for i, turn in turns {
    card = salon.tia.send(Server.roster.card(salon.trial, turn)).participant
    expect card.name == names[i] and card.dominant == hands[i] and card == listed[turn - 1]
  }

  on_dominant = listed.map(it => if it.dominant is :left { it.coats.left } else { it.coats.right })
  for i in 1..on_dominant.size { expect on_dominant[i] != on_dominant[i - 1] }
}

test "simultaneous enrollments each get a turn of their own, and the coats alternate"
    with scenarios {
  play(() => {
    salon = open_salon()
    (names, hands) = (["Ann", "Bo", "Cy", "Di"], [Hand.left, :right, :right, :left])
    (staff, clients) = ([salon.tia, salon.owner], names.map(new_client))
    simulate(only: [], () => {
      turns = tasks.map_index(4, i => staff[i % 2].send(salon.enrolling(clients[i].id, hands[i])))
      expect turns.sorted() == [1, 2, 3, 4]
      check_cards(salon, turns, names, hands)
    })
  })
}

test "newcomers who are enrolled at once get alternating coats too" with scenarios {
  play(() => {
    salon = open_salon_alone()
    (names, hands) = (["Ann", "Bo", "Cy"], [Hand.right, :left, :right])
    simulate(only: [], () => {
      turns = tasks.map_index(3, i => {
        email: Text = "{names[i]}@example.com"
        salon.owner.send(salon.enrolling_newcomer(names[i], email, hands[i]))
      })

      check_cards(salon, turns, names, hands)
    })
  })
}

test "of two technicians who enroll the same client at once, one is refused" with scenarios {
  play(() => {
    (salon, ann) = (open_salon(), new_client("Ann"))
    (staff, trials) = ([salon.tia, salon.owner], [salon, salon.with_new_trial()])
    replies = tasks.map_index(2, i => staff[i].post_call(trials[i].enrolling(ann.id)))
    expect replies.count(reply => reply.status() == 200) == 1
    expect replies.count(reply => reply.contains("Ann is already enrolled")) == 1
  })
}

test "an enrollment takes one turn, even if the server crashes and it's sent again" with scenarios {
  play(() => {
    (salon, ann, bo) = (open_salon(), new_client("Ann"), new_client("Bo"))
    same_call = salon.tia.with_header("idempotency-key", "enroll-ann")
    _ = simulate(() => same_call.post_call(salon.enrolling(ann.id)))
    expect same_call.send(salon.enrolling(ann.id)) == 1
    kill()
    start([])
    expect salon.tia.send(salon.enrolling(bo.id)) == 2
  })
}

fn without_trial(salon: Salon) -> Salon { Salon { ..salon, trial: "no-trial" } }

test "only a willing client with a working account is enrolled, and only by staff" with scenarios {
  play(() => {
    (salon, ann, bo) = (open_salon(), new_client("Ann"), new_client("Bo"))
    intake = Intake { dominant: :left, has_agreed: false }
    unasked = Server.enrolling.enroll(salon.trial, Seen.of(usual_plan), ann.id, intake)
    expect salon.tia.send(unasked) fails e and e.field == "has_agreed"
    expect ann.phone.send(salon.enrolling(ann.id)) fails e and e.kind is :forbidden
    expect anonymous().send(salon.enrolling(ann.id)) fails e and e.kind is :signed_out
    expect salon.tia.send(without_trial(salon).enrolling(ann.id)) fails e and e.kind is :not_found
    expect salon.tia.send(salon.enrolling("nobody")) fails e and e.kind is :not_found
    expect salon.tia.send(salon.enrolling(invited("Uma", :technician).1)) fails e
      and e.message == "Uma is on the staff, and could see which coat is which."
    salon.tia.send(Server.people.set_disabled(bo.id, true))
    expect salon.tia.send(salon.enrolling(bo.id)) fails e and e.message.contains("disabled")

    // None of those refusals has used up a turn.
    expect salon.tia.send(salon.enrolling(ann.id)) == 1
  })
}

test "a client with an open report can't be made staff" with scenarios {
  play(() => {
    salon = open_salon()
    ann = enrolled(salon, "Ann")
    expect salon.owner.send(Server.people.set_role(ann.id, :technician)) fails e
      and e.message.contains("can't be on the staff")
  })
}

test "a newcomer who can't be enrolled isn't invited either" with scenarios {
  play(() => {
    (salon, _) = (open_salon(), new_client("Ann"))
    taken = salon.enrolling_newcomer("Ann", "ANN@example.com")
    expect salon.tia.send(taken) fails e and e.message == "That address already has an account."
    lost = without_trial(salon).enrolling_newcomer("Bo", "bo@example.com")
    expect salon.tia.send(lost) fails e and e.kind is :not_found
    expect salon.tia.send(Server.enrolling.desk(salon.trial)).candidates.map(it => it.name)
      == ["Ann"]
  })
}

// ## Former staff

const has_seen_it =
  "Tom has been on the staff since this trial was set up, and could work out which coat is which."

test "former staff are kept out of the trials that were set up before they left" with scenarios {
  play(() => {
    salon = open_salon()
    (_, tom) = invited("Tom", each(Role.technician, Role.owner))
    salon.owner.send(Server.people.set_role(tom, :client))
    second = salon.with_new_trial()

    // Making a client a client again isn't leaving the staff again.
    salon.owner.send(Server.people.set_role(tom, :client))
    kill()
    start([])
    expect not is_offered(salon, tom) and is_offered(second, tom)
    expect salon.tia.send(salon.enrolling(tom)) fails e and e.message == has_seen_it
    expect salon.tia.send(salon.enrolling_newcomer("Tom", "tom@example.com")) fails e
      and e.field == "email"
    expect salon.tia.send(salon.enrolling(new_client("Ann").id)) == 1
    expect salon.tia.send(second.enrolling(tom)) == 1
  })
}

test "it's the last time that they left that counts" with scenarios {
  play(() => {
    salon = open_salon()
    (_, tom) = invited("Tom", :technician)
    salon.owner.send(Server.people.set_role(tom, :client))
    second = salon.with_new_trial()
    for role in [Role.technician, :client] { salon.owner.send(Server.people.set_role(tom, role)) }
    for trial in [salon, second] {
      expect not is_offered(trial, tom)
      expect salon.tia.send(trial.enrolling(tom)) fails e and e.message == has_seen_it
    }
  })
}

test "an invitation to the staff only counts once it's accepted" with scenarios {
  play(() => {
    (salon, since) = (open_salon(), checkpoint())
    salon.owner.send(Server.people.invite("Uma", "uma@example.com", :technician))
    (uma, _) = (id_of(salon.owner, "Uma"), mailed_code("uma@example.com", since))
    salon.owner.send(
      each(
        Server.people.set_role(uma, :client),
        Server.people.invite("Uma", "uma@example.com", :client),
      )
    )

    scenarios.wait(1m)
    _ = accept_invitation("uma", since)
    expect is_offered(salon, uma) and salon.tia.send(salon.enrolling(uma)) == 1
  })
}

test "a technician who is being made a client can't slip into a trial" with scenarios {
  play(() => {
    (salon, (_, tom)) = (open_salon(), invited("Tom", :technician))
    simulate(only: [], () => {
      replies = tasks.map_index(2, i => {
        if i == 0 {
          salon.owner.post_call(Server.people.set_role(tom, :client))
        } else {
          salon.tia.post_call(salon.enrolling(tom))
        }
      })

      expect replies[0].status() == 200 and replies[1].contains("on the staff")
      expect participants(salon).is_empty()
    })
  })
}

// ## Through the page

test "a technician enrolls a new client once, though the reply is lost" with scenarios, test_tabs {
  play(() => {
    (salon, since) = (open_salon(), checkpoint())
    tab = salon.tia.open_tab("/trials/{salon.trial}")
    tab.click("Enroll a client")
    tab.type("Name", "Ann")
    tab.type("Email", "ann@example.com")
    tab.click("Left hand")
    tab.click(agreement)
    tab.set_network(:lost_reply(1))
    tab.click("Enroll and show the coats")
    scenarios.wait(45s)
    expect tab.address() == "/trials/{salon.trial}/clients/1"
    expect tab.has_text(css("#hand-left"), "Dominant")

    expect accept_invitation("ann", since).send(Server.account.me()).name == "Ann"
  })
}

test "a technician picks from the clients who can take part" with scenarios, test_tabs {
  play(() => {
    salon = open_salon()
    _ = (new_client("Cy"), enrolled(salon, "Ann"), new_client("Bo"))
    salon.owner.send(Server.people.set_role(invited("Tom", :technician).1, :client))
    tab = salon.tia.open_tab("/trials/{salon.trial}/enroll")
    tab.type("Client", "example")
    expect tab.texts(role(:option)) == ["Bo (bo@example.com)", "Cy (cy@example.com)"]
    tab.click("Cy (cy@example.com)")
    tab.click("Right hand")
    tab.click("Enroll and show the coats")
    expect tab.address().ends_with("/enroll")
    tab.click(agreement)
    tab.click("Enroll and show the coats")
    expect tab.texts(css("h1")) == ["Cy"] and tab.address().ends_with("/clients/2")
  })
}

test "the desk lists the first 50 clients who match, by name" with scenarios, test_tabs {
  set_time_limit(2m)
  play(() => {
    salon = open_salon()
    numbers = List.filled_by(60, i => (i + 1).zero_pad(2))
    for n in reverse numbers {
      salon.tia.send(Server.people.invite("Client {n}", "c{n}@example.com", :client))
    }

    labels = numbers.map(n => Text("Client {n} (c{n}@example.com)"))
    tab = salon.tia.open_tab("/trials/{salon.trial}/enroll")
    tab.type("Client", "Client")
    expect tab.texts(role(:option)) == labels[..50]
    tab.type("Client", "Client 60")
    expect tab.texts(role(:option)) == labels[59..]
  })
}

test "a client who agreed to 14 days isn't enrolled for 42" with scenarios, test_tabs {
  play(() => {
    salon = open_salon()
    tab = salon.tia.open_tab("/trials/{salon.trial}/enroll")
    tab.type("Name", "Ann")
    tab.type("Email", "ann@example.com")
    tab.click("Left hand")
    tab.click(agreement)

    // The owner changes the trial while the form is open, or while it's on its way.
    is_on_its_way = each(false, true)
    if is_on_its_way {
      tab.set_network(:lost_request(1))
      tab.click("Enroll and show the coats")
    }

    longer = Edit.of(usual_plan, Plan { ..usual_plan, days: 42 })
    _ = salon.owner.send(Server.trials.change_plan(salon.trial, longer))
    scenarios.wait(10s)
    if not is_on_its_way { tab.click("Enroll and show the coats") }
    expect participants(salon).is_empty()

    new_agreement = agreement.replace("14", "42")
    expect not tab.is_checked(new_agreement)
    tab.click(new_agreement)
    tab.click("Enroll and show the coats")

    // After a request that was lost, Stet stops one press that would send something else.
    if is_on_its_way {
      expect tab.has_text(css("form"), "Your earlier try may have been saved")
      scenarios.wait(1s)
      tab.click("Enroll and show the coats")
    }

    expect tab.texts(css(".badge")) == ["Day 0 of 42"]
  })
}

// ## Whose answers are in the form

fn open_desk(salon: Salon) -> BrowserTab {
  _ = (new_client("Ann"), new_client("Bo"))
  salon.tia.open_tab("/trials/{salon.trial}/enroll")
}

fn option_for(name: Str) -> Text { "{name} ({email_of(name)})" }

fn pick(tab: BrowserTab, name: Str) {
  tab.type("Client", name)
  tab.click(option_for(name))
}

fn answer(tab: BrowserTab, hand: Hand) {
  tab.click(hand.label)
  tab.click(agreement)
}

// The hand that's chosen, and whether the agreement is ticked.
fn answers_in(tab: BrowserTab) -> (Hand?, Bool) {
  (Hand.all.first_where(hand => tab.is_checked(hand.label)), tab.is_checked(agreement))
}

test "one client's hand and agreement don't enroll the next" with scenarios, test_tabs {
  play(() => {
    salon = open_salon()
    tab = open_desk(salon)
    pick(tab, "Ann")
    answer(tab, :left)
    pick(tab, "Bo")
    expect answers_in(tab) == (none, false)
    tab.click("Enroll and show the coats")
    expect participants(salon).is_empty()

    answer(tab, :right)
    tab.click("Enroll and show the coats")
    expect participants(salon).map(it => (it.turn, it.name, it.dominant)) == [(1, "Bo", :right)]
  })
}

test "switching to a new client clears the answers, and correcting their name doesn't"
    with scenarios, test_tabs {
  play(() => {
    salon = open_salon()
    tab = open_desk(salon)
    answer(tab, :left)
    pick(tab, "Ann")
    expect answers_in(tab) == (:left, true)
    tab.click("New client")
    expect answers_in(tab) == (none, false)

    tab.type("Name", "Cy")
    tab.type("Email", "cy@example.com")
    answer(tab, :left)
    tab.type("Name", "Cyd")
    tab.type("Email", "cyd@example.com")
    tab.click("Enroll and show the coats")
    expect participants(salon).map(it => (it.name, it.dominant)) == [("Cyd", :left)]
  })
}

type Regular = ann | bo
type Way = click | arrows | whole_label | lowercase_label

type DeskStep =
  | pick(Regular, Way)
  | search(Regular?)  // A few letters, or none, which pick nobody.
  | press_kind(is_new: Bool)
  | correct_newcomer
  | answer(Hand)

type DeskSteps = List<DeskStep> where it.size <= 12

// After each step, the form has to hold just the answers that were given for whoever is in it.
fn check_desk(steps: [DeskStep]) {
  play(() => {
    tab = open_desk(open_salon())
    var is_new = false, picked: Regular? = none, answered: Hand? = none
    for i, step in steps {
      match step {
        :pick(who, way) if not is_new => {
          name = if who is :ann { "Ann" } else { "Bo" }
          tab.type("Client", name)
          match way {
            :click => tab.click(option_for(name))
            :arrows => for key in ["down", "enter"] { tab.press(key) }
            :whole_label => tab.type("Client", option_for(name))
            :lowercase_label => tab.type("Client", option_for(name).lower_ascii())
          }

          if picked is not none and picked != who { answered = none }
          picked = who
        }
        :search(who) if not is_new => tab.type("Client", who?.name else "")
        :press_kind(wanted) => {
          tab.click(if wanted { "New client" } else { "Has an account" })
          if wanted != is_new { (is_new, picked, answered) = (wanted, none, none) }
        }
        :correct_newcomer if is_new => {
          tab.type("Name", "Cy {i}")
          tab.type("Email", "cy{i}@example.com")
        }
        :answer(hand) => {
          tab.focus(hand.label)  // This closes the list of clients, which would cover it.
          tab.click(hand.label)
          if answered is none { tab.click(agreement) }
          answered = hand
        }
        else => {}
      }

      expect answers_in(tab) == (answered, answered is not none)
    }
  })
}

test "the form only ever holds the answers of the client who is in it" (steps: DeskSteps)
    with scenarios, test_tabs {
  set_time_limit(2m)
  check_desk([DeskStep.answer(:left), :pick(:ann, :click)] + steps)
}

test "it makes no difference how a client is picked, or what was searched for in between"
    with scenarios, test_tabs {
  set_time_limit(2m)
  way = each(Way.all)
  check_desk([
    :answer(:left),
    :pick(:ann, way),
    :search(:bo),
    :press_kind(false),
    :pick(:ann, way),
    :search(none),
    :pick(:bo, way),
    :answer(:right),
    :pick(:ann, way),
    :answer(:right),
    :press_kind(true),
    :answer(:left),
    :press_kind(true),
    :correct_newcomer,
    :press_kind(false),
    :answer(:left),
    :pick(:bo, way),
  ])
}

test "Escape changes the client too, when it takes back a label that was typed"
    with scenarios, test_tabs {
  play(() => {
    tab = open_desk(open_salon())
    pick(tab, "Ann")
    tab.type("Client", option_for("Bo"))
    for _ in 0..2 { tab.press("escape") }
    expect tab.value("Client") == option_for("Ann")
    answer(tab, :left)
    pick(tab, "Bo")
    expect answers_in(tab) == (none, false)
  })
}

type Detour = reloads | goes_back | follows_links

// Stet puts a form's entries back by itself, and mustn't bring back the answers without the client.
test "answers that the page has kept aren't taken for another client's" with scenarios, test_tabs {
  set_time_limit(2m)
  (first, detour) = (each("Ann", "Bo then Ann", "a newcomer"), each(Detour.all))
  play(() => {
    tab = open_desk(open_salon())
    if first == "Bo then Ann" { pick(tab, "Bo") }
    if first == "a newcomer" {
      tab.click("New client")
      tab.type("Name", "Cy")
    } else {
      pick(tab, "Ann")
    }

    answer(tab, :left)
    if detour is :reloads { tab.reload() } else { tab.click("Glass vs. Diamond") }
    if detour is :goes_back { tab.back() }
    if detour is :follows_links { tab.click("Enroll a client") }
    pick(tab, "Bo")
    expect answers_in(tab) == (none, false)
  })
}

test "a reload brings back no answers once the form has had another client"
    with scenarios, test_tabs {
  play(() => {
    tab = open_desk(open_salon())
    tab.click("New client")
    tab.type("Name", "Cy")
    tab.type("Email", "cy@example.com")
    answer(tab, :left)
    tab.click("Has an account")
    answer(tab, :left)
    tab.reload()
    expect answers_in(tab) == (none, false)
  })
}
