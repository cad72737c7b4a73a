// Trials that were saved before there were sizes.
import test_tabs { css }
import server/scenarios { wait }
import ./helpers {
  Salon, about_to_finish, enrolled, lines_shown, margins_shown, participants, signed_in,
  warning_up_to,
}
import ./home
import ./main { play_with_files }
import ./trials

// The last build without sizes wrote this store, in the first days of a scene. In Glass vs.
// Diamond, six clients have finished, each with Diamond chipped on day 0 and Glass perfect on
// day 2. Nobody is enrolled in Pearl vs. Opal.
const older_store: [u8] = embed "fixtures/before_sizes.store"

fn play_older(title: Str, scene: fn(Salon)) {
  play_with_files([("data/state.0", older_store)], () => {
    wait(24h * 5)
    owner = signed_in("admin")
    :staff(listed) = owner.send(Server.home.overview()) else panic("they're a client")
    trial = listed.first_where(it => it.plan.title() == title) else panic("it wasn't loaded")
    scene(Salon { trial: trial.id, plan: trial.plan, tia: owner, owner })
  })
}

test "an older trial reads as it did, with margins, and takes a seventh client"
    with scenarios, test_tabs {
  play_older("Glass vs. Diamond", salon => {
    tab = salon.owner.open_tab("/trials/{salon.trial}")
    for screen in [tab, signed_in("ann").open_tab("/results/{salon.trial}")] {
      expect screen.texts(css("#verdict h2")) == ["Glass is clearly ahead"]
      expect screen.has_text(css("#verdict"), "in about 3 of 100 trials")
      expect margins_shown(screen) == ["typically by at least 2 days", ""]
    }

    expect not tab.screen().contains("places") and tab.is_visible("Cut short")
    expect not tab.is_visible("End the trial")
    expect salon.owner.send(Server.trials.end(salon.trial)) fails e
      and e.message.contains("has no size")

    tab.click("Stop enrolling")
    tab.click("Resume enrolling")
    _ = enrolled(salon, "Gus")
    tab.visit("/")
    expect tab.is_visible("6 final, 1 still wearing") and tab.is_visible("Glass is clearly ahead")
    expect not tab.screen().contains("places")
  })
}

test "an older trial's clients are shown their coats and its score" with scenarios, test_tabs {
  set_time_limit(2m)
  play_older("Glass vs. Diamond", salon => {
    cards = participants(salon)
    expect cards.size == 6
    for card in cards {
      (left, right) = if card.coats.left is :a {
        ("Glass", "Diamond")
      } else {
        ("Diamond", "Glass")
      }

      expect lines_shown(signed_in(card.name))[1..] == [
        "Left hand: {left} · Right hand: {right}",
        "Glass 6, Diamond 0 · Glass is clearly ahead",
      ]
    }
  })
}

test "a client in an older trial is warned that their report would be cut short"
    with scenarios, test_tabs {
  play_older("Glass vs. Diamond", salon => {
    tab = about_to_finish(enrolled(salon, "Gus"), :perfect(0), :perfect(0))
    expect tab.has_text(css("dialog"), warning_up_to(14))
  })
}

test "changing an older trial that nobody is enrolled in asks for a size"
    with scenarios, test_tabs {
  play_older("Pearl vs. Opal", salon => {
    tab = salon.owner.open_tab("/trials/{salon.trial}/edit")
    expect tab.value("Number of places") == ""
    tab.type("Second top coat", "Jade")
    tab.click("Save")
    expect salon.owner.send(Server.trials.plan_to_edit(salon.trial)).coat_b == "Opal"

    tab.type("Number of places", "12")
    tab.click("Save")
    saved = salon.owner.send(Server.trials.plan_to_edit(salon.trial))
    expect saved.coat_b == "Jade" and saved.size == 12
  })
}
