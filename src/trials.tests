import test_tabs { css }
import server/scenarios { anonymous }
import ../share/plan { TrialSize }
import ./helpers {
  Salon, enrolled, finish, invited, joined, new_client, open_salon, open_salon_alone, signed_in,
  six_places, usual_plan,
}
import ./home
import ./main { play }
import ./roster

test "only the owner sets up a trial" with scenarios {
  play(() => {
    setting_up = Server.trials.set_up(usual_plan)
    expect invited("tia", :technician).0.send(setting_up) fails e
      and e.message == "Only the salon's owner can do that."
    expect joined("ann").send(setting_up) fails e and e.kind is :forbidden
    expect anonymous().send(setting_up) fails e and e.kind is :signed_out
    expect signed_in("admin").send(Server.home.overview()) == :staff([])
  })
}

// Each with the field that's at fault.
const unusable_plans: List<(Plan, Text)> = [
  (Plan { ..usual_plan, coat_b: " GLASS" }, "coat_b"),
  (Plan { ..usual_plan, size: none }, "size"),
  (Plan { ..usual_plan, zone: "Mars" }, "zone"),
]

test "a trial needs two different coats, a size and a real time zone" with scenarios {
  play(() => {
    owner = signed_in("admin")
    for (plan, field) in unusable_plans {
      expect owner.send(Server.trials.set_up(plan)) fails e and e.field == field
    }
  })
}

test "a trial can't be changed to two coats of one name, no size or an unknown zone"
    with scenarios {
  play(() => {
    Salon { owner, trial, .. } = open_salon()
    for (plan, field) in unusable_plans {
      expect owner.send(Server.trials.change_plan(trial, Edit.of(usual_plan, plan))) fails e
        and e.field == field
    }

    expect owner.send(Server.trials.plan_to_edit(trial)) == usual_plan
  })
}

test "a technician can't change, delete or stop a trial" with scenarios {
  play(() => {
    Salon { tia, trial, .. } = open_salon()
    change = Edit.of(usual_plan, Plan { ..usual_plan, days: 7 })
    expect tia.send(Server.trials.change_plan(trial, change)) fails e and e.kind is :forbidden
    expect tia.send(Server.trials.delete(trial)) fails e and e.kind is :forbidden
    expect tia.send(Server.trials.set_enrolling(trial, false)) fails e and e.kind is :forbidden
  })
}

test "once someone is enrolled, even the owner can't change or delete the trial" with scenarios {
  play(() => {
    salon = open_salon()
    _ = enrolled(salon, "Ann")
    swap = Edit.of(usual_plan, Plan { ..usual_plan, coat_a: "Diamond", coat_b: "Glass" })
    refusal = "A client has been enrolled, so this trial can't be changed or deleted."
    expect salon.owner.send(Server.trials.change_plan(salon.trial, swap)) fails e
      and e.message == refusal
    expect salon.owner.send(Server.trials.delete(salon.trial)) fails e and e.message == refusal
  })
}

// ## Through the page

test "the owner sets up a trial, and it's listed first" with scenarios, test_tabs {
  play(() => {
    tab = open_salon_alone().owner.open_tab("/")
    tab.click("Set up a trial")
    tab.type("First top coat", "Pearl")
    tab.type("Second top coat", "pearl")
    tab.type("Days to follow each client", "50")
    tab.click("Start the trial")
    expect tab.is_visible("Choose from 3 to 42 days.")
    tab.type("Days to follow each client", "10")
    tab.click("Start the trial")
    expect tab.is_visible("Give the two coats different names.")
    tab.type("Second top coat", "Glass")
    tab.click("Start the trial")
    tab.visit("/")
    expect tab.texts(css(".trials h2")) == ["Pearl vs. Glass", "Glass vs. Diamond"]
  })
}

test "a trial's size is an even number from 6 to 500" with scenarios, test_tabs {
  play(() => {
    owner = signed_in("admin")
    tab = owner.open_tab("/new-trial")
    tab.type("First top coat", "Glass")
    tab.type("Second top coat", "Diamond")
    for refused in ["4", "7", "502"] {
      tab.type("Number of places", refused)
      tab.click("Start the trial")
      expect tab.is_visible("Choose an even number from 6 to 500.")

      // The server refuses it too, if it's sent without the form.
      call = owner.new_call(Server.trials.set_up(usual_plan))
      expect owner.post(call.path, call.body.replace("40", refused)).status() == 400
    }

    size: TrialSize = each(6, 500)
    tab.type("Number of places", "{size}")
    tab.click("Start the trial")
    :staff(listed) = owner.send(Server.home.overview()) else panic("they're a client")
    expect listed.map(it => it.plan.size) == [some(size)]
  })
}

test "the form suggests 40 places, and says how many wins a coat would need"
    with scenarios, test_tabs {
  play(() => {
    tab = signed_in("admin").open_tab("/new-trial")
    expect tab.value("Number of places") == "40"
    expect tab.has_text(css("form"), "a coat would need 27 wins of 40.")
    for (size, needed) in [(6, 6), (20, 15)] {
      tab.type("Number of places", "{size}")
      expect tab.has_text(css("form"), "a coat would need {needed} wins of {size}.")
    }

    tab.type("Number of places", "7")
    expect not tab.has_text(css("form"), "would need")
  })
}

test "the size can be changed until someone is enrolled, even if they're then withdrawn"
    with scenarios, test_tabs {
  play(() => {
    var salon = open_salon(six_places)
    tab = salon.owner.open_tab("/trials/{salon.trial}/edit")
    expect tab.value("Number of places") == "6"
    tab.type("Number of places", "8")
    tab.click("Save")
    salon.plan = salon.owner.send(Server.trials.plan_to_edit(salon.trial))
    expect salon.plan.size == 8

    _ = enrolled(salon, "Ann")
    salon.tia.send(Server.roster.withdraw(salon.trial, 1))
    larger = Edit.of(salon.plan, Plan { ..salon.plan, size: 10 })
    expect salon.owner.send(Server.trials.change_plan(salon.trial, larger)) fails e
      and e.message == "A client has been enrolled, so this trial can't be changed or deleted."
  })
}

test "a technician isn't offered a new trial" with scenarios, test_tabs {
  play(() => {
    tab = invited("tia", :technician).0.open_tab("/")
    expect tab.is_visible("No trials yet. When the owner sets one up, you can enroll clients here.")
    expect not tab.is_visible("Set up a trial")
  })
}

test "a technician who opens the screen for changing a trial is told why they can't"
    with scenarios, test_tabs {
  play(() => {
    salon = open_salon()
    tab = salon.tia.open_tab("/trials/{salon.trial}/edit")
    expect tab.texts(css("h1")) == ["Only the salon's owner can do that."]
  })
}

test "the owner corrects a trial, and then deletes it" with scenarios, test_tabs {
  play(() => {
    salon = open_salon_alone()
    tab = salon.owner.open_tab("/trials/{salon.trial}")
    tab.click("Change")
    tab.type("Second top coat", "Pearl")
    tab.click("Save")
    expect tab.texts(css("h1")) == ["Glass vs. Pearl"]
    tab.click("Change")
    tab.click("Delete the trial")
    tab.click("Delete")
    expect tab.address() == "/" and tab.count(css(".trials li")) == 0
  })
}

test "stopping enrollment turns new clients away, and lets the rest finish"
    with scenarios, test_tabs {
  play(() => {
    salon = open_salon()
    (ann, bo) = (enrolled(salon, "Ann"), new_client("Bo"))
    tab = salon.owner.open_tab("/trials/{salon.trial}")
    expect not tab.is_visible("Change")
    tab.click("Stop enrolling")
    expect not tab.is_visible("Enroll a client")
    expect salon.tia.send(salon.enrolling(bo.id)) fails e
      and e.message == "The owner has stopped enrollment in this trial."
    finish(ann, :perfect(0), :perfect(0))

    tab.click("Resume enrolling")
    expect salon.tia.send(salon.enrolling(bo.id)) == 2
  })
}
