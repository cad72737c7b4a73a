import test_tabs { css }
import server/scenarios { TestClient, anonymous }
import ./account { joined, signed_in }
import ./main { play }
import ./people { invited }
import ./home

pub const usual_plan = Plan { coat_a: "Glass", coat_b: "Diamond", zone: "UTC" }

// Sets up a trial, and returns its id.
pub fn new_trial(owner: TestClient, plan: Plan = usual_plan) -> Text {
  owner.send(Server.trials.set_up(plan))
}

test "only the owner sets up a trial" with scenarios {
  play(() => {
    setting_up = Server.trials.set_up(usual_plan)
    expect invited("tia", :technician).0.send(setting_up) fails e
      and e.message == "Only the salon's owner can do that."
    expect joined("ann").send(setting_up) fails e and e.kind is :forbidden
    expect anonymous().send(setting_up) fails e and e.kind is :signed_out
    expect signed_in("admin").send(Server.home.overview()) == :staff([])
  })
}

test "a trial needs two different coats and a real time zone" with scenarios {
  play(() => {
    owner = signed_in("admin")
    expect new_trial(owner, Plan { ..usual_plan, coat_b: " GLASS" }) fails e and e.field == "coat_b"
    expect new_trial(owner, Plan { ..usual_plan, zone: "Mars" }) fails e and e.field == "zone"
  })
}

// ## Through the page

test "the owner sets up a trial, and it's listed first" with scenarios, test_tabs {
  play(() => {
    owner = signed_in("admin")
    _ = new_trial(owner)
    tab = owner.open_tab("/")
    tab.click("Set up a trial")
    tab.type("First top coat", "Pearl")
    tab.type("Second top coat", "pearl")
    tab.type("Days to follow each client", "50")
    tab.click("Start the trial")
    expect tab.is_visible("Choose from 3 to 42 days.")
    tab.type("Days to follow each client", "10")
    tab.click("Start the trial")
    expect tab.is_visible("Give the two coats different names.")
    tab.type("Second top coat", "Glass")
    tab.click("Start the trial")
    tab.visit("/")
    expect tab.texts(css(".trials h2")) == ["Pearl vs. Glass", "Glass vs. Diamond"]
  })
}

test "a technician isn't offered a new trial" with scenarios, test_tabs {
  play(() => {
    tab = invited("tia", :technician).0.open_tab("/")
    expect tab.is_visible("No trials yet. When the owner sets one up, you can enroll clients here.")
    expect not tab.is_visible("Set up a trial")
  })
}
