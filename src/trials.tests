import test_tabs { css }
import server/scenarios { TestClient, anonymous }
import ./account { joined, signed_in }
import ./main { play }
import ./people { invited }

pub const usual_plan = Plan { coat_a: "Glass", coat_b: "Diamond", zone: "UTC" }

// Sets up a trial, and returns its id.
pub fn new_trial(owner: TestClient, plan: Plan = usual_plan) -> Text {
  owner.send(Server.trials.set_up(plan))
}

test "only the owner sets up a trial" with scenarios {
  play(() => {
    setting_up = Server.trials.set_up(usual_plan)
    expect invited("tia", :technician).0.send(setting_up) fails e
      and e.message == "Only the salon's owner can do that."
    expect joined("ann").send(setting_up) fails e and e.kind is :forbidden
    expect anonymous().send(setting_up) fails e and e.kind is :signed_out
    expect signed_in("admin").send(Server.trials.list()).is_empty()
  })
}

test "a trial needs two different coats and a real time zone" with scenarios {
  play(() => {
    owner = signed_in("admin")
    expect new_trial(owner, Plan { ..usual_plan, coat_b: " GLASS" }) fails e and e.field == "coat_b"
    expect new_trial(owner, Plan { ..usual_plan, zone: "Mars" }) fails e and e.field == "zone"
  })
}

test "trials are listed newest first" with scenarios, test_tabs {
  play(() => {
    owner = signed_in("admin")
    _ = new_trial(owner)
    _ = new_trial(owner, Plan { ..usual_plan, coat_b: "Pearl" })
    expect owner.open_tab("/trials").texts(css("li")) == ["Glass vs. Pearl", "Glass vs. Diamond"]
  })
}
