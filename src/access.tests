import calls { Edit }
import server/access_test { Customer }
import server/scenarios { anonymous, wait }
import server/two_worlds
import ../share/plan { Plan }
import ./account
import ./helpers {
  Client, Salon, finish, invited, joined, new_client, open_salon, open_salon_alone, report, seen_by,
  signed_in, usual_plan,
}
import ./main { play }
import ./reports
import ./roster
import ./trials
import ./people

// This fails if a user can see or change what's another's, or use what's only for staff. It finds
// each export by itself. Whatever the app is meant to share is listed here.
test "each route keeps users apart" with scenarios {
  set_time_limit(5m)
  access_test.run(play, set_up_users, [
    :shared("/_calls/account/join"),
    :shared("/_calls/reset/*"),
  ])
}

// A client who has been through an earlier trial. two_worlds takes its arguments from the calls
// that have worked, so this makes each that it can't make up.
fn veteran(salon: Salon, name: Str) -> Client {
  client = new_client(name)
  var earlier = salon.with_new_trial()
  shorter = Edit.of(earlier.plan, Plan { ..earlier.plan, days: 7 })
  earlier.plan = salon.owner.send(Server.trials.change_plan(earlier.trial, shorter))
  _ = salon.tia.send(earlier.enrolling(client.id))
  client.phone.send(Server.reports.withdraw(seen_by(client)))
  _ = salon.tia.send(earlier.enrolling(client.id))
  finish(client, :chipped(0), :perfect(0))
  reply = client.phone.post_call(Server.account.change_password("a-password", "a-password"))
  Client { ..client, phone: client.phone.with_login(reply) }
}

// The test above lets a `:shared` route send anything. This one plays a scene twice, changing only
// a secret, and fails if any route then sends an outsider something different.
test "only staff can tell what a member's email address is" with scenarios {
  set_time_limit(5m)
  two_worlds.run(play, worlds => {
    salon = open_salon()
    (admin, bo) = (salon.owner, veteran(salon, "Bo").phone)
    _ = worlds.secretly_either(
      owner: admin,
      outsiders: [bo, anonymous()],
      () => admin.post_call(Server.people.invite("Ann", "ann@example.com", :client)),
      () => admin.post_call(Server.people.invite("Ann", "amy@example.com", :client)),
    )
  })
}

type Ending = carries_on | withdraws | finishes

// Ann is enrolled first in just one of the two worlds, so Bo has opposite coats in them.
test "nothing that a client reads or does depends on which coat is on which hand" with scenarios {
  set_time_limit(5m)
  (day, ending) = each(
    (0, Ending.carries_on),
    (3, Ending.withdraws),
    (6, Ending.finishes),
    (21, Ending.carries_on),
  )
  two_worlds.run(play, worlds => {
    salon = open_salon()
    (ann, bo) = (new_client("Ann"), veteran(salon, "Bo"))
    _ = worlds.secretly(
      owner: salon.tia,
      outsiders: [bo.phone, anonymous()],
      () => salon.tia.post_call(salon.enrolling(ann.id)),
    )

    _ = salon.tia.send(salon.enrolling(bo.id))
    wait(24h * day + 10h, jumps: 10)  // It's now evening, after any reminder.
    expect bo.phone.send(Server.reports.make_final(seen_by(bo))) fails _
    expect report(bo, :chipped(0), :perfect(day + 1)) fails _
    report(bo, :chipped(0), :unreported)
    match ending {
      :carries_on => {}
      :withdraws => bo.phone.send(Server.reports.withdraw(seen_by(bo)))
      :finishes => {
        // He may see his coats from now on, so he's signed out before he can ask.
        finish(bo, :chipped(0), :perfect(day))
        salon.tia.send(Server.people.set_disabled(bo.id, true))
      }
    }
  })
}

// Bo is still wearing his coats, and Cy has withdrawn.
test "a client who hasn't finished can't tell that their trial has been ended" with scenarios {
  set_time_limit(5m)
  two_worlds.run(play, worlds => {
    salon = open_salon()
    (bo, cy) = (veteran(salon, "Bo"), veteran(salon, "Cy"))
    for client in [bo, cy] { _ = salon.tia.send(salon.enrolling(client.id)) }
    cy.phone.send(Server.reports.withdraw(seen_by(cy)))
    _ = salon.tia.send(salon.enrolling_newcomer("Di", "di@example.com"))
    _ = worlds.secretly(
      owner: salon.owner,
      outsiders: [bo.phone, cy.phone, anonymous()],
      () => salon.owner.post_call(Server.trials.end(salon.trial)),
    )

    wait(24h * 3 + 10h, jumps: 10)
    report(bo, :chipped(0), :unreported)
    bo.phone.send(Server.reports.withdraw(seen_by(bo)))
  })
}

// Bo is on his second try, and Cy has withdrawn, so each has an earlier entry for this very trial.
test "a client who hasn't finished can't tell that another has" with scenarios {
  set_time_limit(5m)
  two_worlds.run(play, worlds => {
    salon = open_salon()
    (ann, bo, cy) = (new_client("Ann"), veteran(salon, "Bo"), veteran(salon, "Cy"))
    for client in [ann, bo, cy] { _ = salon.tia.send(salon.enrolling(client.id)) }
    for client in [bo, cy] { client.phone.send(Server.reports.withdraw(seen_by(client))) }
    _ = salon.tia.send(salon.enrolling(bo.id))
    wait(24h)
    report(ann, :chipped(0), :perfect(1))
    finishing = Server.reports.make_final(seen_by(ann))
    _ = worlds.secretly(
      owner: ann.phone,
      outsiders: [bo.phone, cy.phone, anonymous()],
      () => ann.phone.post_call(finishing),
    )

    bo.phone.send(Server.reports.withdraw(seen_by(bo)))
  })
}

// List what a lower role may use after `except`, so that a route that's added later is refused too.
const only_for_owners = """
  /_calls/people/* except /_calls/people/list /_calls/people/invite /_calls/people/withdraw
  /_calls/people/send_new_link /_calls/people/set_disabled
  /_calls/trials/*
  """

// This is called for each of two users, on one server. If the test can't make an export work, it
// prints a line to add here, and a release waits for that.
fn set_up_users(name: Str) -> Customer {
  (client, signed_out, admin) = (new_client(name), joined("old-{name}"), signed_in("admin"))
  expect signed_out.post("/_calls/sign_out", "").status() == 204
  ((clerk, _), (leaver, leaver_id)) =
    (invited("clerk-{name}", :technician), invited("left-{name}", :technician))

  (_, promoted_id) = invited("promoted-{name}")
  for role in [Role.technician, :owner] { admin.send(Server.people.set_role(promoted_id, role)) }

  // The client has finished one trial, and is on their second try at another.
  earlier = open_salon_alone(Plan { ..usual_plan, coat_a: "old-{name}" })
  current = earlier.with_new_trial(Plan { ..usual_plan, coat_a: "new-{name}" })
  _ = clerk.send(earlier.enrolling(client.id))
  finish(client, :chipped(0), :perfect(0))
  joining_new = current.enrolling(client.id)
  clerk.send(Server.roster.withdraw(current.trial, clerk.send(joining_new)))
  _ = clerk.send(joining_new)
  report(client, :perfect(0), :perfect(0))

  Customer {
    people: [client.phone],
    staff: [copy admin, copy clerk],  // They may see every user's data.
    staff_only: ["/_calls/enrolling/*", "/_calls/people/*", "/_calls/roster/*", "/_calls/trials/*"],
    refused: [(signed_out, "/_calls/account/me"), (clerk, only_for_owners)],
    leavers: [(leaver, admin.new_call(Server.people.set_disabled(leaver_id, true)))],
  }
}
