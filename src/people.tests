import tasks
import test_tabs { BrowserTab, css }
import server/scenarios { TestClient, anonymous, checkpoint, start, wait }
import ./account
import ./helpers {
  Salon, accept_invitation, enrolled, finish, id_of, invited, is_offered, listed, mailed_code,
  new_client, open_salon, participants, signed_in, six_places,
}
import ./main { play }
import ./people
import ./reset
import ./roles { Role }
import ./roster

test "the owner invites a technician, demotes them, and disables them" with scenarios, test_tabs {
  play(() => {
    (office, since) = (signed_in("admin").open_tab("/account"), checkpoint())
    office.click("People")
    office.click("Invite someone")
    office.type("Their name", "ann")
    office.type("Their email", "ann@example.com")
    office.type("Their role", "technician")
    office.click("Invite")
    _ = mailed_code("ann@example.com", since)
    again = checkpoint()
    office.click("Change ann@example.com")
    office.click("Send a new link")

    ann = accept_invitation("ann", again)
    expect ann.send(Server.people.list()).size == 2
    office.click("Change ann@example.com")
    office.click("Make client")
    office.click("Change role")
    expect ann.send(Server.people.list()) fails e and e.kind is :forbidden
    office.click("Change ann@example.com")
    office.click("Disable")
    expect ann.send(Server.people.list()) fails e and e.kind is :signed_out
  })
}

test "staff can't give a role, or change their equals or the owner" with scenarios {
  play(() => {
    ((ann, _), _) = (invited("ann", :technician), invited("bo", :technician))
    inviting = Server.people.invite("cy", "cy@example.com", :technician)
    expect ann.send(inviting) fails e and e.kind is :forbidden
    for person in ann.send(Server.people.list()) {
      expect ann.send(Server.people.set_disabled(person.id, true)) fails e and e.kind is :forbidden
    }
  })
}

test "a technician is told that they aren't allowed to set any role" with scenarios {
  play(() => {
    (salon, ann) = (open_salon(), new_client("Ann"))
    inviting = Server.people.invite("Uma", "uma@example.com", :technician)
    for call in Role.all.map(role => Server.people.set_role(ann.id, role)) + [inviting] {
      expect salon.tia.send(call) fails e and e.message == "You aren't allowed to do that."
    }
  })
}

test "an owner can disable another, even the first, but not themselves" with scenarios {
  play(() => {
    ((ann, ann_id), first) = (invited("ann", :owner), signed_in("admin"))
    ann.send(Server.people.set_disabled(id_of(ann, "admin"), true))
    expect first.send(Server.people.list()) fails e and e.kind is :signed_out
    expect ann.send(Server.people.set_disabled(ann_id, true)) fails e and e.kind is :forbidden
  })
}

test "a client who is enabled again can sign in afresh, and be enrolled" with scenarios, test_tabs {
  play(() => {
    (salon, ann) = (open_salon(), new_client("Ann"))
    tab = salon.tia.open_tab("/people")
    tab.click("Change ann@example.com")
    tab.click("Disable")
    expect not is_offered(salon, ann.id)

    tab.click("Change ann@example.com")
    tab.click("Enable")
    expect ann.phone.send(Server.account.me()) fails e and e.kind is :signed_out
    expect signed_in("Ann").send(Server.account.me()).name == "Ann"
    expect is_offered(salon, ann.id) and salon.tia.send(salon.enrolling(ann.id)) == 1
  })
}

fn roles_listed(staff: TestClient) -> List<Text> {
  staff.send(Server.people.list()).map(it => "{it.email} {it.name} {it.role.name}").sorted()
}

test "a new ADMIN_EMAIL adds another owner, and one that has an account changes nothing"
    with scenarios {
  play(() => {
    _ = new_client("Ann")
    for address in ["olga@example.com", "ann@example.com"] {
      start(["ADMIN_EMAIL={address}"])
      expect roles_listed(signed_in("admin")) == [
        "admin@example.com Owner owner",
        "ann@example.com Ann client",
        "olga@example.com Owner owner",
      ]
    }
  })
}

test "a client can't be locked out while their report is open" with scenarios {
  play(() => {
    salon = open_salon()
    ann = enrolled(salon, "Ann")
    disabling = Server.people.set_disabled(ann.id, true)
    expect salon.owner.send(disabling) fails e and e.message.contains("open report")
    finish(ann, :perfect(0), :perfect(0))
    salon.owner.send(disabling)
  })
}

test "an enrollment can't cross with its client's being disabled or promoted" with scenarios {
  play(() => {
    (salon, ann) = (open_salon(), new_client("Ann"))
    rival = each(Server.people.set_disabled(ann.id, true), Server.people.set_role(ann.id, :owner))
    simulate(only: [], () => {
      replies = tasks.map_index(2, i => {
        if i == 0 {
          salon.tia.post_call(salon.enrolling(ann.id))
        } else {
          salon.owner.post_call(rival)
        }
      })

      expect replies.count(reply => reply.status() < 300) == 1
      expect replies.all(reply => reply.status() < 500)
      expect participants(salon).is_empty() == (replies[1].status() < 300)
    })
  })
}

test "an invitation isn't a way to remove or promote a client with an open report" with scenarios {
  play(() => {
    salon = open_salon()
    _ = salon.tia.send(salon.enrolling_newcomer("Bo", "bo@example.com"))
    expect salon.tia.send(Server.people.withdraw(id_of(salon.tia, "bo"))) fails e
      and e.message.contains("open report")
    expect salon.owner.send(Server.people.invite("Bo", "bo@example.com", :technician)) fails e
      and e.message.contains("can't be on the staff")
  })
}

// ## Sending a new link

// Invites Uma, and returns her id once her link has been mailed.
fn invite_uma(owner: TestClient, role: Role) -> Text {
  since = checkpoint()
  owner.send(Server.people.invite("Uma", "uma@example.com", role))
  _ = mailed_code("uma@example.com", since)
  id_of(owner, "Uma")
}

// Opens People, and goes offline so that it falls out of date.
fn offline_people(staff: TestClient) -> BrowserTab {
  tab = staff.open_tab("/people")
  tab.set_network(:offline)
  tab
}

// Chooses from Uma's menu five minutes later, and comes back online. Returns her mail since then.
fn choose_late(tab: BrowserTab, choice: Str) -> Int {
  wait(5m)
  since = checkpoint()
  tab.click("Change uma@example.com")
  tab.click(choice)
  wait(5s)
  tab.set_network(:ok)
  wait(30s)
  since.outgoing_calls("MAIL uma@example.com").size
}

test "a new link leaves the role and the name that another owner has given"
    with scenarios, test_tabs {
  play(() => {
    (owner, (olga, _)) = (signed_in("admin"), invited("Olga", :owner))
    (uma, tab) = (invite_uma(owner, :owner), offline_people(owner))
    olga.send(Server.people.set_role(uma, :client))
    olga.send(Server.people.invite("Uma Lee", "uma@example.com", :client))
    since = checkpoint()
    expect choose_late(tab, "Send a new link") == 1
    expect accept_invitation("uma", since).send(Server.account.me())
      == account.Me { name: "Uma Lee", is_staff: false, is_owner: false }
  })
}

test "a new link doesn't bring back an invitation that has been deleted" with scenarios, test_tabs {
  play(() => {
    (owner, (olga, _)) = (signed_in("admin"), invited("Olga", :owner))
    (uma, tab) = (invite_uma(owner, :owner), offline_people(owner))
    olga.send(Server.people.withdraw(uma))
    expect choose_late(tab, "Send a new link") == 0 and listed(olga, "Uma") is none
    expect tab.is_visible("That invitation has been deleted, so no link was sent.")
  })
}

test "someone who has accepted isn't sent a new link" with scenarios, test_tabs {
  play(() => {
    (owner, since) = (signed_in("admin"), checkpoint())
    (_, tab) = (invite_uma(owner, :owner), offline_people(owner))
    uma = accept_invitation("uma", since)
    expect choose_late(tab, "Send a new link") == 0
    expect tab.is_visible("They've already accepted their invitation, so no link was sent.")
    expect uma.send(Server.account.me()).is_owner
  })
}

test "a technician can't send a link to someone who has since been made one"
    with scenarios, test_tabs {
  play(() => {
    salon = open_salon()
    (uma, tab) = (invite_uma(salon.owner, :client), offline_people(salon.tia))
    salon.owner.send(Server.people.set_role(uma, :technician))
    expect choose_late(tab, "Send a new link") == 0
    expect listed(salon.owner, "Uma")?.role == :technician
    expect tab.has_text(css("#notices"), "You don't have")
  })
}

test "an owner can send any invitee a link, and a technician only a client" with scenarios {
  (is_by_owner, role, is_disabled) =
    (each(false, true), each(Role.client, Role.technician, Role.owner), each(false, true))
  play(() => {
    (salon, first) = (open_salon(), checkpoint())
    uma = invite_uma(salon.owner, role)
    old_code = mailed_code("uma@example.com", first)
    if is_disabled { salon.owner.send(Server.people.set_disabled(uma, true)) }

    (staff, since) = (if is_by_owner { salon.owner } else { salon.tia }, checkpoint())
    if not is_disabled and (is_by_owner or role is :client) {
      staff.send(Server.people.send_new_link(uma))
      expect anonymous().send(Server.reset.set_password(old_code, "a-password")) fails _
      _ = accept_invitation("uma", since)
    } else {
      expect staff.send(Server.people.send_new_link(uma)) fails e
        and e.kind is :forbidden | :invalid
      wait(1m)
      expect since.outgoing_calls("MAIL uma@example.com").is_empty()
    }
  })
}

type Meanwhile = is_given(Role) | is_disabled | is_deleted | is_invited_anew | accepts

// The choices are read from the menu, so this covers any that's added later.
test "however old the screen is, a role changes only by the choice that names it"
    with scenarios, test_tabs {
  set_time_limit(5m)
  shown_as = each(Role.client, Role.owner)
  meanwhile = each(
    Meanwhile.is_given(:client),
    Meanwhile.is_given(:technician),
    Meanwhile.is_disabled,
    Meanwhile.is_deleted,
    Meanwhile.is_invited_anew,
    Meanwhile.accepts,
  )

  play(() => {
    (owner, since) = (signed_in("admin"), checkpoint())
    (uma, tab) = (invite_uma(owner, shown_as), offline_people(owner))
    match meanwhile {
      :is_given(role) => owner.send(Server.people.set_role(uma, role))
      :is_disabled => owner.send(Server.people.set_disabled(uma, true))
      :is_deleted => owner.send(Server.people.withdraw(uma))
      :is_invited_anew => {
        owner.send(Server.people.withdraw(uma))
        _ = invite_uma(owner, :technician)
      }
      :accepts => _ = accept_invitation("uma", since)
    }

    before = listed(owner, "Uma")
    tab.click("Change uma@example.com")
    choices = tab.texts(test_tabs.role(:menuitem))
    choice = choices[each(0..choices.size)]
    tab.click(choice)
    asked_for = Role.all.first_where(role => choice == "Make {role.name}")
    if asked_for is not none { tab.click("Change role") }
    tab.set_network(:ok)
    wait(30s)

    // No choice is about an account that's gone, even if a new one has its address.
    var expected = before?.role
    if before?.id == uma {
      if asked_for is not none { expected = asked_for }
      if choice == "Delete the invitation" and meanwhile is not :accepts { expected = none }
    }

    expect listed(owner, "Uma")?.role == expected
  })
}

// ## The invitation of someone who has been enrolled

fn roster_lines(salon: Salon) -> List<Text> {
  participants(salon).map(it => "{it.turn} {it.name} {it.stage.name}")
}

test "inviting an enrolled newcomer's address mails a link, and leaves their name" with scenarios {
  play(() => {
    salon = open_salon(six_places)
    _ = salon.tia.send(salon.enrolling_newcomer("Ann", "ann@example.com"))
    wait(24h * 2)
    since = checkpoint()
    salon.tia.send(Server.people.invite("Zed", each("ann@example.com", "ANN@example.com"), :client))
    _ = accept_invitation("ann", since)
    expect roster_lines(salon) == ["1 Ann open"]
  })
}

test "an invitation with a final report can be disabled, but not deleted"
    with scenarios, test_tabs {
  play(() => {
    salon = open_salon(six_places)
    as_newcomer = salon.enrolling_newcomer("Ann", "ann@example.com")
    _ = salon.tia.send(as_newcomer)
    wait(24h * 23, jumps: 10)
    tab = salon.tia.open_tab("/people")
    tab.click("Change ann@example.com")
    tab.click("Delete the invitation")
    expect roster_lines(salon) == ["1 Ann final"]
    expect tab.has_text(css("#notices"), "They have a final report")

    expect salon.tia.send(as_newcomer) fails e and e.field == "email"
    expect salon.tia.send(salon.enrolling(id_of(salon.tia, "Ann"))) fails e
      and e.message == "Ann has already taken part in this trial."

    tab.click("Change ann@example.com")
    tab.click("Disable")
    expect listed(salon.tia, "Ann")?.is_disabled == true and roster_lines(salon) == ["1 Ann final"]
  })
}

test "after a mistyped address, the invitation is deleted and the roster keeps the name"
    with scenarios, test_tabs {
  play(() => {
    (salon, since) = (open_salon(six_places), checkpoint())
    _ = salon.tia.send(salon.enrolling_newcomer("Bo", "bo@exmaple.com"))
    code = mailed_code("bo@exmaple.com", since)
    salon.tia.send(Server.roster.withdraw(salon.trial, 1))
    tab = salon.tia.open_tab("/people")
    tab.click("Change bo@exmaple.com")
    tab.click("Delete the invitation")
    expect not tab.is_visible("bo@exmaple.com")
    expect anonymous().send(Server.reset.set_password(code, "a-password")) fails e
      and e.message.contains("has expired")

    _ = salon.tia.send(salon.enrolling_newcomer("Bo", "bo@example.com"))
    tab.visit("/trials/{salon.trial}?tab=clients")
    expect tab.texts(css("tbody :is(.row-link, .badge)"))
      == ["Bo", "Day 0 of 14", "Bo", "Withdrawn"]
    expect roster_lines(salon) == ["1 Bo withdrawn", "2 Bo open"]
  })
}

test "an invitee who was never enrolled can be renamed, and deleted" with scenarios {
  play(() => {
    tia = open_salon().tia
    for name in ["Di", "Dee"] {
      tia.send(Server.people.invite(name, "di@example.com", :client))
    }

    expect listed(tia, "Di")?.name == "Dee"
    tia.send(Server.people.withdraw(id_of(tia, "Di")))
    expect listed(tia, "Di") is none
  })
}

test "no spelling of an enrolled invitee's address makes a new client of it" with scenarios {
  play(() => {
    salon = open_salon()
    _ = salon.tia.send(salon.enrolling_newcomer("Ann", "ann@example.com"))
    salon.tia.send(Server.roster.withdraw(salon.trial, 1))
    for email in ["ann@example.com", "Ann@EXAMPLE.com", " ann@example.com", "ann@example.com\n"] {
      expect salon.tia.send(salon.enrolling_newcomer("Zed", email)) fails e and e.kind is :invalid
    }

    expect roster_lines(salon) == ["1 Ann withdrawn"]
  })
}
