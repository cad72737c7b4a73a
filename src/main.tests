// Scenes run the real main on a simulated network, disk and clock.
import test_tabs { css, open_tab }
import server/scenarios { checkpoint }
import ./helpers { agreement, mailed_code, sign_in_by_form, warning_up_to }

// Starts the server with an owner and a mail relay, and runs a scene. stet eval only uses this as
// long as the scene is its one parameter.
pub fn play(scene: fn()) { play_with_files([], scene) }

// The same, on a disk that already has these files.
pub fn play_with_files(files: [(Str, [u8])], scene: fn()) {
  settings: [Str] = [
    "ADMIN_EMAIL=admin@example.com",
    "ADMIN_PASSWORD=a-password",
    "SMTP={scenarios.mail_relay_address("smtp")}",
    "MAIL_FROM=app@example.com",
    "SITE_URL=https://app.example",
  ]

  scenarios.run(main, settings: settings, files: files, scene)
}

test "README.md's example goes from signing in to seeing the coats" with scenarios, test_tabs {
  play(() => {
    (office, since) = (open_tab("/"), checkpoint())
    sign_in_by_form(office, "admin", "a-password")
    office.click("Set up a trial")
    office.type("First top coat", "Glass")
    office.type("Second top coat", "Diamond")
    for label in ["Start the trial", "Enroll a client", "New client"] { office.click(label) }
    office.type("Name", "Ann")
    office.type("Email", "ann@example.com")
    for label in ["Right hand", agreement, "Enroll and show the coats"] { office.click(label) }
    painted = office.texts(css(".coat-name"))
    expect painted.sorted() == ["Diamond", "Glass"]

    phone = open_tab("/reset#{mailed_code("ann@example.com", since)}", browser: "phone")
    phone.type("Password", "anns-long-password")
    for label in ["Set password", "Sign in with it"] { phone.click(label) }
    sign_in_by_form(phone, "ann", "anns-long-password")
    expect phone.texts(css("h1")) == ["Day 0 of 14"] and phone.count(css(".coat-name")) == 0
    for label in ["Left hand: It chipped", "Day 0, Today", "Right hand: Still perfect"] {
      phone.click(label)
    }

    phone.click("Finish and see the coats")
    expect phone.has_text(css("dialog"), warning_up_to(14))
    phone.click("Make it final")
    expect phone.texts(css("h1")) == ["Here's which was which"]
    expect phone.texts(css(".coat-name")) == painted

    office.click("Done")
    expect office.is_visible("1 final, 0 still wearing")
      and office.is_visible("0 of 40 places taken")
  })
}
