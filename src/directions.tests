// Names that are written from right to left. A test can't ask a browser where a letter is drawn, so
// these work that out from the page's text.
import calls { Edit }
import test_tabs { BrowserTab, css, open_tab, role }
import server/scenarios { TestClient, wait }
import ../share/plan { Plan }
import ./account
import ./helpers {
  Client, Salon, agreement, enroll_first, finish_coats, lines_shown, new_client, open_salon,
  six_places, usual_plan, win_for_glass,
}
import ./main { play }

fn backward(text: Str) -> Text {
  var turned = ""
  for char in text.chars { turned = "{char}{turned}" }
  turned
}

// An English line's characters from left to right, by as much of Unicode's rules as these tests
// need. A Hebrew or Arabic letter begins a run that's drawn backward, and which takes in any digits
// and all that's between them, up to the next Latin letter. Text between U+2068 and U+2069 is drawn
// by itself, and counts as a mark of punctuation.
fn drawn(line: Str) -> Text {
  var done = "", run = "", undecided = "", isolated: Text? = none
  for char in line.chars {
    if edit isolated is some(inside) and char != '\u{2069}' {
      inside.push_char(char)
    } else if char == '\u{2068}' {
      isolated = ""
    } else if isolated.take() is some(inside) {
      undecided.add(if inside.chars.any(is_right_to_left) { backward(inside) } else { inside })
    } else if is_right_to_left(char) and run.is_empty() {
      (done, run, undecided) = ("{done}{undecided}", "{char}", "")
    } else if is_right_to_left(char) or (char.is_digit() and not run.is_empty()) {
      (run, undecided) = ("{run}{undecided}{char}", "")
    } else if char is 'a'..='z' | 'A'..='Z' {
      (done, run, undecided) = ("{done}{backward(run)}{undecided}{char}", "", "")
    } else {
      undecided.push_char(char)
    }
  }

  "{done}{backward(run)}{undecided}"
}

fn is_right_to_left(char: Char) -> Bool { char is '\u{5d0}'..='\u{6ff}' }

fn drawn_in_english(line: Str, first: Str, second: Str) -> Text {
  drawn(line).replace(backward(first), "Glass").replace(backward(second), "Diamond")
}

// This is what Chromium draws.
expect drawn_in_english("זכוכית 1, יהלום 2 · יהלום is ahead so far", "זכוכית", "יהלום")
  == "Diamond · 2 Diamond ,1 Glass is ahead so far"

test "an earlier trial's score is drawn in the same order whatever its coats are written in"
    with scenarios, test_tabs {
  (coat_a, coat_b) = each(("זכוכית", "יהלום"), ("زجاج", "ماس"))
  play(() => {
    salon = open_salon(Plan { ..six_places, coat_a, coat_b })
    clients = enroll_first(salon, 3)
    wait(24h)
    win_for_glass(salon, clients[0])
    for client in clients[1..] { finish_coats(salon, client, :chipped(0), :perfect(1)) }
    for client in clients {
      expect drawn_in_english(lines_shown(client.phone)[2], coat_a, coat_b)
        == "Glass 1, Diamond 2 · Diamond is ahead so far"
    }
  })
}

// ## Every screen

// Each ends in a mark, which is drawn at the wrong end even of a name that stands alone, unless
// that is given its own direction.
const glass = "זכוכית!"
const diamond = "ماس!"
const technician = "טליה!"
const client_name = "ليلى!"
const names: List<Text> = [glass, diamond, technician, client_name]
const named_plan = Plan { ..usual_plan, coat_a: glass, coat_b: diamond }

// All that's shown has to be drawn in the order that it's written, apart from each name, which is
// drawn from right to left in its own place.
fn check_screen(tab: BrowserTab) {
  shown = css(".shell > header, main, dialog, #notices, [role=option], [role=tooltip]")
  for text in tab.texts(shown) + [tab.title()] { check_line(text) }
}

fn check_line(line: Str) {
  var expected = line.replace("\u{2068}", "").replace("\u{2069}", "")
  for name in names { expected = expected.replace(name, backward(name)) }
  expect drawn(line) == expected
}

fn rename(person: TestClient, name: Str) {
  _ = person.send(Server.account.rename(Edit.of(person.send(Server.account.me()).name, name)))
}

// Tia has enrolled Ann in the salon's trial.
fn named_salon() -> (Salon, Client) {
  (salon, ann) = (open_salon(named_plan), new_client("Ann"))
  rename(salon.tia, technician)
  rename(ann.phone, client_name)
  _ = salon.tia.send(salon.enrolling(ann.id))
  wait(24h)
  (salon, Client { ..ann, name: client_name })
}

test "on a client's screens, each name is drawn in its own direction and moves nothing else"
    with scenarios, test_tabs {
  play(() => {
    (salon, ann) = named_salon()
    tab = ann.phone.open_tab("/")
    check_screen(tab)
    win_for_glass(salon, ann)
    for address in ["/", "/results/{salon.trial}"] {
      tab.visit(address)
      check_screen(tab)
    }
  })
}

test "it's the same on the staff's screens, and in their questions and refusals"
    with scenarios, test_tabs {
  set_time_limit(2m)
  play(() => {
    (salon, ann) = named_salon()
    (trial, empty) = (salon.trial, salon.with_new_trial(named_plan))
    tab = salon.owner.open_tab("/")
    questions: List<(Text, List<Text>)> = [
      ("/trials/{trial}", ["End the trial"]),
      ("/trials/{trial}/clients/1", ["Withdraw this client"]),
      ("/trials/{empty.trial}/edit", ["Delete the trial"]),
      ("/people", ["Change ann@example.com", "Make owner"]),
    ]

    for (address, presses) in questions {
      tab.visit(address)
      for label in presses { tab.click(label) }
      check_screen(tab)
      tab.press("escape")
    }

    win_for_glass(salon, ann)
    for address in ["/", "/trials/{trial}?tab=clients", "/trials/{trial}"] {
      tab.visit(address)
      check_screen(tab)
    }

    check_line(tab.attribute(css(".client"), "data-tip") else panic("there's no tooltip"))
    tab.visit("/trials/{empty.trial}/enroll")
    tab.type("Client", client_name)
    check_screen(tab)
    tab.click(role(:option))
    check_line(tab.value("Client"))

    // Someone else enrolls her first.
    for label in ["Left hand", agreement] { tab.click(label) }
    tab.set_network(:late_request(5s))
    tab.click("Enroll and show the coats")
    _ = salon.tia.send(empty.enrolling(ann.id))
    wait(10s)
    expect tab.has_text(css("form"), "is already enrolled")
    check_screen(tab)
  })
}

test "a name is typed in its own direction" with scenarios, test_tabs {
  play(() => {
    salon = open_salon()
    (address, press, field) = each(
      ("/new-trial", "", "First top coat"),
      ("/new-trial", "", "Second top coat"),
      ("/account", "", "Your name"),
      ("/people", "Invite someone", "Their name"),
      ("/trials/{salon.trial}/enroll", "New client", "Name"),
      ("/", "Create an account", "Name"),
    )

    tab = if address == "/" { open_tab("/") } else { salon.owner.open_tab(address) }
    if not press.is_empty() { tab.click(press) }
    expect tab.attribute(field, "dir") == "auto"
  })
}
