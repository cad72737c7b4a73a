// The helpers that more than one file of tests uses, inside main.tests's `play`.
//
// `Server.FILE.NAME(…)` makes the call that the page would. A client's `send` sends it and returns
// the result, or fails as it would on the page. `post_call` returns the whole reply.
import calls { ExportCall, Seen }
import test_tabs { BrowserTab, css }
import server/scenarios {
  Checkpoint, OutgoingCall, Reply, TestClient, anonymous, as_user, becomes_true, checkpoint,
  last_as_reply, wait,
}
import ../share/coats { Turn }
import ../share/plan { Plan }
import ../share/wear { Hand, Report, Wear }
import ./account
import ./enrolling { Intake }
import ./home { Manicure }
import ./people { Person }
import ./reports { Sheet }
import ./reset
import ./roles { Role }
import ./roster { Participant }
import ./trials

// ## Mail

pub fn email_of(name: Str) -> Text { "{name.lower_ascii()}@example.com" }

// Waits for a code to join or a link to choose a password, and returns the newest one's code.
pub fn mailed_code(address: Str, since: Checkpoint) -> Text {
  expect becomes_true(20s, () => not mail_with_codes(address, since).is_empty())
  line = copy last_as_reply(mail_with_codes(address, since)).body.lines()[0]
  Text(line.cut('#').1 else line)
}

fn mail_with_codes(address: Str, since: Checkpoint) -> List<OutgoingCall> {
  since.outgoing_calls("MAIL {address}")
    .filter(call => call.contains("/reset#") or call.contains("Subject: Your code to join"))
}

// Who has been told that a trial is over, with a name for each mail.
pub fn told(since: Checkpoint) -> List<Text> {
  wait(1m)
  since.outgoing_calls("MAIL")
    .filter(call => call.contains("Subject: A trial is over"))
    .map(call => Text(call.text.cut('@').0.replace("MAIL ", "")))
    .sorted()
}

// ## Accounts

// The settings in `play` add an owner, who is `signed_in("admin")`.
pub fn signed_in(name: Str) -> TestClient {
  signing_in = Server.account.sign_in("{name}@example.com", "a-password")
  as_user(name).with_login(anonymous().post_call(signing_in))
}

// Someone who has made their own account.
pub fn joined(name: Str) -> TestClient {
  since = checkpoint()
  _ = post_join(name, none)
  as_user(name).with_login(post_join(name, mailed_code(email_of(name), since)))
}

pub fn post_join(name: Str, code: Text?) -> Reply {
  anonymous().post_call(Server.account.join(name, "{name}@example.com", "a-password", code))
}

// Returns someone whom the owner has invited, and their account's id.
pub fn invited(name: Str, role: Role = :client) -> (TestClient, Text) {
  (admin, since) = (signed_in("admin"), checkpoint())
  admin.send(Server.people.invite(name, email_of(name), role))
  (accept_invitation(name, since), id_of(admin, name))
}

// They open their newest link, choose a password and sign in.
pub fn accept_invitation(name: Str, since: Checkpoint) -> TestClient {
  anonymous().send(Server.reset.set_password(mailed_code(email_of(name), since), "a-password"))
  signed_in(name)
}

pub fn listed(staff: TestClient, name: Str) -> Person? {
  everyone = staff.send(Server.people.list())
  everyone.first_where(it => it.email == email_of(name))
}

pub fn id_of(staff: TestClient, name: Str) -> Text {
  listed(staff, name)?.id else panic("not listed")
}

pub data Client { name: Text, id: Text, phone: TestClient }

pub fn new_client(name: Str) -> Client {
  (phone, id) = invited(name)
  Client { name, id, phone }
}

// ## A salon and its trials

pub const usual_plan = Plan { coat_a: "Glass", coat_b: "Diamond", zone: "UTC", size: 40 }
pub const six_places = Plan { ..usual_plan, size: 6 }

// One trial, and the staff who run it.
pub data Salon { owner: TestClient, tia: TestClient, trial: Text, plan: Plan }

// Sets up a trial, and invites a technician called Tia.
pub fn open_salon(plan: Plan = usual_plan) -> Salon {
  salon = open_salon_alone(plan)
  Salon { ..salon, tia: invited("Tia", :technician).0 }
}

// The same with no technician, so the owner does Tia's work too.
pub fn open_salon_alone(plan: Plan = usual_plan) -> Salon {
  owner = signed_in("admin")
  Salon { trial: owner.send(Server.trials.set_up(plan)), tia: owner, owner, plan }
}

// The same staff set up another trial.
pub fn Salon.with_new_trial(self, plan: Plan = usual_plan) -> Salon {
  Salon { ..self, trial: @owner.send(Server.trials.set_up(plan)), plan }
}

pub fn participants(salon: Salon) -> List<Participant> {
  salon.tia.send(Server.roster.of_trial(salon.trial)).participants
}

// The names of the coats on the first client's dominant hand and on their other one. Tests go by
// these, since the toss is random.
pub fn tossed_names(salon: Salon) -> (Text, Text) {
  first = participants(salon)[0]
  if first.coats.on(first.dominant) is :a { ("Glass", "Diamond") } else { ("Diamond", "Glass") }
}

// ## Enrolling

pub fn Salon.enrolling(self, client_id: Str, dominant: Hand = :right) -> ExportCall<Turn> {
  Server.enrolling.enroll(@trial, Seen.of(@plan), client_id, Intake { dominant, has_agreed: true })
}

pub fn Salon.enrolling_newcomer(
  self,
  name: Str,
  email: Str,
  dominant: Hand = :right,
) -> ExportCall<Turn> {
  intake = Intake { dominant, has_agreed: true }
  Server.enrolling.enroll_newcomer(@trial, Seen.of(@plan), name, email, intake)
}

// Tia opens the desk, and enrolls a new client who has chosen a password.
pub fn enrolled(salon: Salon, name: Str, dominant: Hand = :right) -> Client {
  client = new_client(name)
  expect salon.tia.send(Server.enrolling.desk(salon.trial)).plan == salon.plan
  _ = salon.tia.send(salon.enrolling(client.id, dominant))
  client
}

// Whether the desk lists this account.
pub fn is_offered(salon: Salon, id: Str) -> Bool {
  salon.tia.send(Server.enrolling.desk(salon.trial)).candidates.any(it => it.id == id)
}

// Enrolls up to eight clients, from Ann on.
pub fn enroll_first(salon: Salon, count: Int) -> List<Client> {
  ["Ann", "Bo", "Cy", "Di", "Ed", "Flo", "Gus", "Hal"][..count].map(name => enrolled(salon, name))
}

// ## Reporting

pub fn latest(client: Client) -> Manicure {
  :client(manicures) = client.phone.send(Server.home.overview()) else panic("they're on the staff")
  copy manicures[0]
}

pub fn seen_by(client: Client) -> Seen<Sheet> { Seen.of(latest(client).sheet) }

pub fn reporting(seen: Seen<Sheet>, left: Wear, right: Wear) -> ExportCall<()> {
  Server.reports.save(seen, Report { left, right })
}

pub fn report(client: Client, left: Wear, right: Wear) {
  client.phone.send(reporting(seen_by(client), left, right))
}

pub fn finish(client: Client, left: Wear, right: Wear) {
  report(client, left, right)
  client.phone.send(Server.reports.make_final(seen_by(client)))
}

// The client reports this of their two coats, whichever hands those are on.
pub fn report_coats(salon: Salon, client: Client, glass: Wear, diamond: Wear) {
  card = participants(salon).last_where(it => it.name == client.name) else panic("not enrolled")
  if card.coats.left is :a {
    report(client, glass, diamond)
  } else {
    report(client, diamond, glass)
  }
}

pub fn finish_coats(salon: Salon, client: Client, glass: Wear, diamond: Wear) {
  report_coats(salon, client, glass, diamond)
  client.phone.send(Server.reports.make_final(seen_by(client)))
}

pub fn win_for_glass(salon: Salon, client: Client) {
  finish_coats(salon, client, :perfect(1), :chipped(0))
}

// ## Screens

pub fn sign_in_by_form(tab: BrowserTab, name: Str, password: Str) {
  tab.type("Email", "{name}@example.com")
  tab.type("Password", password)
  tab.click("Sign in")
}

pub const agreement = "They've agreed to wear two coats for 14 days, without knowing which is which, and to be reminded by email."

pub fn warning_up_to(last_day: Int) -> Text {
  "It would help us more if you reported each hand up to its first chip, or up to day {last_day}."
}

// Returns a tab in which the client is being asked whether to make this report final.
pub fn about_to_finish(client: Client, left: Wear, right: Wear) -> BrowserTab {
  report(client, left, right)
  tab = client.phone.open_tab("/")
  tab.click("Finish and see the coats")
  expect tab.has_text(css("dialog"), "You won't be able to change your report afterward.")
  tab
}

// What's said of the places in the list, on the trial's screen and at its desk.
pub fn places_shown(salon: Salon) -> List<Text> {
  tab = salon.tia.open_tab("/")
  var shown = tab.texts(css(".places"))
  tab.visit("/trials/{salon.trial}")
  shown.append(tab.texts(css(".places")))
  tab.visit("/trials/{salon.trial}/enroll")
  shown.append(tab.texts(css(".places")))
  tab.close()
  shown
}

// What's said of Glass's margin, and of Diamond's.
pub fn margins_shown(tab: BrowserTab) -> List<Text> {
  ["a", "b"].map(coat => tab.texts(css(".side.coat-{coat} .margin")).join(""))
}

// The lines under each entry's title, from the first entry to the last.
pub fn lines_shown(phone: TestClient) -> List<Text> {
  tab = phone.open_tab("/")
  lines = tab.texts(css(".list small"))
  tab.close()
  lines
}
