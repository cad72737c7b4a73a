// Mail that reminds a client to check their nails. A hand that isn't confirmed can't win, so a
// client who forgets is a result that's lost.
import server/jobs
import server/saved_state { Tx }
import ../share/plan { Plan }
import ../share/wear { Day, Hand, Report }
import ./account
import ./calendar
import ./mail_settings { Mailer }
import ./mailing
import ./state { database, State }

// ## When

const days_apart = 3
const hour_to_send = 18

// Reminders come every few days, on the last day, and once more for a client who hasn't finished.
spec fn is_reminder_day(day: Int, last_day: Int) -> Bool {
  (day % 3 == 0 and day < last_day) or day == last_day or day == last_day + 3
}

fn next_day(today: Int, last_day: Int) -> Int? {
  require today >= 0
  claim if result is some(day) { day > today and is_reminder_day(day, last_day) }
  claim every day: Int {
    if day > today and is_reminder_day(day, last_day) { result is some(next) and next <= day }
  }

  if today < last_day { return min((today / days_apart + 1) * days_apart, last_day) }
  if today < last_day + days_apart { last_day + days_apart } else { none }
}

pub fn schedule_next(edit db: State, client_id: Str, plan: Plan, enrolled_at: Moment, now: Moment) {
  today = max(0, calendar.days_since(plan, enrolled_at, now))
  if next_day(today, plan.days) is some(day) {
    db.reminders.put(client_id, calendar.hour_on_day(plan, enrolled_at, day, hour_to_send))
  } else {
    db.reminders.remove(client_id)
  }
}

// Queues each reminder as its time comes, until the server stops.
pub fn queue_when_due() {
  jobs.when_due(database, db => db.reminders.times(it => it.due), queue)
}

fn queue(edit db: State, edit tx: Tx, client_id: Str) {
  (key, enrollment) = db.open_enrollment(client_id) else return db.reminders.remove(client_id)
  plan = db.plan_for(key)
  today = calendar.days_since(plan, enrollment.enrolled_at, tx.now)
  if today >= plan.days or not has_checked_in(enrollment.report, today) {
    Reminders {}.remove_for(edit tx, client_id)  // One that's still unsent would say the same.
    Reminders {}.add(edit tx, client_id, client_id)
    account.renew_invitation(edit tx, client_id)
  }

  schedule_next(edit db, client_id, plan, enrollment.enrolled_at, tx.now)
}

fn has_checked_in(report: Report, today: Int) -> Bool {
  Hand.all.any(hand => report.of(hand).day() == today)
    and Hand.all.all(hand => report.of(hand) is :chipped(_) or report.of(hand).day() == today)
}

// ## Sending

// Each job holds a client's id.
data Reminders {}
Reminders is jobs.Queue { name = "reminders" }

// Sends the queued reminders until the server stops.
pub fn send_queued() {
  mailer = mailing.mailer_for_job() else return
  Reminders {}.run_calls(database, :one_peer, job => send(mailer, job.value))
}

fn send(mailer: Mailer, client_id: Str) {
  member = database.members().get(client_id) else return
  if member.disabled { return }

  text = letter(database.state(), client_id, not member.invited, mailer.site_url, Clock.now())
    else return
  mailing.send_to_member(mailer, member, "How are your nails?", text)
}

// Returns none if the client has finished or withdrawn since the reminder was queued. It's proved,
// in blinding.stet, to give no coat away, so put all that a reminder says in here.
pub fn letter(db: State, client_id: Str, has_password: Bool, site_url: Href, now: Moment) -> Text? {
  (key, enrollment) = try db.open_enrollment(client_id)
  plan = db.plan_for(key)
  today = calendar.days_since(plan, enrollment.enrolled_at, now)
  request = if today < plan.days {
    "It's day {today} of {plan.days}. {request_for(enrollment.report)}"
  } else {
    "Your {plan.days} days are up. Finish your report, and we'll show you which coat was which."
  }

  way_in: Text = if has_password {
    "{site_url}"
  } else {
    "You haven't chosen a password yet, so first open the link in our newest invitation.\n\n{site_url}"
  }

  """
    Hello {account.name_of(db, client_id)},

    {request}

    {way_in}

    These reminders stop when you finish or leave the trial.
    """
}

// Asks for what's missing from a report, before the last day.
fn request_for(report: Report) -> Text {
  match (report.left, report.right) {
    (:chipped(_), :chipped(_)) => "Both hands have chipped, so you can finish your report now, and we'll show you which coat was which."
    (:chipped(day), _) => request_after_chip(:left, day)
    (_, :chipped(day)) => request_after_chip(:right, day)
    else => "Has either hand chipped, or are both still perfect?"
  }
}

fn request_after_chip(chipped: Hand, day: Day) -> Text {
  "You told us that your {chipped.name} hand chipped on day {day}. Is your {chipped.other().name} hand still perfect, or has it chipped too?"
}
