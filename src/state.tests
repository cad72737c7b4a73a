// These tests break each rule in `State.rules` on purpose. The mutations never do, so nothing else
// would notice if a rule were weakened or removed.
import ../share/wear { Day, Report }
import ./enrollment { Stage }
import ./helpers { usual_plan }

// In the trial "t", Ann's report is blank, Cy's is final and Di's has a chip. In "other", Ed has
// reported one hand perfect. Nobody is in "empty" or "paused". Tom left the staff when there was
// only "t".
fn sample_state() -> State {
  var sample = State {}
  for id in ["t", "other", "empty", "paused"] {
    sample.trials.insert(id, Trial { plan: usual_plan, is_enrolling: id != "paused" })
    sample.tosses.insert(id, Private(id, Coat.a))
  }

  sample.enrollments.insert(("t", 1), blank("ann"))
  sample.enrollments.insert(("t", 2), Enrollment { ..blank("cy"), stage: :final })
  sample.enrollments.insert(("t", 3), Enrollment {
    ..blank("di"),
    report: Report { left: :chipped(0) },
  })

  sample.enrollments.insert(("other", 1), Enrollment {
    ..blank("ed"),
    report: Report { right: :perfect(0) },
  })

  sample.former_staff.insert("tom", ["t"])
  sample
}

fn blank(client_id: Str, by: Str = "tia") -> Enrollment {
  (enrolled_at, deadline) = (Moment.epoch(), Moment.epoch() + 24h * 22)
  Enrollment { client_id, technician_id: by, dominant: :right, enrolled_at, deadline }
}

// Olga owns the salon, Tia is a technician, and anyone else is a client.
table role_of(user_id: Str) -> Role {
  "olga" => :owner
  "tia"  => :technician
  else   => :client
}

// Returns the rule that stops `user_id` from making this edit to the sample, or "" if none does.
fn refusal(
  user_id: Str,
  day: Int = 0,
  before: State = sample_state(),
  make_edit: fn(edit State),
) -> Text {
  var after = copy before
  var tx = saved_state.fake_tx(user_id, Moment.epoch() + 24h * day, role_of(user_id).rank())
  make_edit(edit after)
  saved_state.run_rules(before, after, edit tx)
  if tx.broken_rule is some(rule) { "{rule.text()}" } else { "" }
}

test "only staff can set someone else's name" {
  expect refusal(each("ann", "tia"), db => db.names.put("ann", "Ann")) == ""
  expect refusal("bo", db => db.names.put("ann", "Ann")) == "only staff can set someone else's name"
}

test "once someone has been enrolled, only they change their name" {
  var sample = sample_state()
  for id in ["ann", "bo"] { sample.names.insert(id, "Old") }
  end_as(edit sample, 1, each(Stage.all))
  expect refusal("ann", before: sample, db => db.names.put("ann", "New")) == ""

  (staff, rule) =
    (each("tia", "olga"), "once someone has been enrolled, only they change their name")
  expect refusal(staff, before: sample, db => db.names.put("bo", "New")) == ""
  expect refusal(staff, before: sample, db => db.names.put("ann", "New")) == rule
  expect refusal(staff, before: sample, db => db.names.remove("ann")) == rule
}

test "only the owner sets up or changes a trial" {
  (id, paused) = (each("t", "new"), Trial { plan: usual_plan, is_enrolling: false })
  expect refusal("olga", db => db.trials.put(id, paused)) == ""
  expect refusal(each("tia", "ann"), db => db.trials.put(id, paused))
    == "only the owner sets up or changes a trial"
}

test "only the owner tosses the coin" {
  expect refusal("olga", db => db.tosses.put("empty", Private("empty", Coat.b))) == ""
  expect refusal(each("tia", "ann"), db => db.tosses.put("empty", Private("empty", Coat.b)))
    == "only the owner sets up or changes a trial"
}

test "a trial has two different coats and a real time zone" {
  (id, rule) = (each("empty", "new"), "a trial has two different coats and a real time zone")
  usable = Plan { ..usual_plan, coat_b: "Pearl", zone: "Europe/Berlin" }
  expect refusal("olga", db => db.trials.put(id, Trial { plan: usable })) == ""

  plan = each(Plan { ..usable, coat_b: " GLASS" }, Plan { ..usable, zone: "Mars" })
  expect refusal("olga", db => db.trials.put(id, Trial { plan })) == rule
}

test "a plan that's new or changed has a size" {
  unsized = Trial { plan: Plan { ..usual_plan, size: none } }
  expect refusal("olga", db => db.trials.put(each("empty", "new"), unsized))
    == "a plan that's new or changed has a size"
}

test "a trial's plan and toss are fixed once someone is enrolled" {
  rule = "a trial's plan and toss are fixed once someone is enrolled"
  swapped = Trial { plan: Plan { ..usual_plan, coat_a: "Diamond", coat_b: "Glass" } }
  expect refusal("olga", db => db.trials.put("empty", swapped)) == ""
  expect refusal("olga", db => db.trials.put("t", swapped)) == rule
  expect refusal("olga", db => db.trials.remove("t")) == rule
  expect refusal("olga", db => db.tosses.put("t", Private("t", Coat.b))) == rule
  expect refusal("olga", db => db.tosses.remove("t")) == rule

  plan = each(
    Plan { ..usual_plan, days: 7 },
    Plan { ..usual_plan, size: 42 },
    Plan { ..usual_plan, zone: "Europe/Berlin" },
  )
  expect refusal("olga", db => db.trials.put("t", Trial { plan })) == rule
}

test "staff enroll clients, with a blank report, while the trial is enrolling" {
  rule = "staff enroll clients, with a blank report, while the trial is enrolling"
  expect refusal("tia", db => db.enrollments.put(("t", 4), blank("bo"))) == ""
  expect refusal("bo", db => db.enrollments.put(("t", 4), blank("bo", by: "bo"))) == rule
  expect refusal("tia", db => db.enrollments.put((each("paused", "gone"), 1), blank("bo"))) == rule

  forged = each(
    blank("bo", by: "olga"),
    Enrollment { ..blank("bo"), stage: :final },
    Enrollment { ..blank("bo"), report: Report { left: :chipped(0) } },
    Enrollment { ..blank("bo"), enrolled_at: Moment.epoch() - 24h },
    Enrollment { ..blank("bo"), deadline: Moment.epoch() },
  )
  expect refusal("tia", db => db.enrollments.put(("t", 4), forged)) == rule
}

// The sample, with a trial "six" of that many places, in which these reports are final.
fn with_final_reports(reports: [Report]) -> State {
  var sample = sample_state()
  sample.trials.insert("six", Trial { plan: Plan { ..usual_plan, size: 6 } })
  for i, report in reports {
    sample.enrollments.insert(("six", i + 1), Enrollment { ..blank("{i}"), report, stage: :final })
  }

  sample
}

const tie = Report { left: :chipped(0), right: :chipped(0) }

test "a trial never has more places held than its size" {
  var sample = with_final_reports(List.filled(5, tie) + [Report {}])
  expect refusal("tia", before: sample, db => db.enrollments.put(("six", 7), blank("bo"))) == ""
  sample.enrollments.insert(("six", 7), blank("bo"))
  expect refusal("tia", before: sample, db => db.enrollments.put(("six", 8), blank("flo")))
    == "a trial never has more places held than its size"
}

test "only a trial that has a size and has begun is ended, and that's for good" {
  rule = "only a trial that has a size and has begun is ended, and that's for good"
  ended = Trial { plan: usual_plan, is_ended: true }
  expect refusal("olga", db => db.trials.put("t", ended)) == ""
  expect refusal("olga", db => db.trials.put(each("empty", "new"), ended)) == rule

  var sample = sample_state()
  sample.trials.put("t", ended)
  expect refusal("olga", before: sample, db => db.trials.put("t", Trial { plan: usual_plan }))
    == rule
  expect refusal("tia", before: sample, db => db.enrollments.put(("t", 4), blank("bo")))
    == "staff enroll clients, with a blank report, while the trial is enrolling"

  older = Trial { plan: Plan { ..usual_plan, size: none } }
  sample.trials.put("t", older)
  expect refusal("olga", before: sample, db => db.trials.put("t", Trial {
    ..older,
    is_ended: true,
  })) == rule
}

test "nothing in a trial changes once it's over" {
  paused = Trial { plan: Plan { ..usual_plan, size: 6 }, is_enrolling: false }
  running = with_final_reports(List.filled(5, tie) + [Report {}])
  expect refusal("olga", before: running, db => db.trials.put("six", paused)) == ""

  concluded = with_final_reports(List.filled(6, tie))
  expect refusal("olga", before: concluded, db => db.trials.put("six", paused))
    == "nothing in a trial changes once it's over"

  // An earlier rule stops each of these too, so this one is asked directly.
  var (enrolling, tossed) = (copy concluded, copy concluded)
  enrolling.enrollments.put(("six", 7), blank("bo"))
  tossed.tosses.put("six", Private("six", Coat.b))
  expect not rules.trials_are_fixed_once_over(concluded, each(enrolling, tossed))
}

test "nobody is enrolled in a trial that they could have seen as staff" {
  expect refusal("tia", db => db.enrollments.put(("empty", 1), blank("tom"))) == ""
  expect refusal("tia", db => db.enrollments.put(("t", 4), blank("tom")))
    == "nobody is enrolled in a trial that they could have seen as staff"
}

test "the trials that former staff could have seen are never forgotten" {
  (id, rule) =
    (each("tom", "tia"), "the trials that former staff could have seen are never forgotten")
  expect refusal("olga", db => db.former_staff.put(id, ["empty", "other", "paused", "t"])) == ""
  expect refusal("olga", db => db.former_staff.put(id, ["empty", "other", "paused"])) == rule
  expect refusal("olga", db => db.former_staff.remove("tom")) == rule
}

test "each enrollment takes the next turn, and keeps it" {
  rule = "each enrollment takes the next turn, and keeps it"
  expect refusal("tia", db => db.enrollments.put(("t", each(1, 5)), blank("bo"))) == rule
  expect refusal("olga", db => db.enrollments.remove(("t", 1))) == rule
  altered = each(
    blank("bo"),
    Enrollment { ..blank("ann"), dominant: :left },
    Enrollment { ..blank("ann"), enrolled_at: Moment.epoch() - 24h },
    Enrollment { ..blank("ann"), deadline: Moment.epoch() },
  )
  expect refusal(each("ann", "olga"), db => db.enrollments.put(("t", 1), altered)) == rule
}

fn edit_turn(edit db: State, turn: Int, make_edit: fn(edit Enrollment)) {
  expect db.enrollments.update(("t", turn), make_edit)
}

fn chip(edit db: State, turn: Int, day: Day) {
  edit_turn(edit db, turn, row => { row.report.right = :chipped(day) })
}

test "only the client reports on their hands" {
  expect refusal("ann", db => chip(edit db, 1, 0)) == ""
  expect refusal(each("olga", "tia", "cy", ""), db => chip(edit db, 1, 0))
    == "only the client reports on their hands"
}

test "nobody reports on a day that hasn't come, or is after the last" {
  rule = "nobody reports on a day that hasn't come, or is after the last"
  expect refusal("ann", day: 5, db => chip(edit db, 1, 5)) == ""
  expect refusal("ann", day: 5, db => chip(edit db, 1, 6)) == rule
  expect refusal("ann", day: 20, db => chip(edit db, 1, 15)) == rule
}

fn end_as(edit db: State, turn: Int, stage: Stage) {
  edit_turn(edit db, turn, row => { row.stage = stage })
}

const both_perfect = Report { left: :perfect(0), right: :perfect(0) }

fn finish_with(edit db: State, turn: Int, report: Report) {
  edit_turn(edit db, turn, row => { row.report = report })
  end_as(edit db, turn, :final)
}

test "nobody picks which reports count" {
  rule = "nobody picks which reports count"
  expect refusal("ann", db => finish_with(edit db, 1, both_perfect)) == ""
  expect refusal("", day: 22, db => end_as(edit db, 1, :final)) == ""
  expect refusal(each("olga", "cy", ""), day: 21, db => end_as(edit db, 1, :final)) == rule
  expect refusal("tia", db => end_as(edit db, 1, :withdrawn)) == ""
  expect refusal("cy", db => end_as(edit db, 1, :withdrawn)) == rule
  expect refusal("di", db => end_as(edit db, 3, :withdrawn)) == ""
  expect refusal("olga", db => end_as(edit db, 3, :withdrawn)) == rule
}

fn withdraw_ed(edit db: State) {
  expect db.enrollments.update(("other", 1), row => { row.stage = :withdrawn })
}

test "from day 1, only the client withdraws a report that has anything in it" {
  (staff, day) = (each("tia", "olga"), each(1, 21))
  expect refusal(staff, db => withdraw_ed(edit db)) == ""
  expect refusal(staff, day: day, db => withdraw_ed(edit db))
    == "from day 1, only the client withdraws a report that has anything in it"
  expect refusal("ed", day: day, db => withdraw_ed(edit db)) == ""
  expect refusal(staff, day: day, db => end_as(edit db, 1, :withdrawn)) == ""
}

test "a client reports on both hands before they finish" {
  partial = each(Report {}, Report { left: :chipped(0) }, Report { right: :perfect(0) })
  expect refusal("ann", day: 21, db => finish_with(edit db, 1, partial))
    == "a client reports on both hands before they finish"
}

test "a report that's past its deadline counts as it stands" {
  rule = "a report that's past its deadline counts as it stands"
  expect refusal("ann", day: 21, db => chip(edit db, 1, 5)) == ""
  expect refusal("ann", day: 22, db => chip(edit db, 1, 5)) == rule
  expect refusal("ann", day: 22, db => finish_with(edit db, 1, both_perfect)) == rule
  expect refusal(each("ann", "tia"), day: 22, db => end_as(edit db, 1, :withdrawn)) == rule
}

test "a final or withdrawn report never changes" {
  rule = "a final or withdrawn report never changes"
  expect refusal("cy", db => chip(edit db, 2, 0)) == rule
  expect refusal("cy", db => end_as(edit db, 2, each(Stage.open, Stage.withdrawn))) == rule
}

test "the indexes refuse a client's second open report, and their second in one trial" {
  var db = sample_state()
  expect db.enrollments.has_conflict(("empty", 1), blank("ann"))
  expect db.enrollments.has_conflict(("t", 4), blank("cy"))
  expect not db.enrollments.has_conflict(("empty", 1), blank("cy"))

  end_as(edit db, 1, :withdrawn)
  expect not db.enrollments.has_conflict(("t", 4), blank("ann"))
}

// ## Accounts

type Enrolled = not_at_all | earlier | in_this_change

// Returns the rule that stops `user_id` from leaving Bo's account like this, or "" if none does.
fn account_refusal(
  user_id: Str,
  role: Role,
  enrolled: Enrolled,
  is_disabled: Bool = false,
) -> Text {
  var tx = saved_state.fake_tx(user_id, Moment.epoch(), role_of(user_id).rank())
  bo = members.add_account(edit tx, "bo", members.no_password(), database).id
  members.set_role(edit tx, bo, role.rank(), members.allowed_by_app(), database)
  if is_disabled {
    members.disable(edit tx, bo, members.allowed_by_app(), database)
  }

  var before = sample_state()
  if enrolled is :earlier { before.enrollments.insert(("t", 4), blank(bo)) }
  var after = copy before
  if enrolled is :in_this_change { after.enrollments.insert(("t", 4), blank(bo, by: user_id)) }
  saved_state.run_rules(before, after, edit tx)
  if tx.broken_rule is some(rule) { "{rule.text()}" } else { "" }
}

test "only the owner gives out roles" {
  role = each(Role.technician, Role.owner)
  expect account_refusal("olga", role, :not_at_all) == ""
  expect account_refusal("tia", :client, :not_at_all) == ""
  expect account_refusal(each("tia", "ann", ""), role, :not_at_all)
    == "only the owner gives out roles"
}

test "nobody on the staff has an open report" {
  enrolled = each(Enrolled.earlier, Enrolled.in_this_change)
  expect account_refusal("olga", :client, enrolled) == ""
  expect account_refusal("olga", each(Role.technician, Role.owner), enrolled)
    .contains("can't be on the staff")
}

test "nobody is enrolled while their account is disabled" {
  expect account_refusal("tia", :client, :not_at_all, is_disabled: true) == ""
  expect account_refusal("tia", :client, :in_this_change, is_disabled: true)
    == "nobody is enrolled while their account is disabled"
}
