// These tests break each rule in `State.rules` on purpose. The mutations never do, so nothing else
// would notice if a rule were weakened or removed.
import ./trials { usual_plan }

fn sample_state() -> State {
  var sample = State {}
  sample.trials.insert("t", Trial { plan: usual_plan })
  sample
}

// Olga owns the salon, Tia is a technician, and anyone else is a client.
table role_of(user_id: Str) -> Role {
  "olga" => :owner
  "tia"  => :technician
  else   => :client
}

// Returns the rule that stops `user_id` from making this edit to the sample, or "" if none does.
fn refusal(user_id: Str, make_edit: fn(edit State)) -> Text {
  before = sample_state()
  var after = copy before
  var tx = saved_state.fake_tx(user_id, Moment.epoch(), role_of(user_id).rank())
  make_edit(edit after)
  saved_state.run_rules(before, after, edit tx)
  if tx.broken_rule is some(rule) { "{rule.text()}" } else { "" }
}

test "only staff can set someone else's name" {
  expect refusal(each("ann", "tia"), db => db.names.put("ann", "Ann")) == ""
  expect refusal("bo", db => db.names.put("ann", "Ann")) == "only staff can set someone else's name"
}

test "only the owner sets up or changes a trial" {
  (id, paused) = (each("t", "new"), Trial { plan: usual_plan, is_enrolling: false })
  expect refusal("olga", db => db.trials.put(id, paused)) == ""
  expect refusal(each("tia", "ann"), db => db.trials.put(id, paused))
    == "only the owner sets up or changes a trial"
}
