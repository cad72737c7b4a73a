// Plays generated days at the salon against both the server and a plain model of NOTES.md. The
// proofs say what's refused, and this also checks that all else is accepted. Keep the model apart
// from the server's code: it borrows its types, and none of its functions.
import calls { Seen }
import server/scenarios { checkpoint, kill, start, wait }
import ../share/plan { Plan }
import ../share/progress { Standing }
import ../share/tally { Tally }
import ../share/wear { Hand, Report, Wear }
import ./enrollment { Stage }
import ./helpers {
  Client, Salon, finish, new_client, open_salon_alone, report, signed_in, told, usual_plan,
}
import ./home { Manicure }
import ./main { play }
import ./people
import ./reports
import ./reports { Sheet }
import ./results
import ./roster
import ./roster { Balance }
import ./trials

const last_day = 3
const day_it_closes = 11
const places = 6
const short_plan = Plan { ..usual_plan, days: last_day, size: places }

type Who = ann | bo | cy
type Which = first | second
type SmallDay = Int where 0 <= it <= last_day + 1
type Word = nothing | perfect(SmallDay) | chipped(SmallDay)

type Step =
  | enroll(Who, Which, Hand)
  | report(Who, Word, Word)
  | finish(Who)
  | leave(Who)
  | drop(Who, is_warned: Bool)
  | lock_out(Who)
  | join_and_leave_staff(Who)
  | add_guest(Which)  // A new client is enrolled, and finishes with both hands chipped on day 0.
  | switch_enrolling(Which)
  | end(Which)
  | wait_a_day
  | wait_four_days
  | crash

// ## The model

data Entry {
  who: Who?,  // A guest is none.
  trial: Which,
  dominant: Hand,
  age: Int = 0,
  report: Report = Report {},
  stage: Stage = :open,
}

// Both trials are set up first, so former staff could have seen either.
data Model {
  entries: List<Entry> = [],
  is_enrolling: List<Bool> = [true, true],
  ended: List<Which> = [],
  former_staff: List<Who> = [],
}

fn wear_for(word: Word) -> Wear {
  match word {
    :nothing => :unreported
    :perfect(day) => :perfect(day)
    :chipped(day) => :chipped(day)
  }
}

fn day_of(wear: Wear) -> Int {
  if wear is :perfect(day) | :chipped(day) { day } else { -1 }
}

fn winner(report: Report) -> Hand? {
  if report.left is :chipped(day) and day_of(report.right) > day { return :right }
  if report.right is :chipped(day) and day_of(report.left) > day { return :left }
  none
}

fn Entry.is_cut_short(self) -> Bool {
  is_followed_up =
    [@report.left, @report.right].all(it => it is :chipped(_) or it == :perfect(last_day))
  @stage is :final and winner(@report) is none and not is_followed_up
}

fn Model.open_at(self, who: Who) -> Int? {
  @entries.find_where(it => it.who == who and it.stage is :open)
}

fn Model.in_trial(self, trial: Which) -> List<Entry> { @entries.filter(it => it.trial == trial) }

fn Model.holders(self, trial: Which) -> List<Entry> {
  @in_trial(trial).filter(it => it.stage is not :withdrawn and not it.is_cut_short())
}

fn Model.standing(self, trial: Which) -> Standing {
  if @holders(trial).count(it => it.stage is :final) == places { return :concluded }
  has_open = @in_trial(trial).any(it => it.stage is :open)
  if @ended.has(trial) and not has_open { :ended_early } else { :running }
}

fn Model.may_be_run(self, trial: Which) -> Bool {
  @standing(trial) is :running and not @ended.has(trial)
}

fn Model.takes_clients(self, trial: Which) -> Bool {
  @is_enrolling[Int(trial)] and not @ended.has(trial) and @holders(trial).size < places
}

fn Model.pass(edit self, days: Int) {
  for edit entry in @entries {
    entry.age += days
    if entry.stage is :open and entry.age >= day_it_closes { entry.stage = :final }
  }
}

// Returns whether the step is allowed.
fn Model.apply(edit self, step: Step) -> Bool {
  match step {
    :enroll(who, trial, dominant) => {
      has_counted = @in_trial(trial).any(it => it.who == who and it.stage is :final)
      if has_counted or @open_at(who) is not none or not @takes_clients(trial) { return false }
      if @former_staff.has(who) { return false }
      @entries.push(Entry { who, trial, dominant })
    }
    :report(who, left, right) => {
      edit entry = @entries[@open_at(who) else return false]
      report = Report { left: wear_for(left), right: wear_for(right) }
      if max(day_of(report.left), day_of(report.right)) > min(entry.age, last_day) { return false }
      entry.report = report
    }
    :finish(who) => {
      edit entry = @entries[@open_at(who) else return false]
      if entry.report.left is :unreported or entry.report.right is :unreported { return false }
      entry.stage = :final
    }
    :leave(who) => @entries[@open_at(who) else return false].stage = :withdrawn
    :drop(who, is_warned) => {
      edit entry = @entries[@open_at(who) else return false]
      if entry.report.left is :chipped(_) or entry.report.right is :chipped(_) { return false }
      if entry.age > 0 and entry.report != Report {} { return false }
      if @ended.has(entry.trial) and not is_warned { return false }
      entry.stage = :withdrawn
    }
    :lock_out(who) => return @open_at(who) is none
    :join_and_leave_staff(who) => {
      if @open_at(who) is not none { return false }
      @former_staff.push(who)
    }
    :add_guest(trial) => {
      if not @takes_clients(trial) { return false }
      report = Report { left: :chipped(0), right: :chipped(0) }
      @entries.push(Entry { who: none, trial, dominant: :right, report, stage: :final })
    }
    :switch_enrolling(trial) => {
      if not @may_be_run(trial) { return false }
      @is_enrolling[Int(trial)] = not @is_enrolling[Int(trial)]
    }
    :end(trial) => {
      if not @may_be_run(trial) or @in_trial(trial).is_empty() { return false }
      @ended.push(trial)
    }
    :wait_a_day => @pass(1)
    :wait_four_days => @pass(4)
    :crash => {}
  }

  true
}

// ## The server

data Real {
  owner: scenarios.TestClient,
  clients: List<Client>,
  trials: List<Salon>,
  guests: Int = 0,
}

fn manicures_of(client: Client) -> List<Manicure> {
  :client(manicures) = client.phone.send(Server.home.overview()) else panic("they're on the staff")
  manicures
}

// The client's open sheet, or else one that's out of date.
fn sheet_of(client: Client) -> Seen<Sheet> {
  manicures = manicures_of(client)
  shown = manicures.first_where(it => it.stage is :open) else manicures[0]
  Seen.of(shown.sheet)
}

// Returns the status of the step's request, or 200 if it has none. `model` is from before the step.
fn Real.apply(edit self, step: Step, model: Model) -> Int {
  reply = match step {
    :enroll(who, trial, dominant) =>
      @owner.post_call(@trials[Int(trial)].enrolling(@clients[Int(who)].id, dominant))
    :report(who, left, right) => {
      (client, report) =
        (@clients[Int(who)], Report { left: wear_for(left), right: wear_for(right) })
      client.phone.post_call(Server.reports.save(sheet_of(client), report))
    }
    :finish(who) =>
      @clients[Int(who)].phone.post_call(Server.reports.make_final(sheet_of(@clients[Int(who)])))
    :leave(who) =>
      @clients[Int(who)].phone.post_call(Server.reports.withdraw(sheet_of(@clients[Int(who)])))
    :drop(who, is_warned) => {
      at = model.entries.find_last_where(it => it.who == who) else panic("everyone starts enrolled")
      trial = model.entries[at].trial
      turn = model.entries[..at].count(it => it.trial == trial) + 1
      @owner.post_call(Server.roster.withdraw(@trials[Int(trial)].trial, turn, is_warned))
    }
    :lock_out(who) => {
      edit client = @clients[Int(who)]
      status = @owner.post_call(Server.people.set_disabled(client.id, true)).status()
      if status == 200 {
        @owner.send(Server.people.set_disabled(client.id, false))
        client.phone = signed_in(client.name)
      }

      return status
    }
    :join_and_leave_staff(who) => {
      id = @clients[Int(who)].id
      status = @owner.post_call(Server.people.set_role(id, :technician)).status()
      @owner.send(Server.people.set_role(id, :client))

      // The store's own rule refuses this step, and so it's answered with 409.
      return if status == 409 { 400 } else { status }
    }
    :add_guest(trial) => {
      @guests += 1
      guest = new_client("guest{@guests}")
      status = @owner.post_call(@trials[Int(trial)].enrolling(guest.id)).status()
      if status == 200 { finish(guest, :chipped(0), :chipped(0)) }
      return status
    }
    :end(trial) => @owner.post_call(Server.trials.end(@trials[Int(trial)].trial))
    :switch_enrolling(trial) => @owner.post_call(
      Server.trials.set_enrolling(@trials[Int(trial)].trial, not model.is_enrolling[Int(trial)])
    )
    :wait_a_day | :wait_four_days => {
      wait(if step is :wait_a_day { 24h } else { 96h }, jumps: 10)

      // A session lasts 30 days, which a run can outlive.
      @owner = signed_in("admin")
      for edit client in @clients { client.phone = signed_in(client.name) }
      return 200
    }
    :crash => {
      kill()
      start([])
      return 200
    }
  }

  reply.status()
}

// Compares all that staff and clients are sent about a trial with the model.
fn Real.check_trial(self, trial: Which, model: Model) {
  (id, entries) = (@trials[Int(trial)].trial, model.in_trial(trial))
  shown = @owner.send(Server.roster.of_trial(id))
  listed = shown.participants
  expect listed.map(it => (Who.from_name(it.name), it.dominant, it.days_worn, it.report, it.stage))
    == entries.map(it => (it.who, it.dominant, it.age, it.report, it.stage))

  var wins = [0, 0], dominant_wins = 0, on_dominant = [0, 0]
  for i, entry in entries {
    is_a_first = (listed[0].coats.left is :a) == (entries[0].dominant is :left)
    is_a_on_dominant = is_a_first == (i % 2 == 0)
    is_a_on_left = is_a_on_dominant == (entry.dominant is :left)
    expect (listed[i].coats.left is :a) == is_a_on_left
    if entry.stage is :open | :final {
      on_dominant[if is_a_on_dominant { 0 } else { 1 }] += 1
    }

    if entry.stage is :final and winner(entry.report) is some(hand) {
      wins[if (hand is :left) == is_a_on_left { 0 } else { 1 }] += 1
      if hand == entry.dominant { dominant_wins += 1 }
    }
  }

  expect shown.balance == Balance {
    withdrawn: entries.count(it => it.stage is :withdrawn),
    cut_short: entries.count(it => it.is_cut_short()),
    a_on_dominant: on_dominant[0],
    b_on_dominant: on_dominant[1],
  }

  final_count = entries.count(it => it.stage is :final)
  :staff(overview) = @owner.send(Server.home.overview()) else panic("they're a client")
  expect overview.first_where(it => it.id == id)?.tally == Tally {
    a_wins: wins[0],
    b_wins: wins[1],
    no_winner: final_count - wins[0] - wins[1],
    still_open: entries.count(it => it.stage is :open),
    dominant_wins,
  }

  expect shown.progress.places?.taken() == model.holders(trial).size
  expect shown.progress.standing() == model.standing(trial)
  expect (shown.progress.refusal_to_enroll() is none) == model.takes_clients(trial)
  expect overview.first_where(it => it.id == id)?.progress == shown.progress

  for who in Who.all {
    asking = Server.results.for_client(id)
    if entries.find_where(it => it.who == who and it.stage is :final) is some(i) {
      sent = @clients[Int(who)].phone.send(asking)
      expect sent.own.coats == listed[i].coats and sent.others.size == final_count - 1
      expect sent.standing == model.standing(trial)
    } else {
      expect @clients[Int(who)].phone.send(asking) fails e and e.kind is :forbidden
    }

    // Only a final report's entry has its coats, and only a client who has one is sent the score.
    own = manicures_of(@clients[Int(who)]).filter(it => it.sheet.trial_id == id)
    final_at = entries.find_where(it => it.who == who and it.stage is :final)
    expect own.size == entries.count(it => it.who == who)
    for manicure in own {
      expect manicure.coats
        == if manicure.stage is :final { final_at.map(i => listed[i].coats) } else { none }
      expect manicure.score.map(it => (Int(it.tally.a_wins), Int(it.tally.b_wins), it.standing))
        == final_at.map(_ => (wins[0], wins[1], model.standing(trial)))
    }
  }
}

// Each run starts two days in, with reports under way, or few steps would be allowed.
const opening: List<Step> = [
  :enroll(:ann, :first, :right),
  :enroll(:bo, :first, :left),
  :enroll(:cy, :first, :right),
  :wait_a_day,
  :wait_a_day,
  :report(:ann, :chipped(1), :perfect(2)),
  :report(:bo, :perfect(1), :perfect(2)),
]

fn check_against_model(steps: [Step]) {
  play(() => {
    (owner, since) = (signed_in("admin"), checkpoint())
    var real = Real {
      trials: Which.all.map(_ => open_salon_alone(short_plan)),
      clients: Who.all.map(who => new_client(who.name)),
      owner,
    }

    var model = Model {}
    for i, step in opening + steps {
      status = real.apply(step, model)
      expect if model.apply(step) { status == 200 } else { status is 400 | 403 | 422 }
      if i < opening.size - 1 { continue }
      for trial in Which.all { real.check_trial(trial, model) }
    }

    expect told(since).size == Which.all.count(trial => model.standing(trial) is not :running)
  })
}

type Steps = List<Step> where it.size <= 20

test "the server agrees with a plain model of the salon" (steps: Steps) with scenarios {
  set_time_limit(5m)
  check_against_model(steps)
}

// With three guests, the first trial is full.
type Guests = Int where 2 <= it <= 3

test "it agrees about a trial that's full, or nearly" (guests: Guests, steps: Steps)
    with scenarios {
  set_time_limit(5m)
  check_against_model(List.filled(guests, Step.add_guest(:first)) + steps)
}

test "it agrees as one trial concludes, and another ends early" with scenarios {
  set_time_limit(2m)
  check_against_model(
    List.filled(4, Step.add_guest(:first)) + [
      :finish(:bo),
      :end(:second),
      :enroll(:bo, :second, :left),
      :add_guest(:first),
      :end(:second),
      :add_guest(:second),
      :finish(:ann),
      :report(:cy, :chipped(2), :chipped(2)),
      :wait_four_days,
      :wait_four_days,
      :wait_a_day,
      :end(:first),
      :switch_enrolling(:first),
      :crash,
      :wait_four_days,
      :enroll(:cy, :second, :left),
    ]
  )
}

test "it agrees through withdrawals, a second trial and a deadline" with scenarios {
  set_time_limit(2m)
  check_against_model([
    :drop(:ann, false),
    :drop(:bo, false),
    :report(:bo, :nothing, :nothing),
    :drop(:bo, false),
    :lock_out(:bo),
    :enroll(:bo, :first, :left),
    :report(:bo, :perfect(0), :nothing),
    :drop(:bo, false),
    :enroll(:bo, :first, :right),
    :finish(:ann),
    :enroll(:ann, :first, :left),
    :enroll(:ann, :second, :left),
    :wait_four_days,
    :report(:bo, :chipped(3), :chipped(2)),
    :report(:cy, :perfect(3), :chipped(3)),
    :report(:ann, :perfect(4), :nothing),
    :report(:ann, :chipped(0), :perfect(3)),
    :wait_four_days,
    :crash,
    :wait_a_day,
    :leave(:cy),
    :wait_a_day,
    :wait_a_day,
    :lock_out(:ann),
  ])
}

test "it agrees about withdrawals from an ended trial, and from another" with scenarios {
  set_time_limit(2m)
  check_against_model([
    :leave(:bo),
    :enroll(:bo, :second, :left),
    :end(:first),
    :drop(:bo, false),
    :drop(:cy, false),
    :drop(:ann, true),
    :drop(:cy, true),
  ])
}

test "it agrees about clients who have been on the staff" with scenarios {
  set_time_limit(2m)
  check_against_model([
    :join_and_leave_staff(:cy),
    :leave(:cy),
    :enroll(:cy, :second, :left),
    :leave(:cy),
    :join_and_leave_staff(:cy),
    :crash,
    :enroll(:cy, :first, :left),
    :enroll(:cy, :second, :left),
    :finish(:ann),
    :join_and_leave_staff(:ann),
    :enroll(:ann, :second, :right),
  ])
}

test "it agrees long after every report has closed" with scenarios {
  set_time_limit(2m)
  check_against_model(List.filled(8, Step.wait_four_days))
}
