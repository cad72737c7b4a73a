// Where a client says how each hand is doing, until their report is final.
import calls { Seen }
import icons { Icon }
import locale
import router
import widgets/dialog
import widgets/toasts
import ../../share/direction { isolate }
import ../../share/plan { days_to_finish }
import ../../share/wear { Day, Hand, Report, Wear }
import ../../src/home { Manicure }
import ../../src/reports { Sheet }
import ./advice
import ./hand_card { HandCard }
import ./labels { wear_text }
import ./wear_dialog { WearDialog }

pub view CheckIn(manicure: Manicure) {
  live report = manicure.sheet.report
  live days = manicure.plan.days
  live are_days_up = manicure.sheet.days_worn > @days
  live latest_day: Day = manicure.sheet.days_worn.clamp(0, @days)
  live both_perfect = Report { left: :perfect(@latest_day), right: :perfect(@latest_day) }

  // Saves go in order, so each has to build on any that hasn't been answered yet.
  live last_sent = Server.reports.save.pending.last()?.args.report else @report

  fn save(changed: Report) {
    // allow(unchecked-edit): The sheet changes every day, and a save can be corrected.
    await Server.reports.save(Seen.of(Sheet { ..manicure.sheet, report: @last_sent }), changed)
    toasts.show("Saved. Thank you!", kind: :success)
  }

  <hgroup>
    <h1>
      if @are_days_up { "Your {@days} days are up" } else { "Day {@latest_day} of {@days}" }
    </h1>
    <p>
      "Painted on {locale.date(manicure.painted_on, :month_and_day)}, with a different coat on each hand."
    </p>
  </hgroup>
  <progress aria-label="Days worn" value={@latest_day} max={@days}></progress>
  if not @report.has_chip() and @report != @both_perfect {
    <button class="primary both" on.click={await save(@both_perfect)}>
      <Icon name={icons.sparkles}/>
      if @are_days_up { "Both lasted all {@days} days" } else { "Both are still perfect" }
    </button>
  }
  <div class="hand-pair">
    for hand in Hand.all {
      <HandCheck
        manicure={manicure}
        hand={hand}
        latest_day={@latest_day}
        on.save={await save(@last_sent.after(hand, value))}
      />
    }
  </div>
  <Finish manicure={manicure} latest_day={@latest_day}/>
  <SmallPrint manicure={manicure}/>
}

view HandCheck(manicure: Manicure, hand: Hand, latest_day: Day, on.save: Wear) {
  live wear = manicure.sheet.report.of(hand)
  live are_days_up = manicure.sheet.days_worn > latest_day
  live perfect_label = if @are_days_up { "It lasted" } else { "Still perfect" }
  live chip_label = if @wear is :chipped(_) { "Correct this" } else { "It chipped" }
  var is_choosing = false

  <HandCard hand={hand} dominant={manicure.dominant} wear={@wear}>
    <strong role="status">{wear_text(@wear)}</strong>
    <div class="buttons">
      if @wear is not :chipped(_) {
        <button
          aria-label="{hand.label}: {@perfect_label}"
          disabled={@wear == :perfect(latest_day)}
          on.click={await on.save(:perfect(latest_day))}
        >
          {@perfect_label}
        </button>
      }
      <button aria-label="{hand.label}: {@chip_label}" on.click={@is_choosing = true}>
        {@chip_label}
      </button>
    </div>
  </HandCard>
  if @is_choosing {
    <WearDialog
      manicure={manicure}
      hand={hand}
      latest_day={latest_day}
      on.choose={
        await on.save(value)
        @is_choosing = false
      }
      on.close={@is_choosing = false}
    />
  }
}

view Finish(manicure: Manicure, latest_day: Day) {
  live report = manicure.sheet.report
  live is_settled = @report.is_settled(manicure.plan.days)

  fn make_final() {
    // allow(unchecked-edit): The question that follows says how this very sheet would count.
    seen = Seen.of(manicure.sheet)
    if await dialog.confirm(
      "Make your report final?",
      detail: advice.before_finishing(@report, manicure.plan.days),
      accept: "Make it final",
      decline: "Not yet",
    ) {
      await Server.reports.make_final(seen)
      router.push("/results/{seen.value.trial_id}")
    }
  }

  <div class="card stack">
    <p id="advice">{advice.next_step(@report, latest_day, manicure.plan.days)}</p>
    <button
      class.primary={@is_settled}
      disabled={not @report.is_complete()}
      on.click={await make_final()}
    >
      <Icon name={icons.eye}/>
      "Finish and see the coats"
    </button>
  </div>
}

view SmallPrint(manicure: Manicure) {
  live last_chance = manicure.painted_on.plus_days(manicure.plan.days + days_to_finish)

  fn withdraw() {
    // allow(unchecked-edit): Leaving doesn't depend on what the sheet says.
    seen = Seen.of(manicure.sheet)
    detail = "Your report won't count, and you won't be shown which coat was which."
    if await dialog.confirm(
      "Leave this trial?",
      detail: detail,
      accept: "Leave",
      decline: "Stay",
      is_destructive: true,
    ) {
      await Server.reports.withdraw(seen)
    }
  }

  <p class="muted small-print">
    "The coats are {isolate(manicure.plan.coat_a)} and {isolate(manicure.plan.coat_b)}, and either could be on either hand. "
    if @last_chance is some(date) {
      "If you haven't finished by the end of {locale.date(date, :month_and_day)}, your report becomes final as it stands. "
    }
    <button class="link" on.click={await withdraw()}>"Leave this trial"</button>
  </p>
}
