// One trial, as staff see it.
import icons { Icon }
import widgets/dialog
import widgets/tabs
import ../../share/tally { Tally }
import ../../src/account
import ../../src/roster
import ../../src/trials
import ./dot_chart { ChartRow, DotChart }
import ./labels { PlacesTaken }
import ./layout { Shell }
import ./roster_table { RosterTable }
import ./scoreboard { Scoreboard }

type Tab = results | clients

view TrialScreen(id: Text, edit tab: Tab = :results) at "/trials/{id}" in Shell {
  live me = await Server.account.me()
  live trial = await Server.roster.of_trial(id)
  live progress = @trial.progress
  live rows =
    @trial.participants.filter_map(client => ChartRow { name: client.name, pair: try client.pair })
  live pairs = @rows.map(row => row.pair)

  fn end() {
    detail = "This is permanent. Nobody more can be enrolled, and open reports go on. There will only be a verdict if final reports come to hold all the places."
    if await dialog.confirm(
      "End {@trial.plan.title()}?",
      detail: detail,
      accept: "End it for good",
      is_destructive: true,
    ) {
      await Server.trials.end(id)
    }
  }

  <title>{@trial.plan.title()}</title>
  <main class="flow">
    <header>
      <hgroup>
        <h1>{@trial.plan.title()}</h1>
        <p>
          "{@trial.plan.days} days for each client · "
          if @progress.is_over() {
            "Finished"
          } else {
            "{Tally(@pairs).still_open} still wearing"
            if @progress.is_ended {
              " · Ended"
            } else if not @progress.is_enrolling {
              " · Not enrolling"
            }
          }
        </p>
        <PlacesTaken progress={@progress}/>
      </hgroup>
      if @me.is_owner and @progress.refusal_to_run() is none {
        if @trial.participants.is_empty() {
          <a class="button ghost" href="/trials/{id}/edit">"Change"</a>
        }
        <button
          class="ghost"
          on.click={await Server.trials.set_enrolling(id, not @progress.is_enrolling)}
        >
          if @progress.is_enrolling { "Stop enrolling" } else { "Resume enrolling" }
        </button>
        if @progress.places is not none and not @trial.participants.is_empty() {
          <button class="ghost" on.click={await end()}>"End the trial"</button>
        }
      }
      if @progress.refusal_to_enroll() is none {
        <a class="button primary" href="/trials/{id}/enroll">
          <Icon name={icons.user_plus}/>
          "Enroll a client"
        </a>
      }
    </header>
    <tabs.Tabs
      id="trial"
      aria-label="Trial"
      items={Tab.all}
      selected={@tab}
      on.select={@tab = value}
    >
      view label(item) {
        match item {
          :results => "Results"
          :clients => "Clients"
        }
      }
    </tabs.Tabs>
    <tabs.Panel id="trial" class="stack">
      match @tab {
        :results => {
          <Scoreboard
            plan={@trial.plan}
            standing={@progress.standing()}
            pairs={@pairs}
            balance={@trial.balance}
          />
          if @rows.is_empty() {
            <p class="empty">
              "Each client who is enrolled will be drawn here, as a pair of connected dots."
            </p>
          } else {
            <DotChart plan={@trial.plan} rows={@rows}/>
          }
        }
        :clients => <RosterTable trial_id={id} roster={@trial}/>
      }
    </tabs.Panel>
  </main>
}
