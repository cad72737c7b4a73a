// One trial, as staff see it.
import icons { Icon }
import ../../src/roster
import ./layout { Shell }
import ./roster_table { RosterTable }

view TrialScreen(id: Text) at "/trials/{id}" in Shell {
  live trial = await Server.roster.of_trial(id)

  <title>{@trial.plan.title()}</title>
  <main class="flow">
    <header>
      <hgroup>
        <h1>{@trial.plan.title()}</h1>
        <p>"{@trial.plan.days} days for each client"</p>
      </hgroup>
      if @trial.is_enrolling {
        <a class="button primary" href="/trials/{id}/enroll">
          <Icon name={icons.user_plus}/>"Enroll a client"
        </a>
      }
    </header>
    <RosterTable trial_id={id} roster={@trial}/>
  </main>
}
