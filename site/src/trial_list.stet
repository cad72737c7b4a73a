// The salon's trials, as staff see them.
import icons { Icon }
import ../../src/trials { ListedTrial }
import ./labels { PlacesTaken }
import ./scoreboard { Score, verdict }

pub view TrialList(trials: List<ListedTrial>, is_owner: Bool) {
  <title>"Trials"</title>
  <main class="flow">
    <header>
      <hgroup>
        <h1>"Trials"</h1>
        <p>"Two top coats, one on each hand of the same client."</p>
      </hgroup>
      if is_owner {
        <a class="button primary" href="/new-trial"><Icon name={icons.plus}/>"Set up a trial"</a>
      }
    </header>
    if trials.is_empty() {
      <p class="empty">
        if is_owner {
          "No trials yet. Pick two clear top coats that you'd like to compare, and set one up."
        } else {
          "No trials yet. When the owner sets one up, you can enroll clients here."
        }
      </p>
    }
    <ul class="trials">
      for trial in trials { <TrialCard trial={trial}/> }
    </ul>
  </main>
}

view TrialCard(trial: ListedTrial) {
  live tally = trial.tally
  live final_count = @tally.a_wins + @tally.b_wins + @tally.no_winner

  <li class="card stack">
    <hgroup>
      <h2><a href="/trials/{trial.id}">{trial.plan.title()}</a></h2>
      <p>{verdict(trial.plan, @tally)}</p>
    </hgroup>
    <Score plan={trial.plan} tally={@tally}/>
    <div class="row">
      <div>
        <p class="muted">"{@final_count} final, {@tally.still_open} still wearing"</p>
        <PlacesTaken progress={trial.progress}/>
      </div>
      if trial.progress.refusal_to_enroll() is none {
        <a
          class="button end"
          href="/trials/{trial.id}/enroll"
          aria-label="Enroll a client in {trial.plan.title()}"
        >
          <Icon name={icons.user_plus}/>
          "Enroll a client"
        </a>
      } else {
        <span class="badge end">
          if trial.progress.is_enrolling { "Full" } else { "Not enrolling" }
        </span>
      }
    </div>
  </li>
}
