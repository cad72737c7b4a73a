// The salon's trials, as staff see them.
import icons { Icon }
import ../../src/trials { ListedTrial }
import ./labels { PlacesTaken }
import ./scoreboard { Score, headline }

pub view TrialList(trials: List<ListedTrial>, is_owner: Bool) {
  live running = trials.filter(trial => not trial.progress.is_over())
  live finished = trials.filter(trial => trial.progress.is_over())

  <title>"Trials"</title>
  <main class="flow">
    <header>
      <hgroup>
        <h1>"Trials"</h1>
        <p>"Two top coats, one on each hand of the same client."</p>
      </hgroup>
      if is_owner {
        <a class="button primary" href="/new-trial"><Icon name={icons.plus}/>"Set up a trial"</a>
      }
    </header>
    if trials.is_empty() {
      <p class="empty">
        if is_owner {
          "No trials yet. Pick two clear top coats that you'd like to compare, and set one up."
        } else {
          "No trials yet. When the owner sets one up, you can enroll clients here."
        }
      </p>
    }
    if not @running.is_empty() {
      <ul class="trials">
        for trial in @running { <TrialCard trial={trial}/> }
      </ul>
    }
    if not @finished.is_empty() {
      <section id="finished" class="stack">
        <h2>"Finished"</h2>
        <ul class="trials">
          for trial in @finished { <TrialCard trial={trial}/> }
        </ul>
      </section>
    }
  </main>
}

view TrialCard(trial: ListedTrial) {
  live tally = trial.tally
  live final_count = @tally.a_wins + @tally.b_wins + @tally.no_winner

  <li class="card stack">
    <hgroup>
      <h2><a href="/trials/{trial.id}">{trial.plan.title()}</a></h2>
      <p>{headline(trial.plan, trial.progress.standing(), @tally)}</p>
    </hgroup>
    <Score plan={trial.plan} tally={@tally}/>
    <div class="row">
      <div>
        <p class="muted">
          "{@final_count} final"
          if not trial.progress.is_over() { ", {@tally.still_open} still wearing" }
        </p>
        <PlacesTaken progress={trial.progress}/>
      </div>
      if trial.progress.refusal_to_enroll() is none {
        <a
          class="button end"
          href="/trials/{trial.id}/enroll"
          aria-label="Enroll a client in {trial.plan.title()}"
        >
          <Icon name={icons.user_plus}/>
          "Enroll a client"
        </a>
      } else if not trial.progress.is_over() {
        <span class="badge end">
          if trial.progress.is_ended {
            "Ended"
          } else if trial.progress.is_enrolling {
            "Full"
          } else {
            "Not enrolling"
          }
        </span>
      }
    </div>
  </li>
}
