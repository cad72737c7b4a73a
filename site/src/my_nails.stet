// A client's first screen: the coats that they're wearing, and those that they've worn.
import locale
import ../../share/coats { Assignment, Coat }
import ../../share/direction { isolate }
import ../../share/plan { Plan }
import ../../share/wear { Hand }
import ../../src/home { Manicure }
import ../../src/results { TrialScore }
import ./advice
import ./check_in { CheckIn }
import ./hand_drawing { HandDrawing }
import ./scoreboard { headline }

pub view MyNails(manicures: List<Manicure>, name: Text) {
  live earlier = manicures.filter(manicure => manicure.stage is not :open)

  <title>"My nails"</title>
  <main class="flow narrow">
    if manicures.first_where(manicure => manicure.stage is :open) is some(current) {
      <CheckIn manicure={current} key={current.sheet.enrolled_at}/>
    } else {
      <h1>"Hello, {isolate(name)}"</h1>
      <div class="empty">
        <div class="hands"><HandDrawing hand={:left}/><HandDrawing hand={:right}/></div>
        <p>"You aren't in a trial right now. Ask your technician about one at your next visit."</p>
      </div>
    }
    if not @earlier.is_empty() {
      <section>
        <h2>"Your earlier trials"</h2>
        <ul class="list">
          for i, manicure in @earlier key i { <EarlierTrial manicure={manicure}/> }
        </ul>
      </section>
    }
  </main>
}

view EarlierTrial(manicure: Manicure) {
  <li>
    <div>
      {manicure.plan.title()}
      <small>
        "{locale.date(manicure.painted_on)} · "
        if manicure.stage is :final {
          {advice.result_text(manicure.sheet.report)}
        } else {
          "Withdrawn"
        }
      </small>
      if manicure.coats is some(coats) { <small>{coats_text(manicure.plan, coats)}</small> }
      if manicure.score is some(score) { <small>{score_text(manicure.plan, score)}</small> }
    </div>
    if manicure.stage is :final {
      <a
        class="button"
        href="/results/{manicure.sheet.trial_id}"
        aria-label="See the coats in {manicure.plan.title()}"
      >
        "See the coats"
      </a>
    }
  </li>
}

fn coats_text(plan: Plan, coats: Assignment) -> Text {
  Hand.all.map(hand => "{hand.label}: {coats.on(hand).name_in(plan)}").join(" · ")
}

fn score_text(plan: Plan, score: TrialScore) -> Text {
  wins = Coat.all.map(coat => "{coat.name_in(plan)} {score.tally.wins(coat)}").join(", ")
  "{wins} · {headline(plan, score.standing, score.tally)}"
}
