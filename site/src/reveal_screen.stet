// What a client sees once their report is final: which coat was which, and how everyone's went.
import ../../share/plan { Plan }
import ../../share/tally { Pair }
import ../../src/results
import ./advice
import ./dot_chart { ChartRow, DotChart }
import ./hand_card { NamedHands }
import ./layout { BackLink, Shell }
import ./scoreboard { Scoreboard }

view RevealScreen(id: Text) at "/results/{id}" in Shell {
  live found = await Server.results.for_client(id)
  live rows = [ChartRow { name: "You", pair: @found.own, is_own: true }]
    + @found.others.map(pair => ChartRow { name: "Another client", pair })

  <title>"Your result"</title>
  <main class="flow narrow">
    <BackLink href="/">"My nails"</BackLink>
    <hgroup>
      <h1>{headline(@found.own, @found.plan)}</h1>
      <p>"{advice.result_text(@found.own.report)} Thank you for taking part!"</p>
    </hgroup>
    <NamedHands
      plan={@found.plan}
      coats={@found.own.coats}
      dominant={@found.own.dominant}
      report={@found.own.report}
    />
    <p class="muted">
      "If a friend is in this trial too, please keep this to yourself until they've finished."
    </p>
    <section class="stack">
      <h2>"Everyone who has finished"</h2>
      <Scoreboard plan={@found.plan} standing={@found.standing} pairs={@rows.map(row => row.pair)}/>
      <DotChart plan={@found.plan} rows={@rows}/>
    </section>
  </main>
}

fn headline(pair: Pair, plan: Plan) -> Text {
  if pair.outcome() is :won(coat) {
    "{coat.name_in(plan)} lasted longer on you"
  } else {
    "Here's which was which"
  }
}
