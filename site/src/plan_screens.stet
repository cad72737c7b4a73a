// Where the owner sets up a trial, or changes one that nobody is enrolled in yet.
import editing { Draft }
import locale
import router
import widgets/dialog
import ../../share/plan { Plan, TrialSize, usual_size }
import ../../share/tally { wins_needed }
import ../../src/trials
import ./layout { Field, Shell }

view NewTrialScreen() at "/new-trial" in Shell {
  var draft = Draft<Plan>.blank().preset((edit new) => {
    new.zone.set(locale.zone_name() else "UTC")
    new.size.set(usual_size)
  })

  <title>"Set up a trial"</title>
  <main class="flow narrow">
    <hgroup>
      <h1>"Set up a trial"</h1>
      <p>"Choose two clear coats that a client can't tell apart by looking."</p>
    </hgroup>
    <form
      class="card"
      edits={edit @draft}
      key={1}
      on.submit={
        id = await Server.trials.set_up(form)
        router.push("/trials/{id}")
      }
    >
      <PlanFields plan={edit @draft}/>
      <footer>
        <button class="primary">"Start the trial"</button>
        <button type="button" on.click={router.push("/")}>"Cancel"</button>
      </footer>
    </form>
  </main>
}

view EditTrialScreen(id: Text) at "/trials/{id}/edit" in Shell {
  live saved = await Server.trials.plan_to_edit(id)
  var draft = Draft.of(@saved)

  fn delete() {
    if await dialog.confirm("Delete {@saved.title()}?", accept: "Delete", is_destructive: true) {
      await Server.trials.delete(id)
      router.replace("/")
    }
  }

  <title>"Change the trial"</title>
  <main class="flow narrow">
    <header>
      <hgroup>
        <h1>"Change the trial"</h1>
        <p>"You can do this until the first client is enrolled."</p>
      </hgroup>
      <button class="ghost" on.click={await delete()}>"Delete the trial"</button>
    </header>
    <form
      class="card"
      edits={edit @draft}
      key={id}
      on.submit={
        await Server.trials.change_plan(id, form)
        router.push("/trials/{id}")
      }
    >
      <PlanFields plan={edit @draft}/>
      <footer>
        <button class="primary">"Save"</button>
        <button type="button" on.click={router.push("/trials/{id}")}>"Cancel"</button>
      </footer>
    </form>
  </main>
}

view PlanFields(edit plan: Draft<Plan>) {
  <Field label="First top coat" value={edit @plan.coat_a} dir="auto" required autocomplete="off"/>
  <Field label="Second top coat" value={edit @plan.coat_b} dir="auto" required autocomplete="off"/>
  <Field
    label="Days to follow each client"
    hint="About as long as your clients go between visits."
    type="number"
    value={edit @plan.days}
    required
  />
  <Field
    label="Number of places"
    hint={size_hint(@plan.size.value())}
    type="number"
    value={edit @plan.size}
    required
  />
  <Field
    label="The salon's time zone"
    hint="This decides when each day begins."
    value={edit @plan.zone}
    required
  />
}

fn size_hint(typed: TrialSize?) -> Text {
  size = typed else return "An even number from 6 to 500. It's fixed once someone is enrolled."
  "If every place gave a winner, a coat would need {wins_needed(size)} wins of {size}. This is fixed once someone is enrolled."
}
