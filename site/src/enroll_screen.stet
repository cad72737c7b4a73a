// Where a technician enrolls a client. The card that says what to paint comes next.
import calls { Seen }
import router
import ../../share/plan { Plan }
import ../../share/wear { Hand }
import ../../src/enrolling { Candidate }
import ./client_picker { ClientPicker }
import ./labels { PlacesTaken }
import ./layout { BackLink, Field, Shell }

view EnrollScreen(id: Text) at "/trials/{id}/enroll" in Shell {
  live desk = await Server.enrolling.desk(id)

  <title>"Enroll a client"</title>
  <main class="flow narrow">
    <BackLink href="/trials/{id}">{@desk.plan.title()}</BackLink>
    <hgroup>
      <h1>"Enroll a client"</h1>
      <p>"Do this just before the top coat goes on. Today will be their day 0."</p>
      <PlacesTaken progress={@desk.progress}/>
    </hgroup>
    if @desk.progress.refusal_to_enroll() is some(reason) {
      <p class="empty">{reason}</p>
    } else {
      <EnrollForm trial_id={id} candidates={@desk.candidates} plan={@desk.plan}/>
    }
  </main>
}

view EnrollForm(trial_id: Text, candidates: List<Candidate>, plan: Plan) {
  var is_new = candidates.is_empty()

  // The clients who pass through the form are numbered, and each gets blank Answers of their own.
  // An id wouldn't do, since a newcomer has none, and answers may be given before anyone is picked.
  var client_number = 1

  fn switch_kind(to_new: Bool) {
    if to_new != @is_new { @client_number += 1 }
    @is_new = to_new
  }

  // allow(unchecked-edit): This only adds an enrollment, and a change of plan clears the agreement.
  <form
    class="card"
    on.submit={
      turn = if @is_new {
        await Server.enrolling.enroll_newcomer(trial_id, Seen.of(plan), form)
      } else {
        await Server.enrolling.enroll(trial_id, Seen.of(plan), form)
      }
      router.replace("/trials/{trial_id}/clients/{turn}")
    }
  >
    <div class="segmented" role="group" aria-label="Kind of client">
      <button type="button" aria-pressed={not @is_new} on.click={switch_kind(false)}>
        "Has an account"
      </button>
      <button type="button" aria-pressed={@is_new} on.click={switch_kind(true)}>
        "New client"
      </button>
    </div>
    if @is_new {
      <Field label="Name" name="name" dir="auto" required autocomplete="off"/>
      <Field
        label="Email"
        hint="We'll mail them a link to choose a password, so that they can report from home."
        name="email"
        type="email"
        required
        autocomplete="off"
      />
    } else {
      <ClientPicker candidates={candidates} on.replace={@client_number += 1}/>
    }
    <Answers key={@client_number} plan={plan}/>
    <footer><button class="primary">"Enroll and show the coats"</button></footer>
  </form>
}

// One client's dominant hand and agreement, which must never be sent for another.
view Answers(plan: Plan) {
  <fieldset name="dominant">
    <legend>"Which hand do they write with?"</legend>
    <div class="hand-pair">
      for hand in Hand.all {
        <label class="choice">
          <input type="radio" name="dominant" value={hand.name} required/>{hand.label}
        </label>
      }
    </div>
  </fieldset>
  <div>
    <label>
      // They agreed to one plan, so they're asked again if the owner changes it.
      <input type="checkbox" name="has_agreed" required key={plan}/>
      "They've agreed to wear two coats for {plan.days} days, without knowing which is which, and to be reminded by email."
    </label>
  </div>
}
