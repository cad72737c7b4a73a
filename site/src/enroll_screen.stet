// Where a technician enrolls a client. The card that says what to paint comes next.
import calls { Seen }
import router
import text_search
import unicode
import widgets/combobox
import ../../share/direction { isolate }
import ../../share/plan { Plan }
import ../../share/wear { Hand }
import ../../src/enrolling { Candidate }
import ./labels { PlacesTaken }
import ./layout { BackLink, Field, Shell }

view EnrollScreen(id: Text) at "/trials/{id}/enroll" in Shell {
  live desk = await Server.enrolling.desk(id)

  <title>"Enroll a client"</title>
  <main class="flow narrow">
    <BackLink href="/trials/{id}">{@desk.plan.title()}</BackLink>
    <hgroup>
      <h1>"Enroll a client"</h1>
      <p>"Do this just before the top coat goes on. Today will be their day 0."</p>
      <PlacesTaken progress={@desk.progress}/>
    </hgroup>
    if @desk.progress.refusal_to_enroll() is some(reason) {
      <p class="empty">{reason}</p>
    } else {
      <EnrollForm trial_id={id} candidates={@desk.candidates} plan={@desk.plan}/>
    }
  </main>
}

view EnrollForm(trial_id: Text, candidates: List<Candidate>, plan: Plan) {
  var is_new = candidates.is_empty()
  var picked: Text? = none  // It outlasts the search for the next client.

  // The hand and the tick are one client's answers, so their fields start over when this changes.
  var changes_of_client = 0

  fn switch_kind(to_new: Bool) {
    if to_new == @is_new { return }
    @is_new = to_new
    @picked = none
    @changes_of_client += 1
  }

  fn pick(client_id: Text) {
    if @picked is some(earlier) and earlier != client_id { @changes_of_client += 1 }
    @picked = client_id
  }

  // allow(unchecked-edit): This only adds an enrollment, and a change of plan clears the agreement.
  <form
    class="card"
    on.submit={
      turn = if @is_new {
        await Server.enrolling.enroll_newcomer(trial_id, Seen.of(plan), form)
      } else {
        await Server.enrolling.enroll(trial_id, Seen.of(plan), form)
      }
      router.replace("/trials/{trial_id}/clients/{turn}")
    }
  >
    <div class="segmented" role="group" aria-label="Kind of client">
      <button type="button" aria-pressed={not @is_new} on.click={switch_kind(false)}>
        "Has an account"
      </button>
      <button type="button" aria-pressed={@is_new} on.click={switch_kind(true)}>
        "New client"
      </button>
    </div>
    if @is_new {
      <Field label="Name" name="name" dir="auto" required autocomplete="off"/>
      <Field
        label="Email"
        hint="We'll mail them a link to choose a password, so that they can report from home."
        name="email"
        type="email"
        required
        autocomplete="off"
      />
    } else {
      <ClientPicker candidates={candidates} on.pick={pick(value)}/>
    }
    <fieldset name="dominant" key={@changes_of_client}>
      <legend>"Which hand do they write with?"</legend>
      <div class="hand-pair">
        for hand in Hand.all {
          <label class="choice">
            <input type="radio" name="dominant" value={hand.name} required/>{hand.label}
          </label>
        }
      </div>
    </fieldset>
    <div>
      <label>
        // The tick is also cleared if the owner changes the plan.
        <input type="checkbox" name="has_agreed" required key={(@changes_of_client, plan)}/>
        "They've agreed to wear two coats for {plan.days} days, without knowing which is which, and to be reminded by email."
      </label>
    </div>
    <footer><button class="primary">"Enroll and show the coats"</button></footer>
  </form>
}

const most_matches = 50

// `on.pick` is given the client's id.
view ClientPicker(candidates: List<Candidate>, on.pick: Text) {
  var search = ""
  live options =
    candidates.map(it => combobox.Option { value: it.id, label: "{isolate(it.name)} ({it.email})" })
  live matches = @options.filter(option => text_search.contains(option.label, @search))

  // The form sends the client whose label is in the field, ignoring case. It gets there by being
  // chosen from the list, typed in full, or put back by Escape.
  fn notice(words: Str) {
    option = @options.first_where(it => unicode.equals_no_case(it.label, words.trim())) else return
    on.pick(option.value)
  }

  <div>
    <label>
      "Client"
      <combobox.SearchableSelect
        name="client_id"
        options={@matches[..min(@matches.size, most_matches)]}
        on.search={
          @search = value
          notice(value)
        }
        on.change={notice(value)}
        on.keyup.escape={notice(value)}
        placeholder="Search by name or email"
        no_options="Nobody who can take part matches that."
        not_an_option="Choose a client from the list."
        required
      />
    </label>
    <small class="muted">
      "Clients who have an open report, have finished this trial, or could have seen it as staff aren't listed."
    </small>
  </div>
}
