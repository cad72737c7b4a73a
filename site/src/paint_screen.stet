// One client's enrollment, as staff see it. It says which coat goes on which hand.
import icons { Icon }
import locale
import widgets/dialog
import ../../share/coats { Turn }
import ../../share/direction { isolate }
import ../../share/withdrawal { ended_warning, needs_warning }
import ../../src/roster
import ./hand_card { NamedHands }
import ./labels { StageBadge }
import ./layout { BackLink, Shell }

view PaintScreen(id: Text, turn: Turn) at "/trials/{id}/clients/{turn}" in Shell {
  live card = await Server.roster.card(id, turn)
  live client = @card.participant
  live name = isolate(@client.name)

  fn confirm_and_send(question: Str, is_warned: Bool) {
    detail = if is_warned {
      ended_warning
    } else {
      "Their result won't count. If this was a mistake, you can enroll them again, and the coats may then be the other way round."
    }

    if await dialog.confirm(question, detail: detail, accept: "Withdraw", is_destructive: true) {
      await Server.roster.withdraw(id, turn, is_warned)
    }
  }

  // The trial may be ended while the question is open, or while the request is on its way.
  fn withdraw() {
    await confirm_and_send("Withdraw {@name}?", @card.is_ended) catch error {
      if error.code != needs_warning { fail error }
      await confirm_and_send("The trial has just been ended. Still withdraw {@name}?", true)
    }
  }

  <title>{@name}</title>
  <main class="flow narrow">
    <BackLink href="/trials/{id}?tab=clients">{@card.plan.title()}</BackLink>
    <header>
      <hgroup>
        <h1>{@name}</h1>
        <p>
          "No. {turn}, enrolled by {isolate(@client.technician)} on {locale.date(@client.painted_on)}"
        </p>
      </hgroup>
      <StageBadge stage={@client.stage} days_worn={@client.days_worn} plan={@card.plan}/>
    </header>
    if @client.stage is :open {
      <p class="alert warning">
        <Icon name={icons.eye_off}/>
        "Keep this screen and the bottles' labels out of the client's sight. Left and right are the client's own."
      </p>
    }
    <NamedHands
      plan={@card.plan}
      coats={@client.coats}
      dominant={@client.dominant}
      report={@client.report}
    />
    <div class="row">
      // The list of trials has nobody's coats, but it shows the score, so clients mustn't see it.
      <a class="button primary" href="/">"Done"</a>
      if @client.may_withdraw {
        <button class="ghost end" on.click={await withdraw()}>"Withdraw this client"</button>
      }
    </div>
  </main>
}
