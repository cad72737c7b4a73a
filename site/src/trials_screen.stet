// The salon's trials.
import ../../src/account
import ../../src/trials
import ./layout { Layout }

view TrialsScreen() at "/trials" in Layout {
  live listed = await Server.trials.list()

  <h1>"Trials"</h1>
  <ul class="list">
    for trial in @listed { <li>{trial.plan.title()}</li> }
  </ul>
}

view Home() at "/" in Layout {
  live name = await Server.account.my_name()

  <h1>"Hello, {@name}"</h1>
  <button on.click={Server.sign_out("/")}>"Sign out"</button>
}
