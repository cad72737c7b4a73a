// The first screen. Staff get the salon's trials, and a client gets their own nails.
import ../../src/account
import ../../src/home
import ./layout { Shell }
import ./trial_list { TrialList }

view HomeScreen() at "/" in Shell {
  live me = await Server.account.me()
  live overview = await Server.home.overview()

  match @overview {
    :staff(trials) => <TrialList trials={trials} is_owner={@me.is_owner}/>
    :client(_) => <main class="flow narrow"><h1>"Hello, {@me.name}"</h1></main>
  }
}
