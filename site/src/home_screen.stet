// The first screen. Staff get the salon's trials, and a client gets their own nails.
import ../../src/account
import ../../src/home
import ./layout { Shell }
import ./my_nails { MyNails }
import ./trial_list { TrialList }

view HomeScreen() at "/" in Shell {
  live me = await Server.account.me()
  live overview = await Server.home.overview()

  match @overview {
    :staff(trials) => <TrialList trials={trials} is_owner={@me.is_owner}/>
    :client(manicures) => <MyNails manicures={manicures} name={@me.name}/>
  }
}
