// The page. Each screen is a view with an address, in one of the files that's imported here.
import calls { CallError }
import site
import widgets/dialog
import ../../share/withdrawal { ended_warning }
import ../../src/people
import ../../src/roster
import ./layout { Layout }
import ./account_screen
import ./enroll_screen
import ./home_screen
import ./paint_screen
import ./people_screen
import ./plan_screens
import ./reset_screens
import ./reveal_screen
import ./trial_screen
import ./welcome { Welcome }

// A change of role is only sent once the owner has confirmed it.
claim before Server.people.set_role(_, _) { dialog.confirm returned true }

// The server is only told that staff were warned if they've just said yes to that very warning.
claim before Server.roster.withdraw(_, _, is_warned) {
  if is_warned { dialog.confirm(detail: ended_warning) returned true }
}

const config = site.Config {}

// This takes a screen's place if there's no such address, or if a query that the screen awaits is
// refused.
view ErrorPage(error: CallError) at else in Layout {
  // If a session has just ended, the layout is already offering a sign-in.
  if error.kind is :signed_out and not Server.session_ended {
    <Welcome/>
  } else {
    <main class="flow narrow">
      <h1>{error.message}</h1>
      <p><a class="button" href="/">"Go to the first page"</a></p>
    </main>
  }
}
