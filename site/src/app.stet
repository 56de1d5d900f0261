// The page. Each screen is a view with an address. To add one, write it in a file of its own and
// import that file here.
import calls { CallError }
import site
import widgets/dialog
import ../../src/people
import ./layout { Layout }
import ./account_screen
import ./catalog_screen
import ./kinds_screen
import ./lot_screen
import ./people_screen
import ./progress_screen
import ./record_screen
import ./reset_screens
import ./roster_screen
import ./sale_screen
import ./sales_screen
import ./sign_in { Welcome }

const config = site.Config {}

// No screen gives someone a role without asking. src/people.tests reads what the question says.
claim before Server.people.set_role(_, _) { dialog.confirm returned true }

// This takes a screen's place if there's no such address, or if a query that the screen awaits is
// refused.
view ErrorPage(error: CallError) at else in Layout {
  // If a session has just ended, the layout is already offering a sign-in.
  if error.kind is :signed_out and not Server.session_ended {
    <Welcome/>
  } else {
    <main class="flow narrow">
      <h1>{error.message}</h1>
      <a href="/">"Go to the sales"</a>
    </main>
  }
}
