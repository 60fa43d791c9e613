// The page. Each screen is a view with an address. Its file has to be imported here.
import calls { CallError }
import site
import ./layout { Narrow }
import ./account_screen
import ./loop_panel
import ./loops_screen
import ./marker_panel
import ./markers_screen
import ./overview_screen
import ./people_screen
import ./reading_panel
import ./readings_screen
import ./reset_screens
import ./setup_screen
import ./sign_in { SignInForm }
import ./surveys_screen

const config = site.Config {}

// This takes a screen's place if there's no such address, or if a query that the screen awaits is
// refused.
view ErrorPage(error: CallError) at else in Narrow {
  // If a session has just ended, the layout is already offering a sign-in.
  if error.kind is :signed_out and not Server.session_ended {
    <SignInForm/>
  } else {
    <h1>{error.message}</h1>
    <a href="/">"Go to the surveys"</a>
  }
}
