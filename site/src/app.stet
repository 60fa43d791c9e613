// The page. Each screen is a view with an address. Its file has to be imported here.
import calls { CallError }
import site
import ./layout { Layout }
import ./account_screen
import ./loop_panel
import ./loops_screen
import ./marker_panel
import ./markers_screen
import ./overview_screen
import ./people_screen
import ./reading_panel
import ./readings_screen
import ./reset_screens
import ./setup_screen
import ./surveys_screen
import ./welcome { Welcome }

const config = site.Config {}

// This takes a screen's place if there's no such address, or if a query that the screen awaits is
// refused.
view ErrorPage(error: CallError) at else in Layout {
  // If a session has just ended, the layout is already offering a sign-in.
  if error.kind is :signed_out and not Server.session_ended {
    <Welcome/>
  } else {
    <main class="flow narrow">
      <div class="empty">
        <h1>{error.message}</h1>
        <a class="button" href="/">"Go to the surveys"</a>
      </div>
    </main>
  }
}
