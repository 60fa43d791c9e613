// The first screen.
import ./layout { Shell }

view SurveysScreen() at "/" in Shell {
  <main class="flow">
    <h1>"Surveys"</h1>
    <p class="empty">"There are no surveys yet."</p>
  </main>
}
