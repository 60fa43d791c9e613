// Whether a survey's heights close, and which readings to look at if they don't.
import ../../share/figures
import ../../share/findings { Findings }
import ../../share/survey { Survey, Totals }
import ../../src/surveys
import ./course { Course }
import ./map_layout { MapLayout }
import ./reading_line { ReadingNumber }
import ./verdict { Verdict }

view OverviewScreen(id: Text) at "/surveys/{id}" in MapLayout {
  live survey = await Server.surveys.get(id)
  live found = @survey.sheet().findings()
  live totals = Totals(@found)

  <title>{@survey.setup.name}</title>
  <div class="verdict {Verdict(@totals).name}">
    <h2>{verdict.headline(@totals)}</h2>
    <p>{advice(@totals)}</p>
  </div>
  <dl class="figures">
    <div><dt>"Heights"</dt><dd>"{@totals.heights} of {@totals.markers}"</dd></div>
    <div><dt>"Readings"</dt><dd>{@totals.readings.with_commas()}</dd></div>
    <div><dt>"Unchecked"</dt><dd>{@totals.unchecked.with_commas()}</dd></div>
    <div><dt>"Set aside"</dt><dd>{@totals.set_aside.with_commas()}</dd></div>
  </dl>
  if @totals.suspects > 0 { <Suspects survey={@survey} found={@found}/> }
}

fn advice(totals: Totals) -> Text {
  unchecked = totals.unchecked
  match Verdict(totals) {
    :nothing_to_check =>
      "A loop is formed by a reading between two markers that are already connected."
    :fails_to_close if totals.failed_loops == 1 =>
      "Measure the suspects again to find which is wrong."
    :fails_to_close =>
      "Measure the suspects again, starting with those that the failed loops share."
    :closes if unchecked == 0 => "Every reading that's in use is in a loop that closes."
    :closes => "No loop checks {unchecked.with_noun("reading", "readings")} yet, so a mistake there wouldn't show."
  }
}

view Suspects(survey: Survey, found: Findings) {
  <div class="titled suspects">
    <h3>"Suspects"</h3>
    <p class="muted">"These are in a failed loop, and in no passing one."</p>
    <ul class="rows scrolling">
      for position in found.suspects() key position {
        reading = survey.readings[position]
        <li>
          <ReadingNumber found={found} position={position}/>
          <div>
            <a href="/surveys/{survey.id}/readings/{reading.number}">
              <Course survey={survey} from={reading.from} to={reading.to}/>
            </a>
            <small>"{figures.signed(reading.difference)} mm · {reading.crew}"</small>
          </div>
          <span class="badge" class.danger={found.is_shared_suspect(position)}>
            {found.tallies[position].failed.with_noun("loop", "loops")}
          </span>
        </li>
      }
    </ul>
  </div>
}
