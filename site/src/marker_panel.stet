// One marker: its height, and how that was worked out.
import ../../share/figures
import ../../share/findings { Findings, Footing }
import ../../share/routes { Leg }
import ../../src/surveys
import ./badges { FootingBadge }
import ./disturbed_dialog { DisturbedButton }
import ./map_layout { MapLayout }
import ./panel { Legs, PanelHeading }

view MarkerPanel(id: Text, marker_id: Text) at "/surveys/{id}/markers/{marker_id}" in MapLayout {
  live survey = await Server.surveys.get(id)
  live sheet = @survey.sheet()
  live found = @sheet.findings()

  if @survey.position_of_marker(marker_id) is some(position) {
    route = @sheet.route_to(position) else []
    <PanelHeading survey={@survey} title={@survey.markers[position].name}>
      <FootingBadge footing={@found.footings[position]}/>
    </PanelHeading>
    if @found.heights[position] is some(height) {
      <p class="measured"><span>"Height"</span><strong>"{figures.meters(height)} m"</strong></p>
    }
    <Explanation survey_id={id} found={@found} position={position} route={route}/>
    <DisturbedButton survey={@survey} found={@found} position={position}/>
    if not route.is_empty() {
      <div class="titled">
        <h3>
          "From {@survey.markers[@sheet.known_marker].name}, at {figures.meters(@sheet.known_height)} m"
        </h3>
        <Legs survey={@survey} found={@found} legs={route}>
          <div>"Adds up to"</div>
          <span class="number">"{figures.signed(route.sum(leg => leg.rise))} mm"</span>
        </Legs>
      </div>
    }
  } else {
    <PanelHeading survey={@survey} title="Marker"/>
    <p>"This marker isn't on the survey's list. It may have been removed."</p>
  }
}

view Explanation(survey_id: Str, found: Findings, position: Size, route: [Leg]) {
  <p>
    match found.footings[position] {
      :known => "A chief surveyor fixed this height, and the others are worked out from it."
      :checked => "Every reading that it rests on is in a loop that closes."
      :unchecked => "It rests on a reading that no loop checks."
      :doubtful => <Doubt survey_id={survey_id} found={found} route={route}/>
      :no_height => "It has no height, since no readings connect it to the known one."
    }
  </p>
}

// If none of a doubtful height's readings is highlighted, it takes a loop to show what's wrong.
view Doubt(survey_id: Str, found: Findings, route: [Leg]) {
  if route.any(leg => found.standings[leg.reading] is :suspect) {
    "It rests on a suspect reading, so don't rely on it yet."
  } else if found.first_failed_loop(route) is some(failed) {
    "It rests on a reading in a loop that fails, so don't rely on it yet. See "
    <a href="/surveys/{survey_id}/loops/{failed.number()}">"loop {failed.number()}"</a>
    "."
  }
}
