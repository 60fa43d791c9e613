// Goes around the screens that are a panel beside the network's drawing.
import icons { Icon }
import router
import ../../src/surveys
import ./focus
import ./network_map { NetworkMap }
import ./survey_layout { SurveyLayout }

pub view MapLayout(id: Text, children: view()) at "/surveys/{id}" in SurveyLayout {
  live survey = await Server.surveys.get(id)
  live found = @survey.sheet().findings()
  live focused = focus.at_address(@survey, @found, router.segments())

  <div class="map-layout">
    <div class="panel">children()</div>
    if @survey.readings.is_empty() {
      <div class="empty">
        <Icon name={icons.waypoints}/>
        <h2>"No readings yet"</h2>
        <p>"The network is drawn here as crews report them."</p>
      </div>
    } else {
      <NetworkMap survey={@survey} found={@found} focus={@focused}/>
    }
  </div>
}
