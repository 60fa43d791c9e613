// Goes around the screens of one survey.
import icons { Icon }
import router
import ../../share/figures
import ../../src/surveys
import ./layout { Shell }
import ./report_dialog { ReportButton }

const sections: List<(Text, Text)> = [
  ("loops", "Loops"), ("readings", "Readings"), ("markers", "Markers"),
]

pub view SurveyLayout(id: Text, children: view()) at "/surveys/{id}" in Shell {
  live survey = await Server.surveys.get(id)
  live sheet = @survey.sheet()
  live section = router.segments().get(2) else ""

  <main class="flow">
    <header>
      <hgroup>
        <h1>
          {@survey.setup.name}
          if @survey.is_locked {
            <span class="badge"><Icon name={icons.lock}/>"Locked"</span>
          }
        </h1>
        <p>
          "{@survey.markers[@sheet.known_marker].name} is fixed at "
          "{figures.meters(@sheet.known_height)} m. "
          "A loop may be out by {figures.rule(@sheet.allowed_error, @sheet.rate)}."
        </p>
      </hgroup>
      <ReportButton class="primary" survey={@survey}>
        <Icon name={icons.ruler}/>"Report a reading"
      </ReportButton>
    </header>
    <nav class="sections" aria-label="Survey">
      <a href="/surveys/{id}" aria-current={if @section == "" { "page" }}>
        "Overview"
      </a>
      for (path, label) in sections key path {
        <a href="/surveys/{id}/{path}" aria-current={if @section == path { "page" }}>
          {label}
        </a>
      }
      if @survey.may_set_up {
        <a href="/surveys/{id}/setup" aria-current={if @section == "setup" { "page" }}>
          "Setup"
        </a>
      }
    </nav>
    children()
  </main>
}
