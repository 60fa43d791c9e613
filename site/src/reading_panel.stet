// One reading: what its loops say of it, and its record.
import icons { Icon }
import locale
import ../../share/figures
import ../../share/findings { Findings }
import ../../share/survey { Reading, Survey }
import ../../share/what_if
import ../../src/surveys
import ./badges { LoopBadge, StandingBadge }
import ./decision_dialog { DecisionButton }
import ./map_layout { MapLayout }
import ./panel { PanelHeading }
import ./report_dialog { ReportButton }

view ReadingPanel(id: Text, number: Int) at "/surveys/{id}/readings/{number}" in MapLayout {
  live survey = await Server.surveys.get(id)
  live found = @survey.sheet().findings()

  if @survey.readings.find_where(it => it.number == number) is some(position) {
    reading = @survey.readings[position]
    <PanelHeading survey={@survey} title="Reading {number}">
      <StandingBadge standing={@found.standings[position]}/>
    </PanelHeading>
    <p class="measured">
      <span>{@survey.course(reading)}</span>
      <strong class.struck={reading.is_set_aside}>"{figures.signed(reading.difference)} mm"</strong>
    </p>
    <p class="distance">
      if reading.distance is some(meters) {
        "It was run over {figures.distance(meters)}."
      } else {
        "It has no distance."
      }
    </p>
    <p class="assessment">{assessment(@survey, @found, position)}</p>
    <div class="row">
      <ReportButton
        key={reading.number}
        survey={@survey}
        from={@survey.markers[reading.from]}
        to={@survey.markers[reading.to]}
      >
        <Icon name={icons.repeat}/>"Measure again"
      </ReportButton>
      <DecisionButton survey={@survey} position={position}/>
    </div>
    if reading.refusal is some(reason) { <small class="muted">{reason}</small> }
    <ItsLoops survey_id={id} found={@found} position={position}/>
    <Record reading={reading}/>
  } else {
    <PanelHeading survey={@survey} title="Reading {number}"/>
    <p>"This survey has no such reading."</p>
  }
}

fn assessment(survey: Survey, found: Findings, position: Size) -> Text {
  match found.standings[position] {
    :set_aside => "It stays on record, but counts toward no height and no loop."
    :unchecked => "It's in no loop, so a mistake in it wouldn't show."
    :checked if found.tallies[position].failed == 0 => "Every loop that it's in closes."
    // A long loop can close over a slip that a short one catches.
    :checked => "It's in a loop that closes, so it isn't a suspect, but it may still be wrong. "
      + diagnosis(survey, found, position)
    :suspect => diagnosis(survey, found, position)
  }
}

fn diagnosis(survey: Survey, found: Findings, position: Size) -> Text {
  fitting = what_if.differences_that_fit(survey.sheet(), found, position)
    else return "No one value would close all of its loops, so another reading is wrong."

  tally = found.tallies[position]
  its_loops = if tally.failed + tally.passed == 1 { "Its loop" } else { "Its loops" }
  if tally.passed == 0 and fitting.has(-survey.readings[position].difference) {
    return "{its_loops} would close if it had the other sign. Was it entered backward?"
  }

  (low, high) = (figures.signed(fitting.low), figures.signed(fitting.high))
  if low == high { return "{its_loops} would close if it were {low} mm." }
  "{its_loops} would close if it were between {low} and {high} mm."
}

view ItsLoops(survey_id: Str, found: Findings, position: Size) {
  its_loops = found.loops.filter(it => it.has(position)).sorted_by(it => it.passes)

  if not its_loops.is_empty() {
    <div class="titled">
      <h3>"Loops"</h3>
      <ul class="rows scrolling its-loops">
        for around in its_loops {
          <li>
            <div>
              <a href="/surveys/{survey_id}/loops/{around.number()}">"Loop {around.number()}"</a>
              <small>"{around.allowance.with_commas()} mm allowed"</small>
            </div>
            <span class="number">"{figures.signed(around.misclosure)} mm"</span>
            <LoopBadge passes={around.passes}/>
          </li>
        }
      </ul>
    </div>
  }
}

view Record(reading: Reading) {
  <div class="titled">
    <h3>"Record"</h3>
    <ol class="rows record">
      <Entry
        title="Reported for {reading.crew}"
        words={reading.note}
        by={reading.reporter}
        at={reading.reported_at}
      />
      for i, decision in reading.decisions key i {
        <Entry
          title={decision.ruling.label}
          words={decision.reason}
          by={decision.by}
          is_by_chief={decision.is_by_chief}
          at={decision.at}
        />
      }
    </ol>
  </div>
}

view Entry(title: Str, words: Str, by: Str, at: Moment, is_by_chief: Bool = false) {
  <li>
    <div>
      <strong>{title}</strong>
      if not words.is_blank() { <q>{words}</q> }
      <small>"{by}, {locale.date_time(at)}"</small>
    </div>
    if is_by_chief { <span class="badge primary">"By a chief"</span> }
  </li>
}
