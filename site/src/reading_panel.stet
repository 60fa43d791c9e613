// One reading: what its loops say of it, and its record.
import icons { Icon }
import locale
import ../../share/figures
import ../../share/findings { Findings }
import ../../share/survey { Reading, Survey }
import ../../share/what_if
import ../../src/surveys
import ./badges { LoopBadge, StandingBadge }
import ./course { Course }
import ./decision_dialog { DecisionButton }
import ./distance_dialog { DistanceButton }
import ./map_layout { MapLayout }
import ./panel { PanelHeading }
import ./report_dialog { ReportButton }

view ReadingPanel(id: Text, number: Int) at "/surveys/{id}/readings/{number}" in MapLayout {
  live survey = await Server.surveys.get(id)
  live found = @survey.sheet().findings()

  if @survey.position_of_reading(number) is some(position) {
    reading = @survey.readings[position]
    <PanelHeading survey={@survey} title="Reading {number}">
      <StandingBadge standing={@found.standings[position]}/>
    </PanelHeading>
    <p class="measured">
      <Course survey={@survey} from={reading.from} to={reading.to}/>
      <strong class.struck={reading.is_set_aside}>"{figures.signed(reading.difference)} mm"</strong>
    </p>
    <p class="distance">
      if reading.distance is some(meters) {
        "It was run over {figures.distance(meters)}."
      } else {
        "It has no distance."
      }
    </p>
    <p class="assessment">{assessment(@survey, @found, position)}</p>
    <div class="row">
      <ReportButton
        key={reading.number}
        survey={@survey}
        from={@survey.markers[reading.from]}
        to={@survey.markers[reading.to]}
      >
        <Icon name={icons.repeat}/>"Measure again"
      </ReportButton>
      <DecisionButton survey={@survey} position={position}/>
      <DistanceButton survey={@survey} reading={reading}/>
    </div>
    if reading.refusal is some(reason) { <small class="muted">{reason}</small> }
    <ItsLoops survey_id={id} found={@found} position={position}/>
    <Record reading={reading}/>
  } else {
    <PanelHeading survey={@survey} title="Reading {number}"/>
    <p>"This survey has no such reading."</p>
  }
}

fn assessment(survey: Survey, found: Findings, position: Size) -> Text {
  match found.standings[position] {
    :set_aside => "It stays on record, but counts toward no height and no loop."
    :unchecked => "It's in no loop, so a mistake in it wouldn't show."
    :checked if found.tallies[position].failed == 0 => "Every loop that it's in closes."
    // A long loop can close over a slip that a short one catches.
    :checked => "It's in a loop that closes, so it isn't a suspect, but it may still be wrong. "
      + diagnosis(survey, found, position)
    :suspect => diagnosis(survey, found, position)
  }
}

fn diagnosis(survey: Survey, found: Findings, position: Size) -> Text {
  fitting = what_if.differences_that_fit(survey.sheet(), found, position)
    else return "No one value would close all of its loops, so another reading is wrong."

  tally = found.tallies[position]
  its_loops = if tally.failed + tally.passed == 1 { "Its loop" } else { "Its loops" }
  if tally.passed == 0 and fitting.has(-survey.readings[position].difference) {
    return "{its_loops} would close if it had the other sign. Was it entered backward?"
  }

  (low, high) = (figures.signed(fitting.low), figures.signed(fitting.high))
  if low == high { return "{its_loops} would close if it were {low} mm." }
  "{its_loops} would close if it were between {low} and {high} mm."
}

view ItsLoops(survey_id: Str, found: Findings, position: Size) {
  its_loops = found.loops.filter(it => it.has(position)).sorted_by(it => it.passes)

  if not its_loops.is_empty() {
    <div class="titled">
      <h3>"Loops"</h3>
      <ul class="rows scrolling its-loops">
        for circuit in its_loops {
          <li>
            <div>
              <a href="/surveys/{survey_id}/loops/{circuit.number()}">"Loop {circuit.number()}"</a>
              <small>"{circuit.allowance.with_commas()} mm allowed"</small>
            </div>
            <span class="number">"{figures.signed(circuit.misclosure)} mm"</span>
            <LoopBadge passes={circuit.passes}/>
          </li>
        }
      </ul>
    </div>
  }
}

data Entry { title: Text, words: Text, by: Text, at: Moment, is_by_chief: Bool = false }

view Record(reading: Reading) {
  <div class="titled">
    <h3>"Record"</h3>
    <ol class="rows record">
      for i, entry in entries_of(reading) key i {
        <li>
          <div>
            <strong>{entry.title}</strong>
            if not entry.words.is_blank() { <q>{entry.words}</q> }
            <small>"{entry.by}, {locale.date_time(entry.at)}"</small>
          </div>
          if entry.is_by_chief { <span class="badge primary">"By a chief"</span> }
        </li>
      }
    </ol>
  </div>
}

// The report, and then the decisions and corrections by their times. They're merged and not sorted,
// so the last of each kind is the one that stands, even if the server's clock was once put back.
fn entries_of(reading: Reading) -> List<Entry> {
  over = reading.reported_distance.map(it => ", over {figures.distance(it)}") else ""
  report = Entry {
    title: "Reported for {reading.crew}{over}",
    words: reading.note,
    by: reading.reporter,
    at: reading.reported_at,
  }

  decided = reading.decisions.map(it => Entry {
    title: it.ruling.label,
    words: it.reason,
    by: it.by,
    at: it.at,
    is_by_chief: it.is_by_chief,
  })

  var later = List<Entry>(), merged = 0
  for it in reading.corrections {
    while merged < decided.size and decided[merged].at <= it.at {
      later.push(decided[merged])
      merged += 1
    }

    title = "Distance set to {figures.distance(it.distance)}"
    later.push(Entry { title, words: it.reason, by: it.by, at: it.at, is_by_chief: true })
  }

  [report] + later + decided[merged..]
}
