// Where a crew reports readings. The dialog stays open, and each reading starts where the last one
// ended, as it does in the field.
import ../../share/figures
import ../../share/measures { Difference }
import ../../share/survey { Marker, Survey }
import ../../src/readings { CrewChoice, Report }
import ./course { NameInSentence }
import ./forms { Field, FormDialog }
import ./marker_select { MarkerSelect }
import ./outcome { Outcome }

// `from` and `to` fill in the first reading's markers.
pub view ReportButton(
  survey: Survey,
  from: Marker? = none,
  to: Marker? = none,
  children: view(),
  ...button,
) {
  live crews = Server.readings.crews_to_report_for()
  var is_open = false

  // If the survey is locked while the dialog is open, that stays, with what has been typed.
  if not survey.is_locked { <button on.click={@is_open = true} ...>children()</button> }
  if @is_open and @crews is some(crews) {
    <FormDialog title="Report a reading" on.close={@is_open = false}>
      if crews.is_empty() {
        <p>"A reading belongs to a crew, and there isn't one yet."</p>
        <footer>
          <button on.click={@is_open = false}>"Cancel"</button>
          <a class="button primary" href="/people">"Form a crew"</a>
        </footer>
      } else {
        <ReportForm survey={survey} crews={crews} from={from} to={to} on.close={@is_open = false}/>
      }
    </FormDialog>
  }
}

view ReportForm(survey: Survey, crews: [CrewChoice], from: Marker?, to: Marker?, on.close) {
  var first_from = from
  var first_to = to
  var crew_id = crews[0].id
  var from_id = ""
  var to_id = ""
  var typed_difference = ""
  var last_saved: Int? = none

  fn save(report: Report) {
    @last_saved = await Server.readings.report(survey.id, report)
    @first_from = survey.markers.first_where(marker => marker.id == report.to_id)
    @first_to = none
    @typed_difference = ""
    @crew_id = report.crew_id
  }

  <form
    on.submit={
      // allow(unchecked-edit): it adds a reading, and only suggests its markers and its crew.
      await save(form)
      form.reset()
      Window.focus("report-to")
    }
  >
    if @last_saved is some(number) { <Saved survey={survey} number={number}/> }
    <div class="pair">
      <MarkerSelect
        label="From"
        name="from_id"
        markers={survey.markers}
        initial={@first_from}
        on.choose={@from_id = value}
      />
      <MarkerSelect
        label="To"
        name="to_id"
        id="report-to"
        markers={survey.markers}
        initial={@first_to}
        on.choose={@to_id = value}
      />
    </div>
    <Field
      label="Difference (mm)"
      name="difference"
      required
      autocomplete="off"
      on.input={@typed_difference = value}
    >
      <ReadBack survey={survey} from_id={@from_id} to_id={@to_id} typed={@typed_difference}/>
    </Field>
    <Field
      label="Distance (m)"
      name="distance"
      inputmode="numeric"
      placeholder={if survey.setup.rate is none { "Optional" }}
      required={survey.setup.rate is not none}
      autocomplete="off"
    />
    <Field label="Note" name="note" placeholder="Optional" autocomplete="off"/>
    <label>
      "Crew"
      <select name="crew_id" value={@crew_id}>
        for crew in crews { <option value={crew.id}>{crew.name}</option> }
      </select>
    </label>
    <forms.Buttons
      submit="Save reading"
      cancel={if @last_saved is none { "Cancel" } else { "Done" }}
      on.cancel={on.close()}
    />
  </form>
}

// Says in words what the sign means, since the wrong one is the commonest slip.
view ReadBack(survey: Survey, from_id: Str, to_id: Str, typed: Str) {
  <small class="muted">
    if survey.position_of_marker(from_id) is some(from)
        and survey.position_of_marker(to_id) is some(to)
        and from != to
        and relation(typed) is some(words) {
      <NameInSentence survey={survey} position={to}/>
      " is {words} "
      <NameInSentence survey={survey} position={from}/>
      "."
    } else {
      "Whole millimeters. Put a minus before a fall, as in -1250."
    }
  </small>
}

fn relation(typed: Str) -> Text? {
  difference = try Difference.of(try figures.read_signed(typed))
  if difference == 0 { return "level with" }
  "{figures.meters(difference.abs())} m {if difference > 0 { "above" } else { "below" }}"
}

// How the reading that was last saved fits now. The survey may not have it for a moment.
view Saved(survey: Survey, number: Int) {
  live fit =
    survey.position_of_reading(number).map(position => Outcome(survey.sheet().findings(), position))

  <p role="status" class="alert {@fit.map(tone) else ""}">
    "Reading {number} is saved. "
    if @fit is some(fit) { {describe(fit)} }
  </p>
}

fn tone(fit: Outcome) -> Literal {
  match fit {
    :closes(own) => if own.passes { "success" } else { "danger" }
    :in_failed_loop(_) => "danger"
    :checked => "success"
    :unchecked | :set_aside => ""
  }
}

fn describe(fit: Outcome) -> Text {
  match fit {
    :set_aside => "It has been set aside."
    :closes(own) => {
      verdict = if own.passes { "closes" } else { "fails" }
      allowed = own.allowance.with_commas()
      "Its loop {verdict}, at {figures.signed(own.misclosure)} mm, with {allowed} mm allowed."
    }
    :in_failed_loop(failed) =>
      "It extends the network, but loop {failed.number()} fails, and it's in that loop."
    :checked => "It extends the network, and it's checked by a loop that closes."
    :unchecked => "It extends the network, and no loop checks it yet."
  }
}
