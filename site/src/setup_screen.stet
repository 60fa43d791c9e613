// Where a chief changes a survey's setup, locks it or unlocks it.
import calls { Seen }
import editing { Draft }
import widgets/dialog
import widgets/toasts
import ../../share/figures
import ../../share/measures { Rate }
import ../../share/survey { Survey, Totals }
import ../../src/surveys
import ./forms { Field }
import ./survey_layout { SurveyLayout }
import ./verdict

view SetupScreen(id: Text) at "/surveys/{id}/setup" in SurveyLayout {
  live survey = await Server.surveys.get(id)

  <title>"Setup · {@survey.setup.name}"</title>
  if @survey.may_set_up {
    <div class="setup">
      if not @survey.is_locked { <SetupForm survey={@survey}/> }
      <Locking survey={@survey}/>
    </div>
  } else {
    <p class="empty">"Only a chief surveyor can change a survey's setup."</p>
  }
}

view SetupForm(survey: Survey) {
  var draft = Draft.of(survey.setup)

  <form
    class="card"
    edits={edit @draft}
    key={survey.id}
    on.submit={
      await Server.surveys.set_up(survey.id, form)
      toasts.show("The setup has been saved.", kind: :success)
    }
  >
    <Field label="Name" value={edit @draft.name} required/>
    <div class="pair">
      <label>
        "Known marker"
        <select value={edit @draft.known_marker_id}>
          for marker in survey.markers { <option value={marker.id}>{marker.name}</option> }
        </select>
      </label>
      <Field label="Known height (m)" value={edit @draft.known_height} required/>
    </div>
    <div class="pair">
      <Field
        label="Allowed error (mm)"
        inputmode="numeric"
        value={edit @draft.allowed_error}
        required
      />
      <Field
        label="Rate (mm per √km)"
        hint="With a rate, each new reading needs a distance."
        inputmode="numeric"
        placeholder="Optional"
        value={edit @draft.rate}
      />
    </div>
    // A rate that doesn't fit has no value either, and mustn't be taken for one that was cleared.
    if @draft.rate.value() is not none or @draft.rate.text().is_blank() {
      <p class="muted forecast">
        {forecast(survey, @draft.allowed_error.value(), @draft.rate.value())}
      </p>
    }
    <footer><button class="primary">"Save setup"</button></footer>
  </form>
}

// What the loops would do under the allowed error and the rate that have been typed.
fn forecast(survey: Survey, allowed_error: Int?, rate: Rate?) -> Text {
  var sheet = survey.sheet()
  sheet.allowed_error = allowed_error else return ""
  sheet.rate = rate
  "{verdict.headline(Totals(sheet.findings()))} at {figures.rule(sheet.allowed_error, rate)}."
}

view Locking(survey: Survey) {
  action lock() {
    skip if running

    sheet = survey.sheet()
    standing = "{verdict.headline(Totals(sheet.findings()))}."
    if await dialog.confirm("Lock {survey.setup.name}?", standing, accept: "Lock it") {
      // allow(unchecked-edit): this is the sheet that the question was about, and no later one.
      await Server.surveys.lock(survey.id, Seen.of(sheet))
    }
  }

  <div class="card stack">
    if survey.is_locked {
      <h2>"This survey is locked"</h2>
      <p class="muted">"Everyone can still read it, but nothing in it can change."</p>
      <p>
        <button on.click={await Server.surveys.unlock(survey.id)}>"Unlock survey"</button>
      </p>
    } else {
      <h2>"Finished?"</h2>
      <p class="muted">
        "Locking a survey holds its readings and heights as they are. You can unlock it."
      </p>
      <p><button on.click={lock()}>"Lock survey"</button></p>
    }
  </div>
}
