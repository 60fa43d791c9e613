// Where a chief gives a saved reading a distance, or corrects it.
import calls
import icons { Icon }
import ../../share/figures
import ../../share/survey { Reading, Survey }
import ../../src/distances
import ./forms { Field, FormDialog }

pub view DistanceButton(survey: Survey, reading: Reading) {
  var is_open = false

  if survey.may_set_up and not survey.is_locked {
    <button on.click={@is_open = true}>
      <Icon name={icons.pencil}/>
      if reading.distance is none { "Give distance" } else { "Correct distance" }
    </button>
  }
  if @is_open {
    <DistanceDialog survey_id={survey.id} reading={reading} on.close={@is_open = false}/>
  }
}

view DistanceDialog(survey_id: Str, reading: Reading, on.close) {
  live on_screen = calls.deciding_on(reading.to_correct())

  <FormDialog title="Distance of reading {reading.number}" on.close={on.close()}>
    <form
      on.submit={
        await Server.distances.correct(survey_id, @on_screen.seen, form)
        on.close()
      }
    >
      <Field
        label="Distance (m)"
        hint="It has {figures.distance(reading.distance)} on record now."
        name="distance"
        inputmode="numeric"
        autocomplete="off"
        required
        autofocus
      />
      <Field label="Reason" hint="This goes on the reading's record." name="reason" required/>
      <forms.Buttons submit="Save distance" on.cancel={on.close()}/>
    </form>
  </FormDialog>
}
