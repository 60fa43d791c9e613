// Setting aside all of a marker's readings, after seeing which they are and what that would do.
import calls
import icons { Icon }
import ../../share/figures
import ../../share/findings { Findings }
import ../../share/survey { Marker, Reading, Survey }
import ../../src/disturbed { Listing }
import ./course { Course }
import ./forms { Field, FormDialog }
import ./preview { Preview }
import ./reading_line { ReadingNumber }

// `position` is the marker's.
pub view DisturbedButton(survey: Survey, found: Findings, position: Size) {
  live listed = survey.still_counting_at(position)
  live is_offered = not survey.is_locked and not @listed.is_empty()
  var is_open = false

  // The dialog stays if the button goes, so that it can say why it's refused.
  if @is_offered or @is_open {
    <div class="row">
      if @is_offered {
        <button on.click={@is_open = true}><Icon name={icons.ban}/>"Set aside its readings"</button>
      }
      if @is_open {
        <DisturbedDialog
          survey={survey}
          found={found}
          marker={survey.markers[position]}
          listed={@listed}
          on.close={@is_open = false}
        />
      }
    </div>
  }
}

// `listed` has the readings' positions.
view DisturbedDialog(survey: Survey, found: Findings, marker: Marker, listed: [Size], on.close) {
  live readings = listed.map(position => copy survey.readings[position])
  live on_screen =
    calls.deciding_on(Listing { marker_id: marker.id, readings: @readings.map(Reading.to_decide) })

  <FormDialog
    title="Set aside {listed.size.with_noun("reading", "readings")} at {marker.name}?"
    on.close={on.close()}
  >
    <form
      on.submit={
        await Server.disturbed.set_aside(survey.id, @on_screen.seen, form)
        on.close()
      }
    >
      if listed.is_empty() {
        <p>"They've all been set aside now."</p>
      } else {
        <ListedReadings survey={survey} found={found} listed={listed}/>
      }
      if not survey.is_locked and @readings.any(it => it.refusal is not none) {
        <p class="alert warning">
          "They aren't all yours to set aside, so ask a chief surveyor to do this."
        </p>
      }
      <Preview survey={survey} positions={listed} ruling={:set_aside}/>
      <Field
        label="Reason"
        hint="This goes on each reading's record."
        name="reason"
        required
        autofocus
      />
      <forms.Buttons submit="Set aside readings" on.cancel={on.close()}/>
    </form>
  </FormDialog>
}

view ListedReadings(survey: Survey, found: Findings, listed: [Size]) {
  <ol class="rows listed" aria-label="Readings to set aside" tabindex="0">
    for position in listed key position {
      reading = survey.readings[position]
      <li>
        <ReadingNumber found={found} position={position}/>
        <div>
          <Course survey={survey} from={reading.from} to={reading.to}/>
          <small>{reading.crew}</small>
          if reading.refusal is some(reason) { <small class="refusal">{reason}</small> }
        </div>
        <span class="number">"{figures.signed(reading.difference)} mm"</span>
      </li>
    }
  </ol>
}
