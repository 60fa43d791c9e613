// Setting a reading aside or putting it back, after seeing what that would do.
import calls { Seen }
import icons { Icon }
import ../../share/survey { ReadingToDecide, Ruling, Survey }
import ../../src/decisions
import ./forms { Field, FormDialog }
import ./preview { Preview }

pub view DecisionButton(survey: Survey, position: Size) {
  live reading = survey.readings[position]
  live on_screen = calls.deciding_on(@reading.to_decide())

  // The dialog keeps the ruling that it was opened for, even if someone else makes that first.
  var intended: Ruling? = none

  if @reading.refusal is none {
    ruling: Ruling = if @reading.is_set_aside { :put_back } else { :set_aside }
    <button on.click={@intended = ruling}>
      <Icon name={if ruling is :put_back { icons.undo_2 } else { icons.ban }}/>
      {ruling.label}
    </button>
  }
  if @intended is some(ruling) {
    <DecisionDialog
      survey={survey}
      position={position}
      seen={@on_screen.seen}
      ruling={ruling}
      on.close={@intended = none}
    />
  }
}

view DecisionDialog(
  survey: Survey,
  position: Size,
  seen: Seen<ReadingToDecide>,
  ruling: Ruling,
  on.close,
) {
  <FormDialog title="{ruling.label} reading {seen.value.number}?" on.close={on.close()}>
    <form
      on.submit={
        await Server.decisions.decide(survey.id, seen, ruling, form)
        on.close()
      }
    >
      <Preview survey={survey} positions={[position]} ruling={ruling}/>
      <Field
        label="Reason"
        hint="This goes on the reading's record."
        name="reason"
        required
        autofocus
      />
      <forms.Buttons submit="{ruling.label} reading" on.cancel={on.close()}/>
    </form>
  </FormDialog>
}
