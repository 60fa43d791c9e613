// Setting a reading aside or putting it back, after seeing what that would do.
import calls { Seen }
import icons { Icon }
import ../../share/survey { Ruling, Survey, Totals }
import ../../share/what_if
import ../../src/decisions { Subject }
import ./forms { Field, FormDialog }
import ./verdict

pub view DecisionButton(survey: Survey, position: Size) {
  live reading = survey.readings[position]
  live decision =
    calls.deciding_on(Subject { number: @reading.number, decision_count: @reading.decisions.size })

  // The dialog keeps the ruling that it was opened for, even if someone else makes that first.
  var intended: Ruling? = none

  if @reading.refusal is none {
    ruling: Ruling = if @reading.is_set_aside { :put_back } else { :set_aside }
    <button on.click={@intended = ruling}>
      <Icon name={if ruling is :put_back { icons.undo_2 } else { icons.ban }}/>
      {ruling.label}
    </button>
  }
  if @intended is some(ruling) {
    <DecisionDialog
      survey={survey}
      position={position}
      seen={@decision.seen}
      ruling={ruling}
      on.close={@intended = none}
    />
  }
}

view DecisionDialog(survey: Survey, position: Size, seen: Seen<Subject>, ruling: Ruling, on.close) {
  <FormDialog title="{ruling.label} reading {seen.value.number}?" on.close={on.close()}>
    <form
      on.submit={
        await Server.decisions.decide(survey.id, seen, ruling, form)
        on.close()
      }
    >
      <Preview survey={survey} position={position} ruling={ruling}/>
      <Field
        label="Reason"
        hint="This goes on the reading's record."
        name="reason"
        required
        autofocus
      />
      <forms.Buttons submit="{ruling.label} reading" on.cancel={on.close()}/>
    </form>
  </FormDialog>
}

view Preview(survey: Survey, position: Size, ruling: Ruling) {
  live effect = what_if.effect_of_deciding(survey.sheet(), position, ruling is :set_aside)

  <dl class="figures preview">
    <div><dt>"Now"</dt><dd>{verdict.headline(Totals(survey.sheet().findings()))}</dd></div>
    <div><dt>"Afterward"</dt><dd>{verdict.headline(Totals(@effect.found))}</dd></div>
  </dl>
  <p class="effect" class.warning={@effect.lost > 0}>{heights_after(@effect)}</p>
}

fn heights_after(effect: what_if.Effect) -> Text {
  if effect.lost > 0 {
    return "{effect.lost.with_noun("marker", "markers")} would be left with no height."
  }

  if effect.gained > 0 {
    return "{effect.gained.with_noun("marker", "markers")} would get a height."
  }

  if effect.moved > 0 {
    return "{effect.moved.with_noun("height", "heights")} would change."
  }

  "No height would change."
}
