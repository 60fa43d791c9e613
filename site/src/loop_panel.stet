// The sum of one loop, leg by leg.
import ../../share/figures
import ../../src/surveys
import ./badges { LoopBadge }
import ./map_layout { MapLayout }
import ./panel { Legs, PanelHeading }

view LoopPanel(id: Text, number: Int) at "/surveys/{id}/loops/{number}" in MapLayout {
  live survey = await Server.surveys.get(id)
  live found = @survey.sheet().findings()
  live circuit = @found.loops.first_where(it => it.number() == number)

  <PanelHeading survey={@survey} title="Loop {number}">
    if @circuit is some(circuit) { <LoopBadge passes={circuit.passes}/> }
  </PanelHeading>
  if @circuit is some(circuit) {
    excess = circuit.misclosure.abs() - circuit.allowance
    <p>
      "Reading {number} closes this loop, which is {circuit.length_text()} m long. It's "
      if circuit.passes { "within" } else { "{excess.with_commas()} mm beyond" }
      " its allowance of {circuit.allowance.with_commas()} mm."
    </p>
    <Legs survey={@survey} found={@found} legs={circuit.legs} has_distances={true}>
      <div>"Adds up to"</div>
      <span class="number" class.danger={not circuit.passes}>
        "{figures.signed(circuit.misclosure)} mm"
      </span>
    </Legs>
  } else {
    <p>"There's no such loop now. Loops change when a reading is set aside or put back."</p>
  }
}
