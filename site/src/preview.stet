// What a decision would do to a survey's loops and heights.
import ../../share/survey { Ruling, Survey, Totals }
import ../../share/what_if { Effect }
import ./verdict

// `positions` are those of the readings that it's about.
pub view Preview(survey: Survey, positions: [Size], ruling: Ruling) {
  live effect = what_if.effect_of_deciding(survey.sheet(), positions, ruling is :set_aside)

  <dl class="figures preview">
    <div><dt>"Now"</dt><dd>{verdict.headline(Totals(survey.sheet().findings()))}</dd></div>
    <div><dt>"Afterward"</dt><dd>{verdict.headline(Totals(@effect.found))}</dd></div>
  </dl>
  <p class="effect" class.warning={@effect.lost > 0}>{heights_after(@effect)}</p>
}

// Several readings can cut one marker off and move others, so each kind of change is told.
fn heights_after(effect: Effect) -> Text {
  var sentences = List<Text>()
  if effect.lost > 0 {
    sentences.push("{effect.lost.with_noun("marker", "markers")} would be left with no height.")
  }

  if effect.gained > 0 {
    sentences.push("{effect.gained.with_noun("marker", "markers")} would get a height.")
  }

  if effect.moved > 0 {
    sentences.push("{effect.moved.with_noun("height", "heights")} would change.")
  }

  if sentences.is_empty() { "No height would change." } else { sentences.join(" ") }
}
