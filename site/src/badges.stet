// The words and colors for how far a reading or a height can be trusted.
import ../../share/findings { Footing, Standing }
import ../../share/survey { Ruling }

pub table footing_label(footing: Footing) -> Str {
  :known     => "Known"
  :checked   => "Checked"
  :unchecked => "Unchecked"
  :doubtful  => "In doubt"
  :no_height => "Not connected"
}

table footing_tone(footing: Footing) -> Literal {
  :known                   => "primary"
  :checked                 => "success"
  :doubtful                => "warning"
  :unchecked or :no_height => "neutral"
}

pub view FootingBadge(footing: Footing) {
  <span class="badge {footing_tone(footing)}">{footing_label(footing)}</span>
}

pub table standing_label(standing: Standing) -> Str {
  :suspect   => "Suspect"
  :checked   => "Checked"
  :unchecked => "Unchecked"
  :set_aside => "Set aside"
}

pub view StandingBadge(standing: Standing) {
  <span class="badge" class.danger={standing is :suspect} class.success={standing is :checked}>
    {standing_label(standing)}
  </span>
}

pub view LoopBadge(passes: Bool) {
  if passes {
    <span class="badge success">"Closes"</span>
  } else {
    <span class="badge danger">"Fails"</span>
  }
}

pub table ruling_label(ruling: Ruling) -> Str {
  :set_aside => "Set aside"
  :put_back  => "Put back"
}
