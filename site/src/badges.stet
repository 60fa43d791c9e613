// Badges for how far a height, a reading or a loop can be trusted.
import ../../share/findings { Footing, Standing }

table footing_tone(footing: Footing) -> Literal {
  :known                   => "primary"
  :checked                 => "success"
  :doubtful                => "warning"
  :unchecked or :no_height => "neutral"
}

pub view FootingBadge(footing: Footing) {
  <span class="badge {footing_tone(footing)}">{footing.label}</span>
}

pub view StandingBadge(standing: Standing) {
  <span class="badge" class.danger={standing is :suspect} class.success={standing is :checked}>
    {standing.label}
  </span>
}

pub view LoopBadge(passes: Bool) {
  if passes {
    <span class="badge success">"Closes"</span>
  } else {
    <span class="badge danger">"Fails"</span>
  }
}
