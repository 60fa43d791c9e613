// The answer to the app's question, for one survey.
import ../../share/survey { Totals }

pub type Verdict = nothing_to_check | closes | fails_to_close

pub fn Verdict.new(totals: Totals) -> Verdict {
  // A survey isn't said to close while even one loop fails, or before there's a loop to check.
  claim (result is :closes) == (totals.loops > 0 and totals.failed_loops <= 0)
  claim (result is :fails_to_close) == (totals.failed_loops > 0)

  if totals.failed_loops > 0 { return :fails_to_close }
  if totals.loops > 0 { :closes } else { :nothing_to_check }
}

pub table Verdict.tone(self) -> Literal {
  :nothing_to_check => "neutral"
  :closes           => "success"
  :fails_to_close   => "danger"
}

pub fn headline(totals: Totals) -> Text {
  match Verdict(totals) {
    :nothing_to_check => "No loops to check yet"
    :closes => match totals.loops {
      1 => "The only loop closes"
      2 => "Both loops close"
      else => "All {totals.loops.with_commas()} loops close"
    }
    :fails_to_close if totals.loops == 1 => "The only loop fails"
    :fails_to_close => {
      verb = if totals.failed_loops == 1 { "fails" } else { "fail" }
      "{totals.failed_loops.with_commas()} of {totals.loops.with_commas()} loops {verb}"
    }
  }
}
