// How one reading fits its survey now, as the report form tells the crew that has just saved it.
import ../../share/findings { Findings, is_in }
import ../../share/loops { Loop }

// The last three are for a reading that extends the network.
pub type Outcome = set_aside | closes(Loop) | in_failed_loop(Loop) | checked | unchecked

pub fn Outcome.new(found: Findings, position: Size) -> Outcome {
  require every i in 1..found.loops.size { found.loops[i - 1].closing < found.loops[i].closing }
  spec is_set_aside = found.standings[position] is :set_aside
  claim (result is :set_aside) == is_set_aside
  claim (result is :closes(_))
    == (not is_set_aside and found.loops.any(it => it.closing == position))

  // Each answer is true of the reading, so no crew is sent away from one that's in a failed loop.
  claim match result {
    :set_aside => true
    :closes(own) => found.loops.has(own) and own.closing == position
    :in_failed_loop(named) => found.loops.has(named)
      and is_in(named, position)
      and not named.passes
      and found.loops.all(it => it.passes or not is_in(it, position) or named.closing <= it.closing)
    :checked => found.loops.any(it => is_in(it, position))
      and found.loops.all(it => it.passes or not is_in(it, position))
    :unchecked => not found.loops.any(it => is_in(it, position))
  }

  if found.standings[position] is :set_aside { return :set_aside }
  if found.loops.first_where(it => it.closing == position) is some(own) { return :closes(own) }
  if found.loops.first_where(it => not it.passes and it.has(position)) is some(failed) {
    return :in_failed_loop(failed)
  }

  if found.loops.any(it => it.has(position)) { :checked } else { :unchecked }
}
