// What would happen to a survey if some of its readings were different.
import ./findings { Findings, Sheet }

// The differences from `low` to `high`, with both included.
pub data Span { low: Int, high: Int }

pub fn Span.has(self, difference: Int) -> Bool { @low <= difference <= @high }

// The differences that a reading could have for all of its loops to pass. It's none if the reading
// is in no loop, or if its loops disagree, and then it can't be the only one that's wrong.
pub fn differences_that_fit(sheet: Sheet, found: Findings, position: Size) -> Span? {
  reading = sheet.readings[position]
  spans = found.loops.filter_map(circuit => {
    leg = try circuit.legs.first_where(it => it.reading == position)
    correction = if leg.from == reading.from { -circuit.misclosure } else { circuit.misclosure }
    perfect = reading.difference + correction
    Span { low: perfect - circuit.allowance, high: perfect + circuit.allowance }
  })

  low = try spans.map(it => it.low).max()
  high = try spans.map(it => it.high).min()
  if low <= high { Span { low, high } } else { none }
}

// The findings after a decision, and how many markers' heights it would move, take away or give.
pub data Effect { found: Findings, moved: Int, lost: Int, gained: Int }

// `positions` are those of the readings that are decided on together.
pub fn effect_of_deciding(sheet: Sheet, positions: [Size], is_set_aside: Bool) -> Effect {
  var decided = copy sheet
  for position in positions { decided.readings[position].is_set_aside = is_set_aside }
  var effect = Effect { found: decided.findings(), moved: 0, lost: 0, gained: 0 }
  for marker, height in sheet.findings().heights {
    match (height, effect.found.heights[marker]) {
      (some(_), none) => effect.lost += 1
      (none, some(_)) => effect.gained += 1
      (now, then) => if now != then { effect.moved += 1 }
    }
  }

  effect
}
