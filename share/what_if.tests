import ./findings { one_blunder, plain_findings, sheet }
import ./loops { Drawn, LowRate, Small, measurements }
import ./measures { Difference }
import ./network { reading, run }

test "two loops narrow down what a reading should have been" {
  blundered = sheet(one_blunder())
  expect differences_that_fit(blundered, blundered.findings(), 1) == Span { low: 197, high: 205 }
  expect differences_that_fit(blundered, blundered.findings(), each(0, 5)) is none
}

// The first reading is in a loop of 1,000 m and in one of 200 m, which are allowed 12 mm and 5 mm.
fn first_fits(long_back: Difference, short_back: Difference) -> Span? {
  readings = [
    run(0, 1, 1200, 100),
    run(1, 2, 500, 450),
    run(2, 0, long_back, 450),
    run(1, 0, short_back, 100),
  ]
  given = Sheet { ..sheet(readings), allowed_error: 3, rate: 12 }
  differences_that_fit(given, given.findings(), 0)
}

test "each loop narrows a reading down by its own allowance" {
  expect first_fits(-1690, -1190) == Span { low: 1185, high: 1195 }
  expect first_fits(-1670, -1180) == Span { low: 1175, high: 1182 }
  expect first_fits(-1670, -1190) is none
}

test "a difference fits just when it would make the reading's loops pass" (
  drawn: List<Drawn>,
  other: Small,
  rate: LowRate?,
) {
  original = Sheet { ..sheet(measurements(drawn)), rate }
  for position in 0..original.readings.size {
    var changed = copy original
    changed.readings[position].difference = other
    its_loops = changed.findings().loops.filter(circuit => circuit.has(position))
    fits = differences_that_fit(original, original.findings(), position)?.has(other) else false
    expect fits == (not its_loops.is_empty() and its_loops.all(circuit => circuit.passes))
  }
}

test "a decision can move a height, take one away or give one" {
  var blundered = sheet(one_blunder())
  expect effect_of_deciding(blundered, [1], true) is Effect { moved: 1, lost: 0, gained: 0, .. }
  expect effect_of_deciding(blundered, [5], true) is Effect { moved: 0, lost: 1, gained: 0, .. }
  blundered.readings[5].is_set_aside = true
  expect effect_of_deciding(blundered, [5], false) is Effect { moved: 0, lost: 0, gained: 1, .. }
}

test "a decision's forecast counts each height that it would change" (drawn: List<Drawn>) {
  original = sheet(measurements(drawn))
  now = plain_findings(original).heights
  for position, measured in original.readings {
    var decided = copy original
    decided.readings[position].is_set_aside = not measured.is_set_aside
    then = plain_findings(decided).heights
    changed = [0, 1, 2, 3, 4, 5].filter(marker => now[marker] != then[marker])
    effect = effect_of_deciding(original, [position], not measured.is_set_aside)
    expect effect.found.heights == then
    expect effect.lost == changed.count(marker => then[marker] is none)
    expect effect.gained == changed.count(marker => now[marker] is none)
    expect effect.moved == changed.size - effect.lost - effect.gained
  }
}

test "setting aside the first leg of a run moves every height beyond it" {
  run = [reading(0, 1, 100), reading(1, 2, 5), reading(2, 3, 5), reading(0, 1, 140)]
  expect effect_of_deciding(sheet(run), [0], true) is Effect { moved: 3, lost: 0, gained: 0, .. }
}

test "the forecast for all of a marker's readings counts each height that would go or move" (
  drawn: List<Drawn>,
) {
  original = sheet(measurements(drawn))
  now = plain_findings(original).heights
  for disturbed in 0..6 {
    var decided = copy original, positions = List<Size>()
    for position, measured in original.readings {
      if measured.from != disturbed and measured.to != disturbed { continue }
      decided.readings[position].is_set_aside = true
      positions.push(position)
    }

    then = plain_findings(decided).heights
    changed = [0, 1, 2, 3, 4, 5].filter(marker => now[marker] != then[marker])
    effect = effect_of_deciding(original, positions, true)
    expect effect.found.heights == then and effect.gained == 0
    expect effect.lost == changed.count(marker => then[marker] is none)
    expect effect.moved == changed.size - effect.lost
  }
}
