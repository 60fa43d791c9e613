import ./allowance { plain_allowance }
import ./loops { Drawn, LowRate, measurements }
import ./network { reading }

pub fn sheet(readings: [Measurement]) -> Sheet {
  Sheet { marker_count: 6, known_marker: 0, known_height: 1000, allowed_error: 5, readings }
}

// Reading 1 should be +200. Two loops fail through it, and a third clears reading 0.
pub fn one_blunder() -> List<Measurement> {
  [
    reading(0, 1, 100),
    reading(1, 2, 240),
    reading(2, 0, -300),
    reading(2, 1, -202),
    reading(1, 0, -98),
    reading(1, 3, 50),
  ]
}

test "a reading in a passing loop is cleared, and the one that failed loops share comes first" {
  found = sheet(one_blunder()).findings()
  expect found.loops.map(it => it.misclosure) == [40, 38, 2]
  expect found.standings == [:checked, :suspect, :suspect, :suspect, :checked, :unchecked]
  expect found.tallies[0] == Tally { failed: 1, passed: 1 } and found.suspects() == [1, 2, 3]
  expect found.footings == [:known, :doubtful, :doubtful, :doubtful, :no_height, :no_height]
}

test "setting the blunder aside rebuilds the network, and the loops close" {
  var readings = one_blunder()
  readings[1].is_set_aside = true
  found = sheet(readings).findings()
  expect found.heights == [some(1000), some(1100), some(1300), some(1150), none, none]
  expect found.loops.map(it => it.misclosure) == [-2, 2] and found.suspects().is_empty()
}

test "the suspect that the most loops share comes first, even if it isn't the earliest" {
  readings = [reading(0, 1, 10), reading(1, 2, 90), reading(2, 0, -20), reading(2, 1, -10)]
  expect sheet(readings).findings().suspects() == [1, 0, 2, 3]
}

test "a marker in a loop that closes isn't checked while the reading that ties it in isn't" {
  tied = [reading(0, 1, 100), reading(1, 2, 50), reading(2, 1, -50)]
  expect sheet(tied).findings().footings[..3] == [:known, :unchecked, :unchecked]
  expect sheet(tied + [reading(0, 1, 100)]).findings().footings[..3] == [:known, :checked, :checked]
  expect sheet(tied + [reading(0, 1, 190)]).findings().footings[..3]
    == [:known, :doubtful, :doubtful]
}

test "a survey with no readings has only its known height" {
  found = sheet([]).findings()
  expect found.loops.is_empty() and found.heights == [some(1000), none, none, none, none, none]
}

// ## A slow, plain model

// Searches the chosen readings for a way between two markers, and returns the readings on it with
// the sum of their rises.
fn search(all: [Measurement], chosen: [Int], from: Int, to: Int) -> (List<Int>, Int)? {
  if from == to { return ([], 0) }
  for i in chosen {
    (a, b, up) = (Int(all[i].from), Int(all[i].to), Int(all[i].difference))
    for (start, end, rise) in [(a, b, up), (b, a, -up)] {
      if start == from and search(all, chosen.filter(it => it != i), end, to) is some((way, sum)) {
        return (way + [i], sum + rise)
      }
    }
  }

  none
}

pub data PlainLoop { number: Int, readings: Int, length: Int, missing: Int, sum: Int, allowed: Int }

// The findings as the model has them. `ways` are the readings that each height rests on, and
// `failures` has each failed loop's number and its readings.
pub data Plain {
  heights: List<Int?> = [],
  footings: List<Footing> = [],
  ways: List<List<Int>?> = [],
  loops: List<PlainLoop> = [],
  standings: List<Standing> = [],
  failed_counts: List<Int> = [],
  failures: List<(Int, List<Int>)> = [],
}

pub fn plain_findings(given: Sheet) -> Plain {
  all = given.readings
  var plain = Plain {}, chosen = List<Int>(), failed = List<Int>(), passed = List<Int>()
  for i, next in all {
    if next.is_set_aside { continue }
    (way, back) = search(all, chosen, next.to, next.from) else {
      chosen.push(i)
      continue
    }

    sum = next.difference + back
    distances = (way + [i]).filter_map(it => all[it].distance)
    length = distances.sum(it => Int(it))
    allowed = plain_allowance(given.allowed_error, given.rate, length)
    (readings, missing) = (way.size + 1, way.size + 1 - distances.size)
    plain.loops.push(PlainLoop { number: i + 1, readings, length, missing, sum, allowed })
    if -allowed <= sum <= allowed {
      passed += way + [i]
    } else {
      failed += way + [i]
      plain.failures.push((i + 1, way + [i]))
    }
  }

  for i, next in all {
    plain.failed_counts.push(failed.count(it => it == i))
    plain.standings.push(match (next.is_set_aside, passed.has(i), failed.has(i)) {
      (true, _, _) => :set_aside
      (false, true, _) => :checked
      (false, false, true) => :suspect
      (false, false, false) => :unchecked
    })
  }

  for marker in 0..given.marker_count {
    route = search(all, chosen, given.known_marker, marker)
    plain.heights.push(route.map(((_, rise)) => given.known_height + rise))
    plain.ways.push(route.map(((way, _)) => way.reversed()))
    plain.footings.push(match route {
      none => :no_height
      some(_) if marker == given.known_marker => :known
      some((way, _)) if way.any(i => failed.has(i)) => :doubtful
      some((way, _)) if way.all(i => passed.has(i)) => :checked
      some(_) => :unchecked
    })
  }

  plain
}

test "the findings match a plain search" (
  drawn: List<Drawn>,
  known_marker: loops.Place,
  known_height: i32,
  allowed_error: loops.Place,
  rate: LowRate?,
) {
  given = Sheet { ..sheet(measurements(drawn)), known_marker, known_height, allowed_error, rate }
  (found, plain) = (given.findings(), plain_findings(given))
  expect found.loops.map(it => (it.misclosure, it.length, it.missing_distances, it.allowance))
    == plain.loops.map(it => (it.sum, it.length, it.missing, it.allowed))
  expect found.standings == plain.standings
  expect found.heights == plain.heights and found.footings == plain.footings
  for marker in 0..6 {
    route = given.route_to(marker)
    expect route.map(legs => legs.map(leg => Int(leg.reading))) == plain.ways[marker]
    expect route.map(legs => known_height + legs.sum(leg => leg.rise)) == plain.heights[marker]

    way = plain.ways[marker] else []
    against = plain.failures.filter(((_, readings)) => readings.any(i => way.has(i)))
    expect found.first_failed_loop(route else [])?.number() == against.map(it => it.0).min()
  }

  // Each suspect is listed once, by how many failed loops it's in and then by its age.
  suspects = found.suspects()
  expect suspects.size == plain.standings.count(it => it is :suspect)
  expect suspects.all(i => plain.standings[i] is :suspect)
  ranks = suspects.map(i => (-plain.failed_counts[i], i))
  for i in 1..ranks.size { expect ranks[i - 1] < ranks[i] }

  // A failed loop always leaves someone something to check.
  expect found.failed_loops().all(it => found.standings[it.closing] is :suspect)
}

test "distances and a rate never change the network or a height, and never fail a loop" (
  drawn: List<Drawn>,
  rate: Rate,
) {
  with_both = Sheet { ..sheet(measurements(drawn)), rate }.findings()
  without = sheet(measurements(drawn).map(it => Measurement { ..it, distance: none })).findings()
  expect with_both.heights == without.heights and with_both.is_connecting == without.is_connecting
  expect with_both.loops.map(it => it.legs) == without.loops.map(it => it.legs)
  for i, circuit in with_both.loops { expect circuit.passes or not without.loops[i].passes }
}
