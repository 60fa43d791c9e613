import ./loops { Drawn, measurements }
import ./network { reading }

pub fn sheet(readings: [Measurement]) -> Sheet {
  Sheet { marker_count: 6, known_marker: 0, known_height: 1000, allowed_error: 5, readings }
}

// Reading 1 should be +200. Two loops fail through it, and a third clears reading 0.
pub fn one_blunder() -> List<Measurement> {
  [
    reading(0, 1, 100),
    reading(1, 2, 240),
    reading(2, 0, -300),
    reading(2, 1, -202),
    reading(1, 0, -98),
    reading(1, 3, 50),
  ]
}

test "a reading in a passing loop is cleared, and the one that failed loops share comes first" {
  found = sheet(one_blunder()).findings()
  expect found.loops.map(it => it.misclosure) == [40, 38, 2]
  expect found.standings == [:checked, :suspect, :suspect, :suspect, :checked, :unchecked]
  expect found.tallies[0] == Tally { failed: 1, passed: 1 } and found.suspects() == [1, 2, 3]
  expect found.footings == [:known, :checked, :doubtful, :unchecked, :no_height, :no_height]
}

test "setting the blunder aside rebuilds the network, and the loops close" {
  var readings = one_blunder()
  readings[1].is_set_aside = true
  found = sheet(readings).findings()
  expect found.heights == [some(1000), some(1100), some(1300), some(1150), none, none]
  expect found.loops.map(it => it.misclosure) == [-2, 2] and found.suspects().is_empty()
}

test "the suspect that the most loops share comes first, even if it isn't the earliest" {
  readings = [reading(0, 1, 10), reading(1, 2, 90), reading(2, 0, -20), reading(2, 1, -10)]
  expect sheet(readings).findings().suspects() == [1, 0, 2, 3]
}

test "a survey with no readings has only its known height" {
  found = sheet([]).findings()
  expect found.loops.is_empty() and found.heights == [some(1000), none, none, none, none, none]
}

// ## A slow, plain model

// Searches the chosen readings for a way between two markers, and returns the readings on it with
// the sum of their rises.
fn search(all: [Measurement], chosen: [Int], from: Int, to: Int) -> (List<Int>, Int)? {
  if from == to { return ([], 0) }
  for i in chosen {
    (a, b, up) = (Int(all[i].from), Int(all[i].to), Int(all[i].difference))
    for (start, end, rise) in [(a, b, up), (b, a, -up)] {
      if start == from and search(all, chosen.filter(it => it != i), end, to) is some((way, sum)) {
        return (way + [i], sum + rise)
      }
    }
  }

  none
}

test "the findings match a plain search" (drawn: List<Drawn>, known: loops.Place) {
  all = measurements(drawn)
  var chosen = List<Int>(), sums = List<Int>(), failed = Set<Int>(), passed = Set<Int>()
  for i, next in all {
    if next.is_set_aside { continue }
    (way, back) = search(all, chosen, next.to, next.from) else {
      chosen.push(i)
      continue
    }

    sum = next.difference + back
    sums.push(sum)
    for used in way + [i] {
      _ = if -5 <= sum <= 5 { passed.add(used) } else { failed.add(used) }
    }
  }

  found = Sheet { ..sheet(all), known_marker: known }.findings()
  expect found.loops.map(it => it.misclosure) == sums
  for i in 0..all.size {
    expect (found.standings[i] is :suspect) == (failed.has(i) and not passed.has(i))
    expect (found.standings[i] is :checked) == passed.has(i)
  }

  for marker in 0..6 {
    route = search(all, chosen, known, marker)
    expect found.heights[marker] == route.map(((_, rise)) => 1000 + rise)
    expect (found.footings[marker] is :doubtful)
      == (route is some((way, _)) and way.any(i => failed.has(i) and not passed.has(i)))
  }

  // A failed loop always leaves someone something to check.
  expect found.failed_loops().all(it => found.standings[it.closing] is :suspect)
}
