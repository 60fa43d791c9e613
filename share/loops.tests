import ./measures { Difference, Distance }
import ./network { reading, run }

fn loops_of(readings: [Measurement], allowed_error: Int = 5, rate: Rate? = none) -> List<Loop> {
  check_all(readings, network.build(6, readings), allowed_error, rate)
}

test "a loop follows its closing reading, and comes back through the network" {
  readings = [reading(0, 1, 900), reading(1, 2, 100), reading(3, 1, -70), reading(2, 3, -22)]
  [only] = loops_of(readings) else panic("there's one loop")
  expect only.legs.map(leg => (leg.reading, leg.rise)) == [(3, -22), (2, -70), (1, 100)]
  expect only.misclosure == 8 and not only.passes
}

test "a loop that's out by just the allowed error passes, either way" {
  passes = [-6, -5, 0, 5, 6].map(error => {
    back = Difference.of(error - 100) else never
    loops_of([reading(0, 1, 100), reading(1, 0, back)])[0].passes
  })

  expect passes == [false, true, true, true, false]
}

// The length, the allowance and the result of a run out and back, with 3 mm allowed.
fn out_and_back(
  rate: Rate?,
  back: Difference,
  first: Distance,
  second: Distance,
) -> (Int, Int, Bool) {
  [only] = loops_of([run(0, 1, 1200, first), run(1, 0, back, second)], 3, rate)
    else panic("there's one loop")
  (only.length, only.allowance, only.passes)
}

test out_and_back {
  some(12), -1205, 100, 100 => (200, 5, true)
  some(12), -1206, 100, 100 => (200, 5, false)
  some(12), -1195, 100, 100 => (200, 5, true)
  some(12), -1194, 100, 100 => (200, 5, false)
  some(12), -1203, 10, 10   => (20, 3, true)
  some(12), -1204, 10, 10   => (20, 3, false)
  some(45), -1263, 980, 980 => (1960, 63, true)
  some(45), -1263, 980, 979 => (1959, 62, false)
  none, -1204, 980, 980     => (1960, 3, false)
}

test "a missing distance counts as 0, and one that's off the loop doesn't count" {
  readings = [run(2, 0, 7, 9000), run(0, 1, 1200, 250), reading(1, 0, -1208)]
  expect loops_of(readings, 3, 12)
    is [Loop { length: 250, missing_distances: 1, allowance: 6, passes: false, .. }]
}

test "the longest loop has the largest allowance, at the highest rate" {
  readings = List.filled_by(500, i => run(Size(i), Size((i + 1) % 500), 0, 10_000))
  expect check_all(readings, network.build(500, readings), 3, 1000)
    is [Loop { length: 5_000_000, allowance: 70_710, .. }]
}

test "a repeated reading is checked against the earliest, and not the latest" {
  readings = [reading(4, 5, 10), reading(4, 5, 14), reading(4, 5, 18)]
  expect loops_of(readings).map(circuit => circuit.misclosure) == [4, 8]
}

pub type Place = Int where 0 <= it <= 5
pub type Small = Int where -9 <= it <= 9
pub type LowRate = Int where 1 <= it <= 6  // A higher one would close nearly every loop of these.
pub data Drawn { from: Place, to: Place, difference: Small, distance: Distance?, aside: Place }

// A sixth of them are set aside.
pub fn measurements(drawn: [Drawn]) -> List<Measurement> {
  drawn.filter(it => it.from != it.to).map(it => Measurement {
    ..reading(it.from, it.to, it.difference),
    distance: it.distance,
    is_set_aside: it.aside == 5,
  })
}

test "a loop visits no marker twice, and returns by earlier readings of the network" (
  drawn: List<Drawn>,
) {
  readings = measurements(drawn)
  built = network.build(6, readings)
  for circuit in loops_of(readings) {
    expect Set.of(circuit.legs.map(leg => leg.from)).size == circuit.legs.size
    expect circuit.legs[1..].all(
      leg => built.is_connecting[leg.reading] and leg.reading < circuit.closing
    )
    closing = readings[circuit.closing]
    expect built.rise(closing.from, closing.to) == closing.difference - circuit.misclosure
  }
}
