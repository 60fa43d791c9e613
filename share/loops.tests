import ./measures { Difference }
import ./network { reading }

fn loops_of(readings: [Measurement], allowed_error: Int = 5) -> List<Loop> {
  check_all(readings, network.build(6, readings), allowed_error)
}

test "a loop follows its closing reading, and comes back through the network" {
  readings = [reading(0, 1, 900), reading(1, 2, 100), reading(3, 1, -70), reading(2, 3, -22)]
  [only] = loops_of(readings) else panic("there's one loop")
  expect only.legs.map(leg => (leg.reading, leg.rise)) == [(3, -22), (2, -70), (1, 100)]
  expect only.misclosure == 8 and not only.passes
}

test "a loop that's out by just the allowed error passes, either way" {
  passes = [-6, -5, 0, 5, 6].map(error => {
    back = Difference.of(error - 100) else never
    loops_of([reading(0, 1, 100), reading(1, 0, back)])[0].passes
  })

  expect passes == [false, true, true, true, false]
}

test "a repeated reading is checked against the earliest, and not the latest" {
  readings = [reading(4, 5, 10), reading(4, 5, 14), reading(4, 5, 18)]
  expect loops_of(readings).map(found => found.misclosure) == [4, 8]
}

pub type Place = Int where 0 <= it <= 5
pub type Small = Int where -9 <= it <= 9
pub data Drawn { from: Place, to: Place, difference: Small, aside: Place }

// A sixth of them are set aside.
pub fn measurements(drawn: [Drawn]) -> List<Measurement> {
  drawn.filter(it => it.from != it.to).map(it => Measurement {
    ..reading(it.from, it.to, it.difference),
    is_set_aside: it.aside == 5,
  })
}

test "a loop visits no marker twice, and returns by earlier readings of the network" (
  drawn: List<Drawn>,
) {
  readings = measurements(drawn)
  built = network.build(6, readings)
  for found in loops_of(readings) {
    expect Set.of(found.legs.map(leg => leg.from)).size == found.legs.size
    expect found.legs[1..].all(
      leg => built.is_connecting[leg.reading] and leg.reading < found.closing
    )
    closing = readings[found.closing]
    expect built.rise(closing.from, closing.to) == closing.difference - found.misclosure
  }
}
