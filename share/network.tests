pub fn reading(from: Size, to: Size, difference: Difference) -> Measurement {
  Measurement { from, to, difference }
}

pub fn run(from: Size, to: Size, difference: Difference, distance: Distance) -> Measurement {
  Measurement { from, to, difference, distance }
}

test "a reading that's followed backward changes sign" {
  heights = build(3, [reading(0, 1, 250), reading(2, 1, 40)]).heights(0, 1000)
  expect heights == [some(1000), some(1250), some(1210)]
}

test "the earliest connecting reading gives the height, whichever way it points" {
  network = build(2, [reading(1, 0, -30), reading(0, 1, 35)])
  expect network.is_connecting == [true, false] and network.heights(0, 0) == [some(0), some(30)]
}

test "a later reading takes the place of one that's set aside" {
  network = build(2, [Measurement { ..reading(0, 1, 30), is_set_aside: true }, reading(0, 1, 35)])
  expect network.is_connecting == [false, true] and network.heights(0, 0)[1] == 35
}

test "markers have no height until a reading ties their group to the known one" {
  apart = [reading(2, 3, 7), reading(1, 0, 5)]
  expect build(5, apart).heights(1, -100) == [some(-95), some(-100), none, none, none]
  expect build(5, apart + [reading(3, 0, 20)]).heights(1, -100)
    == [some(-95), some(-100), some(-122), some(-115), none]
}
