import ../../share/routes { Leg }

test "repeated readings are drawn apart, whichever way they point" {
  chart = Chart([(4, 2), (2, 4), (4, 2)], tag_width: 64.0, is_upright: false)
  middles = chart.curves.map(curve => curve.point_at(0.5))
  expect every i in 0..3 { middles[i].minus(middles[(i + 1) % 3]).length() > 24.0 }
  expect chart.points.keys() == [2, 4] and chart.curves[1].start == chart.points[2]
}

test "every marker's tag is inside the drawing" (drawn: List<(u8, u8)>, is_upright: Bool) {
  links = drawn.map(((a, b)) => (Size(a % 12), Size(b % 12))).filter(((a, b)) => a != b)
  chart = Chart(links, 200.0, is_upright)
  for _, point in chart.points {
    expect point.x.abs() + 100.0 < chart.width / 2.0 and point.y.abs() < chart.height / 2.0
  }
}

test "wide tags leave room for the reading between them" {
  chart = Chart([(0, 1), (1, 2)], tag_width: 200.0, is_upright: false)
  expect chart.points[1].x - chart.points[0].x > 240.0
}

test "a loop's outline follows each of its readings, and ends where it began" {
  chart = Chart([(0, 1), (0, 1)], tag_width: 64.0, is_upright: false)
  legs: List<Leg> = [
    Leg { reading: 1, from: 0, to: 1, rise: 9 },
    Leg { reading: 0, from: 1, to: 0, rise: 0 },
  ]
  (start, far) = (chart.points[0].text(), chart.points[1].text())
  (out, back) = (chart.curves[1].control.text(), chart.curves[0].control.text())
  circuit = Loop {
    closing: 1,
    legs,
    length: 0,
    missing_distances: 2,
    misclosure: 9,
    allowance: 5,
    passes: false,
  }

  expect chart.outline(circuit) == "M {start} Q {out} {far} Q {back} {start} Z"
}
