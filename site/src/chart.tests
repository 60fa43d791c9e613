test "repeated readings are drawn apart, whichever way they point" {
  chart = Chart([(4, 2), (2, 4), (4, 2)], is_upright: false)
  middles = chart.curves.map(curve => curve.middle())
  expect every i in 0..3 { middles[i].minus(middles[(i + 1) % 3]).length() > 24.0 }
  expect chart.points.keys() == [2, 4] and chart.curves[1].start == chart.points[2]
}

test "every marker is inside the drawing" (drawn: List<(u8, u8)>, is_upright: Bool) {
  links = drawn.map(((a, b)) => (Size(a % 12), Size(b % 12))).filter(((a, b)) => a != b)
  chart = Chart(links, is_upright)
  for _, point in chart.points {
    expect point.x.abs() < chart.width / 2.0 and point.y.abs() < chart.height / 2.0
  }
}
