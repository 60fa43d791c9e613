fn ring(count: Size) -> List<(Size, Size)> {
  List.filled_by(count, i => (Size(i), Size((i + 1) % count)))
}

fn closest_gap(points: [Point]) -> F64 {
  var closest = 1000.0
  for a in 0..points.size {
    for b in 0..a { closest = min(closest, points[a].minus(points[b]).length()) }
  }

  closest
}

test "a loop is opened out into a ring" {
  count = each(3, 4, 9, 40)
  radii = place(count, ring(count)).map(point => point.length())
  expect (radii.max() else 0.0) < 1.1 * (radii.min() else 0.0)
}

test "a run is laid from left to right" {
  points = place(4, [(0, 1), (2, 1), (2, 3)])
  expect every i in 1..4 { 0.9 < points[i].x - points[i - 1].x < 1.1 }
}

test "groups that aren't connected stay near, and don't overlap" {
  points = place(7, ring(3) + [(3, 4), (5, 6)])
  expect closest_gap(points) > 0.7 and points.all(point => point.length() < 4.0)
}

test "one marker, or none, can be placed" {
  expect place(0, []).is_empty() and place(1, [])[0].length() == 0.0
}
