import ./chart { Chart }

type Links = List<(u8, u8)> where 6 <= it.size <= 30

// Far more points than `place` looks at.
fn points_along(curve: Curve) -> List<Point> {
  List.filled_by(161, i => curve.point_at(F64(i) / 160.0))
}

// It takes 6 pixels to spare on every side to count as room, since `place` goes along in steps.
test "each number is on its own line, and is clear of everything else if there's room" (
  drawn: Links,
  spread: u8,
  is_upright: Bool,
) {
  set_time_limit(2m)
  count = 2 + spread % 20
  links = drawn.map(((a, b)) => (Size(a % count), Size(b % count))).filter(((a, b)) => a != b)
  chart = Chart(links, 32.0, is_upright)
  tags = chart.points.values().map(center => Rect { center, width: 65.0, height: 40.0 })
  (placed, lines) = (place(chart.curves, tags), chart.curves.map(points_along))
  expect placed.size == links.size

  for i, line in lines {
    var others = copy tags
    for j, other_line in lines {
      if j == i { continue }
      others.push(rect_of(j, placed[j]))
      others.append(other_line.map(center => Rect { center, width: 0.0, height: 0.0 }))
    }

    expect line.any(point => point.minus(placed[i]).length() < 2.0)
    if others.any(it => it.overlaps(rect_of(i, placed[i]))) {
      for point in line {
        roomy = rect_of(i, point).grown(6.0)
        expect others.any(it => it.overlaps(roomy))
      }
    }
  }
}
