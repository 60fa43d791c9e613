import ./chart { Chart }

type Links = List<(u8, u8)> where 6 <= it.size <= 30

// Far more points than `place` looks at.
fn points_along(curve: Curve) -> List<Point> {
  List.filled_by(161, i => curve.point_at(F64(i) / 160.0))
}

// Checks that each number is on its own line, and is clear of everything else if there's room.
// Returns how many aren't clear. It takes 6 pixels to spare on every side to count as room, since
// `place` goes along a line in steps.
fn count_crowded(links: [(Size, Size)], is_upright: Bool) -> Int {
  chart = Chart(links, 32.0, is_upright)
  tags = chart.points.values().map(center => Rect { center, width: 65.0, height: 40.0 })
  (placed, lines) = (place(chart.curves, tags), chart.curves.map(points_along))
  expect placed.size == links.size

  var crowded = 0
  for i, line in lines {
    var others = copy tags
    for j, other_line in lines {
      if j == i { continue }
      others.push(rect_of(j, placed[j]))
      others.append(other_line.map(center => Rect { center, width: 0.0, height: 0.0 }))
    }

    expect line.any(point => point.minus(placed[i]).length() < 2.0)
    if not others.any(it => it.overlaps(rect_of(i, placed[i]))) { continue }
    crowded += 1
    for point in line {
      roomy = rect_of(i, point).grown(6.0)
      expect others.any(it => it.overlaps(roomy))
    }
  }

  crowded
}

test "each number is on its own line, and is clear of everything else if there's room" (
  drawn: Links,
  spread: u8,
  is_upright: Bool,
) {
  set_time_limit(2m)
  count = 2 + spread % 20
  links = drawn.map(((a, b)) => (Size(a % count), Size(b % count))).filter(((a, b)) => a != b)
  _ = count_crowded(links, is_upright)
}

test "four markers with every pair measured have no number on another line" {
  expect count_crowded([(0, 1), (1, 2), (2, 3), (3, 0), (0, 2), (1, 3)], each(false, true)) == 0
}

test "a number leaves a crossing for a narrow gap beside it" {
  from: List<Size> = [0, 7, 7, 4, 15, 12, 7, 1, 12, 6, 5, 4, 0, 5, 1, 4, 7, 9, 8]
  to: List<Size> = [7, 13, 12, 16, 13, 13, 14, 6, 2, 14, 4, 1, 1, 15, 0, 14, 10, 0, 11]
  _ = count_crowded(List.filled_by(from.size, i => (from[i], to[i])), is_upright: true)
}

test "the most readings there can be, all between two markers, are placed in good time" {
  chart = Chart(List.filled(5000, (Size(0), Size(1))), 32.0, is_upright: false)
  expect place(chart.curves, []).size == 5000
}
