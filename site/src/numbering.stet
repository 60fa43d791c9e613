// Chooses where on its line each reading's number is drawn.
import ./chart { Curve }
import ./geometry { Point, Rect }

// The room that a reading's number takes.
pub fn rect_of(position: Size, center: Point) -> Rect {
  Rect { center, width: 15.0 + 7.0 * F64("{position + 1}".size), height: 22.0 }
}

// Returns a point on each curve. `tags` are the markers'.
pub fn place(curves: [Curve], _tags: [Rect]) -> List<Point> {
  curves.map(curve => curve.point_at(0.5))
}
