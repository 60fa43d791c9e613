// Points and rectangles in a drawing.

pub data Point { x: F64, y: F64 }

pub fn Point.plus(self, other: Point) -> Point { Point { x: @x + other.x, y: @y + other.y } }
pub fn Point.minus(self, other: Point) -> Point { Point { x: @x - other.x, y: @y - other.y } }
pub fn Point.times(self, factor: F64) -> Point { Point { x: @x * factor, y: @y * factor } }
pub fn Point.length(self) -> F64 { (@x * @x + @y * @y).sqrt() }
pub fn Point.halfway_to(self, other: Point) -> Point { @plus(other).times(0.5) }

// Turns it about the origin. The angle is in radians, and clockwise on the screen.
pub fn Point.turned(self, angle: F64) -> Point {
  Point { x: @x * angle.cos() - @y * angle.sin(), y: @x * angle.sin() + @y * angle.cos() }
}

// As it's written in an SVG path.
pub fn Point.text(self) -> Text { "{@x.to_fixed(1)} {@y.to_fixed(1)}" }

// An upright rectangle.
pub data Rect { center: Point, width: F64, height: F64 }

pub fn Rect.between(corner: Point, opposite: Point) -> Rect {
  size = opposite.minus(corner)
  Rect { center: corner.halfway_to(opposite), width: size.x.abs(), height: size.y.abs() }
}

pub fn Rect.left(self) -> F64 { @center.x - @width / 2.0 }
pub fn Rect.top(self) -> F64 { @center.y - @height / 2.0 }

// With `margin` added on every side.
pub fn Rect.grown(self, margin: F64) -> Rect {
  Rect { center: @center, width: @width + 2.0 * margin, height: @height + 2.0 * margin }
}

pub fn Rect.overlaps(self, other: Rect) -> Bool {
  2.0 * (@center.x - other.center.x).abs() < @width + other.width
    and 2.0 * (@center.y - other.center.y).abs() < @height + other.height
}
