// The line that a ring is drawn along, clockwise from the top. It's a circle, which for a longer
// loop is cut across and given straight sides. That makes room for more names without making the
// drawing any wider, and so its letters any smaller.
import ./geometry { Point }

pub const radius = 122.0
const quarter = radius * 1.570796327

// `side` is the length of each straight side. The track is centered on the origin.
pub data Track { side: F64 = 0.0 }

// A place on the track. `angle` is how far it has turned by then, in radians.
pub data Place { point: Point, angle: F64 }

pub fn Track.with_room_for(leg_count: Int, has_long_names: Bool = false) -> Track {
  // A circle has room for the names and differences of this many legs.
  most_on_circle = if has_long_names { 8 } else { 10 }
  Track { side: 2.0 * quarter * F64(max(leg_count - most_on_circle, 0)) / F64(most_on_circle) }
}

pub fn Track.length(self) -> F64 { 4.0 * quarter + 2.0 * @side }

pub fn Track.place(self, along: F64) -> Place {
  down = (along - quarter).clamp(0.0, @side)
  up = (along - 3.0 * quarter - @side).clamp(0.0, @side)
  angle = (along - down - up) / radius
  center = Place { point: Point { x: 0.0, y: down - up - @side / 2.0 }, angle }
  Place { point: center.outward(radius), angle }
}

// A negative distance goes inward.
pub fn Place.outward(self, distance: F64) -> Point {
  @point.plus(Point { x: 0.0, y: -distance }.turned(@angle))
}

// An SVG path along a part of the track, in steps that are too short to see.
pub fn Track.path(self, from: F64, to: F64) -> Text {
  steps = ((to - from) / 6.0).ceil().to_int_clamped(1, 200)
  points = List.filled_by(steps + 1, i => @place(from + (to - from) * F64(i) / F64(steps)).point)
  "M {points.map(it => it.text()).join(" L ")}"
}
