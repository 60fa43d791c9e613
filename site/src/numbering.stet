// Chooses where on its line each reading's number is drawn.
import ./chart { Curve }
import ./geometry { Point, Rect }
import ./rect_grid { RectGrid }

// Each line is taken as this many pieces, and its number goes at a joint between two.
const piece_count = 32

// The gap that a number keeps from anything else.
const margin = 2.0

// What other lines do to a number, from best to worst.
type Clutter = clear | touched | on_crossing

data Spot { rect: Rect, clutter: Clutter }

// The room that a reading's number takes.
pub fn rect_of(position: Size, center: Point) -> Rect {
  Rect { center, width: 15.0 + 7.0 * F64("{position + 1}".size), height: 22.0 }
}

// Returns a point on each curve. `tags` are the markers'.
pub fn place(curves: [Curve], tags: [Rect]) -> List<Point> {
  spots = spots_on(curves, RectGrid(tags))
  var numbers = RectGrid(List.filled_by(curves.size, i => {
    spots[i].first()?.rect else rect_of(i, curves[i].point_at(0.5))
  }))

  // Of two numbers that meet, one that has another clear spot gives way before one that hasn't.
  for worst in Clutter.all {
    while make_way(edit numbers, spots, worst) {}
  }

  numbers.rects.map(rect => rect.center)
}

// Moves each number to its best spot that no other is on, and returns whether any moved. That can't
// go on for ever, since each move ends an overlap or reaches a better spot, and none makes one.
fn make_way(edit numbers: RectGrid, spots: [List<Spot>], worst: Clutter) -> Bool {
  var has_moved = false
  for i, its_spots in spots {
    best = its_spots.first_where(spot => {
      Int(spot.clutter) <= Int(worst) and not numbers.hits(spot.rect.grown(margin), it => it != i)
    }) else continue

    if best.rect == numbers.rects[i] { continue }
    numbers.move(i, best.rect)
    has_moved = true
  }

  has_moved
}

// For each curve, where its number would be clear of the tags. The least cluttered come first, and
// then the nearest to its middle.
fn spots_on(curves: [Curve], tags: RectGrid) -> List<List<Spot>> {
  joints = curves.map(curve => {
    List.filled_by(piece_count + 1, at => curve.point_at(F64(at) / F64(piece_count)))
  })

  pieces = joints.map(it => List.filled_by(piece_count, at => Rect.between(it[at], it[at + 1])))
  lines = RectGrid(pieces.flat_map(it => it))
  from_middle =
    List.filled_by(piece_count + 1, at => at).sorted_by(at => (at - piece_count / 2).abs())
  List.filled_by(curves.size, i => {
    size = rect_of(i, curves[i].start)
    off_tags = from_middle
      .map(at => Rect { ..size, center: joints[i][at] })
      .filter(rect => not tags.hits(rect.grown(margin), _ => true))
    if off_tags.is_empty() { return [] }

    crossings = pieces[i].filter(piece => lines.hits(piece, it => it / piece_count != i))
    off_tags
      .map(rect => {
        clutter: Clutter = if crossings.any(it => it.overlaps(rect.grown(margin))) {
          :on_crossing
        } else if lines.hits(rect.grown(margin), it => it / piece_count != i) {
          :touched
        } else {
          :clear
        }

        Spot { rect, clutter }
      })
      .sorted_by(spot => Int(spot.clutter))
  })
}
