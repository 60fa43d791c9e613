// Chooses where on its line each reading's number is drawn, and which go on top.
import ../../share/findings { Standing }
import ../../share/network { reading_number }
import ./chart { Curve }
import ./geometry { Point, Rect }
import ./rect_grid { RectGrid }

// The gap that a number keeps from anything else.
const margin = 2.0

// The gap that it would rather keep from another line, since a suspect's is thick.
const wide_margin = 8.0

// What other lines do to a number, from best to worst.
type Clutter = clear | near | touched | on_crossing

data Spot { rect: Rect, clutter: Clutter }

// A number is drawn in a pill, which is as wide as its digits and its two ends.
const digit_width = 7.0
const ends_width = 15.0
const pill_height = 22.0

pub fn width_of(position: Size) -> F64 {
  ends_width + digit_width * F64("{reading_number(position)}".size)
}

// The room that a reading's number takes.
pub fn rect_of(position: Size, center: Point) -> Rect {
  Rect { center, width: width_of(position), height: pill_height }
}

// The readings whose numbers are drawn under the markers, and over them. Each list goes upward.
pub data Stack { low: List<Size>, high: List<Size> }

// `readings` are the positions of those to draw, and `chosen` is the one whose panel is open.
// `standings` are the whole survey's.
pub fn stack(readings: [Size], standings: [Standing], chosen: Size?) -> Stack {
  others = readings.filter(i => i != chosen)
  var high = others.filter(i => standings[i] is :suspect)
  if chosen is some(position) { high.push(position) }
  Stack { low: others.filter(i => standings[i] is not :suspect), high }
}

// Returns a point on each curve. `tags` are the markers'.
pub fn place(curves: [Curve], tags: [Rect]) -> List<Point> {
  spots = spots_on(curves, RectGrid(tags))
  var numbers = RectGrid(List.filled_by(curves.size, i => {
    spots[i].first()?.rect else rect_of(i, curves[i].point_at(0.5))
  }))

  // Of two numbers that meet, one that has another clear spot gives way before one that hasn't.
  for worst in Clutter.all {
    while make_way(edit numbers, spots, worst) {}
  }

  numbers.rects.map(rect => rect.center)
}

// Moves each number to its best spot that no other is on, and returns whether any moved. That can't
// go on for ever, since each move ends an overlap or reaches a better spot, and none makes one.
fn make_way(edit numbers: RectGrid, spots: [List<Spot>], worst: Clutter) -> Bool {
  var has_moved = false
  for i, its_spots in spots {
    best = its_spots.first_where(spot => {
      Int(spot.clutter) <= Int(worst) and not numbers.hits(spot.rect.grown(margin), it => it != i)
    }) else continue

    if best.rect == numbers.rects[i] { continue }
    numbers.move(i, best.rect)
    has_moved = true
  }

  has_moved
}

// For each curve, where its number would be clear of the tags. The least cluttered come first, and
// then the nearest to its middle.
fn spots_on(curves: [Curve], tags: RectGrid) -> List<List<Spot>> {
  lines = Lines(curves)
  count = lines.piece_count
  shares =
    List.filled_by(count - 1, i => F64(i + 1) / F64(count)).sorted_by(share => (share - 0.5).abs())

  List.filled_by(curves.size, i => {
    size = rect_of(i, curves[i].start)
    off_tags = shares
      .map(share => Rect { ..size, center: curves[i].point_at(share) })
      .filter(rect => not tags.hits(rect.grown(margin), _ => true))
    if off_tags.is_empty() { return [] }

    crossings = lines.crossings_of(i)
    off_tags
      .map(rect => Spot { rect, clutter: lines.clutter_at(rect, i, crossings) })
      .sorted_by(spot => Int(spot.clutter))
  })
}

// Each line in turn, cut into `piece_count` pieces. A number goes at a joint between two.
type Lines { piece_count: Int, pieces: RectGrid }

fn Lines.new(curves: [Curve]) -> Lines {
  // The largest surveys have little room to find, and a fine search would hold up the page.
  piece_count = match curves.size {
    0..=500 => 64
    501..=1000 => 32
    1001..=2000 => 16
    else => 8
  }

  var pieces = List<Rect>()
  for curve in curves {
    joints = List.filled_by(piece_count + 1, i => curve.point_at(F64(i) / F64(piece_count)))
    for i in 0..piece_count { pieces.push(Rect.between(joints[i], joints[i + 1])) }
  }

  Lines { piece_count, pieces: RectGrid(pieces) }
}

fn Lines.has_another_in(self, rect: Rect, own: Int) -> Bool {
  @pieces.hits(rect, piece => piece / @piece_count != own)
}

// The pieces of one line that another meets.
fn Lines.crossings_of(self, own: Int) -> List<Rect> {
  @pieces.rects[own * @piece_count..(own + 1) * @piece_count].filter(
    piece => @has_another_in(piece, own)
  )
}

fn Lines.clutter_at(self, number: Rect, own: Int, crossings: [Rect]) -> Clutter {
  rect = number.grown(margin)
  if @has_another_in(rect, own) {
    return if crossings.any(it => it.overlaps(rect)) { :on_crossing } else { :touched }
  }

  if @has_another_in(number.grown(wide_margin), own) { :near } else { :clear }
}
