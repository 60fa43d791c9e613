// The shapes that a survey's network is drawn with, in pixels.
import ../../share/loops { Loop }
import ./geometry { Point }
import ./placing

// A reading's line, which bends toward `control`.
pub data Curve { start: Point, control: Point, end: Point }

// The drawing is centered on the origin. It has a point for each marker that a reading names, and a
// curve for each reading.
pub data Chart { width: F64, height: F64, points: Map<Size, Point>, curves: List<Curve> }

const link_length = 132.0

// `links` has the two markers of each reading. The chart is stretched sideways until there's room
// for a reading between two tags of `tag_width`. An upright chart is tall, to suit a phone.
pub fn Chart.new(links: [(Size, Size)], tag_width: F64, is_upright: Bool) -> Chart {
  measured = Set.of(links.flat_map(((from, to)) => [from, to])).keys().sorted()
  slots = Map.of(List.filled_by(measured.size, slot => Size(slot)), slot => (measured[slot], slot))
  placed = placing.place(measured.size, links.map(((from, to)) => (slots[from], slots[to])))
    .map(it => if is_upright { Point { x: it.y, y: it.x } } else { it })
    .map(it => Point { x: it.x * max(link_length, 1.25 * tag_width + 56.0), y: it.y * link_length })

  margin = Point { x: tag_width / 2.0 + 48.0, y: 44.0 }
  (xs, ys) = (placed.map(it => it.x), placed.map(it => it.y))
  low = Point { x: xs.min() else 0.0, y: ys.min() else 0.0 }.minus(margin)
  high = Point { x: xs.max() else 0.0, y: ys.max() else 0.0 }.plus(margin)
  points = Map.of(measured, marker => (marker, placed[slots[marker]].minus(low.halfway_to(high))))

  // With a least size, a survey of two markers isn't blown up to fill the screen.
  least = if is_upright { Point { x: 380.0, y: 300.0 } } else { Point { x: 600.0, y: 340.0 } }
  size = high.minus(low)
  curves = curves_for(links, points)
  Chart { width: max(size.x, least.x), height: max(size.y, least.y), points, curves }
}

// Readings between the same two markers fan out, so that each can be seen.
fn curves_for(links: [(Size, Size)], points: Map<Size, Point>) -> List<Curve> {
  var totals = Map<(Size, Size), Int>(), drawn = Map<(Size, Size), Int>(), curves = List<Curve>()
  for (from, to) in links { totals.get_or_insert((min(from, to), max(from, to)), 0) += 1 }

  for (from, to) in links {
    pair = (min(from, to), max(from, to))
    (total, earlier) = (F64(totals[pair]), F64(drawn.get(pair) else 0))
    drawn.get_or_insert(pair, 0) += 1

    along = points[pair.1].minus(points[pair.0])
    sideways = Point { x: -along.y, y: along.x }.times(1.0 / max(along.length(), 1.0))
    bend = (earlier - (total - 1.0) / 2.0) * min(56.0, 200.0 / total)
    control = points[from].halfway_to(points[to]).plus(sideways.times(bend))
    curves.push(Curve { start: points[from], control, end: points[to] })
  }

  curves
}

pub fn Curve.path(self) -> Text { "M {@start.text()} Q {@control.text()} {@end.text()}" }

// `share` goes from 0 at its start to 1 at its end.
pub fn Curve.point_at(self, share: F64) -> Point {
  rest = 1.0 - share
  @start.times(rest * rest).plus(@control.times(2.0 * rest * share)).plus(@end.times(share * share))
}

// A path round a loop, along the curves of its readings.
pub fn Chart.outline(self, circuit: Loop) -> Text {
  steps =
    circuit.legs.map(leg => "Q {@curves[leg.reading].control.text()} {@points[leg.to].text()}")
  "M {@points[circuit.legs[0].from].text()} {steps.join(" ")} Z"
}
