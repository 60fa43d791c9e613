// Chooses where each marker is drawn. Markers have no coordinates, so this spaces them by how many
// readings apart they are, which opens out the loops. The method is that of "Graph Drawing by
// Stochastic Gradient Descent", by Zheng, Pawar and Goodman.
import graph
import random
import ./geometry { Point }

// Two markers, and how far apart they should be.
data Spring { a: Size, b: Size, length: F64 }

const rounds = 40

// Returns a point for each of `count` markers. Those that are linked end up about 1 apart. The same
// links always give the same points.
pub fn place(count: Size, links: [(Size, Size)]) -> List<Point> {
  if count == 0 { return [] }
  var springs = springs_between(neighbors_of(count, links))
  var rng = random.new(1)
  var points = List<Point>()
  for _ in 0..count { points.push(Point { x: rng.float(), y: rng.float() }) }

  // At first every spring gets its way, and by the end each only nudges its markers.
  longest = springs.map(spring => spring.length).max() else 1.0
  var strength = longest * longest
  cooling = (0.05 / strength).pow(1.0 / F64(rounds - 1))
  for _ in 0..rounds {
    rng.shuffle(edit springs)
    for spring in springs { relax(edit points, spring, strength) }
    strength *= cooling
  }

  laid_flat(points)
}

// The largest survey runs this five million times, so it makes no new points.
fn relax(edit points: List<Point>, spring: Spring, strength: F64) {
  Spring { a, b, length } = spring
  (x, y) = (points[b].x - points[a].x, points[b].y - points[a].y)
  distance = max((x * x + y * y).sqrt(), 0.001)
  share = min(strength / (length * length), 1.0)
  step = share * (distance - length) / distance / 2.0
  points[a].x += x * step
  points[a].y += y * step
  points[b].x -= x * step
  points[b].y -= y * step
}

// A group that isn't connected is tied to the marker that's listed before it, to keep it in sight.
fn neighbors_of(count: Size, links: [(Size, Size)]) -> List<Set<Size>> {
  var neighbors = List.filled(count, Set<Size>()), groups = graph.UnionFind.new()
  for (a, b) in links {
    _ = groups.union(a, b)
    link(edit neighbors, a, b)
  }

  for marker in 1..count {
    if groups.union(marker - 1, marker) { link(edit neighbors, marker - 1, marker) }
  }

  neighbors
}

fn link(edit neighbors: List<Set<Size>>, a: Size, b: Size) {
  _ = neighbors[a].add(b)
  _ = neighbors[b].add(a)
}

fn springs_between(neighbors: [Set<Size>]) -> List<Spring> {
  var springs = List<Spring>()
  for a in 0..neighbors.size {
    for b, steps in steps_from(neighbors, a) {
      if a < b { springs.push(Spring { a, b, length: F64(steps) }) }
    }
  }

  springs
}

// The fewest links from `start` to each marker.
fn steps_from(neighbors: [Set<Size>], start: Size) -> Map<Size, Int> {
  var steps = Map<Size, Int>(), waiting = Deque<Size>()
  steps[start] = 0
  waiting.push_back(start)
  while waiting.pop_front() is some(marker) {
    for next in neighbors[marker] {
      if steps.has(next) { continue }
      steps[next] = steps[marker] + 1
      waiting.push_back(next)
    }
  }

  steps
}

// Centers the points and turns them so that they're wider than tall, with the first toward the top
// left. So a drawing faces much the same way after a reading is added.
fn laid_flat(points: [Point]) -> List<Point> {
  total = Point { x: points.sum(it => it.x), y: points.sum(it => it.y) }
  centered = points.map(it => it.minus(total.times(1.0 / F64(points.size))))
  slant = centered.sum(it => 2.0 * it.x * it.y).atan2(centered.sum(it => it.x * it.x - it.y * it.y))
  turned = centered.map(it => it.turned(-slant / 2.0))
  (across, down) =
    (if turned[0].x > 0.0 { -1.0 } else { 1.0 }, if turned[0].y > 0.0 { -1.0 } else { 1.0 })
  turned.map(it => Point { x: it.x * across, y: it.y * down })
}
