// Draws one loop as a ring, which is followed clockwise from the top.
import ../../share/figures
import ../../share/findings { Findings }
import ../../share/loops { Loop }
import ./geometry { Point }
import ./reading_line { ReadingLine }

const radius = 122.0
const full_turn = 6.283185307

// A ring of more legs than this has no room for names and differences.
const most_labeled = 10

// `names` are those of all the survey's markers.
pub view LoopRing(names: [Text], found: Findings, shown: Loop) {
  step = full_turn / F64(shown.legs.size)
  is_labeled = shown.legs.size <= most_labeled

  <svg class="ring" viewBox="-230 -160 460 320" role="img" aria-label="Loop {shown.number()}">
    <circle class="inside" r={radius}/>
    for i, leg in shown.legs key i {
      (start, middle, end) = (step * F64(i), step * (F64(i) + 0.5), step * F64(i + 1))
      arc = "M {on_ring(start).text()} A {radius} {radius} 0 0 1 {on_ring(end).text()}"
      has_number = shown.legs.size <= 3 * most_labeled or found.is_shared_suspect(leg.reading)
      <ReadingLine
        found={found}
        position={leg.reading}
        path={arc}
        number_at={if has_number { some(on_ring(middle)) } else { none }}
      />
      if is_labeled {
        at = on_ring(middle, radius - 26.0 - 14.0 * middle.sin().abs())
        <text class="rise" x={at.x} y={at.y}>{figures.signed(leg.rise)}</text>
      }
    }
    if is_labeled {
      for i, leg in shown.legs key i {
        <Corner name={names[leg.from]} angle={step * F64(i)}/>
      }
    }
    <text class="misclosure" y="-8">"{figures.signed(shown.misclosure)}"</text>
    <text class="unit" y="16">"mm"</text>
  </svg>
}

// A marker, as an arrowhead that shows which way the loop is followed.
view Corner(name: Str, angle: F64) {
  (tip, label) = (on_ring(angle), on_ring(angle, radius + 18.0))
  corners = [Point { x: 10.0, y: 0.0 }, Point { x: -7.0, y: 8.0 }, Point { x: -7.0, y: -8.0 }].map(
    corner => corner.turned(angle).plus(tip).text()
  )

  <path class="corner" d="M {corners.join(" L ")} Z"/>
  <text
    class="name"
    class.right={label.x > 20.0}
    class.left={label.x < -20.0}
    x={label.x}
    y={label.y}
  >
    {shortened(name)}
  </text>
}

fn on_ring(angle: F64, distance: F64 = radius) -> Point {
  Point { x: 0.0, y: -distance }.turned(angle)
}

// The end of a name is kept, since that's often all that tells two markers apart.
fn shortened(name: Str) -> Text {
  letters = name.chars.list()
  if letters.size <= 11 { return name }
  "{letters[..6].map(it => "{it}").join("")}…{letters[letters.size - 4..].map(it => "{it}").join("")}"
}

expect shortened("Level 3 station 12") == "Level …n 12" and shortened("Größe") == "Größe"
