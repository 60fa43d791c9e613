// Draws one loop as a ring, which is followed clockwise from the top.
import ../../share/figures
import ../../share/findings { Findings }
import ../../share/loops { Loop }
import ./geometry { Point }
import ./reading_line { ReadingLine }
import ./track { Place, Track, radius }

// A ring of more legs than these has no names and differences, or numbers only its shared suspects.
const most_labeled = 20
const most_numbered = 30

// `names` are those of all the survey's markers.
pub view LoopRing(names: [Text], found: Findings, shown: Loop) {
  is_labeled = shown.legs.size <= most_labeled
  ring = if is_labeled { Track.with_room_for(shown.legs.size) } else { Track {} }
  step = ring.length() / F64(shown.legs.size)

  <svg
    class="ring"
    viewBox="-230 {-160.0 - ring.side / 2.0} 460 {320.0 + ring.side}"
    role="img"
    aria-label="Loop {shown.number()}"
  >
    <rect
      class="inside"
      x={-radius}
      y={-radius - ring.side / 2.0}
      width={2.0 * radius}
      height={2.0 * radius + ring.side}
      rx={radius}
    />
    for i, leg in shown.legs key i {
      middle = ring.place(step * (F64(i) + 0.5))
      has_number = shown.legs.size <= most_numbered or found.is_shared_suspect(leg.reading)
      <ReadingLine
        found={found}
        position={leg.reading}
        path={ring.path(step * F64(i), step * F64(i + 1))}
        number_at={if has_number { some(middle.point) } else { none }}
      />
      if is_labeled {
        // At the sides, a difference is beside its reading's number and has to clear that.
        clearance = 11.0 + 3.5 * F64("{leg.reading + 1}".size)
        at = middle.outward(-26.0 - clearance * middle.angle.sin().abs())
        <text class="rise" x={at.x} y={at.y}>{figures.signed(leg.rise)}</text>
      }
    }
    if is_labeled {
      for i, leg in shown.legs key i {
        <Corner name={names[leg.from]} place={ring.place(step * F64(i))}/>
      }
    }
    <text class="misclosure" y="-8">"{figures.signed(shown.misclosure)}"</text>
    <text class="unit" y="16">"mm"</text>
  </svg>
}

// A marker, as an arrowhead that shows which way the loop is followed.
view Corner(name: Str, place: Place) {
  label = place.outward(18.0)
  corners = [Point { x: 10.0, y: 0.0 }, Point { x: -7.0, y: 8.0 }, Point { x: -7.0, y: -8.0 }].map(
    corner => corner.turned(place.angle).plus(place.point).text()
  )

  <path class="corner" d="M {corners.join(" L ")} Z"/>
  <text
    class="name"
    class.right={label.x > 20.0}
    class.left={label.x < -20.0}
    x={label.x}
    y={label.y}
  >
    {shortened(name)}
  </text>
}

// The end of a name is kept, since that's often all that tells two markers apart.
fn shortened(name: Str) -> Text {
  letters = name.chars.list()
  if letters.size <= 11 { return name }
  "{letters[..6].map(it => "{it}").join("")}…{letters[letters.size - 4..].map(it => "{it}").join("")}"
}

expect shortened("Level 3 station 12") == "Level …n 12" and shortened("Größe") == "Größe"
