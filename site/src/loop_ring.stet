// Draws one loop as a ring, which is followed clockwise from the top.
import ../../share/figures
import ../../share/findings { Findings }
import ../../share/loops { Loop }
import ./geometry { Point }
import ./numbering
import ./reading_line { ReadingLine, ReadingTag }
import ./track { Place, Track, radius }

// A ring of more legs than these has no names and differences, or numbers only its shared suspects.
const most_labeled = 20
const most_numbered = 30

// A name of more characters than this is likely to take several lines, so its ring gets more room.
const longest_short_name = 11
const line_height = 15.0
const name_height = 6.0 * line_height

// The gap between a reading's number and its difference.
const rise_gap = 3.5

// `names` are those of all the survey's markers.
pub view LoopRing(names: [Text], found: Findings, shown: Loop) {
  is_labeled = shown.legs.size <= most_labeled
  has_long_names =
    is_labeled and shown.legs.any(leg => names[leg.from].char_count() > longest_short_name)
  ring = if is_labeled { Track.with_room_for(shown.legs.size, has_long_names) } else { Track {} }
  height = ring.side + if has_long_names { 400.0 } else { 320.0 }
  step = ring.length() / F64(shown.legs.size)
  stacked = numbering.stack(shown.legs.map(leg => found.standings[leg.reading]), chosen: none)

  <svg
    class="ring"
    viewBox="-230 {-height / 2.0} 460 {height}"
    role="img"
    aria-label="Loop {shown.number()}"
  >
    <rect
      class="inside"
      x={-radius}
      y={-radius - ring.side / 2.0}
      width={2.0 * radius}
      height={2.0 * radius + ring.side}
      rx={radius}
    />
    for i, leg in shown.legs key i {
      middle = ring.place(step * (F64(i) + 0.5))
      <ReadingLine
        found={found}
        position={leg.reading}
        path={ring.path(step * F64(i), step * F64(i + 1))}
      />
      if is_labeled {
        // At the sides, a difference is beside its reading's number and has to clear that.
        clearance = numbering.width_of(leg.reading) / 2.0 + rise_gap
        at = middle.outward(-26.0 - clearance * middle.angle.sin().abs())
        <text class="rise" x={at.x} y={at.y}>{figures.signed(leg.rise)}</text>
      }
    }
    for i in stacked.low + stacked.high key i {
      position = shown.legs[i].reading
      if shown.legs.size <= most_numbered or found.is_shared_suspect(position) {
        <ReadingTag found={found} position={position} at={ring.place(step * (F64(i) + 0.5)).point}/>
      }
    }
    if is_labeled {
      for i, leg in shown.legs key i {
        <Corner name={names[leg.from]} place={ring.place(step * F64(i))}/>
      }
    }
    <text class="misclosure" y="-8">"{figures.signed(shown.misclosure)}"</text>
    <text class="unit" y="16">"mm"</text>
  </svg>
}

// A marker, as an arrowhead that shows which way the loop is followed.
view Corner(name: Str, place: Place) {
  corners = [Point { x: 10.0, y: 0.0 }, Point { x: -7.0, y: 8.0 }, Point { x: -7.0, y: -8.0 }].map(
    corner => corner.turned(place.angle).plus(place.point).text()
  )

  <path class="corner" d="M {corners.join(" L ")} Z"/>
  <Name name={name} place={place}/>
}

// It's HTML, since SVG's text doesn't wrap. Its extra lines go away from the ring: upward at the
// top, downward at the bottom, and both ways at the sides.
view Name(name: Str, place: Place) {
  at = place.outward(18.0)
  (is_right, is_left) = (at.x > 20.0, at.x < -20.0)
  width = if is_right or is_left { 100.0 } else { 160.0 }
  share_above = (1.0 + place.angle.cos()) / 2.0

  <foreignObject
    x={if is_right { at.x } else if is_left { at.x - width } else { at.x - width / 2.0 }}
    y={at.y - line_height / 2.0 - share_above * (name_height - line_height)}
    width={width}
    height={name_height}
  >
    <div
      class="name-box"
      class.right={is_right}
      class.left={is_left}
      style.line-height="{line_height}px"
    >
      <div style.flex-grow={share_above}></div>
      <span class="name">{name}</span>
      <div style.flex-grow={1.0 - share_above}></div>
    </div>
  </foreignObject>
}
