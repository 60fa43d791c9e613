// Draws one loop as a ring, which is followed clockwise from the top.
import ../../share/figures
import ../../share/findings { Findings }
import ../../share/loops { Loop }
import ../../share/routes { Leg }
import ./geometry { Point }
import ./numbering
import ./reading_line { ReadingLine, ReadingTag }
import ./track { Place, Track, radius }

// A ring of more legs than these has no names and differences, or numbers only its shared suspects.
const most_labeled = 20
const most_numbered = 30

// A name of more characters than this is likely to take several lines, so its ring gets more room.
const longest_short_name = 11

// The drawing's size, in pixels like those below. Its height grows by the ring's straight sides.
const drawing_width = 460
const height_for_short_names = 320.0
const height_for_long_names = 400.0

// A difference is this far inside the ring. At the sides it's beside its reading's number, so it
// also has to clear that, by the gap.
const rise_inset = 26.0
const rise_gap = 3.5

// How far below the center the sum and its unit are.
const misclosure_y = -8
const unit_y = 16

const arrowhead = [Point { x: 10.0, y: 0.0 }, Point { x: -7.0, y: 8.0 }, Point { x: -7.0, y: -8.0 }]

// A name's box starts `name_gap` outside the ring. It's centered if it's within `centered_within`
// of the middle, and is otherwise to one side, where there's less room.
const name_gap = 18.0
const centered_within = 20.0
const centered_name_width = 160.0
const side_name_width = 100.0
const line_height = 15.0
const most_name_lines = 6.0
const name_height = most_name_lines * line_height

// `names` are those of all the survey's markers.
pub view LoopRing(names: [Text], found: Findings, circuit: Loop) {
  is_labeled = circuit.legs.size <= most_labeled
  has_long_names =
    is_labeled and circuit.legs.any(leg => names[leg.from].char_count() > longest_short_name)
  ring = if is_labeled { Track.with_room_for(circuit.legs.size, has_long_names) } else { Track {} }
  height = ring.side + if has_long_names { height_for_long_names } else { height_for_short_names }
  step = ring.length() / F64(circuit.legs.size)
  middles = Map.of_pairs(List.filled_by(circuit.legs.size, i => {
    (circuit.legs[i].reading, ring.place(step * (F64(i) + 0.5)))
  }))

  numbered = middles.keys().filter(position => {
    circuit.legs.size <= most_numbered or found.is_shared_suspect(position)
  })

  stacked = numbering.stack(numbered, found.standings, chosen: none)

  <svg
    class="ring"
    viewBox="{-drawing_width / 2} {-height / 2.0} {drawing_width} {height}"
    role="img"
    aria-label="Loop {circuit.number()}"
  >
    <rect
      class="inside"
      x={-radius}
      y={-radius - ring.side / 2.0}
      width={2.0 * radius}
      height={2.0 * radius + ring.side}
      rx={radius}
    />
    for i, leg in circuit.legs key i {
      <ReadingLine
        found={found}
        position={leg.reading}
        path={ring.path(step * F64(i), step * F64(i + 1))}
      />
      if is_labeled { <Rise leg={leg} middle={middles[leg.reading]}/> }
    }
    for position in stacked.low + stacked.high key position {
      <ReadingTag found={found} position={position} at={middles[position].point}/>
    }
    if is_labeled {
      for i, leg in circuit.legs key i {
        <Corner name={names[leg.from]} place={ring.place(step * F64(i))}/>
      }
    }
    <text class="misclosure" y={misclosure_y}>"{figures.signed(circuit.misclosure)}"</text>
    <text class="unit" y={unit_y}>"mm"</text>
  </svg>
}

// A leg's difference, as it's followed.
view Rise(leg: Leg, middle: Place) {
  clearance = numbering.width_of(leg.reading) / 2.0 + rise_gap
  at = middle.outward(-rise_inset - clearance * middle.angle.sin().abs())

  <text class="rise" x={at.x} y={at.y}>{figures.signed(leg.rise)}</text>
}

// A marker, as an arrowhead that shows which way the loop is followed.
view Corner(name: Str, place: Place) {
  corners = arrowhead.map(corner => corner.turned(place.angle).plus(place.point).text())

  <path class="corner" d="M {corners.join(" L ")} Z"/>
  <Name name={name} place={place}/>
}

// It's HTML, since SVG's text doesn't wrap. Its extra lines go away from the ring: upward at the
// top, downward at the bottom, and both ways at the sides.
view Name(name: Str, place: Place) {
  at = place.outward(name_gap)
  (is_right, is_left) = (at.x > centered_within, at.x < -centered_within)
  width = if is_right or is_left { side_name_width } else { centered_name_width }
  share_above = (1.0 + place.angle.cos()) / 2.0

  <foreignObject
    x={if is_right { at.x } else if is_left { at.x - width } else { at.x - width / 2.0 }}
    y={at.y - line_height / 2.0 - share_above * (name_height - line_height)}
    width={width}
    height={name_height}
  >
    <div
      class="name-box"
      class.right={is_right}
      class.left={is_left}
      style.line-height="{line_height}px"
    >
      <div style.flex-grow={share_above}></div>
      <span class="name">{name}</span>
      <div style.flex-grow={1.0 - share_above}></div>
    </div>
  </foreignObject>
}
