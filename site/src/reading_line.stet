// A reading as it looks in every drawing and list.
import ../../share/findings { Findings, Standing }
import ./geometry { Point }
import ./numbering

// Its line in an SVG, and its number if there's a place for that.
pub view ReadingLine(found: Findings, position: Size, path: Str, number_at: Point?) {
  <g
    class="reading {found.standings[position].name}"
    class.shared={found.is_shared_suspect(position)}
  >
    <path class="line" d={path}/>
    if number_at is some(at) {
      rect = numbering.rect_of(position, at)
      <rect x={rect.left()} y={rect.top()} width={rect.width} height={rect.height} rx="11"/>
      <text x={at.x} y={at.y}>{position + 1}</text>
    }
  </g>
}

// Its number, outside a drawing.
pub view ReadingNumber(found: Findings, position: Size) {
  <span
    class="reading reading-number {found.standings[position].name}"
    class.shared={found.is_shared_suspect(position)}
  >
    {position + 1}
  </span>
}

pub view LineSample(standing: Standing) {
  <svg viewBox="0 0 24 12" width="24" class="reading {standing.name}">
    <path class="line" d="M 2 6 H 22"/>
  </svg>
}
