// A reading as it looks in every drawing and list.
import ../../share/findings { Findings, Standing }
import ./geometry { Point }
import ./numbering

// Its line in an SVG. Draw every line before any number, so that none runs over one.
pub view ReadingLine(found: Findings, position: Size, path: Str) {
  <g
    class="reading {found.standings[position].name}"
    class.shared={found.is_shared_suspect(position)}
  >
    <path class="line" d={path}/>
  </g>
}

// Its number in an SVG.
pub view ReadingTag(found: Findings, position: Size, at: Point) {
  rect = numbering.rect_of(position, at)

  <g
    class="reading {found.standings[position].name}"
    class.shared={found.is_shared_suspect(position)}
  >
    <rect x={rect.left()} y={rect.top()} width={rect.width} height={rect.height} rx="11"/>
    <text x={at.x} y={at.y}>{position + 1}</text>
  </g>
}

// Its number, outside a drawing.
pub view ReadingNumber(found: Findings, position: Size) {
  <span
    class="reading reading-number {found.standings[position].name}"
    class.shared={found.is_shared_suspect(position)}
  >
    {position + 1}
  </span>
}

pub view LineSample(standing: Standing) {
  <svg viewBox="0 0 24 12" width="24" class="reading {standing.name}">
    <path class="line" d="M 2 6 H 22"/>
  </svg>
}
