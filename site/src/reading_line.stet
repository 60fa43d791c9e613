// A reading as it looks in every drawing and list.
import ../../share/findings { Findings, Standing }
import ../../share/network { reading_number }
import ./geometry { Point }
import ./numbering

// The classes that give it its color and its weight.
fn look(found: Findings, position: Size) -> Literal {
  if found.is_shared_suspect(position) { "suspect shared" } else { found.standings[position].name }
}

// Its line in an SVG. Draw every line before any number, so that none runs over one.
pub view ReadingLine(found: Findings, position: Size, path: Str) {
  <g class="reading {look(found, position)}">
    <path class="line" d={path}/>
  </g>
}

// Its number in an SVG.
pub view ReadingTag(found: Findings, position: Size, at: Point) {
  rect = numbering.rect_of(position, at)

  <g class="reading {look(found, position)}">
    <rect x={rect.left()} y={rect.top()} width={rect.width} height={rect.height} rx="11"/>
    <text x={at.x} y={at.y}>{reading_number(position)}</text>
  </g>
}

// Its number, outside a drawing.
pub view ReadingNumber(found: Findings, position: Size) {
  <span class="reading reading-number {look(found, position)}">{reading_number(position)}</span>
}

pub view LineSample(standing: Standing) {
  <svg viewBox="0 0 24 12" width="24" class="reading {standing.name}">
    <path class="line" d="M 2 6 H 22"/>
  </svg>
}
