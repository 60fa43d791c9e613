// How much room each marker's tag takes in the network's drawing, in pixels. A tag has the marker's
// name, with its height under that.
import ../../share/figures
import ../../share/findings { Findings }
import ../../share/survey { Survey }
import ./geometry { Point, Rect }

// The characters' widths suit the font sizes in network_map.css.
const name_char_width = 8.0
const height_char_width = 7.0
const padding = 16.0
const tag_height = 40.0

// The widest tag, going by the names alone, so that a new height doesn't move the markers.
pub fn widest(survey: Survey) -> F64 {
  survey.markers.map(marker => width_of(marker.name, name_char_width)).max() else 0.0
}

// A tag for each marker that has a point, by its position.
pub fn place(survey: Survey, found: Findings, points: Map<Size, Point>) -> Map<Size, Rect> {
  Map.of(points.keys(), marker => {
    for_name = width_of(survey.markers[marker].name, name_char_width)
    for_height = width_of(height_text(found, marker), height_char_width)
    (marker, Rect { center: points[marker], width: max(for_name, for_height), height: tag_height })
  })
}

pub fn height_text(found: Findings, marker: Size) -> Text {
  found.heights[marker].map(figures.meters) else "no height"
}

fn width_of(line: Str, char_width: F64) -> F64 { padding + char_width * F64(line.char_count()) }
