// Draws a survey's markers and readings, with its failed loops shaded.
import extra/zoomable { Zoomable }
import ../../share/figures
import ../../share/findings { Findings, Standing }
import ../../share/survey { Survey }
import ./badges
import ./chart { Chart, Curve }
import ./geometry { Point }

pub view NetworkMap(survey: Survey, found: Findings) {
  // Readings that are set aside count here too, so that setting one aside doesn't move anything.
  live links = survey.readings.map(reading => (reading.from, reading.to))
  var is_upright = Window.matches_media("(max-width: 40rem)")
  live chart = Chart(@links, @is_upright)
  live unmeasured = List
    .filled_by(survey.markers.size, marker => Size(marker))
    .filter(marker => not @chart.points.has(marker))

  <figure class="card network-map">
    <Zoomable label="The network" most={max(4.0, max(@chart.width, @chart.height) / 200.0)}>
      <svg
        class="drawing"
        viewBox="{-@chart.width / 2.0} {-@chart.height / 2.0} {@chart.width} {@chart.height}"
      >
        for failed in found.failed_loops() {
          <path class="failed-loop" d={@chart.outline(failed)}/>
        }
        for i, curve in @chart.curves key i {
          <ReadingLine survey={survey} found={found} position={i} curve={curve}/>
        }
        for marker, point in @chart.points key marker {
          <MarkerTag survey={survey} found={found} position={marker} point={point}/>
        }
      </svg>
    </Zoomable>
    <figcaption>
      <Legend/>
      if not @unmeasured.is_empty() {
        <p class="unmeasured">
          "No readings yet: {@unmeasured.map(marker => survey.markers[marker].name).join(", ")}"
        </p>
      }
    </figcaption>
  </figure>
}

view ReadingLine(survey: Survey, found: Findings, position: Size, curve: Curve) {
  (reading, standing, middle) =
    (survey.readings[position], found.standings[position], curve.middle())
  width = 15.0 + 7.0 * F64("{reading.number}".size)

  <g class="reading {standing.name}" class.shared={found.is_shared_suspect(position)}>
    <path class="line" d={curve.path()}/>
    <rect x={middle.x - width / 2.0} y={middle.y - 11.0} width={width} height="22" rx="11"/>
    <text x={middle.x} y={middle.y}>{reading.number}</text>
  </g>
}

view MarkerTag(survey: Survey, found: Findings, position: Size, point: Point) {
  marker = survey.markers[position]
  height = found.heights[position].map(figures.meters) else "no height"
  width = 16.0 + max(8.0 * F64(marker.name.char_count()), 7.0 * F64(height.char_count()))

  <g class="marker {found.footings[position].name}">
    <rect x={point.x - width / 2.0} y={point.y - 20.0} width={width} height="40" rx="6"/>
    <text class="name" x={point.x} y={point.y - 7.0}>{marker.name}</text>
    <text class="height" x={point.x} y={point.y + 9.0}>{height}</text>
  </g>
}

view Legend() {
  <ul class="legend">
    <li>
      <svg viewBox="0 0 24 12"><rect class="failed-loop" width="24" height="12" rx="2"/></svg>
      "Failed loop"
    </li>
    for standing in Standing.all key standing {
      <li>
        <svg viewBox="0 0 24 12" class="reading {standing.name}">
          <path class="line" d="M 2 6 H 22"/>
        </svg>
        {badges.standing_label(standing)}
      </li>
    }
  </ul>
}
