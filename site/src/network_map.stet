// Draws a survey's markers and readings, with its failed loops shaded. It's drawn in layers, where
// chart.stet, marker_tags.stet and numbering.stet have put things.
import extra/zoomable { Zoomable }
import ../../share/findings { Findings, Standing }
import ../../share/network { reading_number }
import ../../share/survey { Survey }
import ./chart { Chart, Curve }
import ./focus { Focus }
import ./geometry { Point, Rect }
import ./marker_tags
import ./numbering
import ./reading_line { LineSample, ReadingLine, ReadingTag }

// One early blunder can fail thousands of long loops, and shading them all would stall the page.
const most_shaded = 100

pub view NetworkMap(survey: Survey, found: Findings, focus: Focus?) {
  // Readings that are set aside count here too, so that setting one aside doesn't move anything.
  live links = survey.readings.map(reading => (reading.from, reading.to))
  var is_upright = Window.matches_media("(max-width: 40rem)")
  live widest_tag = marker_tags.widest(survey)
  live chart = Chart(@links, @widest_tag, @is_upright)
  live tags = marker_tags.place(survey, found, @chart.points)
  live numbers = numbering.place(@chart.curves, @tags.values())
  live positions = List.filled_by(survey.readings.size, position => Size(position))
  live stacked = numbering.stack(@positions, found.standings, focus?.chosen)
  live shaded = focus?.loops else found.failed_loops()
  live unmeasured = List
    .filled_by(survey.markers.size, marker => Size(marker))
    .filter(marker => not @chart.points.has(marker))

  <figure class="card network-map">
    <Zoomable label="The network" most={max(4.0, max(@chart.width, @chart.height) / 200.0)}>
      <svg
        class="drawing"
        viewBox="{-@chart.width / 2.0} {-@chart.height / 2.0} {@chart.width} {@chart.height}"
      >
        <g class="areas">
          for circuit in @shaded[..min(@shaded.size, most_shaded)] {
            <path class="area" class.failed={not circuit.passes} d={@chart.outline(circuit)}/>
          }
        </g>
        if focus?.chosen is some(chosen) { <path class="halo" d={@chart.curves[chosen].path()}/> }
        <Lines id={survey.id} found={found} focus={focus} curves={@chart.curves}/>
        <Numbers id={survey.id} found={found} focus={focus} readings={@stacked.low} at={@numbers}/>
        <Markers survey={survey} found={found} focus={focus} tags={@tags}/>
        <Numbers id={survey.id} found={found} focus={focus} readings={@stacked.high} at={@numbers}/>
      </svg>
    </Zoomable>
    <figcaption>
      <Legend/>
      if not @unmeasured.is_empty() {
        <p class="unmeasured">
          "No readings yet: {@unmeasured.map(marker => survey.markers[marker].name).join(", ")}"
        </p>
      }
    </figcaption>
  </figure>
}

// ## The layers
// Each is in a <g>, since a link at the top of a view would be HTML's, which SVG doesn't draw.

// `id` is the survey's, and `curves` has one for each of its readings.
view Lines(id: Str, found: Findings, focus: Focus?, curves: [Curve]) {
  <g>
    for i, curve in curves key i {
      // allow(a11y): its number has the same link, where a keyboard or a screen reader stops.
      <a
        href="/surveys/{id}/readings/{reading_number(i)}"
        tabindex="-1"
        aria-hidden="true"
        class.faded={focus?.readings.has(i) == false}
      >
        <ReadingLine found={found} position={i} path={curve.path()}/>
      </a>
    }
  </g>
}

// `id` is the survey's, and `at` has a point for each of its readings. `readings` are the positions
// of those in this layer.
view Numbers(id: Str, found: Findings, focus: Focus?, readings: [Size], at: [Point]) {
  <g class="numbers">
    for i in readings key i {
      <a
        href="/surveys/{id}/readings/{reading_number(i)}"
        aria-label="Reading {reading_number(i)}"
        class.faded={focus?.readings.has(i) == false}
      >
        <ReadingTag found={found} position={i} at={at[i]}/>
      </a>
    }
  </g>
}

view Markers(survey: Survey, found: Findings, focus: Focus?, tags: Map<Size, Rect>) {
  <g>
    for marker, tag in tags key marker {
      <a
        href="/surveys/{survey.id}/markers/{survey.markers[marker].id}"
        class.faded={focus?.markers.has(marker) == false}
      >
        <MarkerTag survey={survey} found={found} position={marker} tag={tag}/>
      </a>
    }
  </g>
}

view MarkerTag(survey: Survey, found: Findings, position: Size, tag: Rect) {
  Point { x, y } = tag.center

  <g class="marker {found.footings[position].name}">
    <rect x={tag.left()} y={tag.top()} width={tag.width} height={tag.height} rx="6"/>
    <text class="name" x={x} y={y - 7.0}>{survey.markers[position].name}</text>
    <text class="height" x={x} y={y + 9.0}>{marker_tags.height_text(found, position)}</text>
  </g>
}

// ## The caption

view Legend() {
  <ul class="legend">
    <li>
      <svg viewBox="0 0 24 12" width="24" class="areas">
        <rect class="area failed" width="24" height="12" rx="2"/>
      </svg>
      "Failed loop"
    </li>
    for standing in Standing.all key standing {
      <li>
        <LineSample standing={standing}/>
        {standing.label}
      </li>
    }
    <li>
      <svg viewBox="0 0 24 12" width="24" class="marker doubtful">
        <rect x="1" y="1" width="22" height="10" rx="2"/>
      </svg>
      "Height in doubt"
    </li>
  </ul>
}
