// The parts that the panels beside the network share.
import icons { Icon }
import ../../share/figures
import ../../share/findings { Findings }
import ../../share/routes { Leg }
import ../../share/survey { Survey }
import ./course { Course }
import ./reading_line { ReadingNumber }

pub view PanelHeading(survey: Survey, title: Str, children: view()) {
  <title>"{title} · {survey.setup.name}"</title>
  <div class="panel-heading">
    <a href="/surveys/{survey.id}"><Icon name={icons.arrow_left}/>"Overview"</a>
    <div class="row"><h2>{title}</h2> children()</div>
  </div>
}

// Each leg of a loop or a route, with its sign as it's followed. `children` is the last row.
pub view Legs(
  survey: Survey,
  found: Findings,
  legs: [Leg],
  has_distances: Bool = false,
  children: view(),
) {
  <ol class="rows legs">
    for leg in legs {
      reading = survey.readings[leg.reading]
      <li>
        <ReadingNumber found={found} position={leg.reading}/>
        <div>
          <a href="/surveys/{survey.id}/readings/{reading.number}">
            <Course survey={survey} from={leg.from} to={leg.to}/>
          </a>
          <small>
            if has_distances {
              <span class="distance">{figures.distance(reading.distance)}</span> " · "
            }
            {reading.crew}
            if leg.from != reading.from { ", followed backward" }
          </small>
        </div>
        <span class="number">{figures.signed(leg.rise)}</span>
      </li>
    }
    <li class="total">children()</li>
  </ol>
}
