// Draws each loop that fails, and lists them all.
import fields
import icons { Icon }
import extra/data_table { column }
import ../../share/figures
import ../../share/findings { Findings }
import ../../share/loops { Loop }
import ../../share/survey { Survey }
import ../../src/surveys
import ./badges { LoopBadge }
import ./course { Course }
import ./loop_ring { LoopRing }
import ./reading_line { ReadingNumber }
import ./survey_layout { SurveyLayout }

data Row {
  number: Int,
  from: Size,
  to: Size,
  closed_by: Text,  // only for sorting
  readings: Int,
  length: Int,
  length_text: Text,
  misclosure: Int,
  allowance: Int,
  passes: Bool,
}

Row is fields.Fields

const rings_at_a_time = 12

view LoopsScreen(id: Text) at "/surveys/{id}/loops" in SurveyLayout {
  live survey = await Server.surveys.get(id)
  live found = @survey.sheet().findings()
  live failed = @found.failed_loops()
  var ring_count = rings_at_a_time

  <title>"Loops · {@survey.setup.name}"</title>
  if not @failed.is_empty() {
    <p class="muted">
      "Followed clockwise, each ring should add up to zero. Its suspects are red, and thickest if "
      "another failed loop shares them."
    </p>
    <div class="card-grid rings">
      for circuit in @failed[..min(@ring_count, @failed.size)] {
        <LoopCard survey={@survey} found={@found} circuit={circuit}/>
      }
    </div>
    if @ring_count < @failed.size {
      <p><button on.click={@ring_count += rings_at_a_time}>"Draw more"</button></p>
    }
  }
  <LoopTable survey={@survey} found={@found}/>
}

view LoopCard(survey: Survey, found: Findings, circuit: Loop) {
  shared = circuit.legs.filter(leg => found.is_shared_suspect(leg.reading))

  <a class="card loop-card" href="/surveys/{survey.id}/loops/{circuit.number()}">
    <h3>"Loop {circuit.number()}"</h3>
    <p class="extent">
      "It's {circuit.length_text()} m long, and is allowed {circuit.allowance.with_commas()} mm."
    </p>
    <LoopRing
      names={survey.markers.map(marker => Text(marker.name))}
      found={found}
      circuit={circuit}
    />
    <p class="row muted">
      if shared.is_empty() {
        "Shares no suspect with another failed loop"
      } else {
        "Shared suspects"
      }
      for leg in shared { <ReadingNumber found={found} position={leg.reading}/> }
    </p>
  </a>
}

view LoopTable(survey: Survey, found: Findings) {
  live rows = found.loops.map(it => Row {
    number: it.number(),
    from: it.legs[0].from,
    to: it.legs[0].to,
    closed_by: "{survey.markers[it.legs[0].from].name} → {survey.markers[it.legs[0].to].name}",
    readings: it.legs.size,
    length: it.length,
    length_text: it.length_text(),
    misclosure: it.misclosure,
    allowance: it.allowance,
    passes: it.passes,
  })

  live columns = [
    column("number", "Loop"),
    column("closed_by", "Closed by"),
    column("readings", "Readings"),
    column("length", "Length (m)"),
    column("misclosure", "Adds up to (mm)"),
    column("allowance", "Allowance (mm)"),
    column("passes", "Result"),
  ]
  live table = data_table.table(@rows, row => "{row.number}", @columns, default_sort: "passes")

  <div class="row">
    <a class="button end" href="/downloads/{survey.id}/loops.csv" download="">
      <Icon name={icons.download}/>"CSV"
    </a>
  </div>
  <data_table.Table
    table={@table}
    label="Loops"
    empty="There are no loops yet. A reading between two connected markers closes one."
  >
    view cell(row, field) {
      match field {
        "number" => <a class="row-link" href="/surveys/{survey.id}/loops/{row.number}">
          "Loop {row.number}"
        </a>
        "closed_by" => <Course survey={survey} from={row.from} to={row.to}/>
        "length" => "{row.length_text}"
        "misclosure" => "{figures.signed(row.misclosure)}"
        "allowance" => "{row.allowance.with_commas()}"
        "passes" => <LoopBadge passes={row.passes}/>
        else => "{@table.cell_text(row, field)}"
      }
    }
  </data_table.Table>
  if @table.page_count > 1 { <data_table.Footer table={@table}/> }
}
