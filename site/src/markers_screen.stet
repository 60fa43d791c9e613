// A survey's markers, with the height of each.
import fields
import icons { Icon }
import extra/data_table { DataTable, FilterOption, column }
import ../../share/figures
import ../../share/findings { Footing }
import ../../share/survey { Survey }
import ../../src/surveys
import ./badges { FootingBadge }
import ./marker_forms { AddMarkersForm, MarkerMenu }
import ./survey_layout { SurveyLayout }

// `height` is in millimeters.
data Row { position: Size, id: Text, name: Text, height: Int?, footing: Footing, readings: Int }

Row is fields.Fields

view MarkersScreen(id: Text) at "/surveys/{id}/markers" in SurveyLayout {
  live survey = await Server.surveys.get(id)
  live may_change = @survey.may_set_up and not @survey.is_locked
  live rows = rows_of(@survey)
  live heights = @rows.filter_map(row => row.height)
  live extent = (@heights.min() else 0, @heights.max() else 0)
  live columns = columns_for(@may_change)
  live table = data_table.table(@rows, row => row.id, @columns)

  <title>"Markers · {@survey.setup.name}"</title>
  if @may_change { <AddMarkersForm survey_id={id}/> }
  <DataTable table={@table} label="Markers">
    view buttons() {
      <a class="button" href="/downloads/{id}/heights.csv" download="">
        <Icon name={icons.download}/>"CSV"
      </a>
    }
    view cell(row, field) {
      match field {
        "name" => <a class="row-link" href="/surveys/{id}/markers/{row.id}">{row.name}</a>
        "height" => "{row.height.map(figures.meters) else "—"}"
        "level" => if row.height is some(height) { <LevelBar height={height} extent={@extent}/> }
        "footing" => <FootingBadge footing={row.footing}/>
        "actions" => if @survey.markers.get(row.position) is some(marker) {
          <MarkerMenu
            survey_id={id}
            marker={marker}
            is_spare={row.readings == 0 and row.footing != :known}
          />
        }
        else => "{@table.cell_text(row, field)}"
      }
    }
  </DataTable>
  <p class="muted">
    "A height is in doubt if any reading that it rests on is in a loop that fails, even if that "
    "reading is in loops that close too. Otherwise it's checked if each is in a loop that closes."
  </p>
}

fn rows_of(survey: Survey) -> List<Row> {
  found = survey.sheet().findings()
  var rows = List.filled_by(survey.markers.size, position => Row {
    position,
    id: survey.markers[position].id,
    name: survey.markers[position].name,
    height: found.heights[position],
    footing: found.footings[position],
    readings: 0,
  })

  for reading in survey.readings {
    rows[reading.from].readings += 1
    rows[reading.to].readings += 1
  }

  rows
}

fn columns_for(may_change: Bool) -> List<data_table.Column> {
  footings = Footing.all.map(it => FilterOption { value: it.name, label: it.label })
  var columns: List<data_table.Column> = [
    column("name", "Marker"),
    column("height", "Height (m)", searchable: false),
    column("level", "Lowest to highest", cell_class: "wide-only", has_data: false),
    column("footing", "Status", options: footings),
    column("readings", "Readings", searchable: false),
  ]

  if may_change { columns.push(data_table.actions_column("Change")) }
  columns
}

// Shows where a height lies between the survey's lowest and highest.
view LevelBar(height: Int, extent: (Int, Int)) {
  (lowest, highest) = extent
  percent = if highest == lowest { 50 } else { (height - lowest) * 100 / (highest - lowest) }

  <div class="level-bar" aria-hidden="true"><span style.left="{percent}%"></span></div>
}
