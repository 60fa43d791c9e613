// Every reading of a survey, including those that were set aside.
import fields
import icons { Icon }
import locale
import extra/data_table { DataTable, FilterOption, column }
import ../../share/figures
import ../../share/findings { Standing }
import ../../share/survey { Survey }
import ../../src/surveys
import ./badges { StandingBadge }
import ./survey_layout { SurveyLayout }

data Row {
  number: Int,
  from: Text,
  to: Text,
  difference: Int,
  distance: Int?,
  standing: Standing,
  role: Text,
  crew: Text,
  reported_at: Moment,
}

Row is fields.Fields

view ReadingsScreen(id: Text) at "/surveys/{id}/readings" in SurveyLayout {
  live survey = await Server.surveys.get(id)
  live rows = rows_of(@survey)
  live standings = Standing.all.map(it => FilterOption { value: it.name, label: it.label })
  live columns = [
    column("number", "Reading"),
    column("from", "From"),
    column("to", "To"),
    column("difference", "Difference (mm)"),
    column("distance", "Distance (m)"),
    column("standing", "Status", options: @standings, cell_class: "card-top"),
    column("role", "Used to", cell_class: "wide-only"),
    column("crew", "Crew", filter: true),
    column("reported_at", "Reported", cell_class: "wide-only"),
  ]
  live table = data_table.table(@rows, row => "{row.number}", @columns, default_sort: "-number")

  <title>"Readings · {@survey.setup.name}"</title>
  <DataTable table={@table} label="Readings" empty="No crew has reported a reading yet.">
    view buttons() {
      <a class="button" href="/downloads/{id}/readings.csv" download="">
        <Icon name={icons.download}/>"CSV"
      </a>
    }
    view cell(row, field) {
      match field {
        "number" => <a class="row-link" href="/surveys/{id}/readings/{row.number}">
          "#{row.number}"
        </a>
        "difference" => <span class.struck={row.standing is :set_aside}>
          {figures.signed(row.difference)}
        </span>
        "distance" => "{row.distance.map(it => it.with_commas()) else "—"}"
        "standing" => <StandingBadge standing={row.standing}/>
        "reported_at" => "{locale.date_time(row.reported_at)}"
        else => "{@table.cell_text(row, field)}"
      }
    }
  </DataTable>
}

fn rows_of(survey: Survey) -> List<Row> {
  found = survey.sheet().findings()
  List.filled_by(survey.readings.size, i => {
    reading = survey.readings[i]
    Row {
      number: reading.number,
      from: survey.markers[reading.from].name,
      to: survey.markers[reading.to].name,
      difference: reading.difference,
      distance: reading.distance.map(it => Int(it)),
      standing: found.standings[i],
      role: role(reading.is_set_aside, is_connecting: found.is_connecting[i]),
      crew: reading.crew,
      reported_at: reading.reported_at,
    }
  })
}

table role(is_set_aside: Bool, is_connecting: Bool) -> Str {
  true  | _     => "—"
  false | true  => "Connect"
  false | false => "Close a loop"
}
