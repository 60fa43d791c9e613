// A survey's heights, readings and loops, as files for a spreadsheet.
import csv
import error
import server/backend { Request, User }
import server/sheets
import server/verbs { Verbs }
import ../share/measures { Meters }
import ../share/survey { Survey }
import ./access
import ./state { database }
import ./surveys

pub fn add_routes(edit router: backend.Router) {
  router.read("GET /downloads/:id/heights.csv", (user: User, request: Request, id: Str) => {
    sheets.download("heights.csv", heights_sheet(read_survey(user, request, id)))
  })

  router.read("GET /downloads/:id/readings.csv", (user: User, request: Request, id: Str) => {
    sheets.download("readings.csv", readings_sheet(read_survey(user, request, id)))
  })

  router.read("GET /downloads/:id/loops.csv", (user: User, request: Request, id: Str) => {
    sheets.download("loops.csv", loops_sheet(read_survey(user, request, id)))
  })
}

fn read_survey(user: User, request: Request, id: Str) -> Survey {
  database.read(request, db => {
    surveys.shown(db, access.viewer(db, user), id) catch refusal {
      if refusal.kind is :not_found { fail error.not_found("There's no such survey.") }
      fail error.forbidden("You aren't in a crew.")
    }
  })
}

fn heights_sheet(survey: Survey) -> csv.Writer {
  found = survey.sheet().findings()
  var sheet = csv.Writer.for_people(',', [:words, :general, :words])
  sheet.write_row(["Marker", "Height (m)", "Status"])
  for i, marker in survey.markers {
    height = found.heights[i].map(millimeters => Meters.units(millimeters).text()) else ""
    sheet.write_row([marker.name, height, found.footings[i].label])
  }

  sheet
}

fn readings_sheet(survey: Survey) -> csv.Writer {
  found = survey.sheet().findings()
  var sheet = csv.Writer.for_people(',', [
    :general, :words, :words, :general, :words, :words, :words, :words, :words, :words, :general,
  ])
  sheet.write_row([
    "Reading", "From", "To", "Difference (mm)", "Status", "Crew", "Reported by", "Reported at",
    "Note", "Set aside because", "Distance (m)",
  ])

  for i, reading in survey.readings {
    sheet.write_row([
      "{reading.number}",
      survey.markers[reading.from].name,
      survey.markers[reading.to].name,
      "{reading.difference}",
      found.standings[i].label,
      reading.crew,
      reading.reporter,
      "{reading.reported_at}",
      reading.note,
      reading.reason_set_aside() else "",
      reading.distance.map(meters => "{meters}") else "",
    ])
  }

  sheet
}

fn loops_sheet(survey: Survey) -> csv.Writer {
  var sheet =
    csv.Writer.for_people(',', [:general, :general, :general, :general, :general, :general, :words])
  sheet.write_row([
    "Loop", "Readings", "Length (m)", "Missing distances", "Adds up to (mm)", "Allowance (mm)",
    "Result",
  ])

  for circuit in survey.sheet().findings().loops {
    sheet.write_row([
      "{circuit.number()}",
      "{circuit.legs.size}",
      "{circuit.length}",
      "{circuit.missing_distances}",
      "{circuit.misclosure}",
      "{circuit.allowance}",
      if circuit.passes { "Closes" } else { "Fails" },
    ])
  }

  sheet
}
