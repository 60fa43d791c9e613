// The mine that most scenes start from, and the calls that its people make. A helper whose name
// ends in -ing returns the call that an up-to-date page would make, so a scene can send it late.
import calls { Edit, ExportCall, Seen }
import server/scenarios { TestClient }
import ../../share/measures { Difference, Distance, Rate }
import ../../share/survey {
  Marker, MarkerName, Reading, ReadingToCorrect, ReadingToDecide, Ruling, Setup,
}
import ../decisions
import ../distances
import ../disturbed { Listing }
import ../markers
import ../readings { Report }
import ../rows { CrewName, Reason, UserName }
import ../surveys { NewSurvey }
import ./accounts { crew_named, renaming, signed_in, surveyor }

// Ann is in the day shift, and Bo in the night shift. `id` is their survey's.
pub type Mine { pub chief: TestClient, pub ann: TestClient, pub bo: TestClient, pub id: Text }

pub fn open_mine(marker_names: [Text] = ["BM", "A", "B", "C", "D"]) -> Mine {
  chief = signed_in("chief")
  (ann, bo) = (surveyor(chief, "ann", "Day shift"), surveyor(chief, "bo", "Night shift"))
  id = start_survey(chief, marker_names)
  Mine { chief, ann, bo, id }
}

// Ann's second reading should be +300, and Bo's two are right.
pub fn mine_with_blunder(blunder: Difference = 330) -> Mine {
  mine = open_mine()
  mine.ann_reports("BM", "A", 1200)
  mine.ann_reports("A", "B", blunder)
  mine.bo_reports("B", "A", -301)
  mine.bo_reports("BM", "B", 1502)
  mine
}

pub fn rated_mine() -> Mine {
  mine = open_mine(["BM", "A", "B"])
  _ = mine.chief.send(mine.rating(12))
  mine
}

// Reading 1 is in loop 3, which is 1,000 m long, and in loop 4, which is 200 m. Unless other
// differences are given, each is out by 10 mm.
pub fn mine_with_two_loops(third: Difference = -1690, fourth: Difference = -1190) -> Mine {
  mine = rated_mine()
  mine.ann_reports("BM", "A", 1200, distance: 100)
  mine.ann_reports("A", "B", 500, distance: 450)
  mine.ann_reports("B", "BM", third, distance: 450)
  mine.ann_reports("A", "BM", fourth, distance: 100)
  mine
}

// Each leg round BM, A and B agrees with its back run, but the three don't add up.
pub const both_ways: List<(Text, Text, Difference)> = [
  ("BM", "A", 1200), ("A", "BM", -1201), ("A", "B", 500), ("B", "A", -500), ("B", "BM", -1790),
  ("BM", "B", 1791), ("BM", "C", 300), ("C", "BM", -300), ("B", "D", 40), ("C", "E", 10),
]

// ## Surveys

// Starts "North ramp" with these markers, and returns its id. The first marker is at 100 m, and
// the allowed error is 5 mm.
pub fn start_survey(chief: TestClient, names: [Text]) -> Text {
  known_marker = MarkerName.of(names[0]) else panic("that's no name for a marker")
  start = NewSurvey { name: "North ramp", known_marker, known_height: 100, allowed_error: 5 }
  id = chief.send(Server.surveys.create(start))
  if names.size > 1 { chief.send(Server.markers.add(id, names[1..])) }
  id
}

pub fn marker(client: TestClient, survey_id: Str, name: Str) -> Marker {
  client.send(Server.surveys.get(survey_id)).markers.first_where(it => it.name == name)
    else panic("{name} isn't listed")
}

pub fn setting_up(client: TestClient, survey_id: Str, change: fn(edit Setup)) -> ExportCall<Setup> {
  setup = client.send(Server.surveys.get(survey_id)).setup
  var changed = copy setup
  change(edit changed)
  Server.surveys.set_up(survey_id, Edit.of(setup, changed))
}

// The chief makes the change.
pub fn Mine.set_up(self, change: fn(edit Setup)) {
  _ = @chief.send(setting_up(@chief, @id, change))
}

// The call that gives the survey this rate, and an allowed error of 3 mm.
pub fn Mine.rating(self, rate: Rate?) -> ExportCall<Setup> {
  setting_up(@chief, @id, setup => { setup = Setup { ..setup, allowed_error: 3, rate } })
}

pub fn locking(client: TestClient, survey_id: Str) -> ExportCall<()> {
  Server.surveys.lock(survey_id, Seen.of(client.send(Server.surveys.get(survey_id)).sheet()))
}

// ## Readings

pub fn Mine.form(self, crew: CrewName, from: Str, to: Str, difference: Difference) -> Report {
  (from_id, to_id) = (marker(@chief, @id, from).id, marker(@chief, @id, to).id)
  Report { crew_id: crew_named(@chief, crew), from_id, to_id, difference }
}

pub fn Mine.ann_reports(
  self,
  from: Str,
  to: Str,
  difference: Difference,
  distance: Distance? = none,
) {
  report = Report { ..@form("Day shift", from, to, difference), distance }
  _ = @ann.send(Server.readings.report(@id, report))
}

pub fn Mine.bo_reports(self, from: Str, to: Str, difference: Difference) {
  _ = @bo.send(Server.readings.report(@id, @form("Night shift", from, to, difference)))
}

pub fn Mine.readings(self) -> List<Reading> { @chief.send(Server.surveys.get(@id)).readings }

// Each reading in a line, with its markers' positions.
pub fn Mine.record(self) -> List<Text> {
  @readings().map(it => "{it.number}: {it.from}>{it.to} {it.difference}, {it.crew}, {it.reporter}")
}

// ## Decisions and corrections

pub fn deciding(
  mine: Mine,
  number: Int,
  ruling: Ruling,
  reason: Reason = "Staff was misread",
) -> ExportCall<()> {
  decision_count = mine.readings()[number - 1].decisions.size
  seen = Seen.of(ReadingToDecide { number, decision_count })
  Server.decisions.decide(mine.id, seen, ruling, reason)
}

pub fn setting_aside(
  mine: Mine,
  name: Str,
  reason: Reason = "Hit by the loader",
) -> ExportCall<()> {
  shown = mine.chief.send(Server.surveys.get(mine.id))
  listed = shown.readings.filter(it => {
    not it.is_set_aside
      and (shown.markers[it.from].name == name or shown.markers[it.to].name == name)
  })

  listing(mine, name, listed.map(it => it.number), reason)
}

// The call that a form at this marker would make, if it listed these readings as they are now.
pub fn listing(mine: Mine, name: Str, numbers: [Int], reason: Reason) -> ExportCall<()> {
  saved = mine.readings()
  readings = numbers.map(number => ReadingToDecide {
    number,
    decision_count: saved[number - 1].decisions.size,
  })

  seen = Seen.of(Listing { marker_id: marker(mine.chief, mine.id, name).id, readings })
  Server.disturbed.set_aside(mine.id, seen, reason)
}

pub fn correcting(
  mine: Mine,
  number: Int,
  distance: Distance,
  reason: Reason = "Extra zero",
) -> ExportCall<()> {
  correction_count = mine.readings().get(number - 1)?.corrections.size else 0
  Server.distances.correct(
    mine.id,
    Seen.of(ReadingToCorrect { number, correction_count }),
    distance,
    reason,
  )
}

// ## Names

// The chief does the renaming.
pub fn Mine.rename(self, account: Str, name: UserName) {
  _ = @chief.send(renaming(@chief, account, name))
}

// The first reading's crew, its reporter and whoever set it aside.
pub fn names_on_record(mine: Mine) -> List<Text> {
  reading = copy mine.readings()[0]
  [reading.crew, reading.reporter, reading.decisions[0].by]
}

// ## Files

// The rows of the file "heights", "readings" or "loops", as Ann gets it.
pub fn downloaded(mine: Mine, name: Str) -> List<Text> { downloaded_by(mine.ann, mine.id, name) }

// The sheet may put any row's cells in quotes, and no test's need them.
pub fn downloaded_by(client: TestClient, survey_id: Str, name: Str) -> List<Text> {
  file = copy client.get("/downloads/{survey_id}/{name}.csv").body
  file.replace("\u{feff}", "").replace("\"", "").lines().map(line => Text(line.trim()))
}
