// A made-up survey, which a chief can load to see how the app works.
import server/backend { Tx, User }
import server/private_rows
import ../share/measures { Difference, Distance }
import ./access
import ./markers
import ./readings { Report }
import ./rows { CrewName, Note }
import ./state { State }

const marker_names: List<Text> = [
  "Portal", "Collar", "Ramp 1", "Ramp 2", "Ramp 3", "Ramp 4", "1 East", "1 Cross", "Shaft 1",
  "2 East", "2 Cross", "Shaft 2", "Stope", "Sump", "North 1", "North 2", "North 3",
]

const crew_names: List<CrewName> = ["Example crew A", "Example crew B", "Example crew C"]

// Each has the crew's position in `crew_names`, the two markers, the difference, the distance and
// a note. The eighth should be -8435, and has two digits swapped.
const field_book: List<(Size, Text, Text, Difference, Distance, Note)> = [
  (0, "Portal", "Ramp 1", -7230, 55, ""),
  (0, "Ramp 1", "Ramp 2", -8275, 60, ""),
  (0, "Ramp 2", "1 East", 57, 120, ""),
  (0, "1 East", "1 Cross", 113, 140, ""),
  (0, "1 Cross", "Shaft 1", 49, 90, ""),
  (1, "Portal", "Collar", 736, 260, "Surface run"),
  (1, "Collar", "Shaft 1", -16025, 16, "Steel tape down the shaft"),
  (2, "Ramp 2", "Ramp 3", -8345, 62, "Poor light, loader passing"),
  (2, "Ramp 3", "Ramp 4", -8422, 60, ""),
  (2, "Ramp 4", "2 East", 117, 130, ""),
  (2, "2 East", "2 Cross", 66, 150, ""),
  (2, "2 Cross", "Shaft 2", 62, 85, ""),
  (1, "Shaft 1", "Shaft 2", -16829, 17, "Steel tape down the shaft"),
  (0, "Ramp 4", "Ramp 3", 8424, 60, "Back run"),
  (1, "1 East", "2 East", -16795, 17, "Down the vent raise"),
  (0, "Ramp 4", "Stope", 2310, 110, ""),
  (0, "Stope", "2 Cross", -2129, 180, ""),
  (2, "Shaft 2", "Sump", -2773, 45, "Standing water"),
  (1, "North 1", "North 2", 184, 75, "New drift, not tied in yet"),
]

// Returns the survey's id.
export mutation load(user: User, edit db: State, edit tx: Tx) -> Text {
  access.check_chief(user, "load the example")
  id = tx.new_id()
  var marker_ids = Map<Text, Text>()
  for name in marker_names {
    invariant markers.only_adds(old db, db, id)

    marker_ids[name] = markers.add_one(edit db, edit tx, id, name)
  }

  known_marker_id = marker_ids["Portal"]
  _ = markers.find(db, id, known_marker_id)  // so that the proofs needn't follow `marker_ids`
  survey = rows.Survey {
    name: "Example: Heron decline",
    known_marker_id,
    known_height: 412.350,
    allowed_error: 8,
    rate: 12,
  }

  db.surveys.insert(id, survey)
  crew_ids = add_crews(edit db, edit tx)
  add_readings(edit db, tx, id, marker_ids, crew_ids)
  id
}

// They're disbanded from the start, so that nobody is put in one by mistake.
fn add_crews(edit db: State, edit tx: Tx) -> List<Text> {
  var crew_ids = List<Text>()
  for name in crew_names {
    invariant crew_ids.all(id => db.crews.row(id) is not none)
    invariant every id: Text {
      (old db).crews.row(id) is none or db.crews.row(id) is not none
    }

    crew_id = tx.new_id()
    db.crews.insert(crew_id, rows.Crew { name, is_disbanded: true })
    crew_ids.push(crew_id)
  }

  crew_ids
}

fn add_readings(
  edit db: State,
  tx: Tx,
  survey_id: Str,
  marker_ids: Map<Text, Text>,
  crew_ids: [Text],
) {
  proved require crew_ids.all(id => db.crews.row(id) is not none)
  claim if succeeds { only_adds_readings(old db, db, tx, survey_id) }

  for (crew, from, to, difference, distance, note) in field_book {
    invariant db.readings.count_in(:under(survey_id))
      >= (old db).readings.count_in(:under(survey_id))
    invariant only_adds_readings(old db, db, tx, survey_id)

    (from_id, to_id) = (marker_ids[from], marker_ids[to])
    report = Report { crew_id: crew_ids[crew], from_id, to_id, difference, distance, note }
    _ = readings.record(edit db, tx, survey_id, report)
  }
}

// What the proofs of `State.rules` need to know of the readings that are added.
spec fn only_adds_readings(before: State, after: State, tx: Tx, survey_id: Str) -> Bool {
  every key: (Text, Int) {
    after.readings.row(key) == before.readings.row(key)
      or (before.readings.row(key) is none
        and key.0 == survey_id
        and before.readings.count_in(:under(survey_id))
          < key.1
          <= after.readings.count_in(:under(survey_id))
        and after.readings.row(key) is some(stored)
        and after.crews.row(stored.owner) is not none
        and stored.read(private_rows.read_as(stored.owner)) is some(reading)
        and after.markers.row((survey_id, reading.from_id)) is not none
        and after.markers.row((survey_id, reading.to_id)) is not none
        and reading.distance is not none
        and reading.reporter_id == tx.user_id
        and reading.reported_at == tx.now)
  }
}
