// The height differences that crews report.
import calls
import server/backend { Tx, User }
import server/private_rows { Private }
import ../share/measures { Difference, Distance, max_readings }
import ../share/survey { Marker, Reading }
import ./access { Viewer }
import ./crews
import ./decisions
import ./distances
import ./locked_names
import ./markers
import ./names
import ./roles
import ./rows { Note }
import ./state { State }

// A reading is shown with its own markers and difference, and all of its decisions. It's set aside
// if the latest of those says so, however many came before.
pub spec fn is_as_saved(
  db: State,
  survey_id: Str,
  listed_markers: [Marker],
  shown: Reading,
) -> Bool {
  stored = db.readings.row((survey_id, shown.number)) else return false
  saved = stored.read(private_rows.read_as(stored.owner)) else return false
  history = db.decisions.row((survey_id, shown.number)) else []
  listed_markers.get(shown.from)?.id == saved.from_id
    and listed_markers.get(shown.to)?.id == saved.to_id
    and shown.difference == saved.difference
    and has_distances(db, survey_id, saved.distance, shown)
    and shown.note == saved.note
    and shown.crew == crew_called(db, survey_id, stored.owner)
    and shown.reporter == person_called(db, survey_id, saved.reporter_id)
    and shown.reported_at == saved.reported_at
    and shown.is_set_aside
      == (not history.is_empty() and history[history.size - 1].ruling is :set_aside)
    and shown.decisions.size == history.size
    and every i, decision in history {
      shown.decisions[i].ruling == decision.ruling
        and shown.decisions[i].reason == decision.reason
        and shown.decisions[i].by == person_called(db, survey_id, decision.by_id)
        and shown.decisions[i].is_by_chief == decision.is_by_chief
        and shown.decisions[i].at == decision.at
    }
}

// It's shown with every distance that it has had, and the latest is the one that counts.
spec fn has_distances(db: State, survey_id: Str, reported: Distance?, shown: Reading) -> Bool {
  history = db.corrections.row((survey_id, shown.number)) else []
  shown.reported_distance == reported
    and shown.distance
      == (if history.is_empty() { reported } else { some(history[history.size - 1].distance) })
    and shown.corrections.size == history.size
    and every i, correction in history {
      shown.corrections[i].distance == correction.distance
        and shown.corrections[i].reason == correction.reason
        and shown.corrections[i].by == person_called(db, survey_id, correction.by_id)
        and shown.corrections[i].at == correction.at
    }
}

// In a locked survey, these two depend on nothing but the names that it has kept.
spec fn person_called(db: State, survey_id: Str, user_id: Str) -> Str {
  if db.surveys.row(survey_id)?.is_locked == true and db.locked_names.row(survey_id) is some(kept) {
    return kept.people.get(user_id) else names.no_name
  }

  db.names.row(user_id) else names.no_name
}

spec fn crew_called(db: State, survey_id: Str, crew_id: Str) -> Text? {
  if db.surveys.row(survey_id)?.is_locked == true and db.locked_names.row(survey_id) is some(kept) {
    return kept.crews.get(crew_id)?.name
  }

  db.crews.row(crew_id)?.name
}

// A survey's readings, in the order that they were reported.
pub fn listed(
  db: State,
  viewer: Viewer,
  survey_id: Str,
  listed_markers: [Marker],
  is_locked: Bool,
) -> List<Reading> {
  claim result.size == db.readings.count_in(:under(survey_id))
  claim every i in 1..result.size { result[i - 1].number < result[i].number }
  claim result.all(reading => is_as_saved(db, survey_id, listed_markers, reading))

  var positions = Map<Text, Size>()
  for position, marker in listed_markers {
    invariant every id, at in positions { listed_markers.get(at)?.id == id }

    positions[marker.id] = position
  }

  kept = locked_names.kept_by(db, survey_id)
  access.readings(db, viewer, survey_id).map(((number, crew_id, saved)) => {
    saved_decisions = access.decisions(db, viewer, survey_id, number)
    saved_corrections = access.corrections(db, viewer, survey_id, number)
    Reading {
      number,
      from: positions.get(saved.from_id) else panic("a measured marker is never removed"),
      to: positions.get(saved.to_id) else panic("a measured marker is never removed"),
      difference: saved.difference,
      distance: distances.latest(saved, saved_corrections),
      reported_distance: saved.distance,
      note: saved.note,
      crew: locked_names.crew_on_record(db, kept, crew_id),
      reporter: locked_names.person_on_record(db, kept, saved.reporter_id),
      reported_at: saved.reported_at,
      is_set_aside: saved_decisions.last()?.ruling == :set_aside,
      decisions: saved_decisions.map(decision => decisions.shown(db, kept, decision)),
      corrections: saved_corrections.map(correction => distances.shown(db, kept, correction)),
      refusal: if is_locked {
        "This survey is locked."
      } else {
        access.decision_refusal(viewer, crew_id, saved_decisions)
      },
    }
  })
}

pub data CrewChoice { key id: Text, name: Text }

// The user's own crew comes first.
export query crews_to_report_for(user: User, db: State) -> List<CrewChoice> {
  viewer = access.viewer(db, user)
  crews.working_crews(db)
    .filter(((id, _)) => viewer.may_report_for(id))
    .map(((id, crew)) => CrewChoice { id, name: crew.name })
    .sorted_by(crew => viewer.crew_id != crew.id)
}

// The crew is named even by a surveyor, who may have been moved since their form was drawn.
pub data Report {
  crew_id: Text,
  from_id: Text,
  to_id: Text,
  difference: Difference,
  distance: Distance? = none,
  note: Note = "",
}

// Returns the reading's number.
export mutation report(
  user: User,
  edit db: State,
  edit tx: Tx,
  survey_id: Text,
  report: Report,
) -> Int {
  // A server that refused every reading would keep all of `State.rules`, but not this.
  claim succeeds == is_acceptable(old db, user, tx.user_id, survey_id, report)
  claim if succeeds { is_recorded(db, tx, (survey_id, result), report) }

  rate = access.unlocked_survey(db, user, survey_id).rate
  access.check_may_report(access.viewer(db, user), report.crew_id)
  _ = crews.working_crew(db, report.crew_id)
  if rate is not none and report.distance is none {
    fail calls.invalid("This survey has a rate, so enter the distance.", field: "distance")
  }

  record(edit db, tx, survey_id, report)
}

spec fn is_acceptable(db: State, user: User, user_id: Str, survey_id: Str, report: Report) -> Bool {
  (roles.is_chief(user.role) or db.memberships.row(user.id) == report.crew_id)
    and names.holds_own(db, user_id)
    and db.crews.row(report.crew_id)?.is_disbanded == false
    and db.surveys.row(survey_id)?.is_locked == false
    and db.markers.row((survey_id, report.from_id)) is not none
    and db.markers.row((survey_id, report.to_id)) is not none
    and report.from_id != report.to_id
    and (report.distance is not none or db.surveys.row(survey_id)?.rate is none)
    and db.readings.count_in(:under(survey_id)) < 5_000
}

// The row has just what was reported, with who did that and when.
spec fn is_recorded(db: State, tx: Tx, key: (Text, Int), report: Report) -> Bool {
  stored = db.readings.row(key) else return false
  saved = stored.read(private_rows.read_as(stored.owner)) else return false
  stored.owner == report.crew_id
    and saved.from_id == report.from_id
    and saved.to_id == report.to_id
    and saved.difference == report.difference
    and saved.distance == report.distance
    and saved.note == report.note
    and saved.reporter_id == tx.user_id
    and saved.reported_at == tx.now
}

pub fn record(edit db: State, tx: Tx, survey_id: Str, report: Report) -> Int {
  claim if succeeds {
    result == (old db).readings.count_in(:under(survey_id)) + 1
      and db.readings.count_in(:under(survey_id)) == result
      and (old db).readings.row((survey_id, result)) is none
      and db.readings.differs_only_at((old db).readings, (survey_id, result))
      and is_recorded(db, tx, (survey_id, result), report)
  }

  claim if succeeds {
    db.markers.row((survey_id, report.from_id)) is not none
      and db.markers.row((survey_id, report.to_id)) is not none
  }

  Report { crew_id, from_id, to_id, difference, distance, note } = report
  names.check_holds_own(db, tx.user_id)
  _ = markers.find(db, survey_id, from_id)
  _ = markers.find(db, survey_id, to_id)
  if from_id == to_id {
    fail calls.invalid("Choose two different markers.", field: "to_id")
  }

  number = db.readings.count_under(survey_id) + 1
  if number > max_readings {
    fail calls.invalid("This survey is full, at {max_readings} readings. Ask a chief for another.")
  }

  reading = rows.Reading {
    from_id,
    to_id,
    difference,
    distance,
    note,
    reporter_id: tx.user_id,
    reported_at: tx.now,
  }

  db.readings.insert((survey_id, number), Private(crew_id, reading))
  number
}
