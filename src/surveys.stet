// Setting up a survey, and reading one.
import calls { Edit, Seen }
import server/backend { Tx, User }
import ../share/findings { Sheet }
import ../share/measures { AllowedError, Height, Rate }
import ../share/survey { MarkerName, Setup, Survey, SurveyName, Totals }
import ./access { Viewer }
import ./locked_names
import ./markers
import ./readings
import ./roles
import ./rows
import ./state { State }

pub data Summary { key id: Text, name: Text, is_locked: Bool, totals: Totals }

// The newest comes first.
export query list(user: User, db: State) -> List<Summary> {
  viewer = access.viewer(db, user)
  access.survey_ids(db, viewer).reversed().map(id => {
    whole = shown(db, viewer, id)
    totals = Totals(whole.sheet().findings())
    Summary { id, name: whole.setup.name, is_locked: whole.is_locked, totals }
  })
}

export query get(user: User, db: State, id: Text) -> Survey {
  shown(db, access.viewer(db, user), id)
}

// The page, the totals and the files all get their survey from here.
pub fn shown(db: State, viewer: Viewer, id: Str) -> Survey {
  claim succeeds == (db.surveys.row(id) is not none)
  claim if succeeds {
    db.surveys.row(id) is some(row)
      and has_setup(row, result.setup)
      and result.is_locked == row.is_locked
  }

  // It has each of its markers and readings once, and the readings in the order they were reported.
  claim if succeeds {
    result.markers.size == db.markers.count_in(:under(id))
      and result.markers.all(marker => db.markers.row((id, marker.id))?.name == marker.name)
      and every i in 1..result.markers.size { result.markers[i - 1].id < result.markers[i].id }
  }

  claim if succeeds {
    result.readings.size == db.readings.count_in(:under(id))
      and result.readings.all(reading => readings.is_as_saved(db, id, result.markers, reading))
      and every i in 1..result.readings.size {
        result.readings[i - 1].number < result.readings[i].number
      }
  }

  saved = access.survey(db, viewer, id)
  listed_markers = markers.listed(db, viewer, id)
  Survey {
    id,
    setup: setup_of(saved),
    is_locked: saved.is_locked,
    readings: readings.listed(db, viewer, id, listed_markers, is_locked: saved.is_locked),
    markers: listed_markers,
    may_set_up: viewer.is_chief,
  }
}

pub data NewSurvey {
  name: SurveyName,
  known_marker: MarkerName,
  known_height: Height,
  allowed_error: AllowedError,
  rate: Rate? = none,
}

// A survey starts with one marker, so it's never without a known height.
export mutation create(user: User, edit db: State, edit tx: Tx, start: NewSurvey) -> Text {
  claim if succeeds {
    db.surveys.row(result) is some(row)
      and row.known_height == start.known_height
      and row.allowed_error == start.allowed_error
      and row.rate == start.rate
      and not row.is_locked
  }

  access.check_chief(user, "start a survey")
  id = tx.new_id()
  NewSurvey { name, known_marker, known_height, allowed_error, rate } = start
  known_marker_id = markers.add_one(edit db, edit tx, id, known_marker)
  db.surveys.insert(id, rows.Survey { name, known_marker_id, known_height, allowed_error, rate })
  id
}

export mutation set_up(user: User, edit db: State, id: Text, change: Edit<Setup>) -> Setup {
  claim if succeeds {
    db.surveys.differs_only_at((old db).surveys, id)
      and db.surveys.row(id) is some(row)
      and has_setup(row, result)
  }

  access.check_chief(user, "change a survey's setup")
  setup = change.over(setup_of(access.unlocked_survey(db, user, id)))
  Setup { name, known_marker_id, known_height, allowed_error, rate } = setup
  _ = markers.find(db, id, known_marker_id)
  db.surveys.put(id, rows.Survey { name, known_marker_id, known_height, allowed_error, rate })
  setup
}

// A chief locks a survey on the strength of its findings, so `seen` is all that those depend on.
export mutation lock(user: User, edit db: State, id: Text, seen: Seen<Sheet>) {
  claim if succeeds {
    roles.is_chief(user.role) and db.surveys.row(id)?.is_locked == true
  }

  claim if succeeds { was_seen(db, id, seen.value) }
  claim if fails and roles.is_chief(user.role) and (old db).surveys.row(id) is not none {
    Seen.check_unchanged failed _
  }

  access.check_chief(user, "lock or unlock a survey")
  viewer = access.viewer(db, user)
  seen.check_unchanged(
    shown(db, viewer, id).sheet(),
    message: "This survey has just changed. Look again before you lock it.",
  )

  locked_names.keep(edit db, id)
  db.surveys.put(id, rows.Survey { ..access.survey(db, viewer, id), is_locked: true })
}

// The sheet has the survey's known height, allowed error and rate, and lacks none of its readings.
spec fn was_seen(db: State, id: Str, sheet: Sheet) -> Bool {
  row = db.surveys.row(id) else return false
  sheet.known_height == row.known_height.units
    and sheet.allowed_error == row.allowed_error
    and sheet.rate == row.rate
    and sheet.readings.size == db.readings.count_in(:under(id))
}

export mutation unlock(user: User, edit db: State, id: Text) {
  claim succeeds == (roles.is_chief(user.role) and (old db).surveys.row(id) is not none)
  claim if succeeds { db.surveys.row(id)?.is_locked == false }

  access.check_chief(user, "lock or unlock a survey")
  saved = access.survey(db, access.viewer(db, user), id)
  locked_names.forget(edit db, id)
  db.surveys.put(id, rows.Survey { ..saved, is_locked: false })
}

spec fn has_setup(row: rows.Survey, setup: Setup) -> Bool {
  row.name == setup.name
    and row.known_marker_id == setup.known_marker_id
    and row.known_height == setup.known_height
    and row.allowed_error == setup.allowed_error
    and row.rate == setup.rate
}

fn setup_of(saved: rows.Survey) -> Setup {
  rows.Survey { name, known_marker_id, known_height, allowed_error, rate, .. } = saved
  Setup { name, known_marker_id, known_height, allowed_error, rate }
}
