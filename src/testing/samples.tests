// Plain values for the tests that start no server.
import unicode
import server/private_rows { Private }
import ../../share/measures { Distance }
import ../rows { Crew, Decision, Marker, Names, Reading, Survey, UserName }
import ../state { State }

// Ann and Al are in the day crew, and Bo in the night crew. Mal has been shut out, and Cy has never
// been let in. Each survey has three of Ann's readings. She has set aside the second, and the chief
// the third.
pub fn sample_state() -> State {
  var sample = State {}
  for crew_id in ["day", "night"] { sample.crews.insert(crew_id, Crew { name: "A crew" }) }
  for (user_id, crew_id) in [("ann", "day"), ("al", "day"), ("bo", "night")] {
    sample.memberships.insert(user_id, crew_id)
  }

  for user_id in ["ann", "al", "bo", "chief", "mal"] {
    sample.names.insert(user_id, name_for(user_id))
    sample.name_holders.insert(user_id, user_id)
  }

  sample.names.insert("cy", "cy")

  sample.locked_names.insert("locked", older_names(sample))
  sample.surveys.insert("open", unlocked_survey)
  sample.surveys.insert("locked", Survey { ..unlocked_survey, is_locked: true })
  for survey_id in ["open", "locked"] {
    sample.markers.insert((survey_id, "bm"), Marker { name: "BM" })
    sample.markers.insert((survey_id, "a"), Marker { name: "A" })
    sample.markers.insert((survey_id, "b"), Marker { name: "B" })
    sample.markers.insert((survey_id, "spare"), Marker { name: "Spare" })
    for number in 1..=3 {
      sample.readings.insert((survey_id, number), reading_by("ann", "day"))
    }

    sample.decisions.insert((survey_id, 2), [set_aside_by("ann")])
    sample.decisions.insert((survey_id, 3), [set_aside_by("chief")])
  }

  sample
}

pub const unlocked_survey = Survey {
  name: "Ramp",
  known_marker_id: "bm",
  known_height: 0,
  allowed_error: 5,
}

pub fn reading_by(
  reporter_id: Str,
  crew_id: Str,
  to_id: Str = "b",
  distance: Distance? = none,
) -> Private<Reading> {
  reported_at = Moment.epoch()
  Private(crew_id, Reading {
    from_id: "a",
    to_id,
    difference: 7,
    distance,
    note: "",
    reporter_id,
    reported_at,
  })
}

pub fn set_aside_by(by_id: Str) -> Decision {
  is_by_chief = by_id == "chief"
  Decision { ruling: :set_aside, reason: "Misread", by_id, is_by_chief, at: Moment.epoch() }
}

pub fn name_for(user_id: Str) -> UserName { UserName.of(user_id) else panic("an id is short") }

pub fn names_in(db: State) -> Names {
  Names { people: db.names.all().to_map(), crews: db.crews.all().to_map() }
}

pub fn older_names(db: State) -> Names {
  var names = names_in(db)
  names.people["ann"] = "Annie"
  names
}

// The characters that have one of Unicode's properties.
pub fn chars_with(property: Str) -> List<Char> {
  ranges = unicode.property_ranges(property) else panic("there's no such property")
  var chars = List<Char>()
  for range in ranges.chunks(2) {
    for code in range[0]..=range[1] { chars.push(Char.of(code) else never) }
  }

  chars
}
