// A locked survey goes on showing people and crews by the names that they had when it was locked.
// So whatever shows a survey's record gets its names from here.
import ./names
import ./rows { Names }
import ./state { State }

// Call this before marking the survey as locked. Locking it a second time keeps the first names.
pub fn keep(edit db: State, survey_id: Str) {
  if kept_by(db, survey_id) is none { db.locked_names.put(survey_id, as_of_now(db)) }
}

pub fn forget(edit db: State, survey_id: Str) { db.locked_names.remove(survey_id) }

pub fn as_of_now(db: State) -> Names {
  Names { people: db.names.all().to_map(), crews: db.crews.all().to_map() }
}

// Returns none for a survey that isn't locked, which follows each change of name.
pub fn kept_by(db: State, survey_id: Str) -> Names? {
  if db.surveys.get(survey_id)?.is_locked == true { db.locked_names.get(survey_id) } else { none }
}

pub fn person_on_record(db: State, kept: Names?, user_id: Str) -> Text {
  then = kept else return names.of_person(db, user_id)
  then.people.get(user_id) else names.no_name
}

pub fn crew_on_record(db: State, kept: Names?, crew_id: Str) -> Text {
  then = kept else return names.of_crew(db, crew_id)
  then.crews.get(crew_id)?.name else panic("a locked survey gets no readings from a newer crew")
}
