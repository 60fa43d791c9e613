// A locked survey goes on showing people and crews by the names that they had when it was locked.
import ./account
import ./rows { Names }
import ./state { State }

// Call this before marking the survey as locked. Locking it a second time keeps the first names.
pub fn keep_names(edit db: State, survey_id: Str) {
  if kept_names(db, survey_id) is none { db.locked_names.put(survey_id, names_now(db)) }
}

fn names_now(db: State) -> Names {
  Names { people: db.names.all().to_map(), crews: db.crews.all().to_map() }
}

// Returns none for a survey that isn't locked, which follows each change of name.
pub fn kept_names(db: State, survey_id: Str) -> Names? {
  if db.surveys.get(survey_id)?.is_locked == true { db.locked_names.get(survey_id) } else { none }
}

pub fn person_name(db: State, kept: Names?, user_id: Str) -> Text {
  names = kept else return account.name_of(db, user_id)
  names.people.get(user_id) else account.no_name
}

pub fn crew_name(db: State, kept: Names?, crew_id: Str) -> Text {
  names = kept else return account.crew_name(db, crew_id)
  names.crews.get(crew_id)?.name else panic("a locked survey gets no readings from a newer crew")
}

// The first release locked surveys without keeping any names. Those get today's.
pub fn keep_missing_names(edit db: State) {
  names = names_now(db)
  for id in db.surveys.all().keys() {
    invariant every key: Text {
      db.locked_names.row(key) == (old db).locked_names.row(key)
        or ((old db).locked_names.row(key) is none and db.locked_names.row(key) == names)
    }

    if db.surveys.get(id)?.is_locked == true and not db.locked_names.has(id) {
      db.locked_names.insert(id, names)
    }
  }
}
