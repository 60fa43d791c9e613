// A survey's list of markers, which only a chief changes.
import calls { Edit, Seen }
import unicode
import server/backend { Tx, User }
import ../share/measures { max_markers }
import ../share/survey { Marker, MarkerName }
import ./access { Viewer }
import ./names
import ./rows
import ./state { State }

pub fn listed(db: State, viewer: Viewer, survey_id: Str) -> List<Marker> {
  access.markers(db, viewer, survey_id).map(((id, marker)) => Marker { id, name: marker.name })
}

// For the proofs of `State.rules`: no marker is lost, and no other survey's is touched.
pub spec fn only_adds(before: State, after: State, survey_id: Str) -> Bool {
  every key: (Text, Text) {
    after.markers.row(key) == before.markers.row(key)
      or (key.0 == survey_id and after.markers.row(key) is not none)
  }
}

// Adds all of them, or none.
export mutation add(user: User, edit db: State, edit tx: Tx, survey_id: Text, names: List<Text>) {
  access.check_chief(user, "list markers")
  _ = access.unlocked_survey(db, user, survey_id)
  if names.is_empty() { fail calls.invalid("Enter at least one marker's name.") }
  for name in names {
    invariant only_adds(old db, db, survey_id)

    _ = add_one(edit db, edit tx, survey_id, name)
  }
}

export mutation rename(
  user: User,
  edit db: State,
  survey_id: Text,
  id: Text,
  name: Edit<MarkerName>,
) -> MarkerName {
  access.check_chief(user, "rename a marker")
  _ = access.unlocked_survey(db, user, survey_id)
  new_name = unused_name(db, survey_id, id, name.over(find(db, survey_id, id).name))
  db.markers.put((survey_id, id), rows.Marker { name: new_name })
  new_name
}

export mutation remove(user: User, edit db: State, survey_id: Text, seen: Seen<Marker>) {
  access.check_chief(user, "remove a marker")
  (survey, id) = (access.unlocked_survey(db, user, survey_id), seen.value.id)
  name = find(db, survey_id, id).name
  seen.check_unchanged(Marker { id, name })
  if id == survey.known_marker_id {
    fail calls.invalid("{name} has the known height, so it can't be removed.")
  }

  if db.is_measured(id) {
    fail calls.invalid("{name} has readings on record, so it can't be removed.")
  }

  db.markers.remove((survey_id, id))
}

pub fn find(db: State, survey_id: Str, id: Str) -> rows.Marker {
  db.markers.get((survey_id, id))
    else fail calls.invalid("That marker isn't on this survey's list. It may have been removed.")
}

// Returns the new marker's id.
pub fn add_one(edit db: State, edit tx: Tx, survey_id: Str, name: Str) -> Text {
  if db.markers.count_under(survey_id) >= max_markers {
    fail calls.invalid("A survey can have up to {max_markers} markers.")
  }

  id = tx.new_id()
  db.markers.insert((survey_id, id), rows.Marker { name: unused_name(db, survey_id, id, name) })
  id
}

// Returns the name without the spaces round it, unless another of the survey's markers has it.
fn unused_name(db: State, survey_id: Str, marker_id: Str, typed: Str) -> MarkerName {
  name = MarkerName.of(unicode.trim(typed))
    else fail calls.invalid("Give each marker a name of up to 24 characters.")
  alike = db.markers.all_with_key(it => it.label, (survey_id, names.label_key(name))).to_list()
  if alike.first_where(((key, _)) => key.1 != marker_id) is some((_, other)) {
    fail calls.invalid("There's already a marker called {other.name}.")
  }

  name
}
