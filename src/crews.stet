// The crews that a chief forms, and who is in each.
import calls { Edit, Seen }
import unicode
import server/backend { Tx, User }
import ./access
import ./account
import ./names { Named }
import ./rows { CrewName }
import ./state { State }

pub data Crew { key id: Text, name: CrewName, members: List<Text> }

// The crews that haven't been disbanded, oldest first.
export query list(user: User, db: State) -> List<Crew> {
  access.check_chief(user, "list the crews")
  working_crews(db).map(((id, crew)) => Crew {
    id,
    name: crew.name,
    members: member_ids(db, id).map(user_id => names.of_person(db, user_id)).sorted(),
  })
}

export mutation add(user: User, edit db: State, edit tx: Tx, name: CrewName) -> Text {
  access.check_chief(user, "form a crew")
  id = tx.new_id()
  db.crews.insert(id, rows.Crew { name: unused_name(db, name, id) })
  id
}

export mutation rename(user: User, edit db: State, id: Text, name: Edit<CrewName>) -> CrewName {
  access.check_chief(user, "rename a crew")
  new_name = unused_name(db, name.over(working_crew(db, id).name), id)
  db.crews.put(id, rows.Crew { name: new_name })
  new_name
}

export mutation disband(user: User, edit db: State, id: Text) {
  access.check_chief(user, "disband a crew")
  crew = working_crew(db, id)
  if not member_ids(db, id).is_empty() {
    fail calls.invalid("Move everyone out of {crew.name} before you disband it.")
  }

  db.crews.put(id, rows.Crew { ..crew, is_disbanded: true })
}

// Puts someone in a crew, which lets them in. With none, a surveyor is shut out again.
export mutation assign(user: User, edit db: State, seen: Seen<Named>, crew_id: Text?) {
  claim if succeeds and crew_id is not none and not names.was_let_in(old db, seen.value.id) {
    db.names.row(seen.value.id) == seen.value.name
  }

  access.check_chief(user, "say who is in a crew")
  person_id = seen.value.id
  _ = names.find(db, person_id)
  if crew_id is not none { names.check_as_seen(db, seen) }
  set_crew(edit db, person_id, crew_id)
}

pub fn set_crew(edit db: State, person_id: Str, crew_id: Text?) {
  id = crew_id else return db.memberships.remove(person_id)
  _ = working_crew(db, id)
  names.hold(edit db, person_id)
  db.memberships.put(person_id, id)
}

pub fn working_crew(db: State, id: Str) -> rows.Crew {
  crew = db.crews.get(id) else fail calls.not_found("There's no such crew.")
  if crew.is_disbanded { fail calls.invalid("{crew.name} has been disbanded.") }
  crew
}

pub fn working_crews(db: State) -> List<(Text, rows.Crew)> {
  db.crews.all().to_list().filter(((_, crew)) => not crew.is_disbanded)
}

fn member_ids(db: State, crew_id: Str) -> List<Text> {
  db.memberships.all_with_key(it => it.crew, crew_id).keys()
}

// Returns the name without the spaces round it, unless another crew has it.
fn unused_name(db: State, typed: CrewName, crew_id: Str) -> CrewName {
  name = CrewName.of(unicode.trim(typed)) else fail calls.invalid("Enter a name.", field: "name")
  for (other_id, other) in working_crews(db) {
    if other_id != crew_id and names.label_key(other.name) == names.label_key(name) {
      fail calls.invalid("There's already a crew called {other.name}.", field: "name")
    }
  }

  name
}
