// The crews that a chief forms.
import calls
import unicode
import server/backend { Tx, User }
import ./access
import ./rows { CrewName }
import ./state { State }

pub data Crew { key id: Text, name: CrewName }

// The crews that haven't been disbanded, oldest first.
export query list(user: User, db: State) -> List<Crew> {
  access.check_chief(user, "list the crews")
  working_crews(db)
}

export mutation add(user: User, edit db: State, edit tx: Tx, name: CrewName) -> Text {
  access.check_chief(user, "form a crew")
  id = tx.new_id()
  db.crews.insert(id, rows.Crew { name: unused_name(db, name, id) })
  id
}

fn working_crews(db: State) -> List<Crew> {
  db.crews.all()
    .to_list()
    .filter(((_, crew)) => not crew.is_disbanded)
    .map(((id, crew)) => Crew { id, name: crew.name })
}

// Returns the name without the spaces round it, unless another crew has it.
fn unused_name(db: State, typed: CrewName, crew_id: Str) -> CrewName {
  name = CrewName.of(unicode.trim(typed)) else fail calls.invalid("Enter a name.", field: "name")
  for other in working_crews(db) {
    if other.id != crew_id and unicode.name_key(other.name) == unicode.name_key(name) {
      fail calls.invalid("There's already a crew called {other.name}.", field: "name")
    }
  }

  name
}
