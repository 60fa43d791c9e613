// Renaming a marker, a crew or a person. Each has a view that holds its draft and makes its call,
// since each kind of name has its own limit, and a draft can't be generic.
import editing { Draft }
import ../../share/survey { Marker }
import ../../src/crews { Crew }
import ../../src/markers
import ../../src/people { Person }
import ./forms { Field, FormDialog }

view RenameDialog(name: Str, children: view(), on.close, ...form) {
  <FormDialog title="Rename {name}" on.close={on.close()}>
    <form ...>
      children()
      <forms.Buttons submit="Save" on.cancel={on.close()}/>
    </form>
  </FormDialog>
}

view NameField(hint: Str = "", ...Field) {<Field label="Name" hint={hint} required autofocus .../>}

pub view RenameMarker(survey_id: Str, marker: Marker, on.close) {
  var draft = Draft.of(marker.name)

  <RenameDialog
    name={marker.name}
    edits={edit @draft}
    key={marker.id}
    on.submit={
      await Server.markers.rename(survey_id, marker.id, form)
      on.close()
    }
    on.close={on.close()}
  >
    <NameField hint="Its readings stay with it." value={edit @draft}/>
  </RenameDialog>
}

pub view RenameCrew(crew: Crew, on.close) {
  var draft = Draft.of(crew.name)

  <RenameDialog
    name={crew.name}
    edits={edit @draft}
    key={crew.id}
    on.submit={
      await Server.crews.rename(crew.id, form)
      on.close()
    }
    on.close={on.close()}
  >
    <NameField value={edit @draft}/>
  </RenameDialog>
}

pub view RenamePerson(person: Person, on.close) {
  var draft = Draft.of(person.name)

  <RenameDialog
    name={person.name}
    edits={edit @draft}
    key={person.id}
    on.submit={
      await Server.people.rename(person.id, form)
      on.close()
    }
    on.close={on.close()}
  >
    <NameField
      hint="It's shown beside their readings, old and new, except in surveys that are locked."
      value={edit @draft}
    />
  </RenameDialog>
}
