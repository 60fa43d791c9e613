// Everyone who has an account, with what a chief can do to each.
import calls { Seen }
import icons { Icon }
import extra/data_table { column }
import widgets/menus
import ../../src/crews { Crew }
import ../../src/names { Named }
import ../../src/people { Person }
import ../../src/roles { Role }
import ./rename_dialog { RenamePerson }

pub view PeopleTable(everyone: List<Person>, working_crews: [Crew]) {
  live columns = [
    column("name", "Name"),
    column("email", "Email"),
    column("role", "Role"),
    column("crew", "Crew", has_data: false),
    data_table.actions_column("Account"),
  ]
  live table = data_table.table(everyone, person => person.id, @columns, default_sort: "name")

  <data_table.Table table={@table} label="People">
    view cell(person, field) {
      match field {
        "role" => <RoleCell person={person}/>
        "crew" => <CrewCell person={person} working_crews={working_crews}/>
        "actions" => <AccountMenu person={person}/>
        else => "{@table.cell_text(person, field)}"
      }
    }
  </data_table.Table>
  if @table.page_count > 1 { <data_table.Footer table={@table}/> }
}

pub view CrewOptions(working_crews: [Crew]) {
  <option value="">"No crew"</option>
  for crew in working_crews { <option value={crew.id}>{crew.name}</option> }
}

fn named(person: Person) -> Named { Named { id: person.id, name: person.name } }

view RoleCell(person: Person) {
  <span class="role">{person.role.title}</span>
  if person.is_invited { <span class="badge">"Invited"</span> }
  if person.is_disabled { <span class="badge danger">"Disabled"</span> }
  if person.is_waiting { <span class="badge warning">"Waiting"</span> }
  if person.is_invited {
    <small class="sender muted">
      if person.sender is some(name) { "Sent by {name}" } else { "Sender unknown" }
    </small>
  }
}

// The choice lets someone in, so it's made by a press on an item, and not by a passing arrow key.
view CrewCell(person: Person, working_crews: [Crew]) {
  live on_screen = calls.deciding_on(named(person))

  <menus.Select class="small" aria-label="Crew of {person.name}">
    view label() {
      {working_crews.first_where(crew => crew.id == person.crew_id)?.name else "No crew"}
    }
    for crew in working_crews {
      <menus.Option
        selected={person.crew_id == crew.id}
        on.click={await Server.crews.assign(@on_screen.seen, crew.id)}
      >
        {crew.name}
      </menus.Option>
    }
    <menus.Option
      selected={person.crew_id is none}
      on.click={
        // allow(unchecked-edit): shutting someone out doesn't depend on their name.
        await Server.crews.assign(Seen.of(named(person)), none)
      }
    >
      "No crew"
    </menus.Option>
  </menus.Select>
}

view AccountMenu(person: Person) {
  live on_screen = calls.deciding_on(named(person))
  var is_renaming = false

  <menus.Menu class="ghost icon small" aria-label="Account of {person.name}">
    view label() { <Icon name={icons.ellipsis}/> }
    <menus.MenuItem on.click={@is_renaming = true}>"Rename"</menus.MenuItem>
    if person.may_change {
      for role in Role.all.filter(it => it != person.role) key role {
        <menus.MenuItem
          on.click={
            // allow(unchecked-edit): a chief mustn't put off being demoted by changing their name.
            seen = if role is :chief { @on_screen.seen } else { Seen.of(named(person)) }
            await Server.people.set_role(seen, role)
          }
        >
          "Make {role.title.lower_ascii()}"
        </menus.MenuItem>
      }
      <menus.MenuItem
        on.click={await Server.people.set_disabled(person.id, not person.is_disabled)}
      >
        if person.is_disabled { "Enable" } else { "Disable" }
      </menus.MenuItem>
    }
    if person.is_invited {
      <menus.MenuItem on.click={await Server.people.withdraw(person.id)}>
        "Withdraw invitation"
      </menus.MenuItem>
    }
  </menus.Menu>
  if @is_renaming {
    <RenamePerson person={person} on.close={@is_renaming = false}/>
  }
}
