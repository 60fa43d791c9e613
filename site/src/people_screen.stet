// A chief's screen for crews and accounts. Anyone else gets the error page.
import icons { Icon }
import ./crew_cards { CrewCards }
import ./forms { Field, FormDialog }
import ./layout { Shell }
import ./people_table { CrewOptions, PeopleTable }
import ../../src/crews { Crew }
import ../../src/roles { Role }
import ../../src/people

view PeopleScreen() at "/people" in Shell {
  live working_crews = await Server.crews.list()
  live everyone = await Server.people.list()
  live waiting = @everyone.filter(person => person.is_waiting).map(person => person.name)
  var is_inviting = false

  <title>"Crews"</title>
  <main class="flow">
    <header>
      <hgroup>
        <h1>"Crews"</h1>
        <p>"Everyone in a crew sees every survey, and reports readings in that crew's name."</p>
      </hgroup>
      <button class="primary" on.click={@is_inviting = true}>
        <Icon name={icons.user_plus}/>"Invite someone"
      </button>
    </header>
    if not @waiting.is_empty() {
      <p class="alert warning">"Waiting to be put in a crew: {@waiting.join(", ")}."</p>
    }
    <CrewCards working_crews={@working_crews}/>
    <section>
      <h2>"People"</h2>
      <PeopleTable everyone={@everyone} working_crews={@working_crews}/>
    </section>
    if @is_inviting {
      <InviteDialog working_crews={@working_crews} on.close={@is_inviting = false}/>
    }
  </main>
}

view InviteDialog(working_crews: [Crew], on.close) {
  <FormDialog title="Invite someone" on.close={on.close()}>
    <form
      on.submit={
        await Server.people.invite(form)
        on.close()
      }
    >
      <Field label="Their name" name="name" required autocomplete="off" autofocus/>
      <Field label="Their email" name="email" type="email" required autocomplete="off"/>
      <label>
        "Their crew"
        <select name="crew_id"><CrewOptions working_crews={working_crews}/></select>
      </label>
      <label>
        "Their role"
        <select name="role">
          for role in Role.all key role { <option value={role}>{role.title}</option> }
        </select>
      </label>
      <p class="muted">"A chief can demote or disable any other chief, including you."</p>
      <forms.Buttons submit="Invite" on.cancel={on.close()}/>
    </form>
  </FormDialog>
}
