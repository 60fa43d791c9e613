// A card for each crew, and one for forming another.
import icons { Icon }
import widgets/dialog
import widgets/menus
import ../../src/crews { Crew }
import ./forms { Field, FormDialog }
import ./rename_dialog { RenameCrew }

pub view CrewCards(working_crews: [Crew]) {
  <div class="card-grid">
    for crew in working_crews { <CrewCard crew={crew}/> }
    <form
      class="card one-field new-crew"
      on.submit={
        _ = await Server.crews.add(form)
        form.reset()
      }
    >
      <Field label="New crew" name="name" placeholder="Its name" required autocomplete="off"/>
      <button>"Form crew"</button>
    </form>
  </div>
}

view CrewCard(crew: Crew) {
  var is_renaming = false

  action disband() {
    skip if running

    detail = "Its readings stay on record, under its name."
    if await dialog.confirm(
      "Disband {crew.name}?",
      detail,
      accept: "Disband",
      is_destructive: true,
    ) {
      await Server.crews.disband(crew.id)
    }
  }

  <article class="card crew">
    <header class="row">
      <h3>{crew.name}</h3>
      <menus.Menu class="ghost icon small end" aria-label="Change {crew.name}">
        view label() { <Icon name={icons.ellipsis}/> }
        <menus.MenuItem on.click={@is_renaming = true}>"Rename"</menus.MenuItem>
        <menus.MenuItem on.click={disband()}>"Disband"</menus.MenuItem>
      </menus.Menu>
    </header>
    <p class="muted">
      if crew.members.is_empty() { "Nobody yet" } else { "{crew.members.join(", ")}" }
    </p>
    if @is_renaming {
      <RenameCrew crew={crew} on.close={@is_renaming = false}/>
    }
  </article>
}
