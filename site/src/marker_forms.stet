// A chief's controls for the list of markers.
import calls
import icons { Icon }
import widgets/combobox { MultiSelect }
import widgets/menus
import ../../share/survey { Marker }
import ../../src/markers
import ./rename_dialog { RenameMarker }

pub view AddMarkersForm(survey_id: Str) {
  var names = List<combobox.Option>()

  <form
    class="card one-field"
    on.submit={
      // allow(unchecked-edit): it only adds markers, and shows no saved name.
      await Server.markers.add(survey_id, form)
      @names = []
    }
  >
    <div class="field">
      <label for="new-markers">"New markers"</label>
      <MultiSelect
        id="new-markers"
        name="names"
        placeholder="Names, with commas between"
        allows_custom={true}
        options={[]}
        chosen={@names}
        on.change={@names = value}
      />
    </div>
    <button>"Add markers"</button>
  </form>
}

// A marker is spare if it has no readings and isn't the known one.
pub view MarkerMenu(survey_id: Str, marker: Marker, is_spare: Bool) {
  live on_screen = calls.deciding_on(marker)
  var is_renaming = false

  <menus.Menu class="ghost icon small" aria-label="Change {marker.name}">
    view label() { <Icon name={icons.ellipsis}/> }
    <menus.MenuItem on.click={@is_renaming = true}>"Rename"</menus.MenuItem>
    if is_spare {
      <menus.MenuItem on.click={await Server.markers.remove(survey_id, @on_screen.seen)}>
        "Remove"
      </menus.MenuItem>
    }
  </menus.Menu>
  if @is_renaming {
    <RenameMarker survey_id={survey_id} marker={marker} on.close={@is_renaming = false}/>
  }
}
