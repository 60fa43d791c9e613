// A form's field for one of a survey's markers, which may be too many to scroll through.
import text_search
import widgets/combobox { Option, SearchableSelect }
import ../../share/survey { Marker }

pub view MarkerSelect(
  label: Str,
  name: HtmlName,
  markers: [Marker],
  initial: Marker? = none,
  on.choose: Text,
  ...SearchableSelect,
) {
  var typed = ""

  <div class="field">
    <label>
      {label}
      <SearchableSelect
        name={name}
        options={matching(markers, @typed)}
        initial={initial.map(option_for)}
        not_an_option="Choose a marker from the list."
        on.search={@typed = value}
        on.change={on.choose(value)}
        required
        ...
      />
    </label>
  </div>
}

fn option_for(marker: Marker) -> Option { Option { value: marker.id, label: marker.name } }

// The shortest names come first while someone types, so "A1" is never crowded out by "A10".
fn matching(markers: [Marker], typed: Str) -> List<Option> {
  var found = markers.filter(marker => text_search.contains(marker.name, typed))
  if not typed.is_blank() { found.sort_by(marker => marker.name.size) }
  found.truncate(100)
  found.map(option_for)
}
