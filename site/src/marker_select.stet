// A form's field for one of a survey's markers, which may be too many to scroll through.
import browser
import text_search
import widgets/combobox { Option, SearchableSelect }
import ../../share/survey { Marker }

// `on.choose` is given the id that the form would send now, or "" if it would refuse this field.
pub view MarkerSelect(
  label: Str,
  name: HtmlName,
  markers: [Marker],
  initial: Marker? = none,
  on.choose: Text,
  ...SearchableSelect,
) {
  var typed = ""

  // The select's events don't tell all: `change` waits until the field is left, and none comes with
  // a reset. So this follows the attributes that the form itself reads.
  fn follow(field: HTMLElement) {
    tell(field)
    MutationObserver(_ => tell(field))
      .observe(field, attribute_filter: ["form-value", "form-problem"])
  }

  fn tell(field: HTMLElement) {
    is_refused = not (field.get_attribute("form-problem") else "").is_empty()
    on.choose(if is_refused { "" } else { field.get_attribute("form-value") else "" })
  }

  <div class="field">
    <label>
      {label}
      <SearchableSelect
        name={name}
        options={matching(markers, @typed)}
        initial={initial.map(option_for)}
        not_an_option="Choose a marker from the list."
        on.search={@typed = value}
        on.mount={follow(element)}
        required
        ...
      />
    </label>
  </div>
}

fn option_for(marker: Marker) -> Option { Option { value: marker.id, label: marker.name } }

// The shortest names come first while someone types, so "A1" is never crowded out by "A10".
fn matching(markers: [Marker], typed: Str) -> List<Option> {
  var matches = markers.filter(marker => text_search.contains(marker.name, typed))
  if not typed.is_blank() { matches.sort_by(marker => marker.name.size) }
  matches.truncate(100)
  matches.map(option_for)
}
