// The parts that forms share.
import widgets/dialog

// An input and its label. If what's typed is refused, Stet puts the reason after the label, inside
// the div. `children` is for a hint that needs markup.
pub view Field(label: Str, hint: Str = "", children: view(), ...input) {
  <div class="field">
    <label>{label} <input .../></label>
    if not hint.is_empty() { <small class="muted">{hint}</small> }
    children()
  </div>
}

// A click outside doesn't close it, so a slip of the hand can't hide what was typed.
pub view FormDialog(title: Str, children: view(), on.close) {
  <dialog.AlertDialog class="form-dialog" aria-label={title} on.close={on.close()}>
    <h2>{title}</h2>
    children()
  </dialog.AlertDialog>
}

pub view Buttons(submit: Str, cancel: Str = "Cancel", on.cancel) {
  <footer>
    <button type="button" on.click={on.cancel()}>{cancel}</button>
    <button class="primary">{submit}</button>
  </footer>
}
