// The parts that forms are made of.
import ./today { current_day }

// An input and its label. If what's typed is refused, Stet puts the reason after the label, inside
// the div.
pub view Field(label: Str, ...input) {<div><label>{label} <input .../></label></div>}

// A field named `date`, which shows today until someone edits it, and offers no later day.
pub view DateField(label: Str) {
  live today = current_day()

  <Field label={label} name="date" type="date" value="{@today.date}" max="{@today.date}" required/>
}

// Ends a dialog's form. `children` come before Cancel, and other attributes go to the last button.
// If the form has an Autosave, say `discards_draft`, or what was canceled is back when it reopens.
pub view DialogFooter(
  save: Str = "Save",
  discards_draft: Bool = false,
  on.cancel,
  children: view(),
  ...button,
) {
  <footer>
    children()
    <button
      type="button"
      on.click={
        if discards_draft { form.reset() }
        on.cancel()
      }
    >
      "Cancel"
    </button>
    <button class="primary" ...>{save}</button>
  </footer>
}
