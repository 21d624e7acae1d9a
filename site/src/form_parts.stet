// The parts that forms are made of.
import ./today { current_day }

// An input and its label. If what's typed is refused, Stet puts the reason after the label, inside
// the div.
pub view Field(label: Str, ...input) {<div><label>{label} <input .../></label></div>}

// A field named `date`, which shows today until someone edits it, and offers no later day.
pub view DateField(label: Str) {
  live today = current_day()

  <Field label={label} name="date" type="date" value="{@today.date}" max="{@today.date}" required/>
}
