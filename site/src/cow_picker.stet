// The field in which cows are typed, pasted or picked from the herd.
import editing { Draft }
import widgets/combobox { MultiSelect, Option }
import ../../share/tags
import ../../src/cows { ListedCow }
import ./cow_choice { Choice, choices_in }

pub view CowPicker(herd: List<ListedCow>, edit cows: Draft<List<Choice>>) {
  var typed = ""
  live chosen = @cows.value() else []
  live known = Set.of(herd.map(cow => cow.tag))
  live newcomers =
    @chosen.filter(it => it.cow_id is none and not @known.has(it.tag)).map(it => it.tag)

  <fieldset name="movers" class="bare">
    <label for="moved-cows">"Cows"</label>
    <MultiSelect
      id="moved-cows"
      placeholder="Type or paste tags"
      allows_custom={true}
      autofocus
      chosen={@chosen.map(it => it.option())}
      options={suggestions(herd, @typed, @chosen)}
      on.search={@typed = value}
      on.change={@cows.set(choices_in(value))}
    >
      view row(option) {
        if herd.first_where(cow => cow.id == option.value) is some(cow) {
          "{cow.tag} · {cow.pen else "no known pen"}"
        } else {
          "Tag {option.label}"
        }
      }
    </MultiSelect>
    if not @newcomers.is_empty() {
      <small class="warning newcomers">"New to the herd: {@newcomers.join(", ")}"</small>
    }
  </fieldset>
}

// Enter picks the first of these, so that's always the tag as it was typed.
fn suggestions(herd: [ListedCow], typed: Str, chosen: [Choice]) -> List<Option> {
  (tag, taken) = (tags.tidy(typed), Set.of(chosen.map(it => it.tag)))
  if tag.is_empty() or taken.has(tag) { return [] }
  var found = herd.filter(cow => cow.tag.starts_with(tag) and not taken.has(cow.tag))
  if found.is_empty() { return [] }
  found.truncate(8)
  [Choice { tag, cow_id: none }.option()] + found.map(cow => Choice.of(cow).option())
}
