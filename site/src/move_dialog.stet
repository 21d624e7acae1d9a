// The forms that record a move, for a whole group or for one cow.
import time { Date }
import widgets/combobox { MultiSelect, Option }
import widgets/dialog
import widgets/toasts
import ../../share/tags
import ../../src/cows { ListedCow }
import ../../src/moves { Tags }
import ../../src/pens
import ./layout { DateField }

// `starting` has the tags that are chosen when it opens.
pub view MoveDialog(farm: Text, starting: List<Text> = [], on.saved, on.close) {
  live herd = Server.cows.list(farm)
  var chosen = copy starting

  fn save(tags: Tags, pen_id: Text, date: Date) {
    await Server.moves.record(farm, tags, pen_id, date)
    toasts.show("Moved {tags.size.with_noun("cow", "cows")}.", kind: :success)
    await on.saved()
    await on.close()
  }

  <dialog.Dialog aria-label="Move cows" on.close={on.close()}>
    // allow(unchecked-edit): It only adds moves, and the server refuses to replace one.
    <form on.submit={await save(form)}>
      <h2>"Move cows"</h2>
      <CowPicker herd={@herd else []} chosen={edit @chosen}/>
      <Destination farm={farm} on.cancel={on.close()}/>
    </form>
  </dialog.Dialog>
}

pub view MoveOneDialog(farm: Text, cow_id: Text, tag: Str, on.close) {
  <dialog.Dialog aria-label="Move a cow" on.close={on.close()}>
    // allow(unchecked-edit): It only adds a move, and the server refuses to replace one.
    <form
      on.submit={
        await Server.moves.record_one(farm, cow_id, form)
        await on.close()
      }
    >
      <h2>"Move cow {tag}"</h2>
      <Destination farm={farm} on.cancel={on.close()}/>
    </form>
  </dialog.Dialog>
}

view Destination(farm: Text, on.cancel) {
  live farm_pens = Server.pens.list(farm)

  <div>
    <label>
      "To pen"
      <select name="pen_id" required>
        <option value="">"Choose a pen"</option>
        for pen in @farm_pens else [] { <option value={pen.id}>{pen.details.name}</option> }
      </select>
    </label>
    if @farm_pens is some(known) and known.is_empty() {
      <small><a href="/farms/{farm}/setup">"Add your pens first."</a></small>
    }
  </div>
  <DateField label="Day of the move"/>
  <footer>
    <button type="button" on.click={on.cancel()}>"Cancel"</button>
    <button class="primary">"Save move"</button>
  </footer>
}

view CowPicker(herd: List<ListedCow>, edit chosen: List<Text>) {
  var typed = ""
  live known = Set.of(herd.map(cow => cow.tag))
  live newcomers = @chosen.filter(tag => not @known.has(tag))

  <fieldset name="tags" class="bare">
    <label for="moved-cows">"Cows"</label>
    <MultiSelect
      id="moved-cows"
      name="tags"
      placeholder="Type or paste tags"
      allows_custom={true}
      autofocus
      chosen={@chosen.map(tag => Option { value: tag, label: tag })}
      options={suggestions(herd, @typed)}
      on.search={@typed = value}
      on.change={@chosen = tags_in(value)}
    >
      view row(option) { {option.label} }
    </MultiSelect>
    if not @newcomers.is_empty() {
      <small class="warning newcomers">"New to the herd: {@newcomers.join(", ")}"</small>
    }
  </fieldset>
}

fn suggestions(herd: [ListedCow], typed: Str) -> List<Option> {
  if typed.is_blank() { return [] }
  var found = herd.filter(cow => cow.tag.starts_with(tags.tidy(typed)))
  found.truncate(8)
  found.map(cow => Option { value: cow.tag, label: "{cow.tag} · {cow.pen else "no known pen"}" })
}

// The field splits a list at commas and line breaks, and this splits it at spaces too.
fn tags_in(entries: [Option]) -> List<Text> {
  var found = List<Text>()
  for entry in entries {
    for word in entry.value.split(' ') {
      tag = tags.tidy(word)
      if not tag.is_empty() and not found.has(tag) { found.push(tag) }
    }
  }

  found
}
