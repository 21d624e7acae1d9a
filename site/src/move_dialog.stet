// The forms that record a move, for a whole group or for one cow.
import calls
import drafts
import editing { Draft }
import time { Date }
import widgets/combobox { MultiSelect, Option }
import widgets/dialog
import widgets/toasts
import ../../share/tags { Tag }
import ../../src/cows { ListedCow }
import ../../src/moves { Mover, Movers }
import ../../src/pens
import ./form_parts { DialogFooter, Field }
import ./today { current_day }

// A cow who was ticked or picked from the herd has an id, and a tag that was typed doesn't.
data Choice { tag: Text, cow_id: Text? }

fn Choice.of(cow: ListedCow) -> Choice { Choice { tag: cow.tag, cow_id: cow.id } }

fn Choice.option(self) -> Option { Option { value: @cow_id else @tag, label: @tag } }

fn Choice.mover(self) -> Mover {
  if @cow_id is some(id) { return :cow(id) }
  tag = Tag.of(@tag)
    else fail calls.invalid("A tag is up to 20 letters, digits or hyphens.", field: "movers")
  :wearer_of(tag)
}

data Destination { pen_id: Text, date: Date }

// `ticked` has the ids of the ticked cows who were put on this list, even if they've been taken
// off. `tags` is the list in words, which is shown when it's offered again.
data NewMove { cows: List<Choice>, to: Destination, ticked: List<Text> = [], tags: Text = "" }

// `starting` has the cows that are chosen when it opens.
pub view MoveDialog(farm: Text, starting: List<ListedCow> = [], on.saved, on.close) {
  live herd = Server.cows.list(farm)
  live today = current_day()
  var opened_on = @today.date  // A list keeps its date, however long it waits.
  var draft = Draft<NewMove>.blank().preset((edit new) => {
    new.cows.set(starting.map(cow => Choice.of(cow)))
    new.ticked.set(starting.map(cow => cow.id))
    new.to.date.set(@opened_on)
  })

  live chosen = @draft.cows.value() else []
  live listed_tags = @chosen.map(it => it.tag).join(", ")

  // Autosave only keeps a draft that has an edit, so this is one even if the list is all preset.
  task name_the_list {
    run while @draft.tags.text() != @listed_tags

    await sleep(0ms)  // The form starts its draft afresh as it appears.
    @draft.tags.set(@listed_tags)
  }

  // "Continue here" brings back an earlier list, which may lack the cows who are ticked now.
  task add_ticked_cows {
    restart on @draft.ticked.value()

    had = Set.of((@draft.ticked.value() else []) + @chosen.filter_map(it => it.cow_id))
    missing = starting.filter(cow => not had.has(cow.id))
    if missing.is_empty() { return }
    added = Set.of(missing.map(cow => cow.tag))
    others = @chosen.filter(it => it.cow_id is not none or not added.has(it.tag))
    @draft.cows.set(others + missing.map(cow => Choice.of(cow)))
    @draft.ticked.set(starting.map(cow => cow.id))
  }

  fn save(move: NewMove) {
    movers = Movers.of(move.cows.map(it => it.mover()))
      else fail calls.invalid("Choose from 1 to 2,000 cows.", field: "movers")
    await Server.moves.record(farm, movers, move.to.pen_id, move.to.date)
    toasts.show("Moved {movers.size.with_noun("cow", "cows")}.", kind: :success)
  }

  <dialog.Dialog aria-label="Move cows" on.close={on.close()}>
    <form
      edits={edit @draft}
      key={farm}
      on.submit={
        await save(form)
        form.reset()
        await on.saved()
        await on.close()
      }
    >
      <h2>"Move cows"</h2>
      <CowPicker herd={@herd else []} cows={edit @draft.cows}/>
      <input hidden aria-label="Tags" value={edit @draft.tags}/>
      <DestinationFields farm={farm} to={edit @draft.to}/>
      <drafts.Autosave name="move"/>
      <DialogFooter save="Save move" discards_draft={true} on.cancel={on.close()}/>
    </form>
  </dialog.Dialog>
}

pub view MoveOneDialog(farm: Text, cow_id: Text, tag: Str, on.close) {
  live today = current_day()
  var draft = Draft<Destination>.blank().preset((edit new) => new.date.set(@today.date))

  fn save(to: Destination) {
    await Server.moves.record(farm, [:cow(cow_id)], to.pen_id, to.date)
  }

  <dialog.Dialog aria-label="Move a cow" on.close={on.close()}>
    <form
      edits={edit @draft}
      key={cow_id}
      on.submit={
        await save(form)
        await on.close()
      }
    >
      <h2>"Move cow {tag}"</h2>
      <DestinationFields farm={farm} to={edit @draft}/>
      <DialogFooter save="Save move" on.cancel={on.close()}/>
    </form>
  </dialog.Dialog>
}

view DestinationFields(farm: Text, edit to: Draft<Destination>) {
  live farm_pens = Server.pens.list(farm)
  live today = current_day()

  <div>
    <label>
      "To pen"
      <select value={edit @to.pen_id} required>
        <option value="">"Choose a pen"</option>
        for pen in @farm_pens else [] { <option value={pen.id}>{pen.details.name}</option> }
      </select>
    </label>
    if @farm_pens is some(known) and known.is_empty() {
      <small><a href="/farms/{farm}/setup">"Add your pens first."</a></small>
    }
  </div>
  <Field label="Day of the move" type="date" value={edit @to.date} max="{@today.date}" required/>
}

view CowPicker(herd: List<ListedCow>, edit cows: Draft<List<Choice>>) {
  var typed = ""
  live chosen = @cows.value() else []
  live known = Set.of(herd.map(cow => cow.tag))
  live newcomers =
    @chosen.filter(it => it.cow_id is none and not @known.has(it.tag)).map(it => it.tag)

  <fieldset name="movers" class="bare">
    <label for="moved-cows">"Cows"</label>
    <MultiSelect
      id="moved-cows"
      placeholder="Type or paste tags"
      allows_custom={true}
      autofocus
      chosen={@chosen.map(it => it.option())}
      options={suggestions(herd, @typed, @chosen)}
      on.search={@typed = value}
      on.change={@cows.set(choices_in(value))}
    >
      view row(option) {
        if herd.first_where(cow => cow.id == option.value) is some(cow) {
          "{cow.tag} · {cow.pen else "no known pen"}"
        } else {
          "Tag {option.label}"
        }
      }
    </MultiSelect>
    if not @newcomers.is_empty() {
      <small class="warning newcomers">"New to the herd: {@newcomers.join(", ")}"</small>
    }
  </fieldset>
}

// Enter picks the first of these, so that's always the tag as it was typed.
fn suggestions(herd: [ListedCow], typed: Str, chosen: [Choice]) -> List<Option> {
  (tag, taken) = (tags.tidy(typed), Set.of(chosen.map(it => it.tag)))
  if tag.is_empty() or taken.has(tag) { return [] }
  var found = herd.filter(cow => cow.tag.starts_with(tag) and not taken.has(cow.tag))
  if found.is_empty() { return [] }
  found.truncate(8)
  [Choice { tag, cow_id: none }.option()] + found.map(cow => Choice.of(cow).option())
}

// The field splits a list at commas and line breaks, and this splits it at spaces too. Only an
// entry that was typed has its label for a value.
fn choices_in(entries: [Option]) -> List<Choice> {
  var found = Map<Text, Choice>()
  for entry in entries {
    cow_id = if entry.value == entry.label { none } else { some(copy entry.value) }
    for word in entry.label.split(' ') {
      tag = tags.tidy(word)
      if not tag.is_empty() and not found.has(tag) { found[tag] = Choice { tag, cow_id } }
    }
  }

  found.values()
}
