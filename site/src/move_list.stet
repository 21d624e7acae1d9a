// A list of cows to move, which Autosave keeps on the device until it's saved or discarded.
import editing { Draft }
import time { Date }
import ../../src/cows { ListedCow }
import ./cow_choice { Choice }
import ./destination_fields { Destination }

// A stored list can't be continued once one of these fields, or one of theirs, is renamed or
// removed.
pub data MoveList {
  cows: List<Choice>,
  to: Destination,

  // These two are just for bringing a list back, and no other file uses them.
  ticked: List<Text> = [],  // the ids of those who were ticked for it, even if since taken off
  tags: Text = "",          // what's shown when it's offered again
}

pub fn begin(edit list: Draft<MoveList>, ticked: [ListedCow], date: Date) {
  list.cows.set(ticked.map(cow => Choice.of(cow)))
  list.ticked.set(ticked.map(cow => cow.id))
  list.to.date.set(date)
}

// Does what Autosave needs in order to keep a list and bring it back. It goes inside the form, and
// shows nothing.
pub view ListKeeper(edit list: Draft<MoveList>, ticked: List<ListedCow>) {
  live chosen = @list.cows.value() else []
  live listed_tags = @chosen.map(it => it.tag).join(", ")

  // Autosave only keeps a draft that has an edit, so this is one even if the list is all preset.
  task name_the_list {
    run while @list.tags.text() != @listed_tags

    await sleep(0ms)  // The form starts its draft afresh as it appears.
    @list.tags.set(@listed_tags)
  }

  // "Continue here" brings back an earlier list, which may lack the cows who are ticked now.
  task add_ticked_cows {
    restart on @list.ticked.value()

    had = Set.of((@list.ticked.value() else []) + @chosen.filter_map(it => it.cow_id))
    missing = ticked.filter(cow => not had.has(cow.id))
    if missing.is_empty() { return }
    added = Set.of(missing.map(cow => cow.tag))
    others = @chosen.filter(it => it.cow_id is not none or not added.has(it.tag))
    @list.cows.set(others + missing.map(cow => Choice.of(cow)))
    @list.ticked.set(ticked.map(cow => cow.id))
  }

  // Autosave describes a draft by what's in its fields.
  <input hidden aria-label="Tags" value={edit @list.tags}/>
}
