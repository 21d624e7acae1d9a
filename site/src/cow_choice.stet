// One cow on a list to move, and how a list is read from the picker and sent to the server.
import calls
import widgets/combobox { Option }
import ../../share/refusals
import ../../share/tags { Tag }
import ../../src/cows { ListedCow }
import ../../src/moves { Mover, Movers }

// A cow who was ticked or picked from the herd has an id, and a tag that was typed doesn't.
pub data Choice { tag: Text, cow_id: Text? }

pub fn Choice.of(cow: ListedCow) -> Choice { Choice { tag: cow.tag, cow_id: cow.id } }

pub fn Choice.option(self) -> Option { Option { value: @cow_id else @tag, label: @tag } }

// The field splits a list at commas and line breaks, and this splits it at spaces too. Only an
// entry that was typed has its label for a value.
pub fn choices_in(entries: [Option]) -> List<Choice> {
  var found = Map<Text, Choice>()
  for entry in entries {
    cow_id = if entry.value == entry.label { none } else { some(copy entry.value) }
    for word in entry.label.split(' ') {
      tag = tags.tidy(word)
      if not tag.is_empty() and not found.has(tag) { found[tag] = Choice { tag, cow_id } }
    }
  }

  found.values()
}

const wrong_count = refusals.message_of<Movers>("[]")

pub fn movers_in(chosen: [Choice]) -> Movers {
  Movers.of(chosen.map(it => it.mover())) else fail calls.invalid(wrong_count, field: "movers")
}

fn Choice.mover(self) -> Mover {
  if @cow_id is some(id) { return :cow(id) }
  tag = Tag.of(@tag) else fail calls.invalid(tags.not_a_tag, field: "movers")
  :wearer_of(tag)
}
