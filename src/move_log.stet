// The moves that a farm has recorded, newest first. Cows that went to one pen on one day share a
// row.
import calls
import fields
import text_search
import time { Date }
import extra/data_table { Query, ServerPage }
import extra/text_order
import server/backend { User }
import ../share/tags
import ./access
import ./state { CowId, FarmId, PenId, State }

pub data MovedCow { key id: CowId, tag: Text }

pub data GroupMove {
  date: Date,
  pen_id: PenId,
  pen: Text,
  cows: List<MovedCow> = [],
  recorded_by: List<Text> = [],
}

pub GroupMove is fields.Fields

export query page(user: User, db: State, farm_id: FarmId, query: Query) -> ServerPage<GroupMove> {
  viewer = access.viewer(db, user, farm_id)

  // The time to split a search grows much faster than its length.
  if query.search.char_count() > 200 { fail calls.invalid("Keep a search to 200 characters.") }

  pen_names = viewer.pen_names(db)
  var herd = viewer.herd(db), groups = Map<(Date, PenId), GroupMove>()
  text_order.sort_by(edit herd, cow => cow.tag)
  for cow in herd {
    for move in cow.moves {
      empty = GroupMove { date: move.date, pen_id: move.pen_id, pen: pen_names[move.pen_id] }
      edit group = groups.get_or_insert((move.date, move.pen_id), empty)
      group.cows.push(MovedCow { id: cow.cow_id, tag: cow.tag })
      name = viewer.recorder_of(db, cow.cow_id, move.date)
      if not group.recorded_by.has(name) { group.recorded_by.push(name) }
    }
  }

  words = query.search_words()
  var found = groups.values().filter(group => words.all(word => mentions(group, word)))
  found.sort_by(group => (-group.date.day_number(), group.pen[..]))
  query.page_of(found)
}

fn mentions(group: GroupMove, word: Str) -> Bool {
  tag = tags.tidy(word)
  text_search.contains(group.pen, word) or group.cows.any(cow => cow.tag == tag)
}
