// A farm's cows. Nobody adds one by hand: she's there for as long as she has any records.
import fields
import time { Date }
import extra/text_order
import server/backend { Tx, User }
import ../share/tags { Tag }
import ./access { Viewer }
import ./history { History }
import ./state { Cow, CowId, FarmId, PenId, State }

pub data ListedCow { key id: CowId, tag: Text, pen: Text?, since: Date? }

pub ListedCow is fields.Fields

// The cows that are still in the herd, in order of tag.
export query list(user: User, db: State, farm_id: FarmId) -> List<ListedCow> {
  viewer = access.viewer(db, user, farm_id)
  pen_names = viewer.pen_names(db)
  var cows = viewer.herd(db).filter(cow => cow.left_on is none).map(cow => listed(cow, pen_names))
  text_order.sort_by(edit cows, cow => cow.tag)
  cows
}

fn listed(cow: History, pen_names: Map<PenId, Text>) -> ListedCow {
  move = cow.latest_move()
  ListedCow {
    id: cow.cow_id,
    tag: cow.tag,
    pen: move.map(it => copy pen_names[it.pen_id]),
    since: move?.date,
  }
}

// Returns the cow who wore this tag on that day. If none did, she's added to the herd.
pub fn find_or_add(edit db: State, edit tx: Tx, viewer: Viewer, tag: Tag, date: Date) -> CowId {
  if viewer.cow_wearing(db, tag, date) is some(cow_id) { return cow_id }
  cow_id = tx.new_id()
  db.cows.insert((viewer.farm_id, cow_id), Cow { tag: Tag(tags.tidy(tag)) })
  cow_id
}

// A mistyped tag makes a cow, so she goes again when the mistake is undone.
pub fn forget_if_unrecorded(edit db: State, viewer: Viewer, cow_id: CowId) {
  key = (copy viewer.farm_id, copy cow_id)
  if db.moves.count_under(key) == 0 and db.examinations.count_under(key) == 0 {
    db.cows.remove(key)
  }
}
