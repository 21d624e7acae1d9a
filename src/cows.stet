// A farm's cows. Nobody adds one by hand: she's there for as long as she has a move, an examination
// or a leaving.
import calls { Edit }
import fields
import time { Date }
import extra/text_order
import server/backend { Tx, User }
import ../share/tags { Tag }
import ./access { Viewer }
import ./dates
import ./history { History }
import ./state { Cow, CowId, FarmId, max_cows, PenId, State }

// `since` is the day that she went into her pen, or that she left the herd.
pub data ListedCow {
  key id: CowId,
  tag: Text,
  pen: Text?,
  since: Date?,
  last_examined: Date?,
  problems: Int,  // at that examination
}

pub ListedCow is fields.Fields

// The cows that are in the herd, or else those that have left it, in order of tag.
export query list(
  user: User,
  db: State,
  farm_id: FarmId,
  have_left: Bool = false,
) -> List<ListedCow> {
  viewer = access.viewer(db, user, farm_id)
  pen_names = viewer.pen_names(db)
  wanted = viewer.herd(db).filter(cow => (cow.left_on is not none) == have_left)
  var cows = wanted.map(cow => listed(cow, pen_names))
  text_order.sort_by(edit cows, cow => cow.tag)
  cows
}

fn listed(cow: History, pen_names: Map<PenId, Text>) -> ListedCow {
  move = cow.latest_move()
  examination = cow.latest_examination()
  ListedCow {
    id: cow.cow_id,
    tag: cow.tag,
    pen: move.map(it => copy pen_names[it.pen_id]),
    since: if cow.left_on is none { move?.date } else { cow.left_on },
    last_examined: examination?.date,
    problems: examination?.findings.size else 0,
  }
}

// Her records still count in reports, and her tag is free for another cow from the next day.
export mutation leave(
  user: User,
  edit db: State,
  edit tx: Tx,
  farm_id: FarmId,
  cow_id: CowId,
  date: Date,
) {
  viewer = access.viewer(db, user, farm_id)
  (cow, recorded) = (viewer.cow(db, cow_id), viewer.history(db, cow_id))
  if cow.left_on is not none { fail calls.invalid("She's already recorded as having left.") }
  dates.check_has_come(date, tx.now)
  if recorded.moves.any(it => it.date > date) or recorded.examinations.any(it => it.date > date) {
    fail calls.invalid("She was moved or examined after that day.", field: "date")
  }

  // A tag means the first of its wearers to leave, so she'd take over the other's earlier days.
  if viewer.cow_wearing(db, cow.tag, date) != cow_id {
    fail calls.invalid("Another cow still had her tag on that day.", field: "date")
  }

  db.put_cow((farm_id, cow_id), Cow { ..cow, left_on: date })
}

export mutation bring_back(user: User, edit db: State, farm_id: FarmId, cow_id: CowId) {
  viewer = access.viewer(db, user, farm_id)
  cow = viewer.cow(db, cow_id)
  left_on = cow.left_on else return
  if left_on.plus_days(1) is some(next_day)
      and viewer.cow_wearing(db, cow.tag, next_day) is not none {
    fail calls.invalid("Her tag has been given to another cow since.")
  }

  db.take_back_leaving((farm_id, cow_id))
  forget_if_unrecorded(edit db, viewer, cow_id)
}

// Only a trimmer may do this, since swapping two cows' tags would swap their findings.
export mutation retag(
  user: User,
  edit db: State,
  farm_id: FarmId,
  cow_id: CowId,
  change: Edit<Tag>,
) -> Tag {
  viewer = access.trimmer(db, user, farm_id)
  cow = viewer.cow(db, cow_id)
  tag = Tag(tags.tidy(change.over(cow.tag)))
  if cow.left_on is not none { fail calls.invalid("She has left the herd.") }
  if tag != cow.tag and viewer.has_tag_in_herd(db, tag) {
    fail calls.invalid("Another cow in the herd has that tag.")
  }

  db.put_cow((farm_id, cow_id), Cow { ..cow, tag })
  tag
}

// Returns the cow who wore this tag on that day. If none did, she's added to the herd.
pub fn find_or_add(edit db: State, edit tx: Tx, viewer: Viewer, tag: Tag, date: Date) -> CowId {
  claim if (old db).is_consistent() { db.is_consistent() }
  claim db.cows.row((viewer.farm_id, result)) is some(cow) and (cow.left_on else date) >= date

  if viewer.cow_wearing(db, tag, date) is some(cow_id) { return cow_id }
  cow_id = tx.new_id()
  db.add_cow((viewer.farm_id, cow_id), Tag(tags.tidy(tag)))
  cow_id
}

// The same for a move, which unlike an examination can't add her to a farm that's full.
pub fn find_or_add_if_room(
  edit db: State,
  edit tx: Tx,
  viewer: Viewer,
  tag: Tag,
  date: Date,
) -> CowId {
  claim identical(db.cows, (old db).cows) or db.cows.count_in(:under(viewer.farm_id)) <= max_cows
  claim db.has_no_new_dates_after(dates.latest_today(tx.now), old db)

  if viewer.count_cows(db) >= max_cows and viewer.cow_wearing(db, tag, date) is none {
    fail calls.invalid(
      "A farm can hold up to {max_cows.with_commas()} cows, counting those who have left."
    )
  }

  find_or_add(edit db, edit tx, viewer, tag, date)
}

// A mistyped tag makes a cow, so she goes again when the mistake is undone.
pub fn forget_if_unrecorded(edit db: State, viewer: Viewer, cow_id: CowId) {
  claim if (old db).is_consistent() { db.is_consistent() }

  if not viewer.has_records_of(db, cow_id) { db.forget_cow((viewer.farm_id, cow_id)) }
}
