// Recording and undoing the moves of cows between pens.
import calls
import json { Json }
import time { Date }
import server/backend { Tx, User }
import server/private_rows { Private }
import ../share/tags { Tag }
import ./access { Viewer }
import ./cows
import ./dates
import ./state { CowId, FarmId, max_moves, Move, PenId, State }

// A tag means whoever wore it on the day of the move. So a screen that shows a cow sends her id.
pub type Mover = wearer_of(Tag) | cow(CowId)

pub Mover is Json  // so that the page can ask Movers for its message

pub type Movers = List<Mover> where 1 <= it.size <= 2_000, "Choose from 1 to 2,000 cows."

// Either all of the cows are moved, or none is.
export mutation record(
  user: User,
  edit db: State,
  edit tx: Tx,
  farm_id: FarmId,
  movers: Movers,
  pen_id: PenId,
  date: Date,
) {
  viewer = access.viewer(db, user, farm_id)
  for mover in movers {
    invariant if (old db).is_consistent() { db.is_consistent() }
    invariant db.has_same_moves_outside(farm_id, old db)
    invariant db.has_no_new_dates_after(dates.latest_today(tx.now), old db)
    invariant db.has_kept_limits(farm_id, old db)

    cow_id = match mover {
      :wearer_of(tag) => cows.find_or_add_if_room(edit db, edit tx, viewer, tag, date)
      :cow(id) => copy id
    }

    move_cow(edit db, tx, viewer, cow_id, pen_id, date)
  }
}

// Every move is saved by this. One that's already recorded is left as it is, so it's safe to enter
// a list twice.
pub fn move_cow(edit db: State, tx: Tx, viewer: Viewer, cow_id: CowId, pen_id: PenId, date: Date) {
  claim if succeeds and (old db).is_consistent() { db.is_consistent() }
  claim identical(db.moves, (old db).moves)
    or db.moves.count_in(:under(viewer.farm_id)) <= max_moves

  _ = viewer.pen(db, pen_id)
  dates.check_has_come(date, tx.now)
  cow = viewer.cow(db, cow_id)
  if not cow.was_still_there(date) {
    fail calls.invalid("Cow {cow.tag} had left the herd by that day.")
  }

  if viewer.move(db, cow_id, date) is some(recorded) {
    if recorded.pen_id == pen_id { return }
    pen = viewer.pen(db, recorded.pen_id)
    fail calls.invalid(
      "Cow {cow.tag} already moved to {pen.name} that day. If that's wrong, undo it first."
    )
  }

  if viewer.count_moves(db) >= max_moves {
    fail calls.invalid("A farm can hold up to {max_moves.with_commas()} moves.")
  }

  move = Move { pen_id, recorded_by: tx.user_id }
  db.moves.insert((viewer.farm_id, cow_id, date), Private(viewer.farm_id, move))
}

// Undoes just the moves that are named, so one that someone else has added meanwhile stays.
export mutation undo(
  user: User,
  edit db: State,
  farm_id: FarmId,
  cow_ids: List<CowId>,
  pen_id: PenId,
  date: Date,
) {
  viewer = access.viewer(db, user, farm_id)
  for cow_id in cow_ids {
    invariant if (old db).is_consistent() { db.is_consistent() }
    invariant db.has_same_moves_outside(farm_id, old db)
    invariant db.has_no_new_moves(old db)

    recorded = viewer.move(db, cow_id, date) else continue
    if recorded.pen_id != pen_id {
      fail calls.invalid("Someone has changed that move since you saw it.")
    }

    db.moves.remove((farm_id, cow_id, date))
    cows.forget_if_unrecorded(edit db, viewer, cow_id)
  }
}
