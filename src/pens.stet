// A farm's pens. A paddock or a yard is a pen too.
import calls { Edit }
import unicode
import server/backend { Tx, User }
import ./access { Viewer }
import ./state { FarmId, max_pens, Name, Note, Pen, PenId, State }

pub data PenDetails { name: Name, note: Note = "" }

pub data ListedPen { key id: PenId, details: PenDetails, has_housed_cows: Bool }

export query list(user: User, db: State, farm_id: FarmId) -> List<ListedPen> {
  viewer = access.viewer(db, user, farm_id)
  viewer.pens(db).map(((id, pen)) => {
    ListedPen { id, details: details_of(pen), has_housed_cows: viewer.has_housed_cows(db, id) }
  })
}

fn details_of(pen: Pen) -> PenDetails { PenDetails { name: pen.name, note: pen.note } }

export mutation add(
  user: User,
  edit db: State,
  edit tx: Tx,
  farm_id: FarmId,
  details: PenDetails,
) -> PenId {
  viewer = access.viewer(db, user, farm_id)
  if viewer.count_pens(db) >= max_pens {
    fail calls.invalid("A farm can hold up to {max_pens.with_commas()} pens.")
  }

  pen_id = tx.new_id()
  check_name_is_free(db, viewer, pen_id, details.name)
  db.pens.insert((farm_id, pen_id), Pen { name: details.name, note: details.note })
  pen_id
}

export mutation update(
  user: User,
  edit db: State,
  farm_id: FarmId,
  pen_id: PenId,
  change: Edit<PenDetails>,
) -> PenDetails {
  viewer = access.viewer(db, user, farm_id)
  details = change.over(details_of(viewer.pen(db, pen_id)))
  check_name_is_free(db, viewer, pen_id, details.name)
  db.pens.put((farm_id, pen_id), Pen { name: details.name, note: details.note })
  details
}

// Its changes go with it.
export mutation remove(user: User, edit db: State, farm_id: FarmId, pen_id: PenId) {
  viewer = access.viewer(db, user, farm_id)
  if viewer.has_housed_cows(db, pen_id) {
    fail calls.invalid("Cows have lived in that pen, so the reports still need it.")
  }

  viewer.erase_pen(edit db, pen_id)
}

fn check_name_is_free(db: State, viewer: Viewer, pen_id: PenId, name: Str) {
  for (other_id, other) in viewer.pens(db) {
    if other_id != pen_id and unicode.name_key(other.name) == unicode.name_key(name) {
      fail calls.invalid("There's already a pen called {other.name}.", field: "name")
    }
  }
}
