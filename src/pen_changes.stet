// Recording what was done to a pen, such as laying new mats.
import calls { Edit, Seen }
import time { Date }
import server/backend { Tx, User }
import ./access { Viewer }
import ./dates
import ./state { ChangeId, ChangeKey, ChangeText, FarmId, max_pen_changes, PenChange, PenId, State }

pub data ChangeDetails { date: Date, text: ChangeText }

pub fn details_of(change: PenChange) -> ChangeDetails {
  ChangeDetails { date: change.date, text: change.text }
}

export mutation record(
  user: User,
  edit db: State,
  edit tx: Tx,
  farm_id: FarmId,
  pen_id: PenId,
  details: ChangeDetails,
) -> ChangeId {
  claim if succeeds and (old db).is_consistent() { db.is_consistent() }
  claim has_only_edited(db, old db, farm_id, pen_id)
  claim if succeeds { access.viewer(old db, user, farm_id) succeeds }

  viewer = access.viewer(db, user, farm_id)
  _ = viewer.pen(db, pen_id)
  if viewer.count_changes_to(db, pen_id) >= max_pen_changes {
    fail calls.invalid("A pen can have up to {max_pen_changes} changes.")
  }

  change_id = tx.new_id()
  check_date(db, viewer, pen_id, change_id, details.date, tx.now)
  change = PenChange { date: details.date, text: details.text }
  db.pen_changes.insert((farm_id, pen_id, change_id), change)
  change_id
}

export mutation correct(
  user: User,
  edit db: State,
  edit tx: Tx,
  farm_id: FarmId,
  pen_id: PenId,
  change_id: ChangeId,
  correction: Edit<ChangeDetails>,
) -> ChangeDetails {
  claim has_only_edited(db, old db, farm_id, pen_id)
  claim if succeeds { access.viewer(old db, user, farm_id) succeeds }

  viewer = access.viewer(db, user, farm_id)
  was = viewer.change_to(db, pen_id, change_id)
    else fail calls.not_found("That change has been removed.")
  details = correction.over(details_of(was))
  check_date(db, viewer, pen_id, change_id, details.date, tx.now)
  change = PenChange { date: details.date, text: details.text }
  db.pen_changes.put((farm_id, pen_id, change_id), change)
  details
}

export mutation remove(
  user: User,
  edit db: State,
  farm_id: FarmId,
  pen_id: PenId,
  change_id: ChangeId,
  seen: Seen<ChangeDetails>,
) {
  claim has_only_edited(db, old db, farm_id, pen_id)
  claim if succeeds { access.viewer(old db, user, farm_id) succeeds }

  change = access.viewer(db, user, farm_id).change_to(db, pen_id, change_id) else return
  seen.check_unchanged(details_of(change))
  db.pen_changes.remove((farm_id, pen_id, change_id))
}

fn check_date(
  db: State,
  viewer: Viewer,
  pen_id: PenId,
  change_id: ChangeId,
  date: Date,
  now: Moment,
) {
  dates.check_has_come(date, now)
  if viewer.changes_to(db, pen_id).any(((id, other)) => id != change_id and other.date == date) {
    fail calls.invalid("This pen already has a change on that day.", field: "date")
  }
}

// Nothing differs but this pen's changes, so no finding, share or ranking does.
spec fn has_only_edited(db: State, before: State, farm_id: FarmId, pen_id: PenId) -> Bool {
  db.differs_only_in_pen_changes(before)
    and (every key: ChangeKey {
      (key.0 == farm_id and key.1 == pen_id)
        or db.pen_changes.row(key) == before.pen_changes.row(key)
    })
}
