// The trimmer's visits to a farm.
import calls { Edit, Seen }
import fields
import time { Date }
import server/backend { Tx, User }
import ./access { Viewer }
import ./cows
import ./dates
import ./history { History }
import ./state { FarmId, Note, State, Visit, VisitId }

pub data VisitDetails { date: Date, advice: Note = "" }

// The figures count cows, and a cow may have both a new problem and a lingering one.
pub data ListedVisit {
  key id: VisitId,
  details: VisitDetails,
  examined: Int = 0,
  with_new: Int = 0,
  with_lingering: Int = 0,
  sound: Int = 0,
}

pub ListedVisit is fields.Fields

// Newest first.
export query list(user: User, db: State, farm_id: FarmId) -> List<ListedVisit> {
  viewer = access.viewer(db, user, farm_id)
  herd = viewer.herd(db)
  viewer.visits(db).reversed().map(((id, visit)) => listed(id, visit, herd))
}

export query one(user: User, db: State, farm_id: FarmId, visit_id: VisitId) -> ListedVisit {
  summary(db, access.viewer(db, user, farm_id), visit_id)
}

fn summary(db: State, viewer: Viewer, visit_id: VisitId) -> ListedVisit {
  listed(visit_id, viewer.visit(db, visit_id), viewer.examined_at(db, visit_id))
}

fn listed(id: VisitId, visit: Visit, herd: [History]) -> ListedVisit {
  var counted = ListedVisit { id, details: details_of(visit) }
  for cow in herd {
    examination = cow.examination_at(id) else continue
    counted.examined += 1
    if cow.has_case(examination, :new) { counted.with_new += 1 }
    if cow.has_case(examination, :lingering) { counted.with_lingering += 1 }
    if examination.findings.is_empty() { counted.sound += 1 }
  }

  counted
}

fn details_of(visit: Visit) -> VisitDetails {
  VisitDetails { date: visit.date, advice: visit.advice }
}

// A farm has one visit a day, so a second trimmer who starts it joins the first.
export mutation start(
  user: User,
  edit db: State,
  edit tx: Tx,
  farm_id: FarmId,
  date: Date,
) -> VisitId {
  viewer = access.trimmer(db, user, farm_id)
  dates.check_has_come(date, tx.now)
  if viewer.visit_on(db, date) is some(visit_id) { return visit_id }
  visit_id = tx.new_id()
  db.visits.insert((farm_id, visit_id), Visit { date, advice: "" })
  visit_id
}

export mutation update(
  user: User,
  edit db: State,
  edit tx: Tx,
  farm_id: FarmId,
  visit_id: VisitId,
  change: Edit<VisitDetails>,
) -> VisitDetails {
  viewer = access.trimmer(db, user, farm_id)
  was = details_of(viewer.visit(db, visit_id))
  details = change.over(was)
  dates.check_has_come(details.date, tx.now)
  if viewer.visit_on(db, details.date) is some(other_id) and other_id != visit_id {
    fail calls.invalid("There's already a visit on that day.", field: "date")
  }

  for cow_id in viewer.cows_examined_at(db, visit_id) {
    cow = viewer.cow(db, cow_id)
    if not cow.was_still_there(details.date) {
      fail calls.invalid(
        "Cow {cow.tag} was examined at this visit, and had left the herd by that day.",
        field: "date",
      )
    }

    // If her tag was typed under the wrong date, these findings are the other cow's.
    if viewer.cow_wearing(db, cow.tag, was.date) == cow_id
        and viewer.cow_wearing(db, cow.tag, details.date) != cow_id {
      fail calls.invalid(
        "Tag {cow.tag} was another cow's on that day. Delete its examination, change the day, and then record it again.",
        field: "date",
      )
    }
  }

  db.visits.put((farm_id, visit_id), Visit { date: details.date, advice: details.advice })
  details
}

// Its examinations go with it.
export mutation delete(user: User, edit db: State, farm_id: FarmId, seen: Seen<ListedVisit>) {
  viewer = access.trimmer(db, user, farm_id)
  visit_id = seen.value.id
  seen.check_unchanged(summary(db, viewer, visit_id))
  for cow_id in viewer.cows_examined_at(db, visit_id) {
    invariant if (old db).is_consistent() { db.is_consistent() }

    db.examinations.remove((farm_id, cow_id, visit_id))
    cows.forget_if_unrecorded(edit db, viewer, cow_id)
  }

  db.visits.remove((farm_id, visit_id))
}
