// The trimmer's visits to a farm.
import calls { Edit }
import fields
import time { Date }
import server/backend { Tx, User }
import ./access
import ./dates
import ./state { FarmId, Note, State, Visit, VisitId }

pub data VisitDetails { date: Date, advice: Note = "" }

pub data ListedVisit { key id: VisitId, details: VisitDetails }

pub ListedVisit is fields.Fields

// Newest first.
export query list(user: User, db: State, farm_id: FarmId) -> List<ListedVisit> {
  viewer = access.viewer(db, user, farm_id)
  viewer.visits(db).reversed().map(((id, visit)) => ListedVisit { id, details: details_of(visit) })
}

export query one(user: User, db: State, farm_id: FarmId, visit_id: VisitId) -> ListedVisit {
  viewer = access.viewer(db, user, farm_id)
  ListedVisit { id: visit_id, details: details_of(viewer.visit(db, visit_id)) }
}

fn details_of(visit: Visit) -> VisitDetails {
  VisitDetails { date: visit.date, advice: visit.advice }
}

// A farm has one visit a day, so a second trimmer who starts it joins the first.
export mutation start(
  user: User,
  edit db: State,
  edit tx: Tx,
  farm_id: FarmId,
  date: Date,
) -> VisitId {
  viewer = access.trimmer(db, user, farm_id)
  dates.check_has_come(date, tx.now)
  if viewer.visit_on(db, date) is some(visit_id) { return visit_id }
  visit_id = tx.new_id()
  db.visits.insert((farm_id, visit_id), Visit { date, advice: "" })
  visit_id
}

export mutation update(
  user: User,
  edit db: State,
  edit tx: Tx,
  farm_id: FarmId,
  visit_id: VisitId,
  change: Edit<VisitDetails>,
) -> VisitDetails {
  viewer = access.trimmer(db, user, farm_id)
  details = change.over(details_of(viewer.visit(db, visit_id)))
  dates.check_has_come(details.date, tx.now)
  if viewer.visit_on(db, details.date) is some(other_id) and other_id != visit_id {
    fail calls.invalid("There's already a visit on that day.", field: "date")
  }

  db.visits.put((farm_id, visit_id), Visit { date: details.date, advice: details.advice })
  details
}
