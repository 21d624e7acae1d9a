// What was found at one visit, cow by cow.
import fields
import server/backend { User }
import ./access
import ./cases { Case }
import ./examinations { ExamDetails }
import ./state { CowId, FarmId, State, VisitId }

pub data ExaminedCow { key id: CowId, details: ExamDetails, cases: List<Case>, recorded_at: Moment }

pub ExaminedCow is fields.Fields

// The cow who was recorded last comes first, so the trimmer can check her before she leaves.
export query rows(user: User, db: State, farm_id: FarmId, visit_id: VisitId) -> List<ExaminedCow> {
  viewer = access.viewer(db, user, farm_id)
  glossary = cases.glossary(db, viewer)
  var examined = List<ExaminedCow>()
  for cow in viewer.examined_at(db, visit_id) {
    examination = cow.examination_at(visit_id) else panic("she was examined at this visit")
    examined.push(ExaminedCow {
      id: cow.cow_id,
      details: examinations.saved_details(db, viewer, visit_id, cow.cow_id),
      cases: glossary.cases(cow, examination),
      recorded_at: viewer.examination(db, cow.cow_id, visit_id).recorded_at,
    })
  }

  examined.sort_by(cow => cow.recorded_at)
  examined.reversed()
}
