// What the trimmer needs to know about the cow who's in the chute.
import time { Date }
import server/backend { User }
import ../share/hooves { Finding }
import ./access
import ./state { FarmId, State, VisitId }

pub data LastTime { date: Date, findings: List<Finding>, note: Text }

pub data KnownCow { pen: Text?, last_time: LastTime?, is_recorded: Bool }

// Returns none if no cow in the herd had this tag on the day of the visit.
export query look_up(
  user: User,
  db: State,
  farm_id: FarmId,
  visit_id: VisitId,
  tag: Text,
) -> KnownCow? {
  viewer = access.viewer(db, user, farm_id)
  date = viewer.visit(db, visit_id).date
  cow = viewer.history(db, try viewer.cow_wearing(db, tag, date))
  last_time = cow.examination_before(date).map(it => {
    LastTime { date: it.date, findings: it.findings, note: it.note }
  })

  KnownCow {
    pen: if cow.pen_on(date) is some(pen_id) { viewer.pen(db, pen_id).name } else { none },
    last_time,
    is_recorded: cow.examination_at(visit_id) is not none,
  }
}
