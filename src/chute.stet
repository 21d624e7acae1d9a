// What the trimmer needs to know about the cow who's in the chute.
import time { Date }
import server/backend { User }
import ../share/hooves { Finding }
import ../share/tags
import ./access
import ./state { CowId, FarmId, State, VisitId }

pub data LastTime { date: Date, findings: List<Finding>, note: Text }

// `is_recorded` leaves out the examination that's being corrected.
pub data KnownCow { pen: Text?, last_time: LastTime?, is_recorded: Bool }

// Returns none if no cow in the herd had this tag on the day of the visit. If an examination is
// being corrected, `corrected` is its cow, and her own tag means her.
export query look_up(
  user: User,
  db: State,
  farm_id: FarmId,
  visit_id: VisitId,
  tag: Text,
  corrected: CowId? = none,
) -> KnownCow? {
  viewer = access.viewer(db, user, farm_id)
  date = viewer.visit(db, visit_id).date
  is_own_tag = corrected is some(id)
    and viewer.has_examination(db, id, visit_id)
    and viewer.cow(db, id).tag == tags.tidy(tag)
  cow_id = if is_own_tag { corrected } else { viewer.cow_wearing(db, tag, date) }
  cow = viewer.history(db, try cow_id)
  last_time = cow.examination_before(date).map(it => {
    LastTime { date: it.date, findings: it.findings, note: it.note }
  })

  KnownCow {
    pen: if cow.pen_on(date) is some(pen_id) { viewer.pen(db, pen_id).name } else { none },
    last_time,
    is_recorded: not is_own_tag and cow.examination_at(visit_id) is not none,
  }
}
