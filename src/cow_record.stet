// One cow's whole record: where she has lived, and what was found on her feet.
import time { Date }
import server/backend { User }
import ../share/hooves { Foot }
import ../share/tags { Tag }
import ./access
import ./cases { Case }
import ./same_cow { Offer }
import ./state { CowId, FarmId, PenId, State, VisitId }

// `until` is the day that she moved on or left, if she has.
pub data Stay { pen_id: PenId, pen: Text, from: Date, until: Date?, recorded_by: Text }

pub data CowExamination {
  key visit_id: VisitId,
  date: Date,
  note: Text,
  cases: List<Case>,
  not_lifted: List<Foot>,
}

// Both lists are oldest first.
pub data CowRecord {
  tag: Tag,
  left_on: Date?,
  stays: List<Stay>,
  examinations: List<CowExamination>,
  earlier_wearer: Offer?,
}

export query show(user: User, db: State, farm_id: FarmId, cow_id: CowId) -> CowRecord {
  viewer = access.viewer(db, user, farm_id)
  (cow, glossary) = (viewer.history(db, cow_id), cases.glossary(db, viewer))
  moves = cow.moves.sorted_by(move => move.date)
  var stays = List<Stay>()
  for i, move in moves {
    stays.push(Stay {
      pen_id: move.pen_id,
      pen: glossary.pens[move.pen_id],
      from: move.date,
      until: if moves.get(i + 1) is some(next) { next.date } else { cow.left_on },
      recorded_by: viewer.recorder_of(db, cow_id, move.date),
    })
  }

  examinations = cow.examinations.sorted_by(it => it.date).map(it => {
    CowExamination {
      visit_id: it.visit_id,
      date: it.date,
      note: it.note,
      cases: glossary.cases(cow, it),
      not_lifted: it.not_lifted,
    }
  })

  CowRecord {
    tag: viewer.cow(db, cow_id).tag,
    left_on: cow.left_on,
    stays,
    examinations,
    earlier_wearer: same_cow.for_cow(db, viewer, cow_id),
  }
}
