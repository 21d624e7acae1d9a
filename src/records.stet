// What it means for a value to be just what's saved for a farm. Claims use these, and no code does.
import time { Date }
import server/private_rows { Private }
import ./history { Examination, History, Move }
import ./kinds
import ./state { ChangeId, CowId, FarmId, KindId, PenChange, PenId, State, VisitId }

pub spec fn contents<T: Copy>(row: Private<T>?) -> T? {
  stored = try row
  stored.read(private_rows.read_as(stored.owner))
}

// This has each of the cow's saved moves and examinations, and no others.
pub spec fn is_history(cow: History, db: State, farm_id: FarmId) -> Bool {
  db.cows.row((farm_id, cow.cow_id)) is some(saved)
    and cow.tag == saved.tag
    and cow.left_on == saved.left_on
    and are_moves(cow.moves, db, farm_id, cow.cow_id)
    and are_examinations(cow.examinations, db, farm_id, cow.cow_id)
}

pub spec fn are_moves(moves: [Move], db: State, farm_id: FarmId, cow_id: CowId) -> Bool {
  (every move in moves {
    contents(db.moves.row((farm_id, cow_id, move.date))) is some(saved)
      and move.pen_id == saved.pen_id
  })
    and (every date: Date {
      if db.moves.row((farm_id, cow_id, date)) is not none {
        any move in moves { move.date == date }
      }
    })
}

pub spec fn are_examinations(
  examinations: [Examination],
  db: State,
  farm_id: FarmId,
  cow_id: CowId,
) -> Bool {
  (every it in examinations {
    contents(db.examinations.row((farm_id, cow_id, it.visit_id))) is some(saved)
      and it.findings == saved.findings
      and it.note == saved.note
      and it.not_lifted == saved.not_lifted
      and are_offered(it.offered, saved, db)
      and db.visits.row((farm_id, it.visit_id))?.date == it.date
  })
    and (every visit_id: VisitId {
      if db.examinations.row((farm_id, cow_id, visit_id)) is not none {
        any it in examinations { it.visit_id == visit_id }
      }
    })
}

pub spec fn are_offered(offered: [KindId], saved: state.Examination, db: State) -> Bool {
  if saved.offered is some(own) { return offered == own }
  every id: KindId {
    offered.has(id) == (kinds.current(db, id)?.is_added_later == false)
  }
}

// This has each cow that the farm has had, once.
pub spec fn is_herd(herd: [History], db: State, farm_id: FarmId) -> Bool {
  (every cow in herd { is_history(cow, db, farm_id) })
    and herd.all_distinct(cow => cow.cow_id)
    and (every cow_id: CowId {
      if db.cows.row((farm_id, cow_id)) is not none {
        any cow in herd { cow.cow_id == cow_id }
      }
    })
}

pub spec fn are_pen_names(names: Map<PenId, Text>, db: State, farm_id: FarmId) -> Bool {
  every id: PenId { names.get(id) == db.pens.row((farm_id, id))?.name }
}

// This has each of the pen's saved changes, and no others.
pub spec fn are_changes(
  changes: [(ChangeId, PenChange)],
  db: State,
  farm_id: FarmId,
  pen_id: PenId,
) -> Bool {
  (every (id, change) in changes { db.pen_changes.row((farm_id, pen_id, id)) == change })
    and (every id: ChangeId {
      if db.pen_changes.row((farm_id, pen_id, id)) is not none {
        any change in changes { change.0 == id }
      }
    })
}

pub spec fn has_examinations_at(db: State, farm_id: FarmId, visit_id: VisitId) -> Bool {
  any cow_id: CowId { db.examinations.row((farm_id, cow_id, visit_id)) is not none }
}

// The days of the farm's visits at which a cow has been recorded, oldest first and each once.
pub spec fn are_visit_days(days: [Date], db: State, farm_id: FarmId) -> Bool {
  (every day in days {
    any id: VisitId {
      db.visits.row((farm_id, id))?.date == day and has_examinations_at(db, farm_id, id)
    }
  })
    and (every id: VisitId {
      if db.visits.row((farm_id, id)) is some(visit) and has_examinations_at(db, farm_id, id) {
        days.has(visit.date)
      }
    })
    and (every j in 0..days.size {
      every i in 0..j {
        days[i] < days[j] or (days[i] == days[j] and not db.is_consistent())
      }
    })
}
