// How the saved rows have to agree with one another.
part of state

pub spec fn State.is_consistent(self) -> Bool {
  @has_consistent_moves()
    and @has_consistent_examinations()
    and @has_one_visit_a_day()
    and @has_consistent_pen_changes()
}

// A cow has one examination at a visit, so she has at most one on a day.
spec fn State.has_one_visit_a_day(self) -> Bool {
  every key: (FarmId, VisitId) {
    every other: VisitId {
      if @visits.row(key) is some(visit) and other != key.1 {
        @visits.row((key.0, other))?.date != visit.date
      }
    }
  }
}

// Each move is of one of its farm's cows, who hadn't left by then, to one of that farm's pens.
spec fn State.has_consistent_moves(self) -> Bool {
  every key: MoveKey {
    (farm_id, cow_id, date) = key
    if @moves.row(key) is some(row) {
      row.read(private_rows.read_as(farm_id)) is some(move)
        and @pens.row((farm_id, move.pen_id)) is not none
        and @cows.row((farm_id, cow_id)) is some(cow)
        and (cow.left_on else date) >= date
    }
  }
}

// Each examination is of one of its farm's cows, at a visit to that farm before she left.
spec fn State.has_consistent_examinations(self) -> Bool {
  every key: ExaminationKey {
    (farm_id, cow_id, visit_id) = key
    if @examinations.row(key) is some(row) {
      row.owner == farm_id and @could_be_examined(farm_id, cow_id, visit_id)
    }
  }
}

// Each change is to one of its farm's pens.
spec fn State.has_consistent_pen_changes(self) -> Bool {
  every key: ChangeKey {
    @pen_changes.row(key) is none or @pens.row((key.0, key.1)) is not none
  }
}

pub spec fn State.could_be_examined(
  self,
  farm_id: FarmId,
  cow_id: CowId,
  visit_id: VisitId,
) -> Bool {
  @visits.row((farm_id, visit_id)) is some(visit)
    and @cows.row((farm_id, cow_id)) is some(cow)
    and (cow.left_on else visit.date) >= visit.date
}

pub proof fn new_state_is_consistent() { claim State {}.is_consistent() }

fn State.was_there_to_move(self, key: MoveKey) -> Bool {
  (farm_id, cow_id, date) = key
  not @had_left_before(farm_id, cow_id, date)
}

fn State.was_there_to_examine(self, key: ExaminationKey) -> Bool {
  (farm_id, cow_id, visit_id) = key
  visit = @visits.get((farm_id, visit_id)) else return false
  not @had_left_before(farm_id, cow_id, visit.date)
}

fn State.had_left_before(self, farm_id: FarmId, cow_id: CowId, date: Date) -> Bool {
  @cows.get((farm_id, cow_id))?.left_on is some(left_on) and left_on < date
}
