// What a Viewer can read. Each method claims what it returns in terms of its own farm's rows, so
// give a new one such a claim too.
part of access

const no_pen = "That pen has been removed."
const no_visit = "That visit has been deleted."
const no_cow = "We have no record of that cow."
const no_examination = "That examination has been deleted."

pub fn Viewer.farm(self, db: State) -> Farm {
  claim result == db.farms.row(@farm_id)

  db.farms.get(@farm_id) else panic("a Viewer's farm exists")
}

// Each one's id and name.
pub fn Viewer.farmers(self, db: State) -> List<(UserId, Text)> {
  claim every (id, name) in result {
    db.farmers.row((@farm_id, id)) is not none and name == (db.names.row(id) else "")
  }

  db.farmers.all().under(@farm_id).keys().map(((_, id)) => (copy id, name_of(db, id)))
}

pub fn Viewer.has_farmer(self, db: State, user_id: UserId) -> Bool {
  claim result == (db.farmers.row((@farm_id, user_id)) is not none)

  db.farmers.has((@farm_id, user_id))
}

// In order of name.
pub fn Viewer.pens(self, db: State) -> List<(PenId, Pen)> {
  claim every (id, pen) in result { db.pens.row((@farm_id, id)) == pen }
  claim every id: PenId {
    if db.pens.row((@farm_id, id)) is not none {
      any pen in result { pen.0 == id }
    }
  }

  var pens = db.pens.all().under(@farm_id).to_list().map(((key, pen)) => (key.1, pen))
  text_order.sort_by(edit pens, ((_, pen)) => pen.name)
  pens
}

pub fn Viewer.pen(self, db: State, pen_id: PenId) -> Pen {
  claim succeeds == (db.pens.row((@farm_id, pen_id)) is not none)
  claim if fails refusal { refusal == calls.not_found(no_pen) }
  claim if succeeds { result == db.pens.row((@farm_id, pen_id)) }

  db.pens.get((@farm_id, pen_id)) else fail calls.not_found(no_pen)
}

pub fn Viewer.has_housed_cows(self, db: State, pen_id: PenId) -> Bool {
  claim result == (any key: MoveKey {
    key.0 == @farm_id and records.contents(db.moves.row(key))?.pen_id == pen_id
  })

  db.moves.count_by(it => it.pen, (@farm_id, pen_id)) > 0
}

pub fn Viewer.pen_names(self, db: State) -> Map<PenId, Text> {
  claim records.are_pen_names(result, db, @farm_id)

  Map.of(@pens(db), ((id, pen)) => (copy id, Text(pen.name)))
}

pub fn Viewer.changes_to(self, db: State, pen_id: PenId) -> List<(ChangeId, PenChange)> {
  claim records.are_changes(result, db, @farm_id, pen_id)

  db.pen_changes.all().under((@farm_id, pen_id)).to_list().map(((key, change)) => (key.2, change))
}

pub fn Viewer.change_to(self, db: State, pen_id: PenId, change_id: ChangeId) -> PenChange? {
  claim result == db.pen_changes.row((@farm_id, pen_id, change_id))

  db.pen_changes.get((@farm_id, pen_id, change_id))
}

pub fn Viewer.count_changes_to(self, db: State, pen_id: PenId) -> Int {
  claim result == db.pen_changes.count_in(:under((@farm_id, pen_id)))

  db.pen_changes.count_under((@farm_id, pen_id))
}

// Oldest first.
pub fn Viewer.visits(self, db: State) -> List<(VisitId, Visit)> {
  claim every (id, visit) in result { db.visits.row((@farm_id, id)) == visit }
  claim every id: VisitId {
    if db.visits.row((@farm_id, id)) is not none {
      any visit in result { visit.0 == id }
    }
  }

  claim result.all_distinct(visit => visit.0)
  claim every j in 0..result.size {
    every i in 0..j { result[i].1.date <= result[j].1.date }
  }

  visits = db.visits.all().under(@farm_id).to_list().map(((key, visit)) => (key.1, visit))
  visits.sorted_by(((_, visit)) => visit.date)
}

pub fn Viewer.visit(self, db: State, visit_id: VisitId) -> Visit {
  claim succeeds == (db.visits.row((@farm_id, visit_id)) is not none)
  claim if fails refusal { refusal == calls.not_found(no_visit) }
  claim if succeeds { result == db.visits.row((@farm_id, visit_id)) }

  db.visits.get((@farm_id, visit_id)) else fail calls.not_found(no_visit)
}

pub fn Viewer.visit_on(self, db: State, date: Date) -> VisitId? {
  claim if result is some(id) { db.visits.row((@farm_id, id))?.date == date }
  claim if result is none {
    every id: VisitId { db.visits.row((@farm_id, id))?.date != date }
  }

  (key, _) = try db.visits.find(it => it.date, (@farm_id, date))
  key.1
}

pub fn Viewer.herd_size(self, db: State) -> Int {
  spec in_herd = db.cows.contents().filter((key, cow) => key.0 == @farm_id and cow.left_on is none)
  claim result == min(in_herd.size(), 1 << 50)  // That's as high as the store counts.

  db.cows.count_by(it => it.in_herd, @farm_id)
}

// Every cow that the farm has had.
pub fn Viewer.herd(self, db: State) -> List<History> {
  claim records.is_herd(result, db, @farm_id)

  db.cows.all().under(@farm_id).to_list().map(((key, cow)) => @history_of(db, key.1, cow))
}

pub fn Viewer.history(self, db: State, cow_id: CowId) -> History {
  claim succeeds == (db.cows.row((@farm_id, cow_id)) is not none)
  claim if fails refusal { refusal == calls.not_found(no_cow) }
  claim if succeeds {
    result.cow_id == cow_id and records.is_history(result, db, @farm_id)
  }

  @history_of(db, cow_id, @cow(db, cow_id))
}

pub fn Viewer.has_examinations_at(self, db: State, visit_id: VisitId) -> Bool {
  claim result == records.has_examinations_at(db, @farm_id, visit_id)

  db.examinations.count_by(it => it.visit, (@farm_id, visit_id)) > 0
}

pub fn Viewer.cows_examined_at(self, db: State, visit_id: VisitId) -> List<CowId> {
  claim every cow_id: CowId {
    result.has(cow_id) == (db.examinations.row((@farm_id, cow_id, visit_id)) is not none)
  }

  keys = db.examinations.all_with_key(it => it.visit, (@farm_id, visit_id)).keys()
  keys.map(((_, cow_id, _)) => cow_id)
}

pub fn Viewer.examined_at(self, db: State, visit_id: VisitId) -> List<History> {
  claim if fails refusal { refusal == calls.not_found(no_cow) }
  claim if succeeds {
    every cow in result { records.is_history(cow, db, @farm_id) }
  }

  @cows_examined_at(db, visit_id).map(cow_id => @history(db, cow_id))
}

fn Viewer.history_of(self, db: State, cow_id: CowId, cow: Cow) -> History {
  (moves, examinations) = (@moves_of(db, cow_id), @examinations_of(db, cow_id))
  History { cow_id, tag: cow.tag, left_on: cow.left_on, moves, examinations }
}

fn Viewer.moves_of(self, db: State, cow_id: CowId) -> List<history.Move> {
  claim records.are_moves(result, db, @farm_id, cow_id)

  rows = db.moves.all().under((@farm_id, cow_id)).to_list()
  rows.map(((key, row)) => history.Move { date: key.2, pen_id: @open(row).pen_id })
}

fn Viewer.examinations_of(self, db: State, cow_id: CowId) -> List<history.Examination> {
  claim records.are_examinations(result, db, @farm_id, cow_id)

  rows = db.examinations.all().under((@farm_id, cow_id)).to_list()
  rows.map(((key, row)) => @dated(db, key.2, row))
}

fn Viewer.dated(
  self,
  db: State,
  visit_id: VisitId,
  row: Private<Examination>,
) -> history.Examination {
  claim result.visit_id == visit_id and db.visits.row((@farm_id, visit_id))?.date == result.date
  claim records.contents(row) is some(saved)
    and result.findings == saved.findings
    and result.note == saved.note
    and result.not_lifted == saved.not_lifted
    and records.are_offered(result.offered, saved, db)

  Examination { findings, note, offered, not_lifted, .. } = @open(row)
  visit = db.visits.get((@farm_id, visit_id)) else panic("an examination's visit exists")
  history.Examination {
    date: visit.date,
    findings,
    offered: offered else kinds.original_ids(db),
    visit_id,
    note,
    not_lifted,
  }
}

pub fn Viewer.cow(self, db: State, cow_id: CowId) -> Cow {
  claim succeeds == (db.cows.row((@farm_id, cow_id)) is not none)
  claim if fails refusal { refusal == calls.not_found(no_cow) }
  claim if succeeds { result == db.cows.row((@farm_id, cow_id)) }

  db.cows.get((@farm_id, cow_id)) else fail calls.not_found(no_cow)
}

// Of the cows who have had this tag, that's the first who hadn't left before that day.
pub fn Viewer.cow_wearing(self, db: State, tag: Str, day: Date) -> CowId? {
  claim if result is some(id) { @could_wear(db, id, tag, day) }
  claim every id: CowId {
    if @could_wear(db, id, tag, day) {
      result is some(first)
        and (if db.cows.row((@farm_id, id))?.left_on is some(left_on) {
          db.cows.row((@farm_id, first))?.left_on is some(sooner) and sooner <= left_on
        })
    }
  }

  wearers = db.cows.all_with_key(it => it.tag, (@farm_id, tags.tidy(tag))).to_list()
  still_there = wearers.filter(((_, cow)) => cow.was_still_there(day))
  (key, _) = try still_there.min_by(((_, cow)) => (cow.left_on is none, cow.left_on else day))
  key.1
}

spec fn Viewer.could_wear(self, db: State, cow_id: CowId, tag: Str, day: Date) -> Bool {
  db.cows.row((@farm_id, cow_id)) is some(cow)
    and cow.tag == tags.tidy(tag)
    and (cow.left_on else day) >= day
}

// Of the cows who left with this tag, that's the last, or the last before a day, and when she left.
pub fn Viewer.last_to_leave(self, db: State, tag: Text, before: Date?) -> (CowId, Date)? {
  claim if result is some((id, left_on)) {
    db.cows.row((@farm_id, id)) is some(cow)
      and cow.tag == tag
      and cow.left_on == left_on
      and has_left(cow, before)
  }

  claim every id: CowId {
    if db.cows.row((@farm_id, id)) is some(cow) and cow.tag == tag and has_left(cow, before) {
      result is some((_, last)) and cow.left_on is some(left_on) and left_on <= last
    }
  }

  wearers = db.cows.all_with_key(it => it.tag, (@farm_id, tag)).to_list()
  earlier = wearers.filter(((_, cow)) => has_left(cow, before))
  prove every id: CowId {
    if db.cows.row((@farm_id, id)) is some(cow) and cow.tag == tag and has_left(cow, before) {
      any it in earlier { it.1 == cow }
    }
  }

  (key, cow) = try earlier.max_by(((_, it)) => it.left_on?.day_number() else 0)
  (key.1, try cow.left_on)
}

fn has_left(cow: Cow, before: Date?) -> Bool {
  left_on = cow.left_on else return false
  if before is some(day) { left_on < day } else { true }
}

pub fn Viewer.has_tag_in_herd(self, db: State, tag: Text) -> Bool {
  claim result == (any id: CowId {
    db.cows.row((@farm_id, id)) is some(cow) and cow.tag == tag and cow.left_on is none
  })

  db.cows.find(it => it.tag_in_herd, (@farm_id, tag)) is not none
}

pub fn Viewer.has_records_of(self, db: State, cow_id: CowId) -> Bool {
  claim result
    == (db.moves.count_in(:under((@farm_id, cow_id))) > 0
      or db.examinations.count_in(:under((@farm_id, cow_id))) > 0
      or db.cows.row((@farm_id, cow_id))?.left_on is not none)

  db.moves.count_under((@farm_id, cow_id)) > 0
    or db.examinations.count_under((@farm_id, cow_id)) > 0
    or db.cows.get((@farm_id, cow_id))?.left_on is not none
}

// This includes those who have left.
pub fn Viewer.count_cows(self, db: State) -> Int {
  claim result == db.cows.count_in(:under(@farm_id))

  db.cows.count_under(@farm_id)
}

pub fn Viewer.count_pens(self, db: State) -> Int {
  claim result == db.pens.count_in(:under(@farm_id))

  db.pens.count_under(@farm_id)
}

pub fn Viewer.count_moves(self, db: State) -> Int {
  claim result == db.moves.count_in(:under(@farm_id))

  db.moves.count_under(@farm_id)
}

// The name of whoever recorded a move, who may have left the farm since.
pub fn Viewer.recorder_of(self, db: State, cow_id: CowId, date: Date) -> Text {
  claim if records.contents(db.moves.row((@farm_id, cow_id, date))) is some(move) {
    result == (db.names.row(move.recorded_by) else "")
  } else {
    result == ""
  }

  move = @move(db, cow_id, date) else return ""
  name_of(db, move.recorded_by)
}

pub fn Viewer.move(self, db: State, cow_id: CowId, date: Date) -> Move? {
  claim result == records.contents(db.moves.row((@farm_id, cow_id, date)))

  @open(try db.moves.get((@farm_id, cow_id, date)))
}

pub fn Viewer.has_examination(self, db: State, cow_id: CowId, visit_id: VisitId) -> Bool {
  claim result == (db.examinations.row((@farm_id, cow_id, visit_id)) is not none)

  db.examinations.has((@farm_id, cow_id, visit_id))
}

pub fn Viewer.examination(self, db: State, cow_id: CowId, visit_id: VisitId) -> Examination {
  claim succeeds == @has_examination(db, cow_id, visit_id)
  claim if fails refusal { refusal == calls.not_found(no_examination) }
  claim if succeeds {
    result == records.contents(db.examinations.row((@farm_id, cow_id, visit_id)))
  }

  row = db.examinations.get((@farm_id, cow_id, visit_id)) else fail calls.not_found(no_examination)
  @open(row)
}

// This and the next two are here because remove_range returns the rows that it removes.
pub fn Viewer.erase(self, edit db: State) {
  claim every id: FarmId {
    db.farms.row(id) == (if id == @farm_id { none } else { (old db).farms.row(id) })
  }

  claim every key: (FarmId, UserId) {
    identical(db.farmers.row(key), if key.0 == @farm_id { none } else { (old db).farmers.row(key) })
  }

  claim every key: (FarmId, PenId) {
    identical(db.pens.row(key), if key.0 == @farm_id { none } else { (old db).pens.row(key) })
  }

  claim every key: (FarmId, CowId) {
    identical(db.cows.row(key), if key.0 == @farm_id { none } else { (old db).cows.row(key) })
  }

  claim every key: (FarmId, VisitId) {
    identical(db.visits.row(key), if key.0 == @farm_id { none } else { (old db).visits.row(key) })
  }

  claim every key: MoveKey {
    identical(db.moves.row(key), if key.0 == @farm_id { none } else { (old db).moves.row(key) })
  }

  claim every key: state.ExaminationKey {
    identical(
      db.examinations.row(key),
      if key.0 == @farm_id { none } else { (old db).examinations.row(key) },
    )
  }

  claim every key: ChangeKey {
    identical(
      db.pen_changes.row(key),
      if key.0 == @farm_id { none } else { (old db).pen_changes.row(key) },
    )
  }

  _ = db.pen_changes.remove_range(:under(@farm_id))
  _ = db.examinations.remove_range(:under(@farm_id))
  _ = db.visits.remove_range(:under(@farm_id))
  _ = db.moves.remove_range(:under(@farm_id))
  db.erase_herd(@farm_id)
  _ = db.pens.remove_range(:under(@farm_id))
  _ = db.farmers.remove_range(:under(@farm_id))
  db.farms.remove(@farm_id)
}

pub fn Viewer.erase_pen(self, edit db: State, pen_id: PenId) {
  claim every key: (FarmId, PenId) {
    identical(
      db.pens.row(key),
      if key == (@farm_id, pen_id) { none } else { (old db).pens.row(key) },
    )
  }

  claim every key: ChangeKey {
    identical(
      db.pen_changes.row(key),
      if key.0 == @farm_id and key.1 == pen_id { none } else { (old db).pen_changes.row(key) },
    )
  }

  _ = db.pen_changes.remove_range(:under((@farm_id, pen_id)))
  db.pens.remove((@farm_id, pen_id))
}

pub fn Viewer.erase_cow(self, edit db: State, cow_id: CowId) {
  claim if (old db).is_consistent() { db.is_consistent() }
  claim every key: (FarmId, CowId) {
    identical(
      db.cows.row(key),
      if key == (@farm_id, cow_id) { none } else { (old db).cows.row(key) },
    )
  }

  claim every key: MoveKey {
    identical(
      db.moves.row(key),
      if key.0 == @farm_id and key.1 == cow_id { none } else { (old db).moves.row(key) },
    )
  }

  claim every key: state.ExaminationKey {
    identical(
      db.examinations.row(key),
      if key.0 == @farm_id and key.1 == cow_id { none } else { (old db).examinations.row(key) },
    )
  }

  _ = db.examinations.remove_range(:under((@farm_id, cow_id)))
  _ = db.moves.remove_range(:under((@farm_id, cow_id)))
  db.erase_cow((@farm_id, cow_id))
}

fn Viewer.open<T: Copy>(self, row: Private<T>) -> T {
  row.read(@reader) else panic("a row under a farm's id is that farm's")
}
