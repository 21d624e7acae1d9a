// What a Viewer can read, which is one farm's rows.
part of access

pub fn Viewer.farm(self, db: State) -> Farm {
  db.farms.get(@farm_id) else panic("a Viewer's farm exists")
}

// Each one's id and name.
pub fn Viewer.farmers(self, db: State) -> List<(UserId, Text)> {
  db.farmers.all().under(@farm_id).keys().map(((_, id)) => (copy id, name_of(db, id)))
}

pub fn Viewer.has_farmer(self, db: State, user_id: UserId) -> Bool {
  db.farmers.has((@farm_id, user_id))
}

// In order of name.
pub fn Viewer.pens(self, db: State) -> List<(PenId, Pen)> {
  var pens = db.pens.all().under(@farm_id).map(row => (copy row.key().1, row.value()))
  text_order.sort_by(edit pens, ((_, pen)) => pen.name)
  pens
}

pub fn Viewer.pen(self, db: State, pen_id: PenId) -> Pen {
  db.pens.get((@farm_id, pen_id)) else fail calls.not_found("That pen has been removed.")
}

pub fn Viewer.has_housed_cows(self, db: State, pen_id: PenId) -> Bool {
  db.moves.count_by(it => it.pen, (@farm_id, pen_id)) > 0
}

pub fn Viewer.pen_names(self, db: State) -> Map<PenId, Text> {
  Map.of(@pens(db), ((id, pen)) => (copy id, Text(pen.name)))
}

// Oldest first.
pub fn Viewer.visits(self, db: State) -> List<(VisitId, Visit)> {
  db.visits.all_by(it => it.date).under(@farm_id).to_list().map(((key, visit)) => (key.1, visit))
}

pub fn Viewer.visit(self, db: State, visit_id: VisitId) -> Visit {
  db.visits.get((@farm_id, visit_id)) else fail calls.not_found("That visit has been deleted.")
}

pub fn Viewer.visit_on(self, db: State, date: Date) -> VisitId? {
  (key, _) = try db.visits.find(it => it.date, (@farm_id, date))
  key.1
}

pub fn Viewer.herd_size(self, db: State) -> Int {
  db.cows.all_by(it => it.tag_in_herd).under(@farm_id).count()
}

// Every cow that the farm has had.
pub fn Viewer.herd(self, db: State) -> List<History> {
  claim records.is_herd(result, db, @farm_id)

  db.cows.all().under(@farm_id).to_list().map(((key, cow)) => @history_of(db, key.1, cow))
}

pub fn Viewer.history(self, db: State, cow_id: CowId) -> History {
  claim if succeeds {
    result.cow_id == cow_id and records.is_history(result, db, @farm_id)
  }

  @history_of(db, cow_id, @cow(db, cow_id))
}

pub fn Viewer.count_examined_at(self, db: State, visit_id: VisitId) -> Int {
  db.examinations.count_by(it => it.visit, (@farm_id, visit_id))
}

pub fn Viewer.cows_examined_at(self, db: State, visit_id: VisitId) -> List<CowId> {
  claim every cow_id: CowId {
    result.has(cow_id) == (db.examinations.row((@farm_id, cow_id, visit_id)) is not none)
  }

  keys = db.examinations.all_with_key(it => it.visit, (@farm_id, visit_id)).keys()
  keys.map(((_, cow_id, _)) => cow_id)
}

pub fn Viewer.examined_at(self, db: State, visit_id: VisitId) -> List<History> {
  @cows_examined_at(db, visit_id).map(cow_id => @history(db, cow_id))
}

fn Viewer.history_of(self, db: State, cow_id: CowId, cow: Cow) -> History {
  (moves, examinations) = (@moves_of(db, cow_id), @examinations_of(db, cow_id))
  History { cow_id, tag: cow.tag, left_on: cow.left_on, moves, examinations }
}

fn Viewer.moves_of(self, db: State, cow_id: CowId) -> List<history.Move> {
  claim records.are_moves(result, db, @farm_id, cow_id)

  rows = db.moves.all().under((@farm_id, cow_id)).to_list()
  rows.map(((key, row)) => history.Move { date: key.2, pen_id: @open(row).pen_id })
}

fn Viewer.examinations_of(self, db: State, cow_id: CowId) -> List<history.Examination> {
  claim records.are_examinations(result, db, @farm_id, cow_id)

  rows = db.examinations.all().under((@farm_id, cow_id)).to_list()
  rows.map(((key, row)) => @dated(db, key.2, row))
}

fn Viewer.dated(
  self,
  db: State,
  visit_id: VisitId,
  row: Private<Examination>,
) -> history.Examination {
  claim result.visit_id == visit_id and db.visits.row((@farm_id, visit_id))?.date == result.date
  claim records.contents(row) is some(saved)
    and result.findings == saved.findings
    and result.note == saved.note

  Examination { findings, note, .. } = @open(row)
  visit = db.visits.get((@farm_id, visit_id)) else panic("an examination's visit exists")
  history.Examination { date: visit.date, findings, visit_id, note }
}

pub fn Viewer.cow(self, db: State, cow_id: CowId) -> Cow {
  db.cows.get((@farm_id, cow_id)) else fail calls.not_found("We have no record of that cow.")
}

// Of the cows who have had this tag, that's the first who hadn't left before that day.
pub fn Viewer.cow_wearing(self, db: State, tag: Str, day: Date) -> CowId? {
  wearers = db.cows.all_with_key(it => it.tag, (@farm_id, tags.tidy(tag))).to_list()
  still_there = wearers.filter(((_, cow)) => (cow.left_on else day) >= day)
  (key, _) = try still_there.min_by(((_, cow)) => (cow.left_on is none, cow.left_on else day))
  key.1
}

pub fn Viewer.has_tag_in_herd(self, db: State, tag: Text) -> Bool {
  db.cows.find(it => it.tag_in_herd, (@farm_id, tag)) is not none
}

pub fn Viewer.has_records_of(self, db: State, cow_id: CowId) -> Bool {
  db.moves.count_under((@farm_id, cow_id)) > 0
    or db.examinations.count_under((@farm_id, cow_id)) > 0
}

pub fn Viewer.count_moves(self, db: State) -> Int { db.moves.count_under(@farm_id) }

// The name of whoever recorded a move, who may have left the farm since.
pub fn Viewer.recorder_of(self, db: State, cow_id: CowId, date: Date) -> Text {
  move = @move(db, cow_id, date) else return ""
  name_of(db, move.recorded_by)
}

pub fn Viewer.move(self, db: State, cow_id: CowId, date: Date) -> Move? {
  @open(try db.moves.get((@farm_id, cow_id, date)))
}

pub fn Viewer.has_examination(self, db: State, cow_id: CowId, visit_id: VisitId) -> Bool {
  db.examinations.has((@farm_id, cow_id, visit_id))
}

pub fn Viewer.examination(self, db: State, cow_id: CowId, visit_id: VisitId) -> Examination {
  row = db.examinations.get((@farm_id, cow_id, visit_id))
    else fail calls.not_found("That examination has been deleted.")
  @open(row)
}

// This is here because remove_range returns the rows that it removes.
pub fn Viewer.erase(self, edit db: State) {
  _ = db.examinations.remove_range(:under(@farm_id))
  _ = db.visits.remove_range(:under(@farm_id))
  _ = db.moves.remove_range(:under(@farm_id))
  _ = db.cows.remove_range(:under(@farm_id))
  _ = db.pens.remove_range(:under(@farm_id))
  _ = db.farmers.remove_range(:under(@farm_id))
  db.farms.remove(@farm_id)
}

fn Viewer.open<T: Copy>(self, row: Private<T>) -> T {
  row.read(@reader) else panic("a row under a farm's id is that farm's")
}
