// Helpers that set up a farm for a scene, and read its screens.
import calls { Edit }
import test_tabs { BrowserTab, css }
import time { Date }
import server/scenarios { TestClient }
import ../share/hooves { Finding, Foot }
import ../share/tags { Tag }
import ./account { signed_in, signed_up, UserName }
import ./cows
import ./examinations { ExamDetails }
import ./farmers
import ./farms { FarmDetails }
import ./kinds { KindDetails }
import ./moves { Mover, Movers }
import ./pen_changes { ChangeDetails }
import ./pens { PenDetails }
import ./state { ChangeText, Findings, LookBack, Name, Note }
import ./visit_sheet
import ./visits { VisitDetails }

pub fn day(text: Str) -> Date { Date.parse(text) else panic("that isn't a date") }

pub data TestFarm { id: Text, trimmer: TestClient, farmer: TestClient }

pub fn new_farm(name: Name = "Willow Bank", farmer: Str = "ann") -> TestFarm {
  (trimmer, client) = (signed_in("admin"), signed_up(farmer))
  id = trimmer.send(Server.farms.add(FarmDetails { name }))
  add_farmer(trimmer, id, farmer)
  TestFarm { id, trimmer, farmer: client }
}

pub fn add_farmer(trimmer: TestClient, farm: Text, name: Str) {
  _ = trimmer.send(Server.farmers.add(farm, UserName(name), "{name}@example.com"))
}

// Returns the new pen's id.
pub fn TestFarm.add_pen(self, name: Name) -> Text {
  @farmer.send(Server.pens.add(@id, PenDetails { name }))
}

// Returns the new change's id.
pub fn TestFarm.record_change(self, pen_id: Text, date: Str, text: ChangeText) -> Text {
  @farmer.send(Server.pen_changes.record(@id, pen_id, ChangeDetails { date: day(date), text }))
}

// Returns the new kind's id.
pub fn TestFarm.add_kind(self, name: Name, look_back: LookBack) -> Text {
  @trimmer.send(Server.kinds.add(KindDetails { name, look_back }))
  listed = @trimmer.send(Server.kinds.list())
  copy (listed.first_where(it => it.details.name == name) else panic("it was just added")).id
}

pub fn TestFarm.set_retired(self, kind_id: Text, is_retired: Bool) {
  listed = @trimmer.send(Server.kinds.list())
  was = (listed.first_where(it => it.id == kind_id) else panic("there's no such kind")).details
  _ = @trimmer.send(Server.kinds.update(kind_id, Edit.of(was, KindDetails { ..was, is_retired })))
}

// The tags are separated by spaces.
pub fn TestFarm.move(self, tags: Str, pen_id: Text, date: Str) {
  moved = Movers(tags.split(' ').list().map(tag => Mover.wearer_of(Tag(tag))))
  @farmer.send(Server.moves.record(@id, moved, pen_id, day(date)))
}

// The farmer says that the cow in the herd who has this tag left on that day.
pub fn TestFarm.leave(self, tag: Str, date: Str) {
  @farmer.send(Server.cows.leave(@id, @cow_id(tag), day(date)))
}

// Returns the id of that day's visit, which it starts if there isn't one.
pub fn TestFarm.visit(self, date: Str) -> Text {
  @trimmer.send(Server.visits.start(@id, day(date)))
}

// The trimmer's screen for that day's visit.
pub fn TestFarm.open_chute(self, date: Str) -> BrowserTab {
  @trimmer.open_tab("/farms/{@id}/visits/{@visit(date)}")
}

pub fn TestFarm.redate(self, visit_id: Text, from: Str, to: Str) {
  change = Edit.of(VisitDetails { date: day(from) }, VisitDetails { date: day(to) })
  _ = @trimmer.send(Server.visits.update(@id, visit_id, change))
}

// Reads a line such as "12 sole-ulcer LH not-lifted RF". A tag by itself is a sound cow.
pub fn examination(line: Str) -> ExamDetails {
  words = line.split(' ').list()
  marks = words[1..].chunks(2).map(pair => {
    foot = Foot.all.first_where(it => it.initials == pair[1]) else panic("that isn't a foot")
    Finding { kind_id: pair[0], foot }
  })

  ExamDetails {
    tag: Tag(words[0]),
    findings: Findings(marks.filter(it => it.kind_id != "not-lifted")),
    not_lifted: marks.filter(it => it.kind_id == "not-lifted").map(it => it.foot),
  }
}

// Returns the visit's id.
pub fn TestFarm.examine(self, date: Str, lines: [Str]) -> Text {
  visit = @visit(date)
  for line in lines {
    @trimmer.send(Server.examinations.record(@id, visit, examination(line)))
  }

  visit
}

// Examines the cows with these numbers. Each has the kinds that list her, on the left hind.
pub fn TestFarm.examine_all(self, date: Str, numbers: [Int], lame: [(Str, List<Int>)] = []) {
  for number in numbers {
    found = lame.filter(it => it.1.has(number)).map(it => " {it.0} LH")
    _ = @examine(date, ["{number}{found.join("")}"])
  }
}

pub fn TestFarm.move_all(self, numbers: [Int], pen_id: Text, date: Str = "2025-01-01") {
  @move(numbers.map(number => "{number}").join(" "), pen_id, date)
}

pub fn numbered(first: Int, last: Int) -> List<Int> {
  List.filled_by(last - first + 1, i => first + i)
}

// Changes a cow's examination on that day to what the line says.
pub fn TestFarm.correct(self, date: Str, line: Str, note: Note = "") {
  (visit, details) = (@visit(date), ExamDetails { ..examination(line), note })
  sheet = @trimmer.send(Server.visit_sheet.rows(@id, visit))
  cow = sheet.first_where(it => it.details.tag == details.tag) else panic("she wasn't examined")
  _ = @trimmer.send(Server.examinations.correct(@id, visit, cow.id, Edit.of(cow.details, details)))
}

pub fn TestFarm.cow_id(self, tag: Str) -> Text {
  herd = @farmer.send(Server.cows.list(@id))
  copy (herd.first_where(cow => cow.tag == tag) else panic("she isn't in the herd")).id
}

// Each cow in the herd, and the pen that she's in now.
pub fn TestFarm.whereabouts(self) -> List<Text> {
  @farmer.send(Server.cows.list(@id)).map(cow => "{cow.tag} {cow.pen else "nowhere"}")
}

// The rows of the table that has this label, each with its cells that aren't blank.
pub fn rows(tab: BrowserTab, label: Str) -> List<Text> {
  body = "table[aria-label='{label}'] > tbody"
  List.filled_by(tab.count(css("{body} > tr")), i => {
    cells = tab.texts(css("{body} > tr:nth-child({i + 1}) > *"))
    cells.filter(cell => not cell.is_blank()).join(" | ")
  })
}
