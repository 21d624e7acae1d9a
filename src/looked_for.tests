// A problem is new only if her previous examination looked for it, as kinds come and go.
import test_tabs { BrowserTab, css, wait }
import server/backend
import server/private_rows { Private }
import server/scenarios { stored_rows }
import ../share/period { Period }
import ../share/tally { Tally }
import ./cow_record
import ./fixtures { day, examination, new_farm, numbered, rows, TestFarm }
import ./main { play }
import ./report
import ./spreadsheet
import ./state { Cow, Examination, Farm, Kind, State, Visit }

// Cows 1 to 20 are in A and 21 to 40 in B, and all are sound in June. Corkscrew claw is added next,
// and in October cows 1 to 10 have it. Returns the farm, and that kind's id.
fn corkscrew_farm() -> (TestFarm, Text) {
  farm = new_farm()
  farm.move_all(numbered(1, 20), farm.add_pen("A"), "2026-01-01")
  farm.move_all(numbered(21, 40), farm.add_pen("B"), "2026-01-01")
  farm.examine_all("2026-06-01", numbered(1, 40))
  claw = farm.add_kind("Corkscrew claw", 60)
  farm.examine_all("2026-10-01", numbered(1, 40), lame: [(claw, numbered(1, 10))])
  (farm, claw)
}

test "old cases of a kind that has just been added aren't new, and blame no pen" with scenarios {
  play(() => {
    (farm, claw) = corkscrew_farm()
    span = each(Period.on(day("2026-10-01")), Period.all)
    shown = farm.farmer.send(Server.report.show(farm.id, span, claw))
    expect shown.pens.map(pen => (pen.name[..], pen.tally))
      == [("A", Tally { examined: 20, with_first_exam: 10 }), ("B", Tally { examined: 20 })]
    expect shown.comparisons.filter(it => it.stands_out) == []
    expect shown.first_timers == (if span is :all { 40 } else { 0 })
    expect farm.farmer.send(Server.spreadsheet.findings(farm.id, span))
      .lines()
      .has("2026-10-01,1,Corkscrew claw,Left hind,First exam,2026-08-02,A,,")
  })
}

test "the report says why those cases aren't new, and only where there are some"
    with scenarios, test_tabs {
  play(() => {
    (farm, claw) = corkscrew_farm()
    why: List<Text> = [
      "Some cows' previous exam didn't look for Corkscrew claw. Such a case may be old, so it counts as “First exam”. For that problem, the test for a pen that stands out leaves their exam out.",
    ]

    tab = farm.farmer.open_tab("/farms/{farm.id}?problem={claw}")
    expect rows(tab, "Pens") == [
      "A | Nothing to compare | 0% (0) | 0% (0) | 10 | 20",
      "B | Nothing to compare | 0% (0) | 0% (0) | 0 | 20",
    ]
    expect tab.texts(css(".newly-covered")) == why and tab.count(css(".no-spots")) == 1
    tab.click(css("a.row-link", text: "A"))
    expect tab.texts(css(".newly-covered")) == why
    expect tab.texts(css("tbody .badge")) == List.filled(10, "First exam")
    tab.back()
    tab.click(css("a.row-link", text: "B"))
    expect tab.count(css(".newly-covered")) == 0

    _ = farm.examine("2026-12-01", ["1 {claw} LH", "41 {claw} LH"])
    for date in ["2026-06-01", "2026-12-01"] {
      tab.visit("/farms/{farm.id}?visits={date}")
      expect tab.count(css(".newly-covered")) == 0
    }
  })
}

// Each of her cases at the visit on that day.
fn cases_of(farm: TestFarm, tag: Str, date: Str) -> List<Text> {
  cow = farm.farmer.send(Server.cow_record.show(farm.id, farm.cow_id(tag)))
  cases = cow.examinations.filter(it => it.date == day(date)).flat_map(it => it.cases)
  cases.map(it => "{it.kind} {it.foot.initials} {it.standing.name}")
}

test "from the next visit on, an added kind's cases are new or lingering" with scenarios {
  play(() => {
    (farm, claw) = corkscrew_farm()
    _ = farm.examine("2026-12-01", ["1 {claw} LH {claw} RH", "11 {claw} LH"])
    expect cases_of(farm, "1", "2026-12-01")
      == ["Corkscrew claw RH new", "Corkscrew claw LH lingering"]
    expect cases_of(farm, "11", "2026-12-01") == ["Corkscrew claw LH new"]
  })
}

test "a correction covers an added kind only while that's marked" with scenarios {
  play(() => {
    (farm, claw) = corkscrew_farm()
    farm.correct("2026-06-01", "2", note: "Trimmed")
    expect cases_of(farm, "2", "2026-10-01") == ["Corkscrew claw LH first_exam"]
    farm.correct("2026-06-01", "3 {claw} RH")
    expect cases_of(farm, "3", "2026-10-01") == ["Corkscrew claw LH new"]
    farm.correct("2026-06-01", "3")
    expect cases_of(farm, "3", "2026-10-01") == ["Corkscrew claw LH first_exam"]
  })
}

test "a retired kind is covered only for a cow who had it last time" with scenarios {
  play(() => {
    farm = new_farm()
    _ = farm.examine("2026-03-01", ["5 thin-sole LH", "6"])
    farm.set_retired("thin-sole", true)
    _ = farm.examine("2026-06-01", ["5", "6"])
    farm.set_retired("thin-sole", false)
    _ = farm.examine("2026-10-01", ["5 thin-sole LH", "6 thin-sole LH"])
    expect cases_of(farm, "5", "2026-10-01") == ["Thin sole LH new"]
    expect cases_of(farm, "6", "2026-10-01") == ["Thin sole LH first_exam"]
  })
}

test "a form that hasn't heard of a new kind doesn't cover it" with scenarios, test_tabs {
  play(() => {
    farm = new_farm()
    tab = farm.open_chute("2026-06-01")
    tab.type("Cow's tag", "1")
    tab.set_network(:offline)
    claw = farm.add_kind("Corkscrew claw", 60)
    expect not tab.is_visible("Corkscrew claw, left hind")
    tab.click("Save as sound")
    tab.set_network(:ok)
    wait(20s)
    _ = farm.examine("2026-10-01", ["1 {claw} LH foot-rot LH"])
    expect cases_of(farm, "1", "2026-10-01") == ["Foot rot LH new", "Corkscrew claw LH first_exam"]
  })
}

// Half of each pen has it, but only A's cows had been looked at for it before.
test "a pen doesn't stand out because nobody had looked at the others' cows" with scenarios {
  play(() => {
    farm = new_farm()
    (a, b) = (farm.add_pen("A"), farm.add_pen("B"))
    for i in 0..20 {
      farm.move("a{i}", a, "2026-01-01")
      farm.move("b{i}", b, "2026-01-01")
      _ = farm.examine("2026-06-01", ["b{i}"])
    }

    claw = farm.add_kind("Corkscrew claw", 60)
    for i in 0..20 {
      found = if i < 10 { " {claw} LH" } else { "" }
      _ = farm.examine("2026-07-01", ["a{i}"])
      _ = farm.examine("2026-10-01", ["a{i}{found}", "b{i}{found}"])
    }

    shown = farm.farmer.send(Server.report.show(farm.id, :latest(1), claw))
    expect shown.pens.map(pen => pen.tally)
      == [Tally { examined: 20, with_new: 10 }, Tally { examined: 20, with_first_exam: 10 }]
    expect shown.comparisons.filter(it => it.stands_out) == []
  })
}

// Until October, the rows have just the fields that the last release saved.
test "an examination from an earlier release covers all four feet, for the kinds of that time" {
  var db = state.empty_state()
  db.kinds.insert("corn", Kind { name: "Corn", look_back: 30, is_retired: true })
  db.farms.insert("willow", Farm { name: "Willow Bank", place: "" })
  db.farmers.insert(("willow", "ann"), Moment.epoch())
  db.add_cow(("willow", "nine"), "9")
  db.visits.insert(("willow", "june"), Visit { date: day("2026-06-01"), advice: "" })
  sound = Examination { findings: [], note: "", recorded_at: Moment.epoch() }
  db.examinations.insert(("willow", "nine", "june"), Private("willow", sound))

  db.kinds.insert("claw", Kind { name: "Corkscrew claw", look_back: 60, is_added_later: true })
  db.visits.insert(("willow", "october"), Visit { date: day("2026-10-01"), advice: "" })
  lame = Examination { ..sound, findings: examination("9 claw LH sole-ulcer LH corn LH").findings }
  db.examinations.insert(("willow", "nine", "october"), Private("willow", lame))

  cow = cow_record.show(backend.fake_user("ann"), db, "willow", "nine")
  expect cow.examinations[1].cases.map(it => "{it.kind} {it.standing.name}")
    == ["Corn new", "Sole ulcer new", "Corkscrew claw first_exam"]
  expect cow.examinations.all(it => it.not_lifted.is_empty())
}

test "only a kind that's added is saved as added later, and an edit doesn't change that"
    with scenarios {
  play(() => {
    farm = new_farm()
    claw = farm.add_kind("Corkscrew claw", 60)
    farm.set_retired("thin-sole", true)
    if each(false, true) { farm.set_retired(claw, true) }
    later = stored_rows("kinds").filter(row => row.value.contains(`"is_added_later":true`))
    expect later.size == 1 and later[0].key.contains(claw)
  })
}

// ## Any run of changes to the form

// The first is on the list from the start, and the second once it's added.
table Ailment | label: Str {
  thin        | "Thin sole"
  claw        | "Corkscrew claw"
}

type Ailments = neither | thin | claw | both

fn Ailments.has(self, ailment: Ailment) -> Bool { self is :both or @name == ailment.name }

type Month = january | february | march | april

// The trimmer puts just these kinds in use, and then examines the cow. If she has been examined in
// that month already, it's a correction.
data Round { in_use: Ailments, month: Month, found: Ailments }

type Rounds = List<Round> where 6 <= it.size <= 10

// What the trimmer saw on the form when they first saved an examination, and what's marked now.
data Sighting { on_form: List<Ailment>, marked: List<Ailment> }

fn date_of(month: Month) -> Text { "2026-0{Int(month) + 1}-01" }

fn examine_on_page(farm: TestFarm, tab: BrowserTab, month: Month, found: Ailments) -> Sighting {
  tab.visit("/farms/{farm.id}/visits/{farm.visit(date_of(month))}")
  tab.type("Cow's tag", "1")
  on_form = Ailment.all.filter(it => tab.is_visible("{it.label}, left hind"))
  marked = on_form.filter(it => found.has(it))
  for ailment in marked { tab.click("{ailment.label}, left hind") }
  tab.click(css(".save"))
  Sighting { on_form, marked }
}

fn expected_cases(seen: Map<Month, Sighting>) -> List<Text> {
  var cases = List<Text>(), previous = Sighting { on_form: [], marked: [] }
  for month in Month.all.filter(it => seen.has(it)) {
    for ailment in seen[month].marked {
      standing = match (previous.marked.has(ailment), previous.on_form.has(ailment)) {
        (true, _) => "lingering"
        (false, true) => "new"
        (false, false) => "first_exam"
      }

      cases.push("{date_of(month)} {ailment.label} {standing}")
    }

    previous = seen[month]
  }

  cases.sorted()
}

test "a case is new just when the trimmer saw its button last time, and left it unmarked" (
  rounds: Rounds,
) with scenarios, test_tabs {
  set_time_limit(2m)
  play(() => {
    farm = new_farm()
    farm.move("1", farm.add_pen("A"), "2026-01-01")
    (tab, cow_id) = (farm.trimmer.open_tab("/"), farm.cow_id("1"))
    var ids = Map<Ailment, Text>(), seen = Map<Month, Sighting>()
    ids[:thin] = "thin-sole"
    for round in rounds {
      Round { in_use, month, found } = round
      if in_use.has(:claw) and not ids.has(:claw) {
        ids[:claw] = farm.add_kind("Corkscrew claw", 0)
      }

      for ailment, id in ids { farm.set_retired(id, not in_use.has(ailment)) }
      if seen.has(month) {
        marked = ids.keys().filter(it => found.has(it))
        farm.correct(date_of(month), "1" + marked.map(it => " {ids[it]} LH").join(""))
        seen[month].marked = marked
      } else {
        seen[month] = examine_on_page(farm, tab, month, found)
      }

      cow = farm.farmer.send(Server.cow_record.show(farm.id, cow_id))
      cases = cow.examinations.flat_map(it => it.cases)
      expect cases.map(it => "{it.date} {it.kind} {it.standing.name}").sorted()
        == expected_cases(seen)
    }
  })
}
