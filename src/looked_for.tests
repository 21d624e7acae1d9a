// A problem is new only if her previous examination looked for it, as kinds come and go.
import test_tabs { BrowserTab, css }
import server/scenarios
import ../share/period { Period }
import ../share/tally { Tally }
import ./cow_record
import ./fixtures { day, new_farm, TestFarm }
import ./main { play }
import ./report
import ./spreadsheet

// Cows 1 to 20 are in A and 21 to 40 in B, and all are sound in June. Corkscrew claw is added next,
// and in October cows 1 to 10 have it. Returns the farm, and that kind's id.
fn corkscrew_farm() -> (TestFarm, Text) {
  farm = new_farm()
  tags = List.filled_by(40, i => "{i + 1}")
  farm.move(tags[..20].join(" "), farm.add_pen("A"), "2026-01-01")
  farm.move(tags[20..].join(" "), farm.add_pen("B"), "2026-01-01")
  _ = farm.examine("2026-06-01", tags.map(tag => tag[..]))
  claw = farm.add_kind("Corkscrew claw", 60)
  for i, tag in tags {
    _ = farm.examine("2026-10-01", [if i < 10 { "{tag} {claw} LH" } else { tag }])
  }

  (farm, claw)
}

test "old cases of a kind that has just been added aren't new, and blame no pen" with scenarios {
  play(() => {
    (farm, claw) = corkscrew_farm()
    visits = each(Period.on(day("2026-10-01")), Period.all)
    shown = farm.farmer.send(Server.report.show(farm.id, visits, claw))
    expect shown.pens.map(pen => (pen.name[..], pen.tally))
      == [("A", Tally { examined: 20, with_first_exam: 10 }), ("B", Tally { examined: 20 })]
    expect shown.comparisons.filter(it => it.stands_out) == []
    expect shown.first_timers == (if visits is :all { 40 } else { 0 })
    expect farm.farmer.send(Server.spreadsheet.findings(farm.id, visits))
      .lines()
      .has("2026-10-01,1,Corkscrew claw,Left hind,First exam,2026-08-02,A,")
  })
}

// ## Any run of changes to the form

// The first is on the list from the start, and the second once it's added.
table Ailment | label: Str {
  thin        | "Thin sole"
  claw        | "Corkscrew claw"
}

type Ailments = neither | thin | claw | both

fn Ailments.has(self, ailment: Ailment) -> Bool { self is :both or @name == ailment.name }

type Month = january | february | march | april

// The trimmer puts just these kinds in use, and then examines the cow. If she has been examined in
// that month already, it's a correction.
data Round { in_use: Ailments, month: Month, found: Ailments }

type Rounds = List<Round> where 6 <= it.size <= 10

// What the trimmer saw on the form when they first saved an examination, and what's marked now.
data Sighting { on_form: List<Ailment>, marked: List<Ailment> }

fn date_of(month: Month) -> Text { "2026-0{Int(month) + 1}-01" }

fn examine_on_page(farm: TestFarm, tab: BrowserTab, month: Month, found: Ailments) -> Sighting {
  tab.visit("/farms/{farm.id}/visits/{farm.visit(date_of(month))}")
  tab.type("Cow's tag", "1")
  on_form = Ailment.all.filter(it => tab.is_visible("{it.label}, left hind"))
  marked = on_form.filter(it => found.has(it))
  for ailment in marked { tab.click("{ailment.label}, left hind") }
  tab.click(css(".save"))
  Sighting { on_form, marked }
}

fn expected_cases(seen: Map<Month, Sighting>) -> List<Text> {
  var cases = List<Text>(), previous = Sighting { on_form: [], marked: [] }
  for month in Month.all.filter(it => seen.has(it)) {
    for ailment in seen[month].marked {
      standing = match (previous.marked.has(ailment), previous.on_form.has(ailment)) {
        (true, _) => "lingering"
        (false, true) => "new"
        (false, false) => "first_exam"
      }

      cases.push("{date_of(month)} {ailment.label} {standing}")
    }

    previous = seen[month]
  }

  cases.sorted()
}

test "a case is new just when the trimmer saw its button last time, and left it unmarked" (
  rounds: Rounds,
) with scenarios, test_tabs {
  set_time_limit(2m)
  play(() => {
    farm = new_farm()
    farm.move("1", farm.add_pen("A"), "2026-01-01")
    (tab, cow_id) = (farm.trimmer.open_tab("/"), farm.cow_id("1"))
    var ids = Map<Ailment, Text>(), seen = Map<Month, Sighting>()
    ids[:thin] = "thin-sole"
    for round in rounds {
      Round { in_use, month, found } = round
      if in_use.has(:claw) and not ids.has(:claw) {
        ids[:claw] = farm.add_kind("Corkscrew claw", 0)
      }

      for ailment, id in ids { farm.set_retired(id, not in_use.has(ailment)) }
      if seen.has(month) {
        marked = ids.keys().filter(it => found.has(it))
        farm.correct(date_of(month), "1" + marked.map(it => " {ids[it]} LH").join(""))
        seen[month].marked = marked
      } else {
        seen[month] = examine_on_page(farm, tab, month, found)
      }

      cow = farm.farmer.send(Server.cow_record.show(farm.id, cow_id))
      cases = cow.examinations.flat_map(it => it.cases)
      expect cases.map(it => "{it.date} {it.kind} {it.standing.name}").sorted()
        == expected_cases(seen)
    }
  })
}
