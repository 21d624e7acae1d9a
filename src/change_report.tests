import calls { Edit, Seen }
import test_tabs { css }
import server/scenarios { kill, start }
import ../share/checks { Checks }
import ../share/period { Period }
import ./fixtures { day, new_farm, numbered, rows, TestFarm }
import ./kinds { KindDetails }
import ./main { play }
import ./pen_report
import ./report
import ./spreadsheet
import ./state { ChangeText }
import ./tracing {
  Ailment, date_of, Days, DiaryDay, history_from, kind_of, model_checks, model_contrast, Pen, Scope,
}

// An ulcer that's found on June 30 looks back to April 21, and one on October 1 to July 23.
// Returns the farm and its two pens.
fn ulcer_farm() -> (TestFarm, Text, Text) {
  farm = new_farm()
  (a, b, herd) = (farm.add_pen("A"), farm.add_pen("B"), numbered(1, 60))
  farm.move_all(numbered(1, 30), a)
  farm.move_all(numbered(31, 60), b)
  farm.examine_all("2026-01-01", herd)
  farm.examine_all("2026-06-30", herd, lame: [("sole-ulcer", numbered(1, 12) + numbered(31, 33))])
  farm.examine_all("2026-10-01", herd, lame: [("sole-ulcer", [13, 34, 35, 36])])
  (farm, a, b)
}

fn in_words(before: Checks, after: Checks) -> Text {
  "{before.hits}/{before.total} {after.hits}/{after.total}"
}

// A line for each row of each of the pen's changes, with the other pens' figures in brackets.
fn shown(
  farm: TestFarm,
  pen: Text,
  kind_id: Text? = "sole-ulcer",
  period: Period = :all,
) -> List<Text> {
  changes = farm.farmer.send(Server.pen_report.show(farm.id, pen, period, kind_id)).changes
  changes.flat_map(change => change.effects.map(it => {
    (here, others) =
      (in_words(it.before.here, it.after.here), in_words(it.before.others, it.after.others))
    from = it.counts_from.map(date => " from {date}") else ""
    "{change.details.text}, {it.kind.id}: {here} ({others}) {it.verdict.label}{from}"
  }))
}

const mats_helped = "New mats, sole-ulcer: 12/30 1/30 (3/30 3/30) Fewer cases"

test "a change is judged by the checks that look back to each side of it" with scenarios {
  set_time_limit(2m)
  play(() => {
    (farm, a, b) = ulcer_farm()
    (reading, sheet) =
      (Server.report.show(farm.id, :all, none), Server.spreadsheet.findings(farm.id, :all))
    unchanged = (farm.farmer.send(reading), farm.farmer.send(sheet))
    mats = farm.record_change(a, "2026-04-22", "New mats")
    for period in [Period.all, Period.latest(1)] {
      expect shown(farm, a, period: period) == [mats_helped]
      expect shown(farm, a, kind_id: none, period: period) == [mats_helped]
    }

    expect shown(farm, a, kind_id: "foot-rot")
      == ["New mats, foot-rot: 0/0 0/60 (0/0 0/60) Too few cows"]
    _ = farm.record_change(b, "2026-04-22", "New mats")
    expect shown(farm, b) == ["New mats, sole-ulcer: 3/30 3/30 (12/30 1/30) Could be chance"]
    expect (farm.farmer.send(reading), farm.farmer.send(sheet)) == unchanged

    was = ChangeDetails { date: day("2026-04-22"), text: "New mats" }
    correction = Edit.of(was, ChangeDetails { ..was, date: day("2026-04-21") })
    _ = farm.farmer.send(Server.pen_changes.correct(farm.id, a, mats, correction))
    expect shown(farm, a) == ["New mats, sole-ulcer: 0/0 13/60 (0/0 6/60) Too few cows"]
    expect (farm.farmer.send(reading), farm.farmer.send(sheet)) == unchanged
  })
}

test "a change's sides end at its neighbors, and follow the look-back period" with scenarios {
  set_time_limit(2m)
  play(() => {
    (farm, a, _) = ulcer_farm()
    _ = farm.record_change(a, "2026-04-22", "New mats")
    sand = farm.record_change(a, "2026-08-01", "Sand beds")
    expect shown(farm, a)
      == ["Sand beds, sole-ulcer: 1/30 0/0 (3/30 0/0) Too few cows from 2026-10-10", mats_helped]

    was = KindDetails { name: "Sole ulcer", look_back: 70 }
    shorter = Edit.of(was, KindDetails { ..was, look_back: 61 })
    _ = farm.trimmer.send(Server.kinds.update("sole-ulcer", shorter))
    expect shown(farm, a) == [
      "Sand beds, sole-ulcer: 12/30 1/30 (3/30 3/30) Fewer cases",
      "New mats, sole-ulcer: 0/0 12/30 (0/0 3/30) Too few cows",
    ]

    seen = Seen.of(ChangeDetails { date: day("2026-08-01"), text: "Sand beds" })
    farm.farmer.send(Server.pen_changes.remove(farm.id, a, sand, seen))
    mats_alone: List<Text> = ["New mats, sole-ulcer: 0/0 13/60 (0/0 6/60) Too few cows"]
    expect shown(farm, a) == mats_alone
    kill()
    start([])
    expect shown(farm, a) == mats_alone
  })
}

test "a change keeps its row for a retired kind, whichever visits are chosen" with scenarios {
  play(() => {
    farm = new_farm()
    (pen, herd) = (farm.add_pen("A"), numbered(1, 10))
    farm.move_all(herd, pen)
    for date in ["2026-01-01", "2026-03-01"] { farm.examine_all(date, herd) }
    farm.examine_all("2026-06-01", herd, lame: [("thin-sole", numbered(1, 7)), ("foot-rot", [1])])
    farm.set_retired("thin-sole", true)
    farm.examine_all("2026-10-01", numbered(8, 10))
    _ = farm.record_change(pen, "2026-04-01", "Grooves")
    expect shown(farm, pen, kind_id: none, period: each(Period.all, Period.latest(1))) == [
      "Grooves, thin-sole: 0/10 7/10 (0/0 0/0) More cases",
      "Grooves, foot-rot: 0/10 1/13 (0/0 0/0) Could be chance",
    ]
  })
}

test "“Fewer cases” and “More cases” come first, and otherwise the kinds keep their order"
    with scenarios {
  play(() => {
    farm = new_farm()
    (pen, herd, most) = (farm.add_pen("A"), numbered(1, 10), numbered(1, 8))
    farm.move_all(herd, pen)
    farm.examine_all("2026-01-01", herd)
    farm.examine_all("2026-03-01", herd, lame: [
      ("digital-dermatitis", [1]),
      ("heel-erosion", [1]),
      ("sole-ulcer", copy most),
      ("thin-sole", [1]),
    ])
    farm.set_retired("heel-erosion", true)
    farm.examine_all("2026-10-01", herd, lame: [("foot-rot", copy most), ("white-line", copy most)])
    _ = farm.record_change(pen, "2026-04-01", "Grooves")
    expect shown(farm, pen, kind_id: none) == [
      "Grooves, foot-rot: 0/10 8/10 (0/0 0/0) More cases",
      "Grooves, sole-ulcer: 8/10 0/10 (0/0 0/0) Fewer cases",
      "Grooves, white-line: 0/10 8/10 (0/0 0/0) More cases",
      "Grooves, digital-dermatitis: 1/10 0/10 (0/0 0/0) Could be chance",
      "Grooves, heel-erosion: 1/10 0/1 (0/0 0/0) Too few cows",
      "Grooves, thin-sole: 1/10 0/10 (0/0 0/0) Could be chance",
    ]
  })
}

// ## Through the page

test "a pen's screen shows each change's figures, and when the latest begins to count"
    with scenarios, test_tabs {
  set_time_limit(2m)
  play(() => {
    (farm, a, _) = ulcer_farm()
    _ = farm.record_change(a, "2026-04-22", "New mats")
    _ = farm.record_change(a, "2026-08-01", "Sand beds")
    tab = farm.farmer.open_tab("/farms/{farm.id}/pens/{a}")
    for problem in ["Sole ulcer", "Any problem"] {
      tab.click(css(".problem-buttons button", text: problem))
      expect rows(tab, "Around Apr 22, 2026")
        == ["Sole ulcer | Fewer cases | 12 of 30 | 1 of 30 | 3 of 30 | 3 of 30"]
      expect rows(tab, "Around Aug 1, 2026") == [
        "Sole ulcer | Too few cows | 1 of 30 | No checks Examinations count from Oct 10, 2026 | 3 of 30 | No checks",
      ]
    }

    // Checks for foot rot look back to September 24, so they're after the first of these alone.
    nothing = "No new case points to this pen on either side of it."
    _ = farm.record_change(a, "2026-09-24", "Fans")
    tab.reload()
    expect tab.texts(css(".no-effects")) == [nothing]
    _ = farm.record_change(a, "2026-09-25", "Foot bath")
    for (is_retired, from) in [(false, "Oct 2, 2026"), (true, "Oct 16, 2026")] {
      farm.set_retired("foot-rot", is_retired)
      tab.reload()
      expect tab.texts(css(".no-effects"))
        == ["{nothing} Examinations count from {from} at the earliest.", nothing]
    }
  })
}

test "on a phone, the ranking and a change's figures can be read without scrolling sideways"
    with scenarios, test_tabs {
  set_time_limit(2m)
  play(() => {
    (farm, a, _) = ulcer_farm()
    _ = farm.record_change(a, "2026-04-22", "New mats")
    _ = farm.record_change(a, "2026-08-01", ChangeText("W".repeat(200)))
    tab = farm.farmer.open_tab("/farms/{farm.id}?visits=2026-06-30&problem=sole-ulcer")
    tab.resize(each(390, 1_200), 800)
    expect not tab.overflows_horizontally(css("html, .hot-spots, .pen-ranking, .pen-ranking td"))
    tab.click(css("a.row-link", text: "A"))
    expect tab.count(css(".change .data-table")) == 2
    expect not tab.overflows_horizontally(
      css("html, .stats, .change, .change :is(.data-table, td)")
    )
  })
}

// ## Against a diary of each day

test "a check is After the last change on or before its look-back date, and Before the next" (
  diaries: List<List<DiaryDay>>,
  ailment: Ailment,
  look_back: Days,
  changed_on: List<Days>,
  pen: Pen,
) {
  kind = kind_of(ailment, look_back)
  scope = Scope { days: date_of(0).through(date_of(300)), kinds: [copy kind] }
  herd = diaries.map(diary => tracing.traces(history_from(diary), scope))
  modeled = diaries.map(diary => model_checks(diary, ailment, look_back))
  in_order = Set.of(changed_on).keys().sorted()
  for earlier, today in in_order {
    found = effect(herd, pen.name, kind, date_of(today), changed_on.map(it => date_of(it)))
    for (side, changes_made) in [(found.before, earlier), (found.after, earlier + 1)] {
      on_side =
        modeled.map(cow => cow.filter(it => in_order.count(made => made <= it.0) == changes_made))
      expect side == model_contrast(on_side, pen)
    }
  }
}
