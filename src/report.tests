import calls { Edit }
import test_tabs { css }
import time { Date }
import server/scenarios
import ../share/hooves { Finding }
import ./cases { Glossary }
import ./fixtures { day, new_farm, rows, TestFarm }
import ./kinds { KindDetails }
import ./main { play }
import ./tracing { Ailment, date_of, Days, DiaryDay, history_from, kind_of, model_checks, Pen }
import ./visits { VisitDetails }

// A herd whose figures were worked out by hand. On March 1, an ulcer looks back to December 21, and
// foot rot to February 22.
//
//   Cow  Pens                              November 2   March 1
//   1    Dry, and Fresh from December 22   sound        ulcer (new, Dry)
//   2    Dry, and Fresh from December 21   sound        two ulcers (new, Fresh)
//   3    Dry, and Fresh from December 22   ulcer        ulcer (lingering, Dry), rot (new, Fresh)
//   4    Dry                               sound        sound
//   5    Dry                               -            ulcer (first exam, Dry)
//   6    Fresh from January 1              sound        ulcer (new, no known pen)
//   7    none                              -            sound
//   8    Dry                               sound        -
pub fn worked_example() -> TestFarm {
  farm = new_farm()
  (dry, fresh, _) = (farm.add_pen("Dry"), farm.add_pen("Fresh"), farm.add_pen("Unused"))
  farm.move("1 2 3 4 5 8", dry, "2026-06-01")
  farm.move("2", fresh, "2026-12-21")
  farm.move("1 3", fresh, "2026-12-22")
  farm.move("6", fresh, "2027-01-01")
  _ = farm.examine("2027-03-01", [
    "1 sole-ulcer LH",
    "2 sole-ulcer LH sole-ulcer RH",
    "3 sole-ulcer LH foot-rot LF",
    "4",
    "5 sole-ulcer RH",
    "6 sole-ulcer RH",
    "7",
  ])

  _ = farm.examine("2026-11-02", ["1", "2", "3 sole-ulcer LH", "4", "6", "8"])
  farm
}

fn report_for(farm: TestFarm, period: Period, kind_id: Text?) -> Report {
  farm.farmer.send(Server.report.show(farm.id, period, kind_id))
}

// Each pen's new, lingering and first-exam cows, out of those examined.
fn figures(report: Report) -> List<Text> {
  report.pens.map(pen => {
    Tally { examined, with_new, with_lingering, with_first_exam } = pen.tally
    "{pen.name} {with_new}+{with_lingering}+{with_first_exam}/{examined}"
  })
}

test "each kind of problem goes by its own look-back date" with scenarios {
  play(() => {
    farm = worked_example()
    ulcers = report_for(farm, :latest(1), "sole-ulcer")
    expect figures(ulcers) == ["Fresh 1+0+0/1", "Dry 1+1+1/4"]
    expect ulcers.unplaced == Tally { examined: 2, with_new: 1 }
    expect ulcers.unplaced_cows.map(cow => "{cow.tag} {cow.needed_from} {cow.cases.size}")
      == ["6 2026-12-21 1", "7 2026-12-21 0"]

    rot = report_for(farm, :latest(1), "foot-rot")
    expect figures(rot) == ["Fresh 1+0+0/4", "Dry 0+0+0/2"]
    expect rot.unplaced_cows.map(cow => cow.tag) == ["7"]

    expect figures(report_for(farm, :latest(1), none)) == ["Fresh 2+0+0/4", "Dry 1+1+1/4"]
  })
}

test "a report of several visits counts a cow once in each pen" with scenarios {
  play(() => {
    farm = worked_example()
    both = report_for(farm, :all, "sole-ulcer")
    expect figures(both) == ["Fresh 1+0+0/1", "Dry 1+1+2/6"]
    expect both.whole_herd.examined == 8
      and both.whole_herd.with_new == 3
      and both.first_timers == 8
    expect figures(report_for(farm, :on(day("2026-11-02")), "sole-ulcer")) == ["Dry 0+0+1/5"]
    expect figures(report_for(farm, :on(day("2026-11-03")), none)).is_empty()
  })
}

test "a cow with no known pen is listed with her earliest gap, and just the cases in it"
    with scenarios {
  play(() => {
    farm = worked_example()
    farm.move("9", farm.add_pen("Bought in"), "2027-02-01")
    _ = farm.examine("2027-03-01", ["9 foot-rot LF sole-ulcer LH"])
    unplaced = report_for(farm, :latest(1), none).unplaced_cows
    expect unplaced.map(
      cow => "{cow.tag} {cow.needed_from} {cow.cases.map(it => it.kind).join("")}"
    ) == ["6 2026-12-21 Sole ulcer", "9 2026-12-21 Sole ulcer", "7 2026-12-21 "]
  })
}

test "a new period, or a move that's entered late, changes the report" with scenarios {
  play(() => {
    farm = worked_example()
    was = KindDetails { name: "Sole ulcer", look_back: 70 }
    change = Edit.of(was, KindDetails { ..was, look_back: 69 })
    _ = farm.trimmer.send(Server.kinds.update("sole-ulcer", change))
    expect figures(report_for(farm, :latest(1), "sole-ulcer")) == ["Fresh 2+1+0/3", "Dry 0+0+1/2"]

    farm.move("6 7", farm.add_pen("Heifers"), "2026-12-01")
    report = report_for(farm, :latest(1), "sole-ulcer")
    expect figures(report) == ["Heifers 1+0+0/2", "Fresh 2+1+0/3", "Dry 0+0+1/2"]
    expect report.unplaced_cows.is_empty()
  })
}

test "a visit with no cows yet isn't the latest, and a retired kind stays where it was found"
    with scenarios {
  play(() => {
    farm = worked_example()
    farm.set_retired("foot-rot", true)
    _ = farm.visit("2027-02-01")
    choices = report_for(farm, :latest(2), none).choices
    expect choices.covered_days == [day("2026-11-02"), day("2027-03-01")]
    expect choices.kinds.any(kind => kind.id == "foot-rot")
    november = report_for(farm, :on(day("2026-11-02")), none).choices
    expect not november.kinds.any(kind => kind.id == "foot-rot")
  })
}

// ## The headline

type Yard = a | b | c

// Where some cows lived before each of four visits, if they were examined at it.
type Rounds = List<Yard?> where it.size == 4
type Groups = List<Rounds> where it.size <= 6

// Each group has 40 cows. At each visit a different quarter of them has foot rot.
fn evenly_lame_herd(groups: Groups, days: [Date]) -> List<History> {
  var herd = List<History>()
  for rounds in groups {
    for number in 0..40 {
      var cow = History { cow_id: "{herd.size}", tag: "" }
      for turn, date in days {
        pen = rounds[turn] else continue
        cow.moves.push(history.Move { date, pen_id: pen.name })
        var examination = history.Examination { date, findings: [], offered: ["rot"] }
        if number % 4 == turn {
          examination.findings.push(Finding { kind_id: "rot", foot: :left_hind })
        }

        cow.examinations.push(examination)
      }

      herd.push(cow)
    }
  }

  herd
}

test "where every pen is as bad as the next, none stands out or has any extra" (groups: Groups) {
  visit_days = ["2026-10-01", "2026-11-01", "2026-12-01", "2027-01-01"].map(text => day(text))
  days = each(Period.latest(1), Period.latest(3), Period.all).pick(visit_days)
  rot = KindChoice { id: "rot", name: "Rot", look_back: 0 }
  gathered = Survey {
    herd: evenly_lame_herd(groups, visit_days),
    glossary: Glossary {
      kinds: Map(),
      pens: Map.of(Yard.all, it => (Text(it.name), Text(it.name))),
    },
    choices: Choices { visit_days, covered_days: days, kinds: [copy rot], kind: none },
  }

  comparisons = compare_pens(gathered, rot)
  expect comparisons.filter(it => it.stands_out) == []
  pens = rank_pens(gathered, gathered.traces(gathered.scope()), comparisons)
  expect pens.filter_map(pen => pen.outcome).filter(it => it.extra != 0) == []
}

test "a farm's expected cases are those that a diary of each day gives, and add up to those found" (
  diaries: List<List<DiaryDay>>,
  ulcer_days: Days,
  rot_days: Days,
) {
  periods = [(Ailment.ulcer, ulcer_days), (Ailment.rot, rot_days)]
  kinds = periods.map(((it, look_back)) => kind_of(it, look_back))
  days = date_of(0).through(date_of(300))
  gathered = Survey {
    herd: diaries.map(diary => history_from(diary)),
    glossary: Glossary {
      kinds: Map(),
      pens: Map.of(Pen.all, it => (Text(it.name), Text(it.name))),
    },
    choices: Choices { visit_days: days, covered_days: days, kinds, kind: none },
  }

  comparisons = kinds.flat_map(kind => compare_pens(gathered, kind))
  pens = rank_pens(gathered, gathered.traces(gathered.scope()), comparisons)
  by_kind =
    periods.map(((it, look_back)) => diaries.flat_map(diary => model_checks(diary, it, look_back)))
  expect pens.sum(pen => pen.outcome?.found else 0) == by_kind.sum(all => all.count(it => it.2))

  // These are in parts of a case, so small that every rate is a whole number of them.
  parts = max(1, by_kind[0].size) * max(1, by_kind[1].size)
  var in_all = 0
  for pen in pens {
    exact = by_kind.sum(
      all => all.count(it => it.1.name == pen.id) * all.count(it => it.2) * parts / max(1, all.size)
    )
    in_all += exact
    has_checks = by_kind.any(all => all.any(it => it.1.name == pen.id))
    expect pen.outcome?.expected.units
      == (if has_checks { (20 * exact + parts) / (2 * parts) } else { none })
  }

  expect in_all == parts * pens.sum(pen => pen.outcome?.found else 0)
}

// ## Through the page

test "the screen shows each pen's shares, and the cows with no known pen"
    with scenarios, test_tabs {
  play(() => {
    farm = worked_example()
    tab = farm.farmer.open_tab("/farms/{farm.id}")
    expect tab.texts(css(".covered")) == ["2 visits, Nov 2, 2026 to Mar 1, 2027"]
    expect rows(tab, "Pens") == [
      "Fresh Few cows | 2 | 1.3 | +0.7 | 50% (2) | 0% (0) | 0 | 4",
      "Dry Few cows | 1 | 1.7 | -0.7 | 17% (1) | 17% (1) | 2 | 6",
    ]

    tab.type("Visits to report on", "Latest visit")
    tab.click(css(".problem-buttons button", text: "Sole ulcer"))
    tab.reload()
    expect tab.has_text(css(".back-then"), "10 weeks before")
    expect rows(tab, "Pens") == [
      "Fresh Few cows | 1 | 0.5 | +0.5 | 100% (1) | 0% (0) | 0 | 1",
      "Dry Few cows | 1 | 1.5 | -0.5 | 25% (1) | 25% (1) | 1 | 4",
    ]

    expect tab.texts(css(".whole-herd")) == [
      "Of 7 cows examined in all, 3 had a new problem and 1 a lingering one. 2 had their first exam, when no problem can count as new.",
    ]

    // These are for dermatitis, rot, erosion, bruising, ulcers, thin soles and white line disease.
    expect rows(tab, "New cases") == [
      "Dry | 0% 0/2 | 0% 0/2 | 0% 0/2 | 0% 0/2 | 25% 1/4 | 0% 0/2 | 0% 0/2",
      "Fresh | 0% 0/4 | 25% 1/4 | 0% 0/4 | 0% 0/4 | 100% 1/1 | 0% 0/4 | 0% 0/4",
    ]

    expect tab.count(css(".no-spots")) == 1
    expect tab.has_text(css(".unplaced hgroup"), "2 cows, 1 with a new problem.")
    expect rows(tab, "Cows with no known pen") == [
      "6 | Dec 21, 2026 | New Sole ulcer, right hind no known pen on Dec 21",
      "7 | Dec 21, 2026 | None",
    ]
  })
}

test "the bars are as long as the extra cases, and a pen of few cows comes last"
    with scenarios, test_tabs {
  play(() => {
    farm = new_farm()
    farm.move("1 2 3 4 5 6 7 8 9 10", farm.add_pen("Big"), "2026-06-01")
    farm.move("11 12", farm.add_pen("Small"), "2026-06-01")
    farm.move("13", farm.add_pen("Box"), "2026-06-01")
    _ = farm.examine("2027-01-04", ["1", "2", "3 foot-rot LF", "11", "13"])
    _ = farm.examine("2027-02-01", [
      "1 foot-rot LF", "2 foot-rot LF", "3 foot-rot LF", "11 foot-rot LF",
    ])
    _ = farm.examine("2027-02-01", ["4", "5", "6", "7", "8", "9", "10", "12", "13"])
    tab = farm.farmer.open_tab("/farms/{farm.id}?visits=last-1")

    // Three of the five checks are hits.
    expect rows(tab, "Pens") == [
      "Big | 2 | 1.8 | +0.2 | 20% (2) | 10% (1) | 0 | 10",
      "Small Few cows | 1 | 0.6 | +0.4 | 50% (1) | 0% (0) | 0 | 2",
      "Box Few cows | 0 | 0.6 | -0.6 | 0% (0) | 0% (0) | 0 | 1",
    ]

    for (bar, width) in [
      (":not(.faint) > .more-bar", 20),
      (".faint > .more-bar", 40),
      (".faint > .fewer-bar", 60),
    ] {
      expect tab.attribute(css(bar), "style")?.contains("width: {width}%") == true
    }
  })
}

test "a pen with far more new cases than the others is the headline" with scenarios, test_tabs {
  play(() => {
    farm = new_farm()
    farm.move("1 2 3 4 5 6 7 8 9 10", farm.add_pen("Wet"), "2026-06-01")
    farm.move("11 12 13 14 15 16 17 18 19 20 21 22", farm.add_pen("Sandy"), "2026-06-01")
    for tag in 1..=22 {
      _ = farm.examine("2027-01-04", ["{tag}"])
      _ = farm.examine("2027-02-01", [if 2 <= tag <= 11 { "{tag} foot-rot LH" } else { "{tag}" }])
    }

    tab = farm.farmer.open_tab("/farms/{farm.id}")
    expect tab.texts(css(".hot-spot > *")) == [
      "Foot rot",
      "Wet",
      "9 of 10 (90%) against 1 of 12 (8%) in other pens",
      "Checks that found a new case, in cows who were here 1 week before.",
    ]

    expect tab.texts(css(".stands-out")) == ["90% 9/10"]
  })
}

test "a pen isn't the headline because the others' cows are on their first exam"
    with scenarios, test_tabs {
  play(() => {
    farm = new_farm()
    (cows, heifers) = (farm.add_pen("Cows"), farm.add_pen("Heifers"))
    for i in 0..20 {
      farm.move("c{i}", cows, "2026-06-01")
      farm.move("h{i}", heifers, "2026-06-01")
      _ = farm.examine("2027-01-04", ["c{i}"])
      _ = farm.examine("2027-02-01", [if i < 10 { "c{i} foot-rot LH" } else { "c{i}" }])
      _ = farm.examine("2027-02-01", ["h{i} foot-rot LH"])
    }

    tab = farm.farmer.open_tab("/farms/{farm.id}")
    expect rows(tab, "Pens") == [
      "Cows | 10 | 10.0 | 0.0 | 50% (10) | 0% (0) | 0 | 20",
      "Heifers | Nothing to compare | 0% (0) | 0% (0) | 20 | 20",
    ]
    expect tab.texts(css(".hot-spot, .stands-out")) == []
  })
}

// At each visit a third of the herd is dry, and a third of the cows in each pen have new foot rot.
test "a pen isn't the headline because cows spend longer in it" with scenarios, test_tabs {
  play(() => {
    farm = new_farm()
    (milking, dry) = (farm.add_pen("Milking"), farm.add_pen("Dry"))
    for tag in 0..45 {
      _ = farm.examine("2026-09-20", ["{tag}"])
      for turn, month in ["2026-10", "2026-11", "2026-12"] {
        farm.move("{tag}", if tag / 15 == turn { dry } else { milking }, "{month}-01")
        line = if tag % 3 == turn { "{tag} foot-rot LH" } else { "{tag}" }
        _ = farm.examine("{month}-20", [line])
      }
    }

    tab = farm.farmer.open_tab("/farms/{farm.id}?problem=foot-rot")
    expect rows(tab, "Pens") == [
      "Dry | 15 | 15.0 | 0.0 | 33% (15) | 0% (0) | 0 | 45",
      "Milking | 30 | 30.0 | 0.0 | 67% (30) | 0% (0) | 0 | 45",
    ]
    expect tab.texts(css(".hot-spot, .stands-out")) == []
  })
}

test "a first visit's report says why nothing is new, and has the trimmer's advice"
    with scenarios, test_tabs {
  play(() => {
    farm = worked_example()
    was = VisitDetails { date: day("2026-11-02") }
    change = Edit.of(was, VisitDetails { ..was, advice: "Mend the yard." })
    _ = farm.trimmer.send(Server.visits.update(farm.id, farm.visit("2026-11-02"), change))
    tab = farm.farmer.open_tab("/farms/{farm.id}")
    expect tab.count(css(".advice")) == 0 and not tab.has_text(css(".alert"), "first visit")
    tab.type("Visits to report on", "Nov 2, 2026")
    expect tab.has_text(css(".advice"), "Mend the yard.")
      and tab.has_text(css(".alert"), "first visit")
  })
}

test "a farm with no findings is told how to begin" with scenarios, test_tabs {
  play(() => {
    farm = new_farm()
    _ = farm.visit("2027-02-01")
    expect farm.farmer.open_tab("/farms/{farm.id}").is_visible("Nothing to trace yet")
  })
}
