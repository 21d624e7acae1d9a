import test_tabs { css }
import server/scenarios
import ./fixtures { new_farm, rows, TestFarm }
import ./main { play }
import ./report { worked_example }

test "a pen's screen has its share at each visit, and the cases that point to it"
    with scenarios, test_tabs {
  play(() => {
    farm = worked_example()
    _ = farm.examine("2026-12-07", ["4", "8 sole-ulcer RH"])
    tab = farm.farmer.open_tab("/farms/{farm.id}?visits=last-1&problem=sole-ulcer")
    tab.click(css("table[aria-label=Pens] a", text: "Dry"))
    expect tab.texts(css(".stats dd:first-of-type")) == ["4", "25%", "25%", "1", "1.5", "-0.5"]
    expect tab.texts(css(".trend .sr-only")) == [
      "Dec 7, 2026: 1 of 2 cows here, and 0 of 0 in other pens",
      "Mar 1, 2027: 1 of 4 cows here, and 1 of 1 in other pens",
    ]

    for (bar, height) in [(".here", 25), (".elsewhere", 100)] {
      style = tab.attribute(css(".trend li:last-child {bar}"), "style")
      expect style?.contains("height: {height}%") == true
    }

    expect rows(tab, "Cases") == [
      "1 | New | Sole ulcer | Left hind | Mar 1, 2027 | Dec 21, 2026",
      "3 | Lingering | Sole ulcer | Left hind | Mar 1, 2027 | Dec 21, 2026",
      "5 | First exam | Sole ulcer | Right hind | Mar 1, 2027 | Dec 21, 2026",
    ]

    tab.type("Visits to report on", "All visits")
    expect tab.texts(css(".stats dd:first-of-type")) == ["6", "33%", "17%", "2", "2.5", "-0.5"]
    tab.click("Foot rot")
    expect tab.is_visible("No case points to this pen.")
  })
}

test "a trend keeps the cases of a retired kind, whichever visits are chosen" with scenarios {
  play(() => {
    farm = new_farm()
    dry = farm.add_pen("Dry")
    farm.move("1 2", dry, "2026-01-01")
    _ = farm.examine("2026-10-01", ["1", "2"])
    _ = farm.examine("2026-12-01", ["1 sole-ulcer LH", "2"])
    _ = farm.examine("2027-02-01", ["1", "2"])
    farm.set_retired("sole-ulcer", true)

    for period in [Period.all, Period.latest(1)] {
      trend = farm.farmer.send(Server.pen_report.show(farm.id, dry, period, none)).trend
      expect trend.map(it => "{it.tally.with_new}/{it.tally.examined}") == ["1/2", "0/2"]
    }
  })
}

// Cow 7 is in A from 2026 on. Returns the farm and that pen.
pub fn one_cow_farm() -> (TestFarm, Text) {
  farm = new_farm()
  pen = farm.add_pen("A")
  farm.move("7", pen, "2026-01-01")
  (farm, pen)
}

test "an address that makes no sense gives the usual report, and a day with no visit an empty one"
    with scenarios, test_tabs {
  play(() => {
    (farm, pen) = one_cow_farm()
    _ = farm.examine("2026-06-01", ["7"])
    _ = farm.examine("2026-10-01", ["7 sole-ulcer LH"])
    tab = farm.farmer.open_tab("/farms/{farm.id}?visits=last-0&problem=nonsense")
    expect tab.texts(css(".covered")) == ["2 visits, Jun 1, 2026 to Oct 1, 2026"]
    expect tab.texts(css(".problem-buttons [aria-pressed=true]")) == ["Any problem"]
    expect rows(tab, "Pens") == ["A Few cows | 1 | 1.0 | 0.0 | 100% (1) | 0% (0) | 0 | 1"]

    tab.visit("/farms/{farm.id}?visits=2026-05-05")
    expect tab.texts(css(".covered")) == ["No visit on that day"]
    expect tab.has_text(css("main"), "No examined cow had a known pen back then.")
    tab.visit("/farms/{farm.id}/pens/{pen}?visits=2026-05-05")
    expect tab.is_visible("Nothing to compare")
    expect tab.texts(css(".trend .sr-only"))
      == ["Oct 1, 2026: 1 of 1 cows here, and 0 of 0 in other pens"]
  })
}

test "a retired kind that the chosen visit didn't find has no button, but is in the trend and changes"
    with scenarios, test_tabs {
  play(() => {
    (farm, pen) = one_cow_farm()
    _ = farm.examine("2026-03-01", ["7"])
    _ = farm.examine("2026-06-01", ["7 foot-rot LH"])
    _ = farm.examine("2026-10-01", ["7 sole-ulcer LH"])
    farm.set_retired("foot-rot", true)
    _ = farm.record_change(pen, "2026-07-01", "Mats")
    tab = farm.farmer.open_tab("/farms/{farm.id}/pens/{pen}?visits=last-1&problem=foot-rot")
    expect tab.texts(css(".problem-buttons [aria-pressed=true]")) == ["Any problem"]
    expect not tab.texts(css(".problem-buttons button")).has("Foot rot")
    expect rows(tab, "Cases") == ["7 | New | Sole ulcer | Left hind | Oct 1, 2026 | Jul 23, 2026"]
    expect tab.texts(css(".trend .sr-only")) == [
      "Jun 1, 2026: 1 of 1 cows here, and 0 of 0 in other pens",
      "Oct 1, 2026: 1 of 1 cows here, and 0 of 0 in other pens",
    ]

    expect rows(tab, "Around Jul 1, 2026") == [
      "Foot rot | Too few cows | 1 of 1 | 0 of 1 | No checks | No checks",
      "Sole ulcer | Too few cows | 0 of 1 | 1 of 1 | No checks | No checks",
    ]
  })
}
