// Which pen is really worse, going by its checks and not by its share of cows.
import test_tabs { css }
import server/scenarios
import ../share/period { Period, usual_period }
import ./fixtures { new_farm, numbered, rows, TestFarm }
import ./main { play }
import ./pen_report
import ./report

// Each pen's found, expected and extra, in the list's order. Its own screen has to agree.
fn ranking(farm: TestFarm, period: Period, kind_id: Text?) -> List<Text> {
  farm.farmer.send(Server.report.show(farm.id, period, kind_id)).pens.map(pen => {
    own = farm.farmer.send(Server.pen_report.show(farm.id, pen.id, period, kind_id))
    expect own.outcome == pen.outcome
    "{pen.name} {pen.outcome.map(it => "{it.found} {it.expected} {it.extra}") else "-"}"
  })
}

// Before each of three visits, ten other cows spend ten days in Fresh.
fn short_stay_farm() -> TestFarm {
  farm = new_farm()
  (home, fresh, herd) = (farm.add_pen("Home"), farm.add_pen("Fresh"), numbered(1, 60))
  farm.move_all(herd, home)
  for turn, month in ["2026-03", "2026-06", "2026-09"] {
    group = numbered(turn * 10 + 1, turn * 10 + 10)
    farm.move_all(group, fresh, "{month}-20")
    farm.move_all(group, home, "{month}-30")
  }

  farm.examine_all("2026-01-01", herd)
  farm.examine_all("2026-04-01", herd, lame: [("foot-rot", numbered(1, 3) + numbered(31, 39))])
  farm.examine_all("2026-07-01", herd, lame: [
    ("foot-rot", numbered(11, 13)),
    ("sole-ulcer", numbered(41, 52)),
  ])
  farm.examine_all("2026-10-01", herd, lame: [("foot-rot", numbered(21, 23))])
  farm
}

test "a short-stay pen is shown to be the worse one" with scenarios, test_tabs {
  set_time_limit(2m)
  play(() => {
    farm = short_stay_farm()
    expect ranking(farm, usual_period, none) == ["Fresh 9 3.0 6.0", "Home 21 27.0 -6.0"]
    tab = farm.farmer.open_tab("/farms/{farm.id}")
    expect rows(tab, "Pens") == [
      "Fresh | 9 | 3.0 | +6.0 | 30% (9) | 0% (0) | 0 | 30",
      "Home | 21 | 27.0 | -6.0 | 35% (21) | 0% (0) | 0 | 60",
    ]

    expect tab.attribute(css(".fewer-bar"), "style")?.contains("width: 100%") == true
    expect tab.has_text(css(".explained"), "“Extra” is found less expected.")
    expect tab.texts(css(".hot-spot > :not(.muted)"))
      == ["Foot rot", "Fresh", "9 of 30 (30%) against 9 of 150 (6%) in other pens"]

    farm.correct("2026-10-01", "23")
    expect ranking(farm, usual_period, none) == ["Fresh 8 2.8 5.2", "Home 21 26.2 -5.2"]
    tab.reload()
    expect tab.count(css(".hot-spot, .stands-out")) == 0 and tab.count(css(".no-spots")) == 1
  })
}

test "an examination that didn't look for a retired kind isn't a check" with scenarios, test_tabs {
  play(() => {
    farm = new_farm()
    farm.move_all(numbered(1, 20), farm.add_pen("A"))
    farm.move_all(numbered(21, 40), farm.add_pen("B"))
    farm.examine_all("2026-03-01", numbered(1, 40))
    farm.examine_all("2026-06-01", numbered(1, 20), lame: [("thin-sole", numbered(1, 10))])
    farm.set_retired("thin-sole", true)
    farm.examine_all("2026-06-02", numbered(21, 40))
    expect ranking(farm, usual_period, "thin-sole") == ["A 10 10.0 0.0", "B -"]
    tab = farm.farmer.open_tab("/farms/{farm.id}?problem=thin-sole")
    expect tab.count(css(".hot-spot, .stands-out")) == 0 and tab.count(css(".no-spots")) == 1
    tab.click(css("a.row-link", text: "B"))
    expect tab.texts(css(".against-expected > :not(hgroup)")) == ["Nothing to compare"]
  })
}

// Cow 2's ulcer is lingering, 4 and 10 are on their first exam, and 9 has no known pen.
fn small_farm() -> TestFarm {
  farm = new_farm()
  farm.move_all(numbered(1, 4), farm.add_pen("C"))
  farm.move_all(numbered(5, 8), farm.add_pen("B"))
  farm.move_all([10], farm.add_pen("A"))
  farm.examine_all("2026-06-01", [1, 2, 3, 5, 6, 7, 8, 9], lame: [("sole-ulcer", [2])])
  _ = farm.examine("2026-10-01", ["1 sole-ulcer LH sole-ulcer RH"])
  farm.examine_all("2026-10-01", numbered(2, 10), lame: [("sole-ulcer", [2, 4, 9, 10])])
  farm
}

test "a hit is one new case on any feet, in a known pen" with scenarios {
  play(() => {
    farm = small_farm()
    expect ranking(farm, :all, "sole-ulcer") == ["C 1 0.4 0.6", "B 0 0.6 -0.6", "A -"]
    shown = farm.farmer.send(Server.report.show(farm.id, :all, "sole-ulcer"))
    ulcers = shown.comparisons.filter(it => it.kind.id == "sole-ulcer")
    expect ulcers.map(it => "{it.pen} {it.checks.here.hits}/{it.checks.here.total}")
      == ["A 0/0", "B 0/4", "C 1/3"]
    expect shown.unplaced_cows.map(cow => cow.tag) == ["9"]
  })
}

// Pen 10 has 0.83 extra and Pen 9 has 0.82. Tiny has more than either, and Heifers has plenty of
// cows.
test "pens go by extra as shown and then by name, before those with few cows or no checks"
    with scenarios {
  play(() => {
    farm = new_farm()
    farm.move_all(numbered(1, 10), farm.add_pen("Pen 10"))
    farm.move_all(numbered(11, 21), farm.add_pen("Pen 9"))
    farm.move_all(numbered(22, 23), farm.add_pen("Tiny"))
    farm.move_all(numbered(24, 240), farm.add_pen("Big"))
    farm.move_all(numbered(241, 250), farm.add_pen("Heifers"))
    farm.examine_all("2026-06-01", numbered(1, 240))
    farm.examine_all("2026-10-01", numbered(1, 250), lame: [("foot-rot", [1, 11, 22, 23])])
    expect ranking(farm, :all, none)
      == ["Pen 9 1 0.2 0.8", "Pen 10 1 0.2 0.8", "Big 0 3.6 -3.6", "Tiny 2 0.0 2.0", "Heifers -"]
  })
}
