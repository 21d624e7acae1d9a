// Which pen is really worse, going by its checks and not by its share of cows.
import test_tabs { css }
import server/scenarios
import ./fixtures { new_farm, numbered, TestFarm }
import ./main { play }

// Before each of three visits, ten other cows spend ten days in Fresh.
fn short_stay_farm() -> TestFarm {
  farm = new_farm()
  (home, fresh, herd) = (farm.add_pen("Home"), farm.add_pen("Fresh"), numbered(1, 60))
  farm.move_all(herd, home)
  for turn, month in ["2026-03", "2026-06", "2026-09"] {
    group = numbered(turn * 10 + 1, turn * 10 + 10)
    farm.move_all(group, fresh, "{month}-20")
    farm.move_all(group, home, "{month}-30")
  }

  farm.examine_all("2026-01-01", herd)
  farm.examine_all("2026-04-01", herd, lame: [("foot-rot", numbered(1, 3) + numbered(31, 39))])
  farm.examine_all("2026-07-01", herd, lame: [
    ("foot-rot", numbered(11, 13)),
    ("sole-ulcer", numbered(41, 52)),
  ])
  farm.examine_all("2026-10-01", herd, lame: [("foot-rot", numbered(21, 23))])
  farm
}

test "a short-stay pen is shown to be the worse one" with scenarios, test_tabs {
  set_time_limit(2m)
  play(() => {
    farm = short_stay_farm()
    tab = farm.farmer.open_tab("/farms/{farm.id}")
    expect tab.texts(css(".hot-spot > :not(.muted)"))
      == ["Foot rot", "Fresh", "9 of 30 against 9 of 150 in other pens"]

    farm.correct("2026-10-01", "23")
    tab.reload()
    expect tab.count(css(".hot-spot, .stands-out")) == 0 and tab.count(css(".no-spots")) == 1
  })
}

test "an examination that didn't look for a retired kind isn't a check" with scenarios, test_tabs {
  play(() => {
    farm = new_farm()
    farm.move_all(numbered(1, 20), farm.add_pen("A"))
    farm.move_all(numbered(21, 40), farm.add_pen("B"))
    farm.examine_all("2026-03-01", numbered(1, 40))
    farm.examine_all("2026-06-01", numbered(1, 20), lame: [("thin-sole", numbered(1, 10))])
    farm.set_retired("thin-sole", true)
    farm.examine_all("2026-06-02", numbered(21, 40))
    tab = farm.farmer.open_tab("/farms/{farm.id}?problem=thin-sole")
    expect tab.count(css(".hot-spot, .stands-out")) == 0 and tab.count(css(".no-spots")) == 1
  })
}
