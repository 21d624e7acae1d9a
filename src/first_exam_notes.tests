import test_tabs { css }
import server/scenarios
import ./fixtures { rows }
import ./main { play }
import ./pen_report { one_cow_farm }

test "the report's notes are about every kind, and a pen's about just the cases that it lists"
    with scenarios, test_tabs {
  play(() => {
    (farm, pen) = one_cow_farm()
    _ = farm.examine("2026-03-01", ["7 not-lifted LF"])
    corn = farm.add_kind("Corn", 30)
    _ = farm.examine("2026-06-01", ["7 {corn} LF foot-rot LH"])
    notes = css(".newly-covered, .newly-lifted")
    tab = farm.farmer.open_tab("/farms/{farm.id}?visits=last-1&problem=foot-rot")
    both = tab.texts(notes)
    expect both.size == 2
      and both[0].contains("look for Corn.")
      and both[1].contains("wasn't lifted")

    tab.visit("/farms/{farm.id}/pens/{pen}?visits=last-1&problem=foot-rot")
    expect tab.count(notes) == 0
    expect rows(tab, "Cases") == ["7 | New | Foot rot | Left hind | Jun 1, 2026 | May 25, 2026"]
    tab.click("Corn")
    expect tab.texts(notes) == both
    expect rows(tab, "Cases") == ["7 | First exam | Corn | Left front | Jun 1, 2026 | May 2, 2026"]
  })
}
