// Follows the example in README.md, so change the two together.
import test_tabs { css }
import server/scenarios
import ./account { signed_in }
import ./fixtures { rows }
import ./main { play }

test "the README's example traces an ulcer to the pen that she has since left"
    with scenarios, test_tabs {
  play(() => {
    tab = signed_in("admin").open_tab("/")
    tab.click("Add a farm")
    tab.type("Farm name", "Willow Bank")
    tab.click("Add farm")
    for pen in ["Yard", "Straw"] {
      tab.type("New pen", pen)
      tab.click("Add pen")
    }

    tab.click("Moves")
    for (pen, date) in [("Yard", "2026-01-01"), ("Straw", "2026-09-01")] {
      tab.click("Move cows")
      tab.type(css("#moved-cows"), "7")
      tab.type("To pen", pen)
      tab.type("Day of the move", date)
      tab.click("Save move")
    }

    for (date, has_ulcer) in [("2026-06-01", false), ("2026-10-01", true)] {
      tab.click(css("nav a", text: "Visits"))
      tab.click("Start a visit")
      tab.type("Day of the visit", date)
      tab.click("Start")
      tab.type("Cow's tag", "7")
      if has_ulcer { tab.click("Sole ulcer, left hind") }
      tab.click(if has_ulcer { "Save 1 problem" } else { "Save as sound" })
    }

    tab.click("Report")
    tab.click(css(".problem-buttons button", text: "Sole ulcer"))
    expect rows(tab, "Pens") == ["Yard Few cows | 1 | 1.0 | 0.0 | 100% (1) | 0% (0) | 0 | 1"]
    tab.click(css("a.row-link", text: "Yard"))
    expect rows(tab, "Cases") == ["7 | New | Sole ulcer | Left hind | Oct 1, 2026 | Jul 23, 2026"]
  })
}
