import test_tabs { BrowserTab, css }
import server/scenarios
import ./fixtures { new_farm }
import ./main { play }

fn is_placed(tab: BrowserTab, selector: Str, left: Str, width: Str) -> Bool {
  style = tab.attribute(css(selector), "style") else ""
  style.contains("left: {left}%") and style.contains("width: {width}%")
}

test "a cow's screen draws each problem back to its pen" with scenarios, test_tabs {
  play(() => {
    // That's 100 days, up to and including today.
    willow = new_farm()
    willow.move("1", willow.add_pen("Dry"), "2026-11-22")
    willow.move("1", willow.add_pen("Fresh"), "2027-01-01")
    _ = willow.examine("2027-02-20", ["1 sole-ulcer LH"])
    _ = willow.examine("2026-12-01", ["1"])

    tab = willow.farmer.open_tab("/farms/{willow.id}/cows")
    tab.click(css("a.tag"))
    expect tab.texts(css(".whereabouts")) == ["In Fresh since Jan 1, 2027"]
    expect tab.texts(css(".examinations .day")) == ["Feb 20, 2027", "Dec 1, 2026"]
    expect tab.texts(css(".case small")) == ["in Dry on Dec 12"]
    expect tab.texts(css(".stay")) == ["Dry", "Fresh"]
    expect is_placed(tab, "[title=Dry]", "0", "40") and is_placed(tab, "[title=Fresh]", "40", "60")
    expect is_placed(tab, ".is-new .reach", "20", "70")
  })
}

test "the farmer undoes one cow's moves from her screen" with scenarios, test_tabs {
  play(() => {
    willow = new_farm()
    willow.move("1 2", willow.add_pen("Dry"), "2027-01-01")
    _ = willow.add_pen("Fresh")
    tab = willow.farmer.open_tab("/farms/{willow.id}/cows/{willow.cow_id("1")}")
    tab.click("Move her")
    tab.type("To pen", "Fresh")
    tab.click("Save move")
    expect tab.texts(css(".whereabouts")) == ["In Fresh since Mar 1, 2027"]
    for move in ["Dry on Jan 1, 2027", "Fresh on Mar 1, 2027"] {
      tab.click("Undo the move to {move}")
      tab.click("Undo move")
    }

    expect tab.texts(css("a.tag")) == ["2"]
  })
}
