// Forms that are left open for days. A scene starts on 2027-03-01.
import test_tabs { BrowserTab, css, wait }
import server/scenarios
import ./fixtures { new_farm }
import ./main { play }

fn open_pen() -> BrowserTab {
  farm = new_farm()
  pen = farm.add_pen("A")
  farm.farmer.open_tab("/farms/{farm.id}/pens/{pen}")
}

// Returns the days of the pen's changes.
fn record_mats(tab: BrowserTab) -> List<Text> {
  tab.type("What changed", "Mats")
  tab.click("Record change")
  tab.texts(css(".change hgroup > p"))
}

test "a change on a screen that was left open is dated today, and can't be later"
    with scenarios, test_tabs {
  is_entered = each(false, true)
  play(() => {
    tab = open_pen()
    wait(48h)
    if is_entered {
      tab.type("Day of the change", "2027-03-05")
      expect record_mats(tab).is_empty() and tab.count(css(".field-error")) == 1
      tab.type("Day of the change", "2027-03-03")
    }

    expect tab.value("Day of the change") == "2027-03-03"
    expect record_mats(tab) == ["Mar 3, 2027"]
  })
}

test "a day that was entered stays, and the next change starts at today" with scenarios, test_tabs {
  (entered, shown) = each(("2027-02-20", "Feb 20, 2027"), ("2027-03-01", "Mar 1, 2027"))
  play(() => {
    tab = open_pen()
    tab.type("Day of the change", "2027-01-01")
    tab.type("Day of the change", entered)
    wait(48h)
    expect record_mats(tab) == [shown]
    wait(24h)
    expect record_mats(tab) == ["Mar 4, 2027", shown]
  })
}
