// Ticking cows on Cows, and moving them.
import test_tabs { BrowserTab, css }
import server/scenarios
import ./cows
import ./fixtures { new_farm, TestFarm }
import ./main { play }

// Each cow, and the pen that she's in now.
fn whereabouts(farm: TestFarm) -> List<Text> {
  farm.farmer.send(Server.cows.list(farm.id)).map(cow => "{cow.tag} {cow.pen else "nowhere"}")
}

fn open_cows() -> (TestFarm, BrowserTab) {
  farm = new_farm()
  farm.move("41 52 63 74", farm.add_pen("A"), "2026-01-01")
  _ = farm.add_pen("B")
  tab = farm.farmer.open_tab("/farms/{farm.id}/cows")
  (farm, tab)
}

fn save_to(tab: BrowserTab, pen: Str) {
  tab.type("To pen", pen)
  tab.click("Save move")
}

test "cows who are searched for and ticked in turn are all counted" with scenarios, test_tabs {
  play(() => {
    (farm, tab) = open_cows()
    for tag in ["41", "52", "63"] {
      tab.type("Search", tag)
      tab.click("Select {tag}")
    }

    expect tab.is_visible("Move 3 cows")
    tab.type("Search", "")
    expect tab.is_visible("Move 3 cows")
    tab.click("Select 52")
    tab.click("Move 2 cows")
    save_to(tab, "B")
    expect whereabouts(farm) == ["41 B", "52 A", "63 B", "74 A"]
    expect tab.is_visible("Move cows") and not tab.is_checked("Select 41")
  })
}

test "a list of ticked cows outlasts a reload before a pen is chosen, until it's saved"
    with scenarios, test_tabs {
  play(() => {
    (farm, tab) = open_cows()
    for tag in ["41", "63"] { tab.click("Select {tag}") }
    tab.click("Move 2 cows")
    tab.reload()
    tab.click("Move cows")
    expect tab.has_text(css("dialog"), "41, 63")
    tab.click("Continue here")
    save_to(tab, "B")
    expect whereabouts(farm) == ["41 B", "52 A", "63 B", "74 A"]
    tab.click("Move cows")
    expect not tab.has_text(css("dialog"), "41")
  })
}
