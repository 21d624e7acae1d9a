// Searching for a cow by her tag as it's printed, on Cows and at a visit.
import test_tabs { BrowserTab, css }
import server/scenarios
import ./fixtures { new_farm }
import ./main { play }

fn search(tab: BrowserTab, text: Str) -> List<Text> {
  tab.type(css("input[type=search]"), text)
  tab.texts(css("tbody a.tag")).sorted()
}

test "a search for 042 finds cow 42, and one for 01 still finds Pen 01" with scenarios, test_tabs {
  play(() => {
    farm = new_farm()
    farm.move("042 5", farm.add_pen("Pen 01"), "2026-01-01")
    visit = farm.examine("2026-06-01", ["042", "5"])
    tab = farm.farmer.open_tab("/")
    for screen in ["visits/{visit}", "cows"] {
      tab.visit("/farms/{farm.id}/{screen}")
      for typed in ["042", "0042", "42"] { expect search(tab, typed) == ["42"] }
    }

    expect search(tab, "01") == ["42", "5"]
  })
}
