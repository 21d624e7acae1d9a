// Ticking cows in the table on Cows.
import test_tabs { BrowserTab, css, role }
import server/scenarios
import ./cows
import ./fixtures { day, new_farm, numbered }
import ./main { play }
import ./move_form { open_cows, save_to }

test "cows who are searched for and ticked in turn are all counted" with scenarios, test_tabs {
  play(() => {
    (farm, tab) = open_cows()
    for tag in ["41", "52", "63"] {
      tab.type("Search", tag)
      tab.click("Select {tag}")
    }

    expect tab.is_visible("Move 3 cows")
    tab.type("Search", "")
    expect tab.is_visible("Move 3 cows")
    tab.click("Select 52")
    tab.click("Move 2 cows")
    save_to(tab, "B")
    expect farm.whereabouts() == ["41 B", "52 A", "63 B", "74 A"]
    expect tab.is_visible("Move cows") and not tab.is_checked("Select 41")
  })
}

test "a cow who leaves is unticked, and “Clear selection” only clears those that match the search"
    with scenarios, test_tabs {
  play(() => {
    (farm, tab) = open_cows()
    for tag in ["41", "52", "63"] { tab.click("Select {tag}") }
    farm.trimmer.send(Server.cows.leave(farm.id, farm.cow_id("52"), day("2026-06-01")))
    test_tabs.wait(5s)
    expect tab.is_visible("Move 2 cows")
    tab.type("Search", "063")
    tab.click("Clear selection")
    tab.click("Move 1 cow")
    save_to(tab, "B")
    expect farm.whereabouts() == ["41 B", "63 A", "74 A"]
  })
}

type Number = Int where 1 <= it <= 12

type Step =
  | tick(Number)
  | tick_page
  | search(Number?)
  | filter_by_pen
  | sort
  | turn_page
  | switch_list
  | someone_moves(Number)
  | open_and_escape

type Steps = List<Step> where 6 <= it.size <= 10

fn tags_in_view(tab: BrowserTab) -> List<Text> { tab.texts(css("tbody a.tag")) }

// The page has ten rows, and the odd cows start in A and the even ones in B.
test "a saved move has just the ticked cows, whatever was done with the table" (steps: Steps)
    with scenarios, test_tabs {
  set_time_limit(2m)
  play(() => {
    farm = new_farm()
    pens = [farm.add_pen("B"), farm.add_pen("A")]
    _ = farm.add_pen("C")
    for i, pen in pens {
      farm.move_all(numbered(1, 12).filter(it => it % 2 == i), pen)
    }

    tab = farm.farmer.open_tab("/farms/{farm.id}/cows")
    tab.type("Rows per page", "10")
    tab.click("Select 1")
    var ticked = Set<Text>(), days = 0
    ticked.add("1")
    for step in steps {
      shown = tags_in_view(tab)
      match step {
        :tick(number) if not shown.is_empty() => {
          tag = copy shown[number % shown.size]
          tab.click("Select {tag}")
          if ticked.has(tag) { _ = ticked.swap_remove(tag) } else { ticked.add(tag) }
        }
        :tick_page if not shown.is_empty() => {
          tab.click(css("thead input"))
          were_all_ticked = shown.all(tag => ticked.has(tag))
          for tag in shown {
            if were_all_ticked { _ = ticked.swap_remove(tag) } else { ticked.add(copy tag) }
          }
        }
        :search(number) => tab.type("Search", number.map(it => "{it}") else "")
        :filter_by_pen => {
          tab.click(css("button[aria-label^='Filter by Pen']"))
          if tab.count(role(:checkbox, "A")) == 1 { tab.click(role(:checkbox, "A")) }
          tab.press("escape")
        }
        :sort => tab.click(css("th button", text: "Cow"))
        :turn_page if tab.count("Next page") == 1 =>
          tab.click(if tab.is_enabled("Next page") { "Next page" } else { "Previous page" })
        :switch_list => {
          tab.click("Have left")
          expect tab.is_visible(button_for(ticked))
          tab.set_network(:late_reply(2s), only: "cows/list")
          tab.click("In the herd")
          test_tabs.wait(3s)
        }
        :someone_moves(number) => {
          days += 1
          farm.move("{number}", pens[days % 2], "2026-02-{days.zero_pad(2)}")
          test_tabs.wait(5s)
        }
        :open_and_escape => {
          tab.click(button_for(ticked))
          tab.press("escape")
        }
        else => {}
      }

      expect tab.is_visible(button_for(ticked))
      expect tab.texts(css("tbody tr:has(input:checked) a.tag"))
        == tags_in_view(tab).filter(tag => ticked.has(tag))
    }

    if ticked.is_empty() { return }
    tab.click(button_for(ticked))
    save_to(tab, "C")
    expect farm.whereabouts().filter(it => it.ends_with("C")).sorted()
      == ticked.map(tag => "{tag} C").sorted()
    expect tab.is_visible("Move cows")
  })
}

fn button_for(ticked: Set<Text>) -> Text {
  if ticked.is_empty() { "Move cows" } else { "Move {ticked.size.with_noun("cow", "cows")}" }
}
