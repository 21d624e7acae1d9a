// A cow's leaving is one of her records, so it outlasts her moves and examinations.
import calls { Seen }
import test_tabs { BrowserTab, css }
import server/scenarios { kill, start, stored_rows }
import ./cow_record
import ./fixtures { day, new_farm, rows, TestFarm }
import ./main { play }
import ./move_import { import_moves }

// The rows of "In the herd" and of "Have left".
fn both_lists(farm: TestFarm) -> (List<Text>, List<Text>) {
  tab = farm.farmer.open_tab("/farms/{farm.id}/cows")
  herd = cows_on(tab)
  tab.click("Have left")
  (herd, cows_on(tab))
}

fn cows_on(tab: BrowserTab) -> List<Text> {
  if tab.count(css("a.tag")) == 0 { [] } else { rows(tab, "Cows") }
}

test "undoing a move and entering it again leaves sold cows sold" with scenarios, test_tabs {
  play(() => {
    farm = new_farm()
    (a, b, _) = (farm.add_pen("A"), farm.add_pen("B"), farm.add_pen("C"))
    farm.move("6 7 8", a, "2026-01-01")
    for tag in ["6", "7"] { farm.leave(tag, "2026-03-01") }
    farm.move("7", b, "2026-06-01")
    _ = farm.examine("2026-06-02", ["7"])
    _ = farm.examine("2026-07-01", ["7 sole-ulcer LH"])

    tab = farm.farmer.open_tab("/farms/{farm.id}/moves")
    tab.click("Undo the move to A on Jan 1, 2026")
    tab.click("Undo move")
    heifer = "7 | B | Jun 1, 2026 | Jul 1, 2026 | 1 problem"
    (herd, left) = both_lists(farm)
    expect herd == [heifer]
    expect left
      == ["6 | No known pen | Mar 1, 2026 | Never", "7 | No known pen | Mar 1, 2026 | Never"]

    tab.click("Move cows")
    tab.paste(css("#moved-cows"), "6,7,8,")
    tab.type("To pen", "C")
    tab.type("Day of the move", "2026-01-01")
    tab.click("Save move")
    (herd_now, left_now) = both_lists(farm)
    expect herd_now == [heifer, "8 | C | Jan 1, 2026 | Never"]
    expect left_now == ["6 | C | Mar 1, 2026 | Never", "7 | C | Mar 1, 2026 | Never"]

    tab.click("Report")
    tab.click("Download")
    expect tab.downloads()[0]
      .text()
      .lines()
      .has("2026-07-01,7,Sole ulcer,Left hind,New,2026-04-22,No known pen,,")
  })
}

type Mending = delete_examination | delete_visit | change_tag

test "taking away a sold cow's only examination and putting it back leaves two cows"
    with scenarios, test_tabs {
  mending = each(Mending.all)
  play(() => {
    farm = new_farm()
    _ = farm.examine("2026-06-01", ["7"])
    farm.leave("7", "2026-07-01")
    _ = farm.examine("2026-10-01", ["7 sole-ulcer LH"])
    tab = farm.open_chute("2026-06-01")
    if mending is :change_tag {
      for (was, now) in [("7", "9"), ("9", "7")] {
        tab.click("Correct cow {was}")
        tab.type(css("#corrected-cow"), now)
        tab.click("Save correction")
      }
    } else {
      tab.click(if mending is :delete_visit { "Edit visit" } else { "Correct cow 7" })
      tab.click(if mending is :delete_visit { "Delete visit" } else { "Delete" })
      tab.click("Delete it")
      _ = farm.examine("2026-06-01", ["7"])
    }

    (herd, left) = both_lists(farm)
    expect herd == ["7 | No known pen | Oct 1, 2026 | 1 problem"]
    expect left == ["7 | No known pen | Jul 1, 2026 | Jun 1, 2026 | Sound"]
    heifer = farm.farmer.send(Server.cow_record.show(farm.id, farm.cow_id("7")))
    expect heifer.examinations[0].cases[0].standing is :first_exam
  })
}

// Cow 6 has left, and the farmer undoes her only move. Returns her screen.
fn undo_sold_cows_move(farm: TestFarm) -> BrowserTab {
  farm.move("6", farm.add_pen("A"), "2026-01-01")
  tab = farm.farmer.open_tab("/farms/{farm.id}/cows/{farm.cow_id("6")}")
  farm.leave("6", "2026-03-01")
  tab.reload()
  tab.click("Undo the move to A on Jan 1, 2026")
  tab.click("Undo move")
  expect tab.texts(css(".whereabouts")) == ["Left the herd on Mar 1, 2026"]
  tab
}

test "a cow whose leaving is her only record is listed until she's brought back"
    with scenarios, test_tabs {
  play(() => {
    farm = new_farm()
    undo_sold_cows_move(farm).close()
    kill()
    start([])
    tab = farm.farmer.open_tab("/farms/{farm.id}/cows")
    tab.click("Have left")
    tab.click(css("a.tag", text: "6"))
    expect tab.is_visible("No move has been recorded for her.")
    tab.click("Bring her back")
    expect tab.address() == "/farms/{farm.id}/cows" and tab.is_visible("0 cows in the herd")
    tab.click("Have left")
    expect tab.is_visible("No cow has left.") and stored_rows("cows").is_empty()
  })
}

test "such a cow isn't forgotten if bringing her back is refused" with scenarios, test_tabs {
  play(() => {
    farm = new_farm()
    tab = undo_sold_cows_move(farm)
    _ = farm.examine("2026-06-01", ["6"])
    tab.click("Bring her back")
    expect tab.has_text(css("body"), "Her tag has been given to another cow since.")
    expect tab.texts(css(".whereabouts")) == ["Left the herd on Mar 1, 2026"]
    expect stored_rows("cows").size == 2
  })
}

test "“Same cow” takes away such a leaving, and leaves no cow without a record"
    with scenarios, test_tabs {
  has_later_wearer = each(true, false)
  play(() => {
    farm = new_farm()
    _ = undo_sold_cows_move(farm)
    if has_later_wearer { farm.move("6", farm.add_pen("B"), "2026-05-01") }
    tab = farm.open_chute("2026-06-01")
    tab.type("Cow's tag", "6")
    tab.click("Same cow")
    tab.click("Join them")
    expect stored_rows("cows").size == (if has_later_wearer { 1 } else { 0 })
    tab.click("Save as sound")
    (herd, left) = both_lists(farm)
    expect herd.size == 1 and left.is_empty()
  })
}

test "on the day that she leaves she can still be moved and examined, and her tag is still hers"
    with scenarios, test_tabs {
  play(() => {
    farm = new_farm()
    farm.move("7", farm.add_pen("A"), "2026-01-01")
    _ = farm.add_pen("B")
    (visit, cow) = (farm.examine("2026-02-01", ["7"]), farm.cow_id("7"))
    farm.leave("7", "2026-03-01")
    tab = farm.farmer.open_tab("/farms/{farm.id}/cows/{cow}")
    tab.click("Move her")
    tab.type("To pen", "B")
    tab.type("Day of the move", "2026-03-02")
    tab.click("Save move")
    expect tab.is_visible("Cow 7 had left the herd by that day.")
    tab.type("Day of the move", "2026-03-01")
    tab.click("Save move")
    expect tab.texts(css(".pen-history .day")) == ["Mar 1, 2026", "Jan 1, 2026"]

    farm.redate(visit, "2026-02-01", "2026-03-01")
    expect farm.redate(visit, "2026-03-01", "2026-03-02") fails e
      and e.message == "Cow 7 was examined at this visit, and had left the herd by that day."

    expect import_moves(farm, "Tag,Pen,Date\n7,B,2026-03-01\n7,A,2026-03-02") == 1
    (herd, left) = both_lists(farm)
    expect herd == ["7 | A | Mar 2, 2026 | Never"]
    expect left == ["7 | B | Mar 1, 2026 | Mar 1, 2026 | Sound"]
  })
}
