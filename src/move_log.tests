import test_tabs
import server/scenarios
import ./fixtures { day, new_farm, rows }
import ./main { play }
import ./moves

test "moves are listed by day and pen, and can be searched" with scenarios, test_tabs {
  play(() => {
    willow = new_farm()
    (dry, fresh) = (willow.add_pen("Dry"), willow.add_pen("Fresh"))
    tab = willow.farmer.open_tab("/farms/{willow.id}/moves")
    expect tab.is_visible("No moves yet")
    willow.move("12 2", dry, "2027-01-01")
    willow.move("2", fresh, "2027-02-01")
    willow.trimmer.send(Server.moves.record(willow.id, [:wearer_of("1")], dry, day("2027-01-01")))
    tab.reload()
    expect rows(tab, "Moves") == [
      "Feb 1, 2027 | Fresh | 2 | ann | Undo",
      "Jan 1, 2027 | Dry | 1, 2, 12 | Admin and ann | Undo",
    ]

    tab.visit("/farms/{willow.id}/moves?search=012")
    expect rows(tab, "Moves") == ["Jan 1, 2027 | Dry | 1, 2, 12 | Admin and ann | Undo"]
  })
}

test "Undo leaves a cow that someone added to the move while it was asking"
    with scenarios, test_tabs {
  play(() => {
    willow = new_farm()
    dry = willow.add_pen("Dry")
    willow.move("1 2", dry, "2027-01-01")
    tab = willow.farmer.open_tab("/farms/{willow.id}/moves")
    tab.click("Undo the move to Dry on Jan 1, 2027")
    willow.move("3", dry, "2027-01-01")
    test_tabs.wait(5s)
    tab.click("Undo move")
    expect rows(tab, "Moves") == ["Jan 1, 2027 | Dry | 3 | ann | Undo"]
  })
}

test "a search is up to 200 characters" with scenarios {
  play(() => {
    willow = new_farm()
    willow.move("1", willow.add_pen("Dry"), "2027-01-01")
    longest = "dry ".repeat(50)
    found = willow.farmer.send(Server.move_log.page(willow.id, Query { search: longest }))
    expect found.total == 1
    too_long = Server.move_log.page(willow.id, Query { search: "{longest}1" })
    expect willow.farmer.send(too_long) fails e and e.kind is :invalid
  })
}
