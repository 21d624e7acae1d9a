import test_tabs { css }
import server/scenarios
import ./fixtures { day, new_farm, rows }
import ./main { play }
import ./moves
import ./visit_sheet

test "the herd list has what was found at each cow's latest examination" with scenarios, test_tabs {
  play(() => {
    willow = new_farm()
    _ = willow.examine("2026-12-01", ["1 foot-rot LF", "2"])
    _ = willow.examine("2027-02-01", ["1", "2 foot-rot LF thin-sole RH"])
    _ = willow.examine("2027-01-04", ["1 foot-rot LF", "2"])
    expect rows(willow.farmer.open_tab("/farms/{willow.id}/cows"), "Cows")
      == ["1 | No known pen | Feb 1, 2027 | Sound", "2 | No known pen | Feb 1, 2027 | 2 problems"]
  })
}

test "a heifer who gets a sold cow's tag doesn't get her history" with scenarios, test_tabs {
  play(() => {
    willow = new_farm()
    dry = willow.add_pen("Dry")
    willow.move("7", dry, "2026-06-01")
    _ = willow.examine("2027-01-04", ["7 sole-ulcer LH"])
    sold = willow.cow_id("7")
    tab = willow.farmer.open_tab("/farms/{willow.id}/cows/{sold}")
    tab.click("She has left")
    tab.type("Day that she left", "2027-01-03")
    tab.click("Save")
    expect tab.is_visible("She was moved or examined after that day.")
    tab.type("Day that she left", "2027-01-10")
    tab.click("Save")

    february = willow.examine("2027-02-01", ["7 sole-ulcer LH"])
    found = copy willow.farmer.send(Server.visit_sheet.rows(willow.id, february))[0].cases[0]
    expect found.standing is :first_exam and found.pen is none and found.cow_id != sold
    tab.click("Bring her back")
    expect tab.has_text(css("body"), "Her tag has been given to another cow since.")

    // On a day before the sale the tag still means the old cow, unless the heifer is named.
    willow.move("7", dry, "2027-01-10")
    willow.farmer.send(Server.moves.record(willow.id, [:cow(found.cow_id)], dry, day("2027-01-02")))
    tab.click("Cows")
    expect rows(tab, "Cows") == ["7 | Dry | Jan 2, 2027 | Feb 1, 2027 | 1 problem"]
    tab.click("Have left")
    expect rows(tab, "Cows") == ["7 | Dry | Jan 10, 2027 | Jan 4, 2027 | 1 problem"]
  })
}

test "a cow who has left can't be moved until she's brought back" with scenarios {
  play(() => {
    willow = new_farm()
    dry = willow.add_pen("Dry")
    willow.move("7", dry, "2026-06-01")
    cow = willow.cow_id("7")
    leaving = Server.cows.leave(willow.id, cow, day("2027-01-10"))
    moving = Server.moves.record(willow.id, [:cow(cow)], dry, day("2027-01-11"))
    willow.farmer.send(leaving)
    expect willow.farmer.send(leaving) fails e and e.message.contains("already recorded")
    expect willow.farmer.send(moving) fails e
      and e.message == "Cow 7 had left the herd by that day."
    willow.farmer.send(Server.cows.bring_back(willow.id, cow))
    willow.farmer.send(moving)
    expect willow.cow_id("7") == cow
  })
}

test "only the trimmer changes a tag, and not to another cow's" with scenarios, test_tabs {
  play(() => {
    willow = new_farm()
    _ = willow.examine("2027-01-04", ["7 sole-ulcer LH", "8"])
    cow = willow.cow_id("7")
    expect not willow.farmer.open_tab("/farms/{willow.id}/cows/{cow}").is_visible("Change tag")
    expect willow.farmer.send(Server.cows.retag(willow.id, cow, Edit.of("7", "9"))) fails e
      and e.kind is :forbidden

    tab = willow.trimmer.open_tab("/farms/{willow.id}/cows/{cow}")
    tab.click("Change tag")
    tab.type("New tag", "08")
    tab.click("Save")
    expect tab.is_visible("Another cow in the herd has that tag.")
    tab.type("New tag", "09")
    tab.click("Save")
    expect willow.cow_id("9") == cow
  })
}

test "a cow can't leave on a day when her tag was still another's" with scenarios {
  play(() => {
    willow = new_farm()
    willow.move("7 8", willow.add_pen("Dry"), "2026-06-01")
    sold = willow.cow_id("7")
    willow.leave("7", "2027-01-10")
    _ = willow.trimmer.send(Server.cows.retag(willow.id, willow.cow_id("8"), Edit.of("8", "7")))
    expect willow.leave("7", each("2027-01-05", "2027-01-10")) fails e
      and e.message == "Another cow still had her tag on that day."

    willow.leave("7", "2027-01-11")
    visit = willow.examine("2027-01-04", ["7"])
    expect willow.farmer.send(Server.visit_sheet.rows(willow.id, visit))[0].id == sold
  })
}
