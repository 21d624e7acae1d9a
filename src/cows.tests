import test_tabs { css }
import server/scenarios
import ./fixtures { day, new_farm, rows }
import ./main { play }
import ./moves
import ./visit_sheet

test "a farmer pastes a list of tags into a pen, and moves the ones that she ticks"
    with scenarios, test_tabs {
  play(() => {
    willow = new_farm()
    _ = (willow.add_pen("Dry"), willow.add_pen("Fresh"))
    tab = willow.farmer.open_tab("/farms/{willow.id}/cows")
    expect tab.has_text(css("main"), "No cows yet.")
    tab.click("Move cows")
    tab.paste(css("#moved-cows"), "10, 09 11\n10\n")
    expect tab.is_visible("New to the herd: 10, 9, 11")
    tab.type("To pen", "Dry")
    tab.type("Day of the move", "2027-01-05")
    tab.click("Save move")

    tab.click("Select 9")
    tab.click("Select 11")
    tab.click("Move 2 cows")
    expect tab.count(css(".newcomers")) == 0
    tab.type("To pen", "Fresh")
    tab.click("Save move")
    expect rows(tab, "Cows") == [
      "9 | Fresh | Mar 1, 2027 | Never",
      "10 | Dry | Jan 5, 2027 | Never",
      "11 | Fresh | Mar 1, 2027 | Never",
    ]
    expect tab.is_visible("3 cows in the herd") and tab.is_visible("Move cows")
  })
}

test "the herd list has what was found at each cow's latest examination" with scenarios, test_tabs {
  play(() => {
    willow = new_farm()
    _ = willow.examine("2026-12-01", ["1 foot-rot LF", "2"])
    _ = willow.examine("2027-02-01", ["1", "2 foot-rot LF thin-sole RH"])
    _ = willow.examine("2027-01-04", ["1 foot-rot LF", "2"])
    expect rows(willow.farmer.open_tab("/farms/{willow.id}/cows"), "Cows")
      == ["1 | No known pen | Feb 1, 2027 | Sound", "2 | No known pen | Feb 1, 2027 | 2 problems"]
  })
}

test "the form says what's wrong with a move" with scenarios, test_tabs {
  play(() => {
    willow = new_farm()
    _ = willow.add_pen("Dry")
    tab = willow.farmer.open_tab("/farms/{willow.id}/cows")
    tab.click("Move cows")
    tab.type("To pen", "Dry")
    tab.click("Save move")
    expect tab.is_visible("Choose from 1 to 2,000 cows.")
    tab.paste(css("#moved-cows"), "12?,")
    tab.click("Save move")
    expect tab.has_text(css("dialog"), "A tag is up to 20 letters, digits or hyphens.")
  })
}

test "a heifer who gets a sold cow's tag doesn't get her history" with scenarios, test_tabs {
  play(() => {
    willow = new_farm()
    dry = willow.add_pen("Dry")
    willow.move("7", dry, "2026-06-01")
    _ = willow.examine("2027-01-04", ["7 sole-ulcer LH"])
    sold = willow.cow_id("7")
    tab = willow.farmer.open_tab("/farms/{willow.id}/cows/{sold}")
    tab.click("She has left")
    tab.type("Day that she left", "2027-01-03")
    tab.click("Save")
    expect tab.is_visible("She was moved or examined after that day.")
    tab.type("Day that she left", "2027-01-10")
    tab.click("Save")

    february = willow.examine("2027-02-01", ["7 sole-ulcer LH"])
    found = copy willow.farmer.send(Server.visit_sheet.rows(willow.id, february))[0].cases[0]
    expect found.standing is :first_exam and found.pen is none and found.cow_id != sold
    tab.click("Bring her back")
    expect tab.has_text(css("body"), "Her tag has been given to another cow since.")

    // On a day before the sale the tag still means the old cow, unless the heifer is named.
    willow.move("7", dry, "2027-01-10")
    willow.farmer.send(Server.moves.record(willow.id, [:cow(found.cow_id)], dry, day("2027-01-02")))
    tab.click("Cows")
    expect rows(tab, "Cows") == ["7 | Dry | Jan 2, 2027 | Feb 1, 2027 | 1 problem"]
    tab.click("Have left")
    expect rows(tab, "Cows") == ["7 | Dry | Jan 10, 2027 | Jan 4, 2027 | 1 problem"]
  })
}

test "a cow who has left can't be moved until she's brought back" with scenarios {
  play(() => {
    willow = new_farm()
    dry = willow.add_pen("Dry")
    willow.move("7", dry, "2026-06-01")
    cow = willow.cow_id("7")
    leaving = Server.cows.leave(willow.id, cow, day("2027-01-10"))
    moving = Server.moves.record(willow.id, [:cow(cow)], dry, day("2027-01-11"))
    willow.farmer.send(leaving)
    expect willow.farmer.send(leaving) fails e and e.message.contains("already recorded")
    expect willow.farmer.send(moving) fails e
      and e.message == "Cow 7 had left the herd by that day."
    willow.farmer.send(Server.cows.bring_back(willow.id, cow))
    willow.farmer.send(moving)
    expect willow.cow_id("7") == cow
  })
}

test "only the trimmer changes a tag, and not to another cow's" with scenarios, test_tabs {
  play(() => {
    willow = new_farm()
    _ = willow.examine("2027-01-04", ["7 sole-ulcer LH", "8"])
    cow = willow.cow_id("7")
    expect not willow.farmer.open_tab("/farms/{willow.id}/cows/{cow}").is_visible("Change tag")
    expect willow.farmer.send(Server.cows.retag(willow.id, cow, Edit.of("7", "9"))) fails e
      and e.kind is :forbidden

    tab = willow.trimmer.open_tab("/farms/{willow.id}/cows/{cow}")
    tab.click("Change tag")
    tab.type("New tag", "08")
    tab.click("Save")
    expect tab.is_visible("Another cow in the herd has that tag.")
    tab.type("New tag", "09")
    tab.click("Save")
    expect willow.cow_id("9") == cow
  })
}

test "a cow can't leave on a day when her tag was still another's" with scenarios {
  play(() => {
    willow = new_farm()
    willow.move("7 8", willow.add_pen("Dry"), "2026-06-01")
    sold = willow.cow_id("7")
    willow.leave("7", "2027-01-10")
    _ = willow.trimmer.send(Server.cows.retag(willow.id, willow.cow_id("8"), Edit.of("8", "7")))
    expect willow.leave("7", each("2027-01-05", "2027-01-10")) fails e
      and e.message == "Another cow still had her tag on that day."

    willow.leave("7", "2027-01-11")
    visit = willow.examine("2027-01-04", ["7"])
    expect willow.farmer.send(Server.visit_sheet.rows(willow.id, visit))[0].id == sold
  })
}

test "a heifer who is ticked or picked is moved, and not the sold cow who had her tag that day"
    with scenarios, test_tabs {
  is_ticked = each(true, false)
  play(() => {
    willow = new_farm()
    _ = willow.add_pen("Fresh")
    willow.move("7", willow.add_pen("Dry"), "2026-06-01")
    willow.leave("7", "2027-01-10")
    _ = willow.examine("2027-02-01", ["7"])
    tab = willow.farmer.open_tab("/farms/{willow.id}/cows")
    if is_ticked {
      tab.click("Select 7")
      tab.click("Move 1 cow")
    } else {
      tab.click("Move cows")
      tab.type(css("#moved-cows"), "7")
      tab.click(css("[role=option]", text: "7 · no known pen"))
    }

    tab.type("To pen", "Fresh")
    tab.type("Day of the move", "2026-12-01")
    tab.click("Save move")
    expect rows(tab, "Cows") == ["7 | Fresh | Dec 1, 2026 | Feb 1, 2027 | Sound"]
    tab.click("Have left")
    expect rows(tab, "Cows") == ["7 | Dry | Jan 10, 2027 | Never"]
  })
}

test "a ticked cow is moved even if she's retagged while the form is open"
    with scenarios, test_tabs {
  play(() => {
    willow = new_farm()
    _ = willow.add_pen("Fresh")
    willow.move("7", willow.add_pen("Dry"), "2026-06-01")
    tab = willow.farmer.open_tab("/farms/{willow.id}/cows")
    tab.click("Select 7")
    tab.click("Move 1 cow")
    _ = willow.trimmer.send(Server.cows.retag(willow.id, willow.cow_id("7"), Edit.of("7", "9")))
    tab.type("To pen", "Fresh")
    tab.click("Save move")
    expect rows(tab, "Cows") == ["9 | Fresh | Mar 1, 2027 | Never"]
  })
}

test "ticked and typed cows move together, including a tag that's still in the field"
    with scenarios, test_tabs {
  play(() => {
    willow = new_farm()
    _ = willow.add_pen("Fresh")
    willow.move("1 2 3", willow.add_pen("Dry"), "2026-06-01")
    tab = willow.farmer.open_tab("/farms/{willow.id}/cows")
    tab.click("Select 1")
    tab.click("Move 1 cow")
    tab.type("To pen", "Fresh")
    tab.paste(css("#moved-cows"), "01,2,")
    tab.type(css("#moved-cows"), "4")
    tab.click("Save move")
    expect tab.is_visible("Moved 3 cows.")
    expect willow.farmer.send(Server.cows.list(willow.id)).map(cow => cow.pen else "")
      == ["Fresh", "Fresh", "Dry", "Fresh"]
  })
}

test "a move that's half entered outlasts a reload or Escape, but not Cancel"
    with scenarios, test_tabs {
  is_reloaded = each(true, false)
  play(() => {
    willow = new_farm()
    _ = willow.add_pen("Dry")
    tab = willow.farmer.open_tab("/farms/{willow.id}/cows")
    tab.click("Move cows")
    tab.paste(css("#moved-cows"), "5,")
    tab.click("Cancel")

    tab.click("Move cows")
    tab.paste(css("#moved-cows"), "1,2,")
    tab.type("To pen", "Dry")
    tab.type("Day of the move", "2027-01-05")
    test_tabs.wait(3s)
    if is_reloaded { tab.reload() } else { tab.press("escape") }
    tab.click("Move cows")
    expect tab.value("To pen") != ""
    tab.click("Save move")
    expect rows(tab, "Cows") == ["1 | Dry | Jan 5, 2027 | Never", "2 | Dry | Jan 5, 2027 | Never"]

    tab.click("Move cows")
    expect not tab.has_text(css("dialog"), "1") and tab.value("Day of the move") == "2027-03-01"
  })
}

test "a move that was left half entered doesn't take the place of the cows who are ticked"
    with scenarios, test_tabs {
  play(() => {
    willow = new_farm()
    _ = willow.add_pen("Fresh")
    willow.move("1 2", willow.add_pen("Dry"), "2026-06-01")
    tab = willow.farmer.open_tab("/farms/{willow.id}/cows")
    tab.click("Move cows")
    tab.paste(css("#moved-cows"), "1,")
    tab.type("Day of the move", "2027-01-05")
    tab.press("escape")

    tab.click("Select 2")
    tab.click("Move 1 cow")
    tab.type("To pen", "Fresh")
    tab.click("Save move")
    expect rows(tab, "Cows") == ["1 | Dry | Jun 1, 2026 | Never", "2 | Fresh | Mar 1, 2027 | Never"]
  })
}

test "Enter takes the tag that was typed, and not a longer one that begins with it"
    with scenarios, test_tabs {
  play(() => {
    willow = new_farm()
    _ = willow.add_pen("Fresh")
    willow.move("21", willow.add_pen("Dry"), "2026-06-01")
    tab = willow.farmer.open_tab("/farms/{willow.id}/cows")
    tab.click("Move cows")
    for typed in ["2", "02"] {
      tab.type(css("#moved-cows"), typed)
      tab.press("enter")
    }

    tab.type("To pen", "Fresh")
    tab.click("Save move")
    expect rows(tab, "Cows")
      == ["2 | Fresh | Mar 1, 2027 | Never", "21 | Dry | Jun 1, 2026 | Never"]
  })
}
