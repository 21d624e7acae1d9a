// The form that moves a list of cows.
import calls { Edit }
import test_tabs { BrowserTab, css }
import server/scenarios
import ./cows
import ./fixtures { new_farm, rows, TestFarm }
import ./main { play }

// Cows 41, 52, 63 and 74 are in A, and B is empty. Returns the farmer's screen of them.
pub fn open_cows() -> (TestFarm, BrowserTab) {
  farm = new_farm()
  farm.move("41 52 63 74", farm.add_pen("A"), "2026-01-01")
  _ = farm.add_pen("B")
  tab = farm.farmer.open_tab("/farms/{farm.id}/cows")
  (farm, tab)
}

pub fn save_to(tab: BrowserTab, pen: Str) {
  tab.type("To pen", pen)
  tab.click("Save move")
}

// ## Choosing the cows

test "a farmer pastes a list of tags into a pen, and moves the ones that she ticks"
    with scenarios, test_tabs {
  play(() => {
    willow = new_farm()
    _ = (willow.add_pen("Dry"), willow.add_pen("Fresh"))
    tab = willow.farmer.open_tab("/farms/{willow.id}/cows")
    expect tab.has_text(css("main"), "No cows yet.")
    tab.click("Move cows")
    tab.paste(css("#moved-cows"), "10, 09 11\n10\n")
    expect tab.is_visible("New to the herd: 10, 9, 11")
    tab.type("To pen", "Dry")
    tab.type("Day of the move", "2027-01-05")
    tab.click("Save move")

    tab.click("Select 9")
    tab.click("Select 11")
    tab.click("Move 2 cows")
    expect tab.count(css(".newcomers")) == 0
    tab.type("To pen", "Fresh")
    tab.click("Save move")
    expect rows(tab, "Cows") == [
      "9 | Fresh | Mar 1, 2027 | Never",
      "10 | Dry | Jan 5, 2027 | Never",
      "11 | Fresh | Mar 1, 2027 | Never",
    ]
    expect tab.is_visible("3 cows in the herd") and tab.is_visible("Move cows")
  })
}

test "the form says what's wrong with a move" with scenarios, test_tabs {
  play(() => {
    willow = new_farm()
    _ = willow.add_pen("Dry")
    tab = willow.farmer.open_tab("/farms/{willow.id}/cows")
    tab.click("Move cows")
    tab.type("To pen", "Dry")
    tab.click("Save move")
    expect tab.is_visible("Choose from 1 to 2,000 cows.")
    tab.paste(css("#moved-cows"), "12?,")
    tab.click("Save move")
    expect tab.has_text(css("dialog"), "A tag is up to 20 letters, digits or hyphens.")
  })
}

test "Enter takes the tag that was typed, and not a longer one that begins with it"
    with scenarios, test_tabs {
  play(() => {
    willow = new_farm()
    _ = willow.add_pen("Fresh")
    willow.move("21", willow.add_pen("Dry"), "2026-06-01")
    tab = willow.farmer.open_tab("/farms/{willow.id}/cows")
    tab.click("Move cows")
    for typed in ["2", "02"] {
      tab.type(css("#moved-cows"), typed)
      tab.press("enter")
    }

    tab.type("To pen", "Fresh")
    tab.click("Save move")
    expect rows(tab, "Cows")
      == ["2 | Fresh | Mar 1, 2027 | Never", "21 | Dry | Jun 1, 2026 | Never"]
  })
}

test "a heifer who is ticked or picked is moved, and not the sold cow who had her tag that day"
    with scenarios, test_tabs {
  is_ticked = each(true, false)
  play(() => {
    willow = new_farm()
    _ = willow.add_pen("Fresh")
    willow.move("7", willow.add_pen("Dry"), "2026-06-01")
    willow.leave("7", "2027-01-10")
    _ = willow.examine("2027-02-01", ["7"])
    tab = willow.farmer.open_tab("/farms/{willow.id}/cows")
    if is_ticked {
      tab.click("Select 7")
      tab.click("Move 1 cow")
    } else {
      tab.click("Move cows")
      tab.type(css("#moved-cows"), "7")
      tab.click(css("[role=option]", text: "7 · no known pen"))
    }

    tab.type("To pen", "Fresh")
    tab.type("Day of the move", "2026-12-01")
    tab.click("Save move")
    expect rows(tab, "Cows") == ["7 | Fresh | Dec 1, 2026 | Feb 1, 2027 | Sound"]
    tab.click("Have left")
    expect rows(tab, "Cows") == ["7 | Dry | Jan 10, 2027 | Never"]
  })
}

test "a ticked cow is moved even if she's retagged while the form is open"
    with scenarios, test_tabs {
  play(() => {
    willow = new_farm()
    _ = willow.add_pen("Fresh")
    willow.move("7", willow.add_pen("Dry"), "2026-06-01")
    tab = willow.farmer.open_tab("/farms/{willow.id}/cows")
    tab.click("Select 7")
    tab.click("Move 1 cow")
    _ = willow.trimmer.send(Server.cows.retag(willow.id, willow.cow_id("7"), Edit.of("7", "9")))
    tab.type("To pen", "Fresh")
    tab.click("Save move")
    expect rows(tab, "Cows") == ["9 | Fresh | Mar 1, 2027 | Never"]
  })
}

test "ticked and typed cows move together, including a tag that's still in the field"
    with scenarios, test_tabs {
  play(() => {
    willow = new_farm()
    _ = willow.add_pen("Fresh")
    willow.move("1 2 3", willow.add_pen("Dry"), "2026-06-01")
    tab = willow.farmer.open_tab("/farms/{willow.id}/cows")
    tab.click("Select 1")
    tab.click("Move 1 cow")
    tab.type("To pen", "Fresh")
    tab.paste(css("#moved-cows"), "01,2,")
    tab.type(css("#moved-cows"), "4")
    tab.click("Save move")
    expect tab.is_visible("Moved 3 cows.")
    expect willow.farmer.send(Server.cows.list(willow.id)).map(cow => cow.pen else "")
      == ["Fresh", "Fresh", "Dry", "Fresh"]
  })
}

// ## A list that isn't saved yet

test "a move that's half entered outlasts a reload or Escape, but not Cancel"
    with scenarios, test_tabs {
  is_reloaded = each(true, false)
  play(() => {
    willow = new_farm()
    _ = willow.add_pen("Dry")
    tab = willow.farmer.open_tab("/farms/{willow.id}/cows")
    tab.click("Move cows")
    tab.paste(css("#moved-cows"), "5,")
    tab.click("Cancel")

    tab.click("Move cows")
    tab.paste(css("#moved-cows"), "1,2,")
    tab.type("To pen", "Dry")
    tab.type("Day of the move", "2027-01-05")
    test_tabs.wait(3s)
    if is_reloaded { tab.reload() } else { tab.press("escape") }
    tab.click("Move cows")
    expect tab.value("To pen") != ""
    tab.click("Save move")
    expect rows(tab, "Cows") == ["1 | Dry | Jan 5, 2027 | Never", "2 | Dry | Jan 5, 2027 | Never"]

    tab.click("Move cows")
    expect not tab.has_text(css("dialog"), "1") and tab.value("Day of the move") == "2027-03-01"
  })
}

test "a move that was left half entered doesn't take the place of the cows who are ticked"
    with scenarios, test_tabs {
  play(() => {
    willow = new_farm()
    _ = willow.add_pen("Fresh")
    willow.move("1 2", willow.add_pen("Dry"), "2026-06-01")
    tab = willow.farmer.open_tab("/farms/{willow.id}/cows")
    tab.click("Move cows")
    tab.paste(css("#moved-cows"), "1,")
    tab.type("Day of the move", "2027-01-05")
    tab.press("escape")

    tab.click("Select 2")
    tab.click("Move 1 cow")
    tab.type("To pen", "Fresh")
    tab.click("Save move")
    expect rows(tab, "Cows") == ["1 | Dry | Jun 1, 2026 | Never", "2 | Fresh | Mar 1, 2027 | Never"]
  })
}

test "a list of ticked cows outlasts a reload before a pen is chosen, until it's saved"
    with scenarios, test_tabs {
  play(() => {
    (farm, tab) = open_cows()
    for tag in ["41", "63"] { tab.click("Select {tag}") }
    tab.click("Move 2 cows")
    tab.reload()
    tab.click("Move cows")
    expect tab.has_text(css("dialog"), "41, 63")
    tab.click("Continue here")
    save_to(tab, "B")
    expect farm.whereabouts() == ["41 B", "52 A", "63 B", "74 A"]
    tab.click("Move cows")
    expect not tab.has_text(css("dialog"), "41")
  })
}

test "going back to an earlier list doesn't leave out the cows who are ticked now"
    with scenarios, test_tabs {
  play(() => {
    (farm, tab) = open_cows()
    tab.click("Move cows")
    tab.paste(css("#moved-cows"), "41,63,")
    tab.press("escape")
    for tag in ["52", "63"] { tab.click("Select {tag}") }
    tab.click("Move 2 cows")
    tab.click("Continue here")
    save_to(tab, "B")
    expect farm.whereabouts() == ["41 B", "52 B", "63 B", "74 A"]
      and tab.is_visible("Moved 3 cows.")
  })
}

test "a ticked cow who's taken off the list stays off it, and Cancel discards the list"
    with scenarios, test_tabs {
  play(() => {
    (farm, tab) = open_cows()
    tab.click("Select 74")
    tab.click("Move 1 cow")
    tab.click("Cancel")
    tab.reload()
    for tag in ["41", "52"] { tab.click("Select {tag}") }
    tab.click("Move 2 cows")
    expect not tab.is_visible("Continue here")
    tab.press_in(css("#moved-cows"), "backspace")
    tab.press("escape")
    tab.click("Move 2 cows")
    save_to(tab, "B")
    expect farm.whereabouts() == ["41 B", "52 A", "63 A", "74 A"] and tab.is_visible("Move cows")
  })
}

test "a list from an earlier day keeps its date, and is still offered if another is saved"
    with scenarios, test_tabs {
  set_time_limit(2m)
  is_continued = each(true, false)
  play(() => {
    (farm, tab) = open_cows()
    tab.click("Select 41")
    tab.click("Move 1 cow")
    tab.reload()
    scenarios.wait(48h, jumps: 20)
    tab.click("Select 52")
    tab.click("Move 1 cow")
    expect tab.value("Day of the move") == "2027-03-03" and tab.texts(css(".draft dd")) == ["41"]
    if is_continued { tab.click("Continue here") }
    save_to(tab, "B")
    moved = rows(tab, "Cows")[..2]
    if is_continued {
      expect moved == ["41 | B | Mar 1, 2027 | Never", "52 | B | Mar 1, 2027 | Never"]
    } else {
      expect moved == ["41 | A | Jan 1, 2026 | Never", "52 | B | Mar 3, 2027 | Never"]
      tab.click("Move cows")
      expect tab.texts(css(".draft dd")) == ["41"] and tab.is_visible("Continue here")
    }
  })
}

// An earlier release's page stored this, with real ids in place of the words in capitals. Cows 41
// and 52 had been ticked, 52 was taken off the list, and 9 was typed.
const stored_list: [u8] = embed "stored_move_list.json"

test "a list that an earlier release left on the device can still be continued"
    with scenarios, test_tabs {
  play(() => {
    (farm, tab) = open_cows()
    id = "e106d3b6-99c8-49bd-8d24-de9804fc6c7c"
    var stored = stored_list.utf8_lossy().replace("DRAFT", id).replace("FARM", farm.id)
    for tag in ["41", "52"] { stored = stored.replace("COW_{tag}", farm.cow_id(tag)) }
    tab.store(:unsent, "stet-draft/{id}", stored)
    tab.reload()
    for tag in ["52", "63"] { tab.click("Select {tag}") }
    tab.click("Move 2 cows")
    expect tab.texts(css(".draft dd")) == ["41, 9"]
    tab.click("Continue here")
    save_to(tab, "B")
    expect farm.whereabouts() == ["9 B", "41 B", "52 A", "63 B", "74 A"]
  })
}
