import calls { Edit }
import test_tabs { BoundingBox, BrowserTab, css, wait }
import server/scenarios
import ./cows
import ./fixtures { day, new_farm, TestFarm }
import ./main { play }
import ./state { Name, Note }

// Cow 1 had an ulcer in January, and this is the trimmer's screen in February.
fn open_visit(farm: TestFarm) -> BrowserTab {
  farm.move("1 2", farm.add_pen("Dry"), "2026-10-01")
  _ = farm.examine("2027-01-04", ["1 sole-ulcer LH"])
  farm.open_chute("2027-02-01")
}

fn findings(tab: BrowserTab) -> List<Text> {
  tab.texts(css("tbody .case > span:not(.badge)")).map(text => text.trim())
}

test "the trimmer is told what's known of a cow, and records her feet" with scenarios, test_tabs {
  play(() => {
    tab = open_visit(new_farm())
    told = [
      ("99", "She isn't in the herd list. Saving will add her."),
      ("2", "In Dry. This is her first exam."),
      ("01", "In Dry. 1 problem on Jan 4, 2027."),
    ]

    for (tag, about) in told {
      tab.type("Cow's tag", tag)
      expect tab.texts(css(".about")) == [about]
    }

    expect tab.count(css(".was-there")) == 1 and tab.texts("Sole ulcer, left hind") == ["Had"]
    for label in [
      "Sole ulcer, left hind",
      "Foot rot, right front",
      "Thin sole, left front",
      "Thin sole, left front",
    ] {
      tab.click(label)
    }

    tab.click("Save 2 problems")
    expect findings(tab) == ["Foot rot, right front", "Sole ulcer, left hind"]
    expect tab.texts(css("tbody .badge")) == ["New", "Lingering"]
    expect tab.value("Cow's tag") == ""
      and tab.is_focused("Cow's tag")
      and tab.is_visible("Save as sound")

    tab.type("Cow's tag", "1")
    expect tab.texts(css(".about")) == ["She's already recorded at this visit."]
  })
}

test "an old visit that's typed up late goes by what was known that day" with scenarios, test_tabs {
  play(() => {
    willow = new_farm()
    tab = open_visit(willow)
    willow.move("1", willow.add_pen("Fresh"), "2027-02-02")
    _ = willow.examine("2027-03-01", ["1"])
    tab.type("Cow's tag", "1")
    expect tab.texts(css(".about")) == ["In Dry. 1 problem on Jan 4, 2027."]
  })
}

test "Enter doesn't save a cow as sound, and a lost reply saves her once"
    with scenarios, test_tabs {
  play(() => {
    tab = open_visit(new_farm())
    tab.type("Cow's tag", "2")
    tab.press_in("Cow's tag", "enter")
    expect tab.is_visible("No cows have been recorded yet.")
    tab.set_network(:lost_reply(1))
    tab.click("Save as sound")
    wait(20s)
    expect tab.texts(css(".stats dd")) == ["1", "0", "0", "1"] and tab.value("Cow's tag") == ""
  })
}

test "the trimmer corrects a foot and deletes an examination, and the farmer only watches"
    with scenarios, test_tabs {
  play(() => {
    willow = new_farm()
    _ = willow.examine("2027-02-01", ["1 foot-rot LF", "2"])
    tab = open_visit(willow)
    anns_tab = willow.farmer.open_tab(tab.address())
    expect not anns_tab.is_visible("Correct cow 1") and not anns_tab.is_visible("Cow's tag")

    tab.click("Correct cow 1")
    tab.click(css("dialog [aria-label='Foot rot, left front']"))
    tab.click(css("dialog [aria-label='Foot rot, right front']"))
    tab.click("Save correction")
    tab.click("Correct cow 2")
    tab.click("Delete")
    tab.click("Delete it")
    wait(5s)
    expect findings(anns_tab) == ["Foot rot, right front"] and anns_tab.count(css("tbody tr")) == 1
  })
}

test "a retired kind is only offered for a cow who had it" with scenarios, test_tabs {
  play(() => {
    willow = new_farm()
    willow.set_retired("sole-ulcer", true)
    tab = open_visit(willow)
    expect not tab.is_visible("Sole ulcer, left hind")
    tab.type("Cow's tag", "1")
    expect tab.is_visible("Sole ulcer, left hind")
  })
}

test "a correction shows her own last exam, though her tag was another cow's that day"
    with scenarios, test_tabs {
  play(() => {
    willow = new_farm()
    _ = willow.examine("2026-10-01", ["7 foot-rot LF", "8"])
    _ = willow.examine("2027-01-04", ["8 foot-rot LF"])
    willow.leave("7", "2027-01-10")
    _ = willow.trimmer.send(Server.cows.retag(willow.id, willow.cow_id("8"), Edit.of("8", "7")))
    tab = willow.open_chute("2027-01-04")
    tab.click("Correct cow 7")
    for tag in ["7", "07"] {
      tab.type(css("#corrected-cow"), tag)
      expect tab.texts(css("dialog .about")) == ["No known pen. Sound on Oct 1, 2026."]
      expect tab.count(css("dialog .was-there")) == 0
    }
  })
}

test "a cow's marks outlast a reload or a look at another screen, until she's saved"
    with scenarios, test_tabs {
  is_reloaded = each(true, false)
  play(() => {
    tab = open_visit(new_farm())
    tab.type("Cow's tag", "2")
    tab.click("Sole ulcer, left hind")
    tab.type("Treatment or note", "Block")
    wait(3s)
    if is_reloaded {
      tab.reload()
    } else {
      tab.click("Cows")
      tab.back()
    }

    expect tab.value("Cow's tag") == "2" and tab.value("Treatment or note") == "Block"
    tab.click("Save 1 problem")
    expect findings(tab) == ["Sole ulcer, left hind"]
    tab.reload()
    expect tab.value("Cow's tag") == "" and tab.is_visible("Save as sound")
  })
}

test "on a phone, each foot button stays where it is, whatever tag is typed"
    with scenarios, test_tabs {
  set_time_limit(2m)
  play(() => {
    willow = new_farm()
    longest = "8".repeat(20)
    willow.move("7 {longest}", willow.add_pen("Sold"), "2026-06-01")
    for tag in ["7", longest] { willow.leave(tag, "2026-07-01") }

    willow.move(longest, willow.add_pen(Name("Far yard ".repeat(6))), "2026-08-01")
    _ = willow.examine("2027-01-04", ["3 foot-rot LH", "4"])
    willow.correct("2027-01-04", "4", note: Note("Block on the inner claw. ".repeat(40)))
    willow.set_retired("foot-rot", true)
    tab = open_visit(willow)
    tab.resize(390, 1_000)
    places = tab.bounding_boxes(css(".foot"))
    expect places.size == 24

    // Cow 3 has a row for a retired kind too, and cow 4 has a long note.
    for tag in ["1", "99", "7", longest, "3", "4", ""] {
      tab.type("Cow's tag", tag)
      now = tab.bounding_boxes(css(".foot"))
      expect now[..24] == places and now.size == (if tag == "3" { 28 } else { 24 })
      expect tab.bounding_box("Heel erosion, left front") == places[4]
      expect tab.is_visible("Same cow") == (tag == "7" or tag == longest)
      if tab.is_visible("Same cow") {
        offer = tab.bounding_box("Same cow")
        expect offer.y + offer.height <= tab.bounding_box(css(".feet")).y
      }
    }

    tab.type("Cow's tag", "1 2")
    tab.click("Save as sound")
    expect tab.count(css(".field-error")) == 1 and tab.bounding_boxes(css(".foot")) == places
  })
}

// Returns where the 28 buttons for problems, the four for "Not lifted" and Save are.
fn expect_all_in_view(tab: BrowserTab) -> List<BoundingBox> {
  boxes = tab.bounding_boxes(css(".lift, .foot, .save"))
  (top_bar, bottom_bar) = (tab.bounding_box(css(".shell > header")), tab.bounding_box(css("nav")))
  expect boxes.size == 33 and bottom_bar.y + bottom_bar.height == 844.0
  for i, box in boxes {
    expect box.y >= top_bar.y + top_bar.height and box.y + box.height <= bottom_bar.y
    expect box.x >= 0.0 and box.x + box.width <= 390.0
    expect not boxes[..i].any(other => other.overlaps(box))
    (least_width, least_height) = if i < 32 { (46.3, 41.5) } else { (324.0, 46.3) }
    expect box.width >= least_width and box.height >= least_height
  }

  boxes
}

test "on a phone, every foot button and Save are in view and apart, cow after cow"
    with scenarios, test_tabs {
  set_time_limit(2m)
  (name, has_touch) = (each(Name("Willow Bank"), Name("Willow Bank ".repeat(5))), each(false, true))
  play(() => {
    farm = new_farm(name)
    farm.move("1 2", farm.add_pen(Name("Far yard ".repeat(6))), "2026-01-01")
    _ = farm.examine("2026-02-01", ["1 sole-ulcer LH"])
    farm.leave("2", "2026-03-01")
    if has_touch {
      test_tabs.open_blank_tab(browser: "phone").add_touch_screen()
    }

    tab = farm.trimmer.open_tab(
      "/farms/{farm.id}/visits/{farm.visit("2026-05-28")}",
      browser: "phone",
    )
    tab.resize(390, 844)
    places = expect_all_in_view(tab)

    // They're new to the herd, lame last time, and wearing a sold cow's tag. One gets a note.
    for tag in ["7", "1", "2"] {
      tab.type("Cow's tag", tag)
      expect expect_all_in_view(tab) == places
      tab.click("White line disease, right hind")
      if tag == "1" {
        tab.scroll_by(css(".feet"), 0.0, 300.0)
        tab.type("Treatment or note", "Block")
      }

      tab.click("Save 1 problem")
      expect expect_all_in_view(tab) == places
    }
  })
}
