import test_tabs { css }
import server/scenarios
import ./fixtures { day, new_farm, rows }
import ./main { play }

test "a trimmer starts a visit and leaves advice, which the farmer reads"
    with scenarios, test_tabs {
  play(() => {
    willow = new_farm()
    tab = willow.trimmer.open_tab("/farms/{willow.id}/visits")
    tab.click("Start a visit")
    tab.click("Start")
    tab.click("Edit visit")
    tab.type("Day of the visit", "2027-02-27")
    tab.type("Advice for the farmer", "Scrape the yard twice a day.")
    tab.click("Save visit")

    anns_tab = willow.farmer.open_tab("/farms/{willow.id}/visits")
    expect rows(anns_tab, "Visits") == ["Feb 27, 2027 | 0 | 0 | 0 | Scrape the yard twice a day."]
    expect not anns_tab.is_visible("Start a visit")
    anns_tab.click("Feb 27, 2027")
    expect anns_tab.has_text(css(".advice"), "Scrape") and not anns_tab.is_visible("Edit visit")
  })
}

test "a farm has one visit a day, and none in the future" with scenarios {
  play(() => {
    willow = new_farm()
    (january, february) = (willow.visit("2027-01-04"), willow.visit("2027-02-01"))
    expect willow.visit("2027-01-04") == january
    expect willow.visit("2027-03-02") fails e and e.message == "That day hasn't come yet."

    refusals = [
      ("2027-01-04", "There's already a visit on that day."),
      ("2027-03-02", "That day hasn't come yet."),
    ]

    for (date, refusal) in refusals {
      change = Edit.of(VisitDetails { date: day("2027-02-01") }, VisitDetails { date: day(date) })
      expect willow.trimmer.send(Server.visits.update(willow.id, february, change)) fails e
        and e.message == refusal
    }
  })
}

test "a farmer can't start a visit or change one" with scenarios {
  play(() => {
    willow = new_farm()
    visit = willow.visit("2027-02-01")
    expect willow.farmer.send(Server.visits.start(willow.id, day("2027-01-01"))) fails e
      and e.message == "Only the trimmer can do that."

    was = VisitDetails { date: day("2027-02-01") }
    change = Edit.of(was, VisitDetails { ..was, advice: "All is well." })
    expect willow.farmer.send(Server.visits.update(willow.id, visit, change)) fails e
      and e.message == "Only the trimmer can do that."
  })
}

test "a visit can't be moved to a day after one of its cows left" with scenarios {
  play(() => {
    willow = new_farm()
    visit = willow.examine("2026-08-12", ["6", "7", "8"])
    willow.leave("7", "2026-08-12")
    expect willow.redate(visit, "2026-08-12", each("2026-08-13", "2026-12-30")) fails e
      and e.message == "Cow 7 was examined at this visit, and had left the herd by that day."

    willow.redate(visit, "2026-08-12", "2026-08-11")
    willow.redate(visit, "2026-08-11", "2026-08-12")
  })
}

test "a visit can't be moved to a day when one of its tags was another cow's" with scenarios {
  play(() => {
    willow = new_farm()
    _ = willow.examine("2026-10-01", ["7"])
    willow.leave("7", "2027-01-10")
    visit = willow.examine("2027-03-01", ["6", "7 sole-ulcer LH"])
    expect willow.redate(visit, "2027-03-01", each("2027-01-04", "2027-01-10")) fails e
      and e.message.starts_with("Tag 7 was another cow's on that day.")

    willow.redate(visit, "2027-03-01", "2027-01-11")
  })
}
