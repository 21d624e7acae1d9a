import calls { Seen }
import test_tabs { css }
import server/scenarios
import ./fixtures { new_farm, TestFarm }
import ./main { play }
import ./visits

// Returns the id of the second of two visits.
fn two_visits(farm: TestFarm) -> Text {
  farm.move("1 2", farm.add_pen("Dry"), "2026-11-01")
  farm.move("1", farm.add_pen("Fresh"), "2027-01-15")
  _ = farm.examine("2026-12-01", ["1 sole-ulcer LH", "2 foot-rot LF", "3"])
  farm.examine("2027-02-01", [
    "1 sole-ulcer LH sole-ulcer RH foot-rot RH",
    "2",
    "3 thin-sole LF",
    "4 foot-rot RF",
  ])
}

test "a visit shows what's new, and the pen that each problem points to" with scenarios, test_tabs {
  play(() => {
    willow = new_farm()
    tab = willow.farmer.open_tab("/farms/{willow.id}/visits/{two_visits(willow)}")
    expect tab.texts(css(".stats dd")) == ["4", "2", "1", "1"]
    expect tab.texts(css("tbody a")) == ["4", "3", "2", "1"]
    expect tab.texts(css("tbody .case")).map(it => it.replace("\n", " ")) == [
      "First exam Foot rot, right front no known pen on Jan 25",
      "New Thin sole, left front no known pen on Jan 4",
      "New Foot rot, right hind in Fresh on Jan 25",
      "New Sole ulcer, right hind in Dry on Nov 23",
      "Lingering Sole ulcer, left hind in Dry on Nov 23",
    ]

    tab.click("Visits")
    expect fixtures.rows(tab, "Visits") == ["Feb 1, 2027 | 4 | 2 | 1", "Dec 1, 2026 | 3 | 0 | 0"]
  })
}

test "deleting a visit takes its findings, so the next has nothing to compare with"
    with scenarios, test_tabs {
  play(() => {
    willow = new_farm()
    february = two_visits(willow)
    tab = willow.open_chute("2026-12-01")
    tab.click("Edit visit")
    tab.click("Delete visit")
    tab.click("Delete it")
    expect fixtures.rows(tab, "Visits") == ["Feb 1, 2027 | 4 | 0 | 0"]
    examined = willow.farmer.send(Server.visit_sheet.rows(willow.id, february))
    expect examined.all(cow => cow.cases.all(case => case.standing is :first_exam))
  })
}

test "a visit isn't deleted by a farmer, or with cows that the trimmer hasn't seen" with scenarios {
  play(() => {
    willow = new_farm()
    id = willow.examine("2027-02-01", ["1"])
    deleting = Server.visits.delete(
      willow.id,
      Seen.of(willow.trimmer.send(Server.visits.one(willow.id, id))),
    )
    expect willow.farmer.send(deleting) fails e and e.kind is :forbidden
    _ = willow.examine("2027-02-01", ["2"])
    expect willow.trimmer.send(deleting) fails e and e.message.contains("changed since you saw it")
  })
}
