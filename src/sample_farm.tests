import calls { Edit }
import test_tabs { css }
import server/scenarios { stored_rows }
import ../share/period { usual_period }
import ./account { signed_in }
import ./farms
import ./fixtures { new_farm }
import ./kinds { KindDetails }
import ./main { play }
import ./people { invited }
import ./report

test "the report finds the two pens that hurt the sample's feet, and no others" with scenarios {
  play(() => {
    trimmer = signed_in("admin")
    shown =
      trimmer.send(Server.report.show(trimmer.send(Server.sample_farm.add()), usual_period, none))
    standing_out = shown.comparisons.filter(it => it.stands_out)
    expect standing_out.map(it => "{it.kind.name} in {it.pen}") == [
      "Digital dermatitis in Dry cows",
      "Sole bruising in High yielders",
      "Sole ulcer in High yielders",
    ]
    expect not shown.unplaced_cows.is_empty()
  })
}

test "the sample's card for Dry cows gives each figure as a percentage too"
    with scenarios, test_tabs {
  play(() => {
    tab = signed_in("admin").open_tab("/")
    tab.click("Add a sample farm")
    dry = tab.texts(css(".hot-spot h2")).find("Dry cows") else panic("it stands out")
    expect tab.texts(css(".hot-spot .figures"))[dry]
      == "12 of 61 (20%) against 2 of 333 (1%) in other pens"
  })
}

test "the sample's rubber matting has the kind that it helped first" with scenarios, test_tabs {
  play(() => {
    tab = signed_in("admin").open_tab("/")
    tab.click("Add a sample farm")
    tab.click(css("a.row-link", text: "Fresh cows"))
    expect tab.texts(css(".change tbody td:first-child")) == [
      "White line disease", "Foot rot", "Heel erosion", "Sole bruising", "Sole ulcer", "Thin sole",
    ]
  })
}

test "the sample has a change that helped, whatever the look-back period"
    with scenarios, test_tabs {
  play(() => {
    (trimmer, was) = (signed_in("admin"), KindDetails { name: "White line disease", look_back: 56 })
    change = Edit.of(was, KindDetails { ..was, look_back: each(56, 0, 120, 365) })
    _ = trimmer.send(Server.kinds.update("white-line", change))
    tab = trimmer.open_tab("/")
    tab.click("Add a sample farm")
    tab.click(css("a.row-link", text: "Fresh cows"))
    expect tab.texts(css(".change h3")) == ["Laid rubber matting"]
    expect tab.texts(css(".change tr:has(.success, .danger) > td:nth-child(-n + 2)"))
      == ["White line disease", "Fewer cases"]
  })
}

test "an admin deletes the sample, and every other farm is as it was" with scenarios, test_tabs {
  play(() => {
    tab = signed_in("admin").open_tab("/")
    tab.click("Add a sample farm")
    sample = Text(tab.address().split('/').list()[2])
    willow = new_farm()
    dry = willow.add_pen("Dry")
    willow.move("1", dry, "2027-01-01")
    _ = willow.examine("2027-02-01", ["1"])
    _ = willow.record_change(dry, "2027-01-01", "Fans")
    for client in [invited("tom", :trimmer).0, copy willow.farmer] {
      expect client.send(Server.farms.delete(willow.id)) fails e and e.kind is :forbidden
    }

    tab.visit("/farms/{sample}/setup")
    tab.click("Delete this farm")
    tab.click("Delete everything")
    expect tab.texts(css(".farm-card h2")) == ["Willow Bank"]
    for table in [
      "farms", "farmers", "pens", "cows", "moves", "visits", "examinations", "pen_changes",
    ] {
      expect stored_rows(table).size == 1
    }
  })
}

test "at 1200 px, the sample's grid shows all seven kinds whole" with scenarios, test_tabs {
  set_time_limit(2m)
  play(() => {
    tab = signed_in("admin").open_tab("/")
    tab.resize(1_200, 900)
    tab.click("Add a sample farm")
    for visits in ["Last 3 visits", "All visits"] {
      tab.type("Visits to report on", visits)
      expect tab.count(css(".problem-grid th")) == 8
      expect not tab.overflows_horizontally(css("html, .problem-grid, .problem-grid :is(th, td)"))
    }
  })
}
