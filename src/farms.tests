import test_tabs { css }
import server/scenarios
import ./account { joined, signed_in }
import ./main { play }

test "a trimmer adds farms, which are listed by name" with scenarios, test_tabs {
  play(() => {
    tab = signed_in("admin").open_tab("/")
    expect tab.is_visible("No farms yet")
    for name in ["Willow Bank", "ash Hill"] {
      tab.visit("/")
      tab.click("Add a farm")
      tab.type("Farm name", name)
      tab.click("Add farm")
    }

    tab.visit("/")
    expect tab.texts(css(".farm-card h2")) == ["ash Hill", "Willow Bank"]
  })
}

test "someone who has just joined sees no farm, and can't add one" with scenarios, test_tabs {
  play(() => {
    _ = signed_in("admin").send(Server.farms.add(FarmDetails { name: "Willow Bank" }))
    ann = joined("ann")
    tab = ann.open_tab("/")
    expect tab.is_visible("You aren't on a farm yet") and not tab.is_visible("Add a farm")
    expect ann.send(Server.farms.add(FarmDetails { name: "Mine" })) fails e and e.kind is :forbidden
  })
}
