import test_tabs { becomes_true, css }
import server/scenarios
import ./account { signed_in, signed_up }
import ./fixtures { day, new_farm }
import ./main { play }

test "a trimmer adds farms, which are listed by name" with scenarios, test_tabs {
  play(() => {
    tab = signed_in("admin").open_tab("/")
    expect tab.is_visible("No farms yet")
    for name in ["Willow Bank", "ash Hill"] {
      tab.visit("/")
      tab.click("Add a farm")
      tab.type("Farm name", name)
      tab.click("Add farm")
    }

    tab.visit("/")
    expect tab.texts(css(".farm-card h2")) == ["ash Hill", "Willow Bank"]
  })
}

test "someone who has just signed up sees no farm, and can't add one" with scenarios, test_tabs {
  play(() => {
    _ = signed_in("admin").send(Server.farms.add(FarmDetails { name: "Willow Bank" }))
    ann = signed_up("ann")
    tab = ann.open_tab("/")
    expect tab.is_visible("You aren't on a farm yet") and not tab.is_visible("Add a farm")
    expect ann.send(Server.farms.add(FarmDetails { name: "Mine" })) fails e and e.kind is :forbidden
  })
}

test "a trimmer renames a farm, and its farmer can't" with scenarios, test_tabs {
  play(() => {
    willow = new_farm()
    change = Edit.of(FarmDetails { name: "Willow Bank" }, FarmDetails { name: "Mine" })
    expect willow.farmer.send(Server.farms.update(willow.id, change)) fails e
      and e.message == "Only the trimmer can do that."

    farmers_tab = willow.farmer.open_tab("/farms/{willow.id}/setup")
    expect not farmers_tab.is_visible("Farm name")
    tab = willow.trimmer.open_tab("/farms/{willow.id}/setup")
    tab.type("Farm name", "Willow Top")
    tab.click("Save farm")
    expect becomes_true(10s, () => farmers_tab.texts(css(".farm-name")) == ["Willow Top"])
  })
}

test "a farmer with one farm lands on its report, and can still list it" with scenarios, test_tabs {
  play(() => {
    willow = new_farm()
    _ = (willow.examine("2027-02-01", ["1", "2", "3"]), willow.visit("2027-01-04"))
    willow.leave("3", "2027-02-02")
    _ = new_farm("Ash Hill", "bo").examine("2027-03-01", ["1"])
    tab = willow.farmer.open_tab("/")
    expect tab.address() == "/farms/{willow.id}"
    tab.click("Farms")
    expect tab.texts(css(".facts li")) == ["2 cows", "Last visited Feb 1, 2027", "ann"]
  })
}
